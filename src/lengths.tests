// The lengths in an instruction's form: that a dentist sees all of one, and saves the one they see.
import test_tabs { BrowserTab, css, open_blank_tab }
import server/scenarios { wait }
import ./account { sign_in_by_form }
import ./main { dentist, play }
import ./notes { id_of }
import ./samples { publish_unruled }

with scenarios, test_tabs

const labels: [Str] = ["Starts after", "Ends after"]

fn length_in(tab: BrowserTab, label: Str) -> Text {
  "{tab.value(label)} {tab.value("{label}, unit")}"
}

// Opens Dental implant's screen as a dentist, with the samples published.
fn implant_on(has_touch: Bool) -> BrowserTab {
  publish_unruled(dentist())
  tab = open_blank_tab()
  if has_touch { tab.add_touch_screen() }
  tab.visit("/treatments")
  sign_in_by_form(tab, "lee", "a-password")
  tab.click("Dental implant")
  tab
}

test "on a phone, a length opens with all of its digits in view" {
  set_time_limit(120s)
  play(() => {
    tab = implant_on(true)
    tab.click("Edit Salt-water rinses from 24 hours to 14 days after")
    expect labels.map(label => length_in(tab, label)) == ["24 hours", "14 days"]
    for width in [390, 360, 320] {
      tab.resize(width, 844)
      expect not tab.overflows_horizontally(css(".length input"))
    }
  })
}

test "at any width from 320 pixels, with touch or a mouse, both forms show the longest lengths" {
  set_time_limit(5m)
  play(() => {
    tab = implant_on(each(true, false))
    tab.click(each("Add an instruction", "Edit Smoking for the first 14 days"))
    for (label, amount) in [(labels[0], "525599"), (labels[1], "525600")] {
      tab.type(label, amount)
      tab.type("{label}, unit", "minutes")
    }

    // A select doesn't say when its text is cut off, but it has all the room it wants here.
    unit_width = tab.bounding_box("Ends after, unit").width
    for width in List.filled_by(21, i => 320 + 10 * i) + [600, 640, 768, 1024, 1280] {
      tab.resize(width, 844)
      expect not tab.overflows_horizontally(css("html, dialog, dialog input, .length"))
      expect tab.bounding_boxes(css("dialog select")).all(it => it.width >= unit_width)
      expect tab.bounding_boxes(css("dialog :is(input, select)"))
        .all(it => 0.0 <= it.x and it.x + it.width <= F64(width))
    }
  })
}

// ## Two dentists at once

// Lee and Kim each open the form for a sample's instruction.
fn both_edit(treatment: Str, summary: Str) -> (BrowserTab, BrowserTab) {
  (lee, kim) = (dentist(), dentist("kim"))
  publish_unruled(lee)
  address = "/treatments/{id_of(lee, treatment)}"
  (first, second) = (lee.open_tab(address), kim.open_tab(address))
  for tab in [first, second] { tab.click("Edit {summary}") }

  (first, second)
}

fn save_ending(tab: BrowserTab, amount: Str) {
  tab.type("Ends after", amount)
  tab.click("Save")
  wait(3s)
}

fn is_saved_as(tab: BrowserTab, summary: Str) -> Bool {
  tab.count(css("dialog form")) == 0 and tab.texts(css(".summary")).has(summary)
}

test "10 days against a colleague's 3 stay 10 days, until the dentist chooses" {
  set_time_limit(120s)
  play(() => {
    (first, second) = both_edit("Dental implant", "Smoking for the first 14 days")
    first.type("Ends after", "10")
    save_ending(second, "3")
    expect length_in(first, "Ends after") == "10 days"
    first.click("Save")
    expect first.has_text(css("dialog"), "This changed to “72 hours”")

    (choice, length) = each(("Keep mine", "10 days"), ("Use theirs", "72 hours"))
    first.click(choice)
    first.click("Save")
    expect is_saved_as(first, "Smoking for the first {length}")
  })
}
