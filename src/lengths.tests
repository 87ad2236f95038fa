// The lengths in an instruction's form: that a dentist sees all of one, and saves the one they see.
import test_tabs { BrowserTab, css, open_blank_tab, role }
import server/scenarios { wait }
import ../share/lengths { Length, Unit }
import ../share/wording
import ./instructions { Details }
import ./main { play }
import ./helpers/accounts { dentist, sign_in_by_form }
import ./helpers/libraries {
  deep_cleaning, id_of, in_hours, instructions_of, publish, publish_samples, rewrite,
  tooth_extraction,
}
import ./helpers/ruling { case_within, rule_with_tick }

with scenarios, test_tabs

const labels: [Str] = ["Starts after", "Ends after"]

fn length_in(tab: BrowserTab, label: Str) -> Text {
  "{tab.value(label)} {tab.value("{label}, unit")}"
}

// Opens Dental implant's screen as a dentist, with the samples published.
fn implant_on(has_touch: Bool) -> BrowserTab {
  publish_samples(dentist())
  tab = open_blank_tab()
  if has_touch { tab.add_touch_screen() }
  tab.visit("/treatments")
  sign_in_by_form(tab, "lee", "a-password")
  tab.click("Dental implant")
  tab
}

// No field hides any of its text, leaves the window or covers another, and nothing scrolls
// sideways.
fn expect_lengths_in_view(tab: BrowserTab, width: Int) {
  expect not tab.overflows_horizontally(css("html, dialog, dialog input, .length"))
  boxes = tab.bounding_boxes(css("dialog :is(input, select)"))
  expect boxes.all(it => 0.0 <= it.x and it.x + it.width <= F64(width))
  expect boxes.all(it => boxes.count(other => other.overlaps(it)) == 1)
}

test "on a phone, a length opens with all of its digits in view" {
  set_time_limit(120s)
  play(() => {
    tab = implant_on(true)
    tab.click("Edit Salt-water rinses from 24 hours to 14 days after")
    expect labels.map(label => length_in(tab, label)) == ["24 hours", "14 days"]
    for width in [390, 360, 320] {
      tab.resize(width, 844)
      expect_lengths_in_view(tab, width)
    }
  })
}

test "at any width from 320 pixels, with touch or a mouse, both forms show the longest lengths" {
  set_time_limit(5m)
  play(() => {
    tab = implant_on(each(true, false))
    tab.click(each("Add an instruction", "Edit Smoking for the first 14 days"))
    for (label, amount) in [(labels[0], "525599"), (labels[1], "525600")] {
      tab.type(label, amount)
      tab.type("{label}, unit", "minutes")
    }

    // A select doesn't say when its text is cut off, but it has all the room it wants here.
    unit_width = tab.bounding_box("Ends after, unit").width
    for width in List.filled_by(21, i => 320 + 10 * i) + [600, 640, 768, 1024, 1280] {
      tab.resize(width, 844)
      expect_lengths_in_view(tab, width)
      expect tab.bounding_boxes(css("dialog select")).all(it => it.width >= unit_width)
    }
  })
}

test "a length is a whole number, in any digits, and may have the reader's separators" {
  play(() => {
    lee = dentist()
    id = publish(lee, "Implant", [in_hours(:avoid, "Smoking", 0, 1)])
    tab = lee.open_tab("/treatments/{id}")
    for (typed, hours) in [
      (" 7 ", 7), ("008", 8), ("+9", 9), ("１４", 14), ("١٥", 15), ("1,000", 1000),
    ] {
      tab.click(css("[aria-label^='Edit Smoking']"))
      tab.type("Ends after", typed)
      tab.click("Save")
      expect instructions_of(lee, id)[0].span.until == hours * 60
    }

    tab.click(css("[aria-label^='Edit Smoking']"))
    for typed in ["", "x", "-1", "1.5", "1,5", "1.000", "1 2", "1e2", "3 days", "9".repeat(20)] {
      tab.type("Ends after", typed)
      tab.click("Save")
      expect tab.value("Ends after") == typed
      expect tab.texts(css(".field-error")) == ["This must be a whole number, from 0 up."]
    }

    expect instructions_of(lee, id)[0].span.until == 1000 * 60
  })
}

fn save_rinses_ending(tab: BrowserTab, amount: Str, unit: Str) {
  tab.click("Edit Salt-water rinses for the first 24 hours")
  tab.type("Ends after", amount)
  tab.type("Ends after, unit", unit)
  tab.click("Save")
}

test "the same length in another unit keeps its rulings, and a minute less reopens them" {
  set_time_limit(120s)
  play(() => {
    lee = dentist()
    publish_samples(lee)
    _ = rule_with_tick(lee, case_within(lee, deep_cleaning, tooth_extraction), :avoid)
    tab = lee.open_tab("/treatments/{id_of(lee, tooth_extraction)}")
    row = css("li:has([aria-label^='Edit Salt-water rinses for']) :is(.summary, .badge)")
    save_rinses_ending(tab, "1", "days")
    expect tab.count(css("dialog form")) == 0
    expect tab.texts(row) == ["Salt-water rinses for the first 24 hours", "3 rulings"]

    save_rinses_ending(tab, "1441", "minutes")
    expect tab.has_text(css("dialog"), "a treatment can't contradict itself")
    tab.type("Ends after", "1439")
    tab.click("Save")
    expect tab.texts(row) == ["Salt-water rinses for the first 1,439 minutes", "1 to settle"]
  })
}

// ## Two dentists at once

// Lee and Kim each open the form for a sample's instruction.
fn both_edit(treatment: Str, summary: Str) -> (BrowserTab, BrowserTab) {
  (lee, kim) = (dentist(), dentist("kim"))
  publish_samples(lee)
  address = "/treatments/{id_of(lee, treatment)}"
  (first, second) = (lee.open_tab(address), kim.open_tab(address))
  for tab in [first, second] { tab.click("Edit {summary}") }

  (first, second)
}

fn save_ending(tab: BrowserTab, amount: Str) {
  tab.type("Ends after", amount)
  tab.click("Save")
  wait(3s)
}

fn is_saved_as(tab: BrowserTab, summary: Str) -> Bool {
  tab.count(css("dialog form")) == 0 and tab.texts(css(".summary")).has(summary)
}

test "10 days against a colleague's 3 stay 10 days, until the dentist chooses" {
  set_time_limit(120s)
  play(() => {
    (first, second) = both_edit("Dental implant", "Smoking for the first 14 days")
    first.type("Ends after", "10")
    save_ending(second, "3")
    expect length_in(first, "Ends after") == "10 days"
    first.click("Save")
    expect first.has_text(css("dialog"), "This changed to “72 hours”")

    (choice, length) = each(("Keep mine", "10 days"), ("Use theirs", "72 hours"))
    first.click(choice)
    first.click("Save")
    expect is_saved_as(first, "Smoking for the first {length}")
  })
}

test "a dentist is asked which to keep even if a colleague saved the very same length" {
  play(() => {
    (first, second) = both_edit("Dental implant", "Smoking for the first 14 days")
    first.type("Ends after", "10")
    save_ending(second, "10")
    first.click("Save")
    expect first.has_text(css("dialog"), "This changed to “10 days” while you were editing.")
    first.click("Use theirs")
    first.click("Save")
    expect is_saved_as(first, "Smoking for the first 10 days")
  })
}

test "on a phone, the lengths are still in view while the form asks which to keep" {
  play(() => {
    (tab, kim) = (implant_on(true), dentist("kim"))
    tab.resize(320, 844)
    tab.click("Edit Cold compresses for the first 24 hours")
    tab.type("Ends after", "525600")
    tab.type("Ends after, unit", "minutes")
    rewrite(kim, id_of(kim, "Dental implant"), in_hours(:do, "Cold compresses", 0, 12))
    wait(3s)
    tab.click("Save")
    expect tab.is_visible("Keep mine")
    expect_lengths_in_view(tab, 320)
  })
}

test "a dentist who only changed the note saves it with the colleague's length" {
  play(() => {
    (first, second) = both_edit("Dental implant", "Smoking for the first 14 days")
    first.type("Note for the patient", "It loosens the implant.")
    save_ending(second, "3")
    expect length_in(first, "Ends after") == "72 hours"

    // Any change by a colleague stops one press.
    for _ in 0..2 { first.click("Save") }
    expect is_saved_as(first, "Smoking for the first 72 hours")
    expect first.is_visible("It loosens the implant.")
  })
}

test "Keep mine and Use theirs each take a whole length, whichever half was changed" {
  set_time_limit(120s)
  (mine, theirs, choice, saved) = each(
    ("48 hours", "96", "Keep mine", "48 hours"),
    ("4 days", "48", "Use theirs", "48 hours"),
    ("72 days", "48", "Keep mine", "72 days"),
  )
  play(() => {
    (first, second) = both_edit("Tooth extraction", "Smoking for the first 72 hours")
    [amount, unit] = mine.words().list() else panic("it's a length")
    if amount != "72" { first.type("Ends after", amount) }
    if unit != "hours" { first.type("Ends after, unit", unit) }
    save_ending(second, theirs)
    expect length_in(first, "Ends after") == mine
    first.click("Save")
    first.click(choice)
    first.click("Save")
    expect is_saved_as(first, "Smoking for the first {saved}")
  })
}

test "a length that's changed back, or half typed, isn't replaced by a colleague's" {
  set_time_limit(120s)
  play(() => {
    (first, second) = both_edit("Dental implant", "Smoking for the first 14 days")
    left = each("14", "", "1x")
    first.type("Ends after", "10")
    first.type("Ends after", left)
    save_ending(second, "3")
    expect length_in(first, "Ends after") == "{left} days"
    first.type("Ends after", "14")
    first.click("Save")
    first.click("Keep mine")
    first.click("Save")
    expect is_saved_as(first, "Smoking for the first 14 days")
  })
}

// There are few of these, so that drawn lengths often have the same number, or the same minutes.
table Number | amount: Size {
  one        | 1
  four       | 4
  sixty      | 60
  ninety_six | 96
}

data Drawn { number: Number, unit: Unit }

// An instruction that starts or ends at the drawn length, which always leaves it some hours.
fn smoking(is_start: Bool, drawn: Drawn, note: Str) -> Details {
  length = Length { amount: drawn.number.amount, unit: drawn.unit }
  all_year = in_hours(:avoid, "Smoking", 0, 365 * 24, note: note)
  if is_start {
    Details { ..all_year, from: length }
  } else {
    Details { ..all_year, until: length }
  }
}

fn minutes_in(length: Str) -> Int {
  (amount, name) = length.cut(' ')
  (some(count), some(unit)) =
    (amount.to_int(), Unit.from_name(name else "")) else panic("it's a length")
  count * unit.length
}

test "whatever two dentists enter, the length that's saved is one of theirs, whole" (
  is_start: Bool,
  first: Drawn,
  typed: Number?,
  picked: Unit?,
  theirs: Drawn,
  is_behind: Bool,
  keeps_mine: Bool,
) {
  set_time_limit(120s)
  play(() => {
    (lee, kim, label) = (dentist(), dentist("kim"), labels[Int(not is_start)])
    id = publish(lee, "Implant", [smoking(is_start, first, "")])
    tab = lee.open_tab("/treatments/{id}")
    tab.click(css("[aria-label^='Edit Smoking']"))
    tab.click(role(:radio, "Do"))

    // Typing the number that was there counts, but a select can't be changed to what it has.
    (opened, unit) = (length_in(tab, label), tab.value("{label}, unit"))
    if typed is some(number) { tab.type(label, "{number.amount}") }
    if picked is some(it) and it.name != unit { tab.type("{label}, unit", it.name) }
    mine = length_in(tab, label)
    is_touched = typed is not none or mine != opened

    if is_behind { tab.set_network(:offline) }
    rewrite(kim, id, smoking(is_start, theirs, "It stains."))
    (by_kim, their_minutes) = (instructions_of(kim, id), theirs.number.amount * theirs.unit.length)
    wait(1s)
    tab.click("Save")
    tab.set_network(:ok)
    wait(20s)
    expect instructions_of(kim, id) == by_kim

    var wanted = if is_touched { minutes_in(mine) } else { their_minutes }
    if is_touched { expect length_in(tab, label) == mine }
    if is_touched and their_minutes != minutes_in(opened) {
      tab.click("Save")
      expect instructions_of(kim, id) == by_kim
      expect tab.has_text(css("dialog"), "changed to “{wording.length(their_minutes)}”")
      tab.click(if keeps_mine { "Keep mine" } else { "Use theirs" })
      if not keeps_mine { wanted = their_minutes }
    }

    expect minutes_in(length_in(tab, label)) == wanted
    tab.click("Save")
    saved = instructions_of(kim, id)[0]
    expect (if is_start { saved.span.from } else { saved.span.until }) == wanted
    expect tab.count(css("dialog form")) == 0 and saved.note == "It stains." and saved.stance is :do
  })
}
