// The lengths in an instruction's form: that a dentist sees all of one, and saves the one they see.
import test_tabs { BrowserTab, css, open_blank_tab }
import server/scenarios
import ./account { sign_in_by_form }
import ./main { dentist, play }
import ./samples { publish_unruled }

with scenarios, test_tabs

const labels: [Str] = ["Starts after", "Ends after"]

fn length_in(tab: BrowserTab, label: Str) -> Text {
  "{tab.value(label)} {tab.value("{label}, unit")}"
}

// Opens Dental implant's screen as a dentist, with the samples published.
fn implant_on(has_touch: Bool) -> BrowserTab {
  publish_unruled(dentist())
  tab = open_blank_tab()
  if has_touch { tab.add_touch_screen() }
  tab.visit("/treatments")
  sign_in_by_form(tab, "lee", "a-password")
  tab.click("Dental implant")
  tab
}

test "on a phone, a length opens with all of its digits in view" {
  set_time_limit(120s)
  play(() => {
    tab = implant_on(true)
    tab.click("Edit Salt-water rinses from 24 hours to 14 days after")
    expect labels.map(label => length_in(tab, label)) == ["24 hours", "14 days"]
    for width in [390, 360, 320] {
      tab.resize(width, 844)
      expect not tab.overflows_horizontally(css(".length input"))
    }
  })
}
