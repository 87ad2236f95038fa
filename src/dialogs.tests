// Dialogs about something that a colleague can take away, and bring back.
import test_tabs { css }
import server/scenarios { wait }
import ./instructions { in_hours, rewrite }
import ./main { dentist, play }
import ./rulings { publish_rivals, rule }

with scenarios, test_tabs

test "a review that a colleague's edit has closed doesn't open again by itself" {
  play(() => {
    (lee, kim) = (dentist(), dentist("kim"))
    (extraction, _) = publish_rivals(lee)
    rule(lee, :avoid)
    tab = lee.open_tab("/rulings?show=settled")
    tab.click("Review Rinsing: Extraction over Cleaning")
    rewrite(kim, extraction, in_hours(:avoid, "Rinsing", 0, 12))
    wait(3s)
    expect tab.count(css("dialog form")) == 0
    rule(kim, :do)
    wait(3s)
    expect tab.count(css("dialog form")) == 0 and tab.is_visible("Settled (1)")
  })
}
