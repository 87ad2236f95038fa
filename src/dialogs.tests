// Dialogs about something that a colleague can take away, and bring back.
import calls { Seen }
import test_tabs { css }
import server/scenarios { wait }
import ./activities
import ./main { play }
import ./helpers/accounts { dentist }
import ./helpers/libraries { in_hours, publish_rivals, rewrite }
import ./helpers/ruling { rule }

with scenarios, test_tabs

test "a review that a colleague's edit has closed doesn't open again by itself" {
  play(() => {
    (lee, kim) = (dentist(), dentist("kim"))
    (extraction, _) = publish_rivals(lee)
    rule(lee, :avoid)
    tab = lee.open_tab("/rulings?show=settled")
    tab.click("Review Rinsing: Extraction over Cleaning")
    rewrite(kim, extraction, in_hours(:avoid, "Rinsing", 0, 12))
    wait(3s)
    expect tab.count(css("dialog form")) == 0
    rule(kim, :do)
    wait(3s)
    expect tab.count(css("dialog form")) == 0 and tab.is_visible("Settled (1)")
  })
}

// An instruction or a treatment never comes back, so these are all the dialogs whose record can.
table Dialog | address: Str            | opener: Str {
  review     | "/rulings?show=settled" | "Review Rinsing: Extraction over Cleaning"
  rename     | "/activities"           | "Rename Rinsing"
}

test "a dialog closes when its record goes, and only a click opens it again" {
  set_time_limit(120s)
  play(() => {
    (lee, kim, dialog) = (dentist(), dentist("kim"), each(Dialog.all))
    _ = publish_rivals(lee)
    rule(lee, :avoid)
    tab = lee.open_tab(dialog.address)
    tab.click(dialog.opener)
    for name in ["Gargling", "Rinsing"] {
      kim.send(Server.activities.rename(Seen.of(kim.send(Server.activities.list())[0]), name))
      wait(3s)
      expect tab.count(css("dialog form")) == 0
    }

    rule(kim, :avoid)
    wait(3s)
    expect tab.count(css("dialog form")) == 0
    tab.click(dialog.opener)
    expect tab.count(css("dialog form")) == 1
  })
}
