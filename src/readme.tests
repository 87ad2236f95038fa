// The example in README.md, step by step.
import test_tabs { css, open_tab }
import server/scenarios
import ../site/src/printer { Printer }
import ./main { play }
import ./helpers/accounts { sign_in_by_form }
import ./helpers/desks { FakePrinter, is_held, printout }
import ./helpers/libraries { deep_cleaning, tooth_extraction }
import ./helpers/pages { read }
import ./helpers/ruling { save_ruling }

with scenarios, test_tabs, Printer = FakePrinter {}

test "a newcomer goes from an empty library, through a ruling, to a printed sheet" {
  set_time_limit(120s)
  play(() => {
    // They won't be trying it at the example's own time.
    scenarios.move_clock(100h)
    tab = open_tab("/")
    sign_in_by_form(tab, "admin", "a-password")

    tab.click(css("nav a", text: "Treatments"))
    tab.click("Load sample treatments")
    for name in [tooth_extraction, deep_cleaning] {
      tab.click(name)
      tab.click("Publish")
      tab.click(css("nav a", text: "Treatments"))
    }

    tab.click("Front desk")
    for name in [tooth_extraction, deep_cleaning] { tab.click(name) }

    tab.type("Date", "2027-03-01")
    tab.type("Time", "09:00")
    expect is_held(tab)
    expect read(tab, ".held li small") == [
      "Deep cleaning asks for it and Tooth extraction forbids it, from 2 hours to 24 hours after.",
    ]
    tab.click("Tell the dentist a patient is waiting")

    tab.click("Settle it now")
    save_ruling(tab, ".card:first-of-type", tooth_extraction)

    tab.click("Front desk")
    expect read(tab, ".treated, .finished")
      == ["Deep cleaning + Tooth extraction", "Finished Monday, March 1, 2027 at 9:00 AM"]
    expect read(tab, ".step :is(h3, p, li)")[..5] == [
      "Mon Mar 1, 9:00 AM Right away",
      "Do Biting on gauze until Mon Mar 1, 9:30 AM",
      "Keep a firm, steady pressure.",
      "Avoid Salt-water rinses until Tue Mar 2, 9:00 AM",
      "Rinsing can wash out the blood clot.",
    ]
    expect read(tab, ".step:nth-child(3) :is(h3, p, li)")[..3] == [
      "Tue Mar 2, 9:00 AM After 24 hours",
      "Do Salt-water rinses until Mon Mar 8, 9:00 AM",
      "Rinse gently after each meal.",
    ]
    expect read(tab, ".step:last-child :is(h3, p)")
      == ["Mon Mar 8, 9:00 AM After 7 days", "Instruction ends: Salt-water rinses · Flossing"]
    tab.click("Print sheet")
    tab.click("Yes, print")
    expect Printer.print.calls.size == 1 and printout(tab).starts_with("Your aftercare")
  })
}
