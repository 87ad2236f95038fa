// A patient who is still recovering from an earlier visit, from the desk to the paper. It's 9:00 AM
// on Monday, March 1, 2027.
import test_tabs { BrowserTab, css }
import server/scenarios { becomes_true, wait }
import ../site/src/printer { Printer }
import ./main { play }
import ./helpers/accounts { dentist, desk_in_new_york }
import ./helpers/desks {
  FakePrinter, add_visit, asking_again, begin_patient, play_at_desk, printout, set_finish,
  stretches,
}
import ./helpers/libraries { publish_samples, rinses, set_published }
import ./helpers/pages { kept_on_device, read }
import ./helpers/ruling { rule_between }

with scenarios, test_tabs, Printer = FakePrinter {}

test "one sheet has what's left of an earlier visit, and one press prints it" {
  play_at_desk((tab, _) => {
    begin_patient(tab, ["White filling"])
    add_visit(tab, ["Dental implant"], "2027-02-26", "14:30")
    expect read(tab, ".masthead > div p") == [
      "White filling",
      "Finished Monday, March 1, 2027 at 9:00 AM",
      "Earlier visit: Dental implant, finished Friday, February 26, 2027 at 2:30 PM",
      "This sheet replaces the one from that visit.",
    ]
    expect read(tab, ".step h3, .rule, .note, .ended") == [
      "Mon Mar 1, 9:00 AM Right away",
      "Do Salt-water rinses until Fri Mar 12, 2:30 PM",
      "Rinse gently after each meal.",
      "Avoid Hot food and drinks until Mon Mar 1, 11:00 AM",
      "You may not feel a burn.",
      "Avoid Chewing on that side until Mon Mar 1, 11:00 AM",
      "Avoid Hard exercise until Mon Mar 1, 2:30 PM",
      "Avoid Smoking until Fri Mar 12, 2:30 PM",
      "It slows healing.",
      "Mon Mar 1, 11:00 AM After 2 hours",
      "Restriction ends: Hot food and drinks · Chewing on that side",
      "Mon Mar 1, 2:30 PM After 5 hours 30 minutes",
      "Restriction ends: Hard exercise",
      "Fri Mar 12, 2:30 PM After 11 days 5 hours 30 minutes",
      "Instruction ends: Salt-water rinses",
      "Restriction ends: Smoking",
    ]
    expect read(tab, ".axis span") == ["0", "2 h", "5 h 30 min", "11 d 5 h 30 min"]
    expect tab.attribute(css(".bar.do"), "aria-label")
      == "Do: Salt-water rinses, for the first 11 days 5 hours 30 minutes"

    expect tab.count(css(".warning")) == 0
    tab.click("Print sheet")
    expect Printer.print.calls.size == 1 and tab.count(css("dialog[open]")) == 0
    paper = printout(tab)
    expect paper.starts_with("Your aftercare") and paper.contains("Earlier visit: Dental implant")
  })
}

test "the heading has three earlier visits oldest first, and a fourth can't be added" {
  play_at_desk((tab, _) => {
    begin_patient(tab, ["White filling"])
    add_visit(tab, ["Root canal"], "2027-02-28", "16:00")
    add_visit(tab, ["Temporary crown", "Root canal"], "2027-02-20", "08:15")
    add_visit(tab, ["White filling"], "2027-03-01", "08:59")
    expect tab.is_disabled("Add an earlier visit")
    expect read(tab, ".earlier, .replaces") == [
      "Earlier visit: Root canal + Temporary crown, finished Saturday, February 20, 2027 at 8:15 AM",
      "Earlier visit: Root canal, finished Sunday, February 28, 2027 at 4:00 PM",
      "Earlier visit: White filling, finished Monday, March 1, 2027 at 8:59 AM",
      "This sheet replaces the ones from those visits.",
    ]
    tab.resize(390, 800)
    expect not tab.overflows_horizontally(css("html"))

    tab.click("Remove earlier visit 1")
    expect tab.value("Time of earlier visit 1") == "08:15" and tab.count(css(".earlier")) == 2
    expect stretches(tab, "Chewing on that side") == ["Right away: Avoid until Mon Mar 1, 11:00 AM"]
    tab.click("Next patient")
    tab.click("White filling")
    expect tab.count(css(".visit, .earlier, .replaces")) == 0 and tab.count(css(".paper")) == 1
  })
}

fn why_not(tab: BrowserTab) -> Text {
  expect tab.count(css(".paper, .held")) == 0 and tab.is_disabled("Print sheet")
  tab.texts(css(".blank")).join("")
}

test "there's no sheet until every visit has a treatment and its own minute, and the desk says why" {
  set_time_limit(120s)
  play_at_desk((tab, lee) => {
    begin_patient(tab, ["White filling"])
    tab.click("Add an earlier visit")
    expect tab.value("Date of earlier visit 1") == "" and tab.value("Time of earlier visit 1") == ""
    expect why_not(tab) == "Pick the treatments of earlier visit 1, or remove it."
    tab.click("Root canal at earlier visit 1")
    for (date, time) in [("", ""), ("2027-02-28", ""), ("", "09:00")] {
      set_finish(tab, 1, date, time)
      expect why_not(tab) == "Enter the date and time when earlier visit 1 finished."
    }

    for (date, time) in [
      ("2027-03-01", "09:00"), ("2027-03-01", "09:01"), ("9999-12-31", "08:00"),
    ] {
      set_finish(tab, 1, date, time)
      expect why_not(tab)
        == "Check the times, since earlier visit 1 has to have finished before this visit."
    }

    set_finish(tab, 1, "2027-02-28", "09:00")
    add_visit(tab, ["Temporary crown"], "2027-02-28", "09:00")
    expect why_not(tab)
      == "Check the times, since earlier visit 1 and earlier visit 2 finished in the same minute."
    set_finish(tab, 2, "2027-02-28", "09:01")
    expect tab.count(css(".earlier")) == 2

    tab.type("Time", "")
    expect why_not(tab) == "Enter the date and time when this visit finished."
    tab.type("Time", "09:00")
    tab.click("White filling")
    expect why_not(tab).starts_with("Pick the treatments of this visit")
    tab.click("White filling")
    set_published(lee, "Temporary crown", false)
    expect becomes_true(15s, () => tab.screen().contains("has withdrawn a treatment"))
  })
}

test "a visit whose aftercare has ended is named on the desk, and leaves no trace on the paper" {
  play_at_desk((tab, _) => {
    begin_patient(tab, ["Tooth extraction"])
    tab.click("Print sheet")
    alone = printout(tab)
    add_visit(tab, ["Tooth extraction"], "2027-02-22", "09:00")
    expect read(tab, ".above-sheet") == [
      "The aftercare for Tooth extraction, finished Monday, February 22, 2027 at 9:00 AM, has ended. It's left off this sheet.",
    ]

    // This is the earliest year that a date field takes.
    add_visit(tab, ["Dental implant"], "1000-01-01", "09:00")
    expect tab.count(css(".above-sheet")) == 2
    tab.click("Print sheet")
    expect printout(tab) == alone and alone.starts_with("Your aftercare")
  })
}

test "a gap is elapsed time when the clocks go forward between the visits" {
  play(() => {
    publish_samples(dentist())
    tab = desk_in_new_york()
    begin_patient(tab, ["White filling"])
    tab.type("Date", "2027-03-14")
    add_visit(tab, ["Tooth extraction"], "2027-03-13", "09:00")
    expect stretches(tab, rinses) == [
      "Right away: Avoid until Sun Mar 14, 10:00 AM",
      "After 1 hour: Do until Sat Mar 20, 10:00 AM",
    ]
    expect read(tab, ".earlier")
      == ["Earlier visit: Tooth extraction, finished Saturday, March 13, 2027 at 9:00 AM"]
  })
}

type Change = none_at_all | time | treatment | removed | added | ended_visit

test "a press doesn't print once any visit has changed, even one that's off the paper" {
  set_time_limit(120s)
  play_at_desk((tab, _) => {
    begin_patient(tab, ["White filling"])
    add_visit(tab, ["Root canal"], "2027-02-28", "09:00")
    add_visit(tab, ["Root canal"], "2026-02-28", "09:00")
    tab.set_network(:late_reply(1500ms), only: asking_again)
    tab.click("Print sheet")
    change = each(Change.all)
    match change {
      :none_at_all => {}
      :time => tab.type("Time of earlier visit 1", "09:01")
      :treatment => tab.click("White filling at earlier visit 1")
      :removed => tab.click("Remove earlier visit 1")
      :added => tab.click("Add an earlier visit")
      :ended_visit => tab.type("Time of earlier visit 2", "09:01")
    }

    wait(5s)
    expect Printer.print.calls.size == Int(change is :none_at_all)
    expect tab.screen().contains("it wasn't printed") == (change != :none_at_all)
  })
}

test "a desk that's out of touch keeps its earlier visits, and catches up with their sheet" {
  play_at_desk((tab, lee) => {
    begin_patient(tab, ["Tooth extraction"])
    add_visit(tab, ["Deep cleaning"], "2027-02-28", "09:00")
    tab.set_network(:offline)
    rule_between(lee, "Deep cleaning", "Tooth extraction", :avoid)
    expect becomes_true(40s, () => tab.is_visible("This desk is out of touch with the server"))
    tab.set_network(:ok)
    expect becomes_true(10s, () => tab.count(css(".paper .earlier")) == 1)
  })
}

test "a sheet saves no time or gap, on the server or on the device" {
  play_at_desk((tab, _) => {
    (rows, since) = (scenarios.stored_rows(), scenarios.checkpoint())
    begin_patient(tab, ["White filling"])
    add_visit(tab, ["Temporary crown"], "2027-02-20", "14:37")
    tab.click("Print sheet")
    tab.hide()
    wait(10s)
    expect Printer.print.calls.size == 1
    expect scenarios.stored_rows() == rows and kept_on_device(tab) == ""
    expect since.places_reached("{9 * 1440 - 337}").is_empty()
    tab.show()
    tab.reload()
    expect tab.count(css(".visit")) == 0
  })
}
