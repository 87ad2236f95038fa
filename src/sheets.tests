import calls { Edit, Seen }
import test_tabs { css }
import server/scenarios { anonymous, becomes_true, wait }
import ./main { play }
import ./practice { Letterhead }
import ./rulings
import ./treatments
import ./helpers/accounts { dentist, desk_in_new_york, receptionist }
import ./helpers/desks {
  gets_sheet, hours_before, is_held, lines, pick_rivals, play_at_desk, stretches,
}
import ./helpers/libraries {
  as_seen, deep_cleaning, in_hours, publish, publish_rivals, rewrite, rinses, tooth_extraction,
}
import ./helpers/pages { kept_on_device, read }
import ./helpers/ruling { publish_circle, rule, rule_within }

with scenarios

test "a sheet is held until there's a ruling, and again after an edit" {
  play(() => {
    (lee, ann) = (dentist(), receptionist())
    (extraction, cleaning) = publish_rivals(lee)
    both: List<Text> = [extraction, cleaning]
    expect lines(ann, both) is none and lines(lee, both) is none
    expect lines(ann, [cleaning]) == some(["Avoid Smoking 24-72", "Do Rinsing 2-48"])

    rule(lee, :avoid)
    expect lines(ann, both)
      == some(["Avoid Rinsing 0-24", "Avoid Smoking 0-72", "Do Rinsing 24-48"])
    rule(lee, :do)
    expect lines(ann, both) == some(["Avoid Rinsing 0-2", "Avoid Smoking 0-72", "Do Rinsing 2-48"])
    expect ann.send(Server.sheets.make([cleaning, extraction, cleaning]))
      == ann.send(Server.sheets.make(both))

    rewrite(lee, extraction, in_hours(:avoid, "Rinsing", 0, 12))
    expect lines(ann, both) is none

    // An edit that ends the contradiction needs no ruling.
    rewrite(lee, extraction, in_hours(:avoid, "Rinsing", 0, 1))
    expect lines(ann, both) == some(["Avoid Rinsing 0-1", "Avoid Smoking 0-72", "Do Rinsing 2-48"])
  })
}

test "a treatment that's withdrawn or unknown is never just left off a sheet" {
  play(() => {
    lee = dentist()
    (extraction, cleaning) = publish_rivals(lee)
    lee.send(Server.treatments.set_published(as_seen(lee, cleaning), false))
    for other in [cleaning, "unknown"] {
      expect lee.send(Server.sheets.make([extraction, other])) is :unavailable
    }

    expect lee.send(Server.sheets.make([])) is :unavailable
    expect anonymous().send(Server.sheets.make([extraction])) fails e and e.kind is :signed_out
  })
}

test "rulings that go round in a circle hold the sheet, and are shown to the dentist"
    with test_tabs {
  play(() => {
    lee = dentist()
    ids = publish_circle(lee)
    expect lines(lee, ids) is none and lines(lee, ids[..3]) == some(["Do Rinsing 0-9"])
    tab = lee.open_tab("/rulings")
    expect tab.is_visible("To settle (4)")
      and tab.screen().contains("A beats B beats C beats D beats A.")
    rule(lee, :avoid)
    expect lines(lee, ids) == some(["Avoid Rinsing 0-9"])
  })
}

// ## With earlier visits

test "each instruction counts from its own visit, and hours that are over can't hold a sheet" {
  play(() => {
    (lee, ann) = (dentist(), receptionist())
    (extraction, cleaning) = publish_rivals(lee)
    expect lines(ann, [cleaning], earlier: [hours_before(22, [extraction])])
      == some(["Avoid Rinsing 0-2", "Avoid Smoking 0-72", "Do Rinsing 2-48"])
    expect lines(ann, [cleaning], earlier: [hours_before(24, [extraction, cleaning])])
      == some(["Avoid Smoking 0-72", "Do Rinsing 0-48"])

    // A ruling for one visit applies within an earlier one, and never between two.
    filling = publish(lee, "Filling", [in_hours(:avoid, "Eating", 0, 2)])
    both: EarlierVisits = [hours_before(23, [extraction, cleaning])]
    expect lines(ann, [filling], earlier: both) is none
    rule(lee, :avoid)
    expect lines(ann, [filling], earlier: both)
      == some(["Avoid Eating 0-2", "Avoid Rinsing 0-1", "Avoid Smoking 0-49", "Do Rinsing 1-25"])
    :held([hold]) = ann.send(Server.sheets.make([cleaning], [hours_before(21, [extraction])]))
      else panic("one pair holds it")
    expect hold.asked_by == Source { treatment: "Cleaning", gap: 0 }
    expect hold.forbidden_by == Source { treatment: "Extraction", gap: 21 * 60 }
    expect hold.span == Span { from: 120, until: 180 }
  })
}

test "a visit ends with its last instruction, but its treatments still have to be published" {
  play(() => {
    lee = dentist()
    (extraction, cleaning) = publish_rivals(lee)
    gaps = [1 << 52, 48 * 60, 48 * 60 - 1]
    earlier: EarlierVisits = gaps.map(gap => Visit { treatment_ids: [extraction], gap })
    :ready(sheet) = lee.send(Server.sheets.make([cleaning], earlier)) else panic("nothing holds it")
    expect sheet.earlier.map(it => it.has_ended) == [true, true, false]
    expect sheet.earlier.all(it => it.treatments == ["Extraction"])

    lee.send(Server.treatments.set_published(as_seen(lee, extraction), false))
    expect lee.send(Server.sheets.make([cleaning], [earlier[0]])) is :unavailable
  })
}

test "earlier visits that the desk couldn't have sent are refused" {
  play(() => {
    ann = receptionist()
    status = each(
      (200, [3, 2, 1]),
      (400, [4, 3, 2, 1]),
      (400, [2, 2]),
      (400, [1, 2]),
      (400, [0]),
      (400, [-1]),
    )
    visits = status.1.map(gap => Text(`{"treatment_ids": ["a"], "gap": ` + "{gap}}")).join(", ")
    body = `{"treatment_ids": ["a"], "earlier": [` + visits + "]}"
    expect ann.post("/_calls/sheets/make", body).status() == status.0
    expect EarlierVisits.of([hours_before(1, [])]) is none
  })
}

// ## Through the page

test "a receptionist gets one timeline, in clock times" with test_tabs {
  play(() => {
    lee = dentist()
    _ = publish_rivals(lee)
    rule(lee, :avoid)
    letterhead = Letterhead { name: "Harbor Dental", phone: "555 0100", closing: "Worried?" }
    _ = lee.send(
      Server.practice.update(Edit.of(lee.send(Server.practice.letterhead()), letterhead))
    )
    tab = pick_rivals(receptionist())
    tab.type("Time", "14:30")
    expect read(tab, ".masthead p")
      == ["Cleaning + Extraction", "Finished Monday, March 1, 2027 at 2:30 PM", "Harbor Dental"]
    expect read(tab, ".step h3, .rule, .ended") == [
      "Mon Mar 1, 2:30 PM Right away",
      "Avoid Rinsing until Tue Mar 2, 2:30 PM",
      "Avoid Smoking until Thu Mar 4, 2:30 PM",
      "Tue Mar 2, 2:30 PM After 24 hours",
      "Do Rinsing until Wed Mar 3, 2:30 PM",
      "Wed Mar 3, 2:30 PM After 48 hours",
      "Instruction ends: Rinsing",
      "Thu Mar 4, 2:30 PM After 72 hours",
      "Restriction ends: Smoking",
    ]
    expect read(tab, ".closing > *") == ["Worried?", "Call 555 0100"]
    expect read(tab, ".axis span") == ["0", "24 h", "48 h", "72 h"]
    expect tab.attribute(css(".bar.do"), "aria-label")
      == "Do: Rinsing, from 24 hours to 48 hours after"
  })
}

test "a note says when it applies, if that's less than its merged instruction" with test_tabs {
  play(() => {
    lee = dentist()
    _ = publish(lee, "Extraction", [
      in_hours(:do, "Ice", 1, 4, note: "Press firmly."),
      in_hours(:do, "Ice", 8, 9, note: "Once more."),
    ])
    _ = publish(lee, "Cleaning", [in_hours(:do, "Ice", 2, 6, note: "Take breaks.")])
    expect read(pick_rivals(lee), ".rule, .note") == [
      "Do Ice until Mon Mar 1, 3:00 PM",
      "Until Mon Mar 1, 1:00 PM: Press firmly.",
      "From Mon Mar 1, 11:00 AM until Mon Mar 1, 3:00 PM: Take breaks.",
      "Do Ice until Mon Mar 1, 6:00 PM",
      "Once more.",
    ]
  })
}

test "24 hours are still 24 hours when the clocks go forward" with test_tabs {
  play(() => {
    lee = dentist()
    _ = publish_rivals(lee)
    tab = desk_in_new_york()
    tab.click("Extraction")
    (other_day, clocks) = ("it isn't today's", "The clocks change")
    expect tab.value("Time") == "04:00"
    expect not tab.screen().contains(other_day) and not tab.screen().contains(clocks)
    tab.type("Date", "2027-03-13")
    tab.type("Time", "15:00")
    expect read(tab, ".rule")[0] == "Avoid Rinsing until Sun Mar 14, 4:00 PM"
    expect tab.screen().contains(other_day) and tab.screen().contains(clocks)
  })
}

test "the time follows the clock until a sheet is begun, or a time is typed" with test_tabs {
  play(() => {
    lee = dentist()
    _ = publish_rivals(lee)
    _ = lee.send(Server.treatments.add("A draft"))
    tab = lee.open_tab("/")
    expect read(tab, ".pick") == ["Cleaning", "Extraction"]
    wait(3m)
    tab.click("Extraction")
    wait(2m)
    expect tab.value("Time") == "09:03"
    tab.click("Next patient")
    expect tab.value("Time") == "09:05" and not tab.is_checked("Extraction")

    tab.type("Date", "2027-02-28")
    wait(1m)
    tab.click("Extraction")
    expect read(tab, ".rule")[0] == "Avoid Rinsing until Mon Mar 1, 9:05 AM"
    tab.type("Date", "2099-12-31")
    expect read(tab, ".rule")[0] == "Avoid Rinsing until Fri Jan 1, 9:05 AM"
    tab.type("Time", "")
    expect tab.is_disabled("Print sheet") and tab.count(css(".paper")) == 0
  })
}

test "a sheet on the screen comes with a ruling, and goes with an edit or a withdrawal"
    with test_tabs {
  play(() => {
    lee = dentist()
    (extraction, _) = publish_rivals(lee)
    tab = pick_rivals(receptionist())
    expect read(tab, ".held li small")
      == ["Cleaning asks for it and Extraction forbids it, from 2 hours to 24 hours after."]
    expect tab.is_disabled("Print sheet")
    rule(lee, :avoid)
    expect becomes_true(15s, () => tab.count(css(".paper")) == 1)
    rewrite(lee, extraction, in_hours(:avoid, "Rinsing", 0, 12))
    expect becomes_true(15s, () => tab.count(css(".paper")) == 0) and tab.is_disabled("Print sheet")
    lee.send(Server.treatments.set_published(as_seen(lee, extraction), false))
    expect becomes_true(15s, () => tab.screen().contains("has withdrawn a treatment"))
  })
}

test "reception is shown each unsettled pair once, and no other" with test_tabs {
  play(() => {
    lee = dentist()
    extraction = publish(lee, "Extraction", [
      in_hours(:avoid, "Rinsing", 0, 6), in_hours(:avoid, "Flossing", 0, 48),
      in_hours(:do, "Ice", 1, 9),
    ])
    _ = publish(lee, "Cleaning", [
      in_hours(:do, "Rinsing", 2, 48), in_hours(:do, "Flossing", 24, 72),
      in_hours(:avoid, "Ice", 0, 3), in_hours(:avoid, "Ice", 7, 12),
    ])
    _ = publish(lee, "Crown", [in_hours(:avoid, "Flossing", 0, 96)])
    for case in lee.send(Server.rulings.list())
        .filter(it => it.to_avoid.treatment == "Extraction") {
      lee.send(Server.rulings.decide(Seen.of(case.question), :avoid, ""))
    }

    // That leaves Ice open twice, Rinsing reopened, and Flossing open only with Crown.
    rewrite(lee, extraction, in_hours(:avoid, "Rinsing", 0, 5))
    expect read(pick_rivals(receptionist()), ".held li strong, .held li small") == [
      "Ice",
      "Extraction asks for it and Cleaning forbids it, from 1 hour to 3 hours after.",
      "Ice",
      "Extraction asks for it and Cleaning forbids it, from 7 hours to 9 hours after.",
      "Rinsing",
      "Cleaning asks for it and Extraction forbids it, from 2 hours to 5 hours after.",
    ]
  })
}

test "a sheet that's held on two activities appears once both have rulings" with test_tabs {
  play_at_desk(picked: [tooth_extraction, "Temporary crown", deep_cleaning], (tab, lee) => {
    expect read(tab, ".held li strong") == [rinses, "Flossing"]
    rule_within(lee, deep_cleaning, tooth_extraction, :avoid)
    expect becomes_true(15s, () => read(tab, ".held li strong") == ["Flossing"]) and is_held(tab)
    rule_within(lee, deep_cleaning, "Temporary crown", :avoid)
    expect gets_sheet(tab)
    expect stretches(tab, rinses) == [
      "Right away: Avoid until Tue Mar 2, 9:00 AM",
      "After 24 hours: Do until Mon Mar 8, 9:00 AM",
    ]
    expect stretches(tab, "Flossing") == [
      "Right away: Avoid until Wed Mar 3, 9:00 AM",
      "After 48 hours: Do until Mon Mar 8, 9:00 AM",
    ]
    expect read(tab, ".step:last-child :is(h3, p)")
      == ["Mon Mar 15, 9:00 AM After 14 days", "Restriction ends: Sticky food"]
  })
}

test "a screen that's behind doesn't print" with test_tabs {
  play(() => {
    lee = dentist()
    (extraction, _) = publish_rivals(lee)
    rule(lee, :avoid)
    tab = pick_rivals(receptionist())
    tab.click("Print sheet")
    expect not tab.screen().contains("it wasn't printed")

    // The page may not have heard of this edit by the time that it has the server's answer.
    tab.set_network(:late_request(1s), only: "POST /_calls/sheets/make")
    tab.click("Print sheet")
    rewrite(lee, extraction, in_hours(:avoid, "Rinsing", 0, 12))
    expect becomes_true(3s, () => tab.screen().contains("it wasn't printed"))
  })
}

test "the desk fits a phone, and only the sheet is printed" with test_tabs {
  play(() => {
    lee = dentist()
    _ = publish_rivals(lee)
    rule(lee, :avoid)
    tab = pick_rivals(lee)
    tab.resize(390, 800)
    expect not tab.overflows_horizontally(css("html"))
    expect tab.is_visible("Next patient")
      and tab.is_visible("Set to now")
      and tab.is_visible("Account menu")
    tab.click("Print sheet")
    tab.set_printing(true)
    expect tab.is_visible("Your aftercare")
    for control in ["Next patient", "Set to now", "Account menu"] {
      expect not tab.is_visible(control)
    }
  })
}

// ## What's left behind

test "neither a sheet nor its finishing time is saved, logged or kept on the device"
    with test_tabs {
  play(() => {
    (lee, ann) = (dentist(), receptionist())
    (extraction, _) = publish_rivals(lee)
    rule(lee, :avoid)
    (rows, since) = (scenarios.stored_rows(), scenarios.checkpoint())
    tab = pick_rivals(ann)

    // There's nowhere to enter anything but the two treatments, a date and a time.
    expect tab.count(css("input, textarea, select")) == 4
    tab.type("Date", "2026-12-31")
    tab.type("Time", "23:17")
    tab.click("Print sheet")
    tab.click("Yes, print")
    tab.hide()
    wait(10s)
    expect scenarios.stored_rows() == rows and rows.any(row => row.value.contains("Rinsing"))
    expect kept_on_device(tab) == ""
    for text in ["Rinsing", "Extraction", extraction] {
      expect since.places_reached(text).is_empty()
    }

    tab.show()
    tab.reload()
    expect (tab.value("Date"), tab.value("Time")) == ("2027-03-01", "09:00")
    expect not tab.is_checked("Extraction") and tab.count(css(".paper")) == 0

    // Typing in an ordinary form is kept, so this test can see what is.
    tab.visit("/account")
    tab.type("Your name", "Annabel")
    tab.hide()
    expect kept_on_device(tab).contains("Annabel")
  })
}
