// Notes as they're read: in the dentist's own lines, and with a caution if several apply at once.
// It's 9:00 AM on Monday, March 1, 2027.
import calls { Edit }
import test_tabs { BrowserTab, css, role }
import server/scenarios { TestClient, wait }
import ../site/src/printer { Printer }
import ./instructions { Details }
import ./main { play }
import ./helpers/accounts { dentist }
import ./helpers/desks {
  FakePrinter, add_visit, begin_patient, caution, notice_about, pick_rivals, play_at_desk, printout,
  set_finish,
}
import ./helpers/libraries {
  edit_note, id_of, in_hours, instructions_of, publish, publish_rivals, rewrite,
}
import ./helpers/pages { read, shows }
import ./helpers/ruling { rule }

with scenarios, test_tabs, Printer = FakePrinter {}

fn add_to(client: TestClient, treatment: Str, details: Details) {
  _ = client.send(Server.instructions.add(id_of(client, treatment), details))
}

test "a dose on one line isn't run into the next, on the desk, the paper or a dentist's screens" {
  set_time_limit(120s)
  play_at_desk((desk, lee) => {
    note = "Tablets per dose: 1\n1/2 hour before food"
    tab = lee.open_tab("/treatments/{id_of(lee, "White filling")}")
    tab.click("Add an instruction")
    tab.click(role(:radio, "Do"))
    tab.type("Activity", "Painkillers")
    tab.type("Note for the patient", note)
    tab.click("Add")
    expect shows(tab, note)

    begin_patient(desk, ["White filling"])
    expect shows(desk, note) and not shows(desk, caution)
    desk.click("Print sheet")
    desk.set_printing(true)
    expect shows(desk, note)

    add_to(lee, "Root canal", in_hours(:avoid, "Painkillers", 0, 2))
    tab.visit("/rulings?search=Painkillers")
    expect shows(tab, note)
  })
}

// Somewhere on the screen has the note, and whatever has its first line has all of its lines.
fn expect_whole(tab: BrowserTab, note: Str) {
  places = tab.count(css("body *"), showing: note.lines()[0])
  expect places > 0 and tab.count(css("body *"), showing: note) == places
}

test "wherever a note is shown, it has the lines that the dentist wrote" {
  set_time_limit(120s)
  rest = each(
    "1/2 tablet",
    "2 at night\n\n\n1 at noon",
    "You may take\n- paracetamol\nNever take\n- aspirin",
    "Take it with a full glass of water, and never before driving.\n".repeat(4),
  )
  note = "Each day: 1\n{rest.trim()}"
  play(() => {
    (lee, kim) = (dentist(), dentist("kim"))
    (extraction, _) = publish_rivals(lee)

    // A form gives a colleague's note beside the dentist's own, and Stet cuts a long one short.
    tab = lee.open_tab("/treatments/{extraction}")
    tab.click("Edit Rinsing for the first 24 hours")
    tab.type("Note for the patient", "Gently.")
    rewrite(kim, extraction, in_hours(:avoid, "Rinsing", 0, 24, note: note))
    wait(3s)
    tab.click("Save")
    expect tab.has_text(css("dialog"), "Each day: 1")
    expect_whole(tab, note.first_bytes(150).trim())
    tab.click("Cancel")
    expect_whole(tab, note)

    rule(lee, :avoid)
    desk = pick_rivals(lee)
    expect_whole(desk, note)
    desk.click("Print sheet")
    desk.set_printing(true)
    expect_whole(desk, note)

    for (pile, case) in [
      ("settled", "Extraction over Cleaning"),
      ("between_visits", "Cleaning, then Extraction"),
    ] {
      tab.visit("/rulings?show={pile}")
      tab.click("Review Rinsing: {case}")
      expect_whole(tab, note)
    }

    // A reopened ruling says how the note read before.
    rewrite(kim, extraction, in_hours(:avoid, "Rinsing", 0, 24))
    tab.visit("/rulings")
    expect_whole(tab, note)
  })
}

test "several notes are a list, with a gap between them, and a long word stays on a phone's sheet" {
  play_at_desk((desk, lee) => {
    add_to(lee, "White filling", in_hours(:avoid, "Toffee", 0, 2, note: "It sticks.\nIt pulls."))
    add_to(lee, "Root canal", in_hours(:avoid, "Toffee", 0, 2, note: "W".repeat(300)))
    wait(3s)
    begin_patient(desk, ["White filling", "Root canal"])
    desk.resize(320, 800)
    [first, second] =
      desk.bounding_boxes(css(".entry:has(:nth-child(2).note) li"))[..2] else panic("there are two")
    expect second.y >= first.y + first.height + 3.0
    expect not desk.overflows_horizontally(css("html"))
  })
}

// ## Separate notes

const low_dose = "Take 400 mg every 6 hours."
const high_dose = "Take 600 mg every 8 hours."

fn add_two_doses(client: TestClient) {
  add_to(client, "White filling", in_hours(:do, "Ibuprofen", 0, 48, note: low_dose))
  add_to(client, "Root canal", in_hours(:do, "Ibuprofen", 0, 48, note: high_dose))
}

// The lines of each entry on the sheet that's for doing something.
fn to_do(tab: BrowserTab) -> List<Text> { read(tab, ".entry:has(.do) :is(p, li)") }

fn notices(tab: BrowserTab) -> List<Text> { read(tab, ".desk .alert") }

test "two doses end with the caution, and one press prints it without the desk's notice" {
  play_at_desk((desk, lee) => {
    add_two_doses(lee)
    begin_patient(desk, ["White filling", "Root canal"])
    expect to_do(desk) == ["Do Ibuprofen until Wed Mar 3, 9:00 AM", low_dose, high_dose, caution]
    expect notices(desk) == [notice_about("Ibuprofen")]
    expect desk.bounding_box(css(".desk .alert")).y < desk.bounding_box(css(".paper")).y

    desk.click("Print sheet")
    expect Printer.print.calls.size == 1 and desk.count(css("dialog[open]")) == 0
    paper = printout(desk)
    expect paper.starts_with("Your aftercare") and not paper.contains("Check them")
    expect paper.contains("{low_dose} {high_dose} {caution}")
  })
}

test "the caution and the notice go when the two notes are made the same, or one is emptied" {
  play_at_desk((desk, lee) => {
    add_two_doses(lee)
    begin_patient(desk, ["White filling", "Root canal"])
    saved = instructions_of(lee, id_of(lee, "Root canal")).filter(it => it.note == high_dose)[0]
    edit_note(lee, saved, each(low_dose, ""))
    wait(3s)
    expect to_do(desk) == ["Do Ibuprofen until Wed Mar 3, 9:00 AM", low_dose]
    expect notices(desk).is_empty()
  })
}

test "an earlier visit's dose brings the caution for as long as it has a minute left" {
  play_at_desk((desk, lee) => {
    add_two_doses(lee)
    begin_patient(desk, ["White filling"])
    add_visit(desk, ["Root canal"], "2027-02-28", "09:00")
    rule_line = "Do Ibuprofen until Wed Mar 3, 9:00 AM"
    expect to_do(desk) == [rule_line, low_dose, "Until Tue Mar 2, 9:00 AM: {high_dose}", caution]
    set_finish(desk, 1, "2027-02-27", "09:00")
    expect to_do(desk) == [rule_line, low_dose] and notices(desk).is_empty()
    set_finish(desk, 1, "2027-02-27", "09:01")
    expect to_do(desk) == [rule_line, low_dose, "Until Mon Mar 1, 9:01 AM: {high_dose}", caution]
    expect notices(desk) == [notice_about("Ibuprofen")]
  })
}

test "doses that follow each other only get the caution when two visits make them overlap" {
  play_at_desk((desk, lee) => {
    _ = publish(lee, "Surgery", [
      in_hours(:do, "Ibuprofen", 0, 24, note: "Take 600 mg."),
      in_hours(:do, "Ibuprofen", 24, 72, note: "Take 400 mg."),
    ])
    begin_patient(desk, ["Surgery"])
    expect to_do(desk).size == 3 and not shows(desk, caution) and notices(desk).is_empty()
    add_visit(desk, ["Surgery"], "2027-02-28", "09:00")
    expect to_do(desk) == [
      "Do Ibuprofen until Thu Mar 4, 9:00 AM",
      "Until Tue Mar 2, 9:00 AM: Take 600 mg.",
      "Take 400 mg.",
      caution,
    ]
  })
}

test "a restriction has both of its notes, and no caution" {
  play_at_desk((desk, lee) => {
    _ = publish(lee, "Whitening", [in_hours(:avoid, "Smoking", 0, 24, note: "It stains.")])
    begin_patient(desk, ["Tooth extraction", "Whitening"])
    expect read(desk, ".several li")
      == ["It slows healing.", "Until Tue Mar 2, 9:00 AM: It stains."]
    expect not shows(desk, caution) and notices(desk).is_empty()
  })
}

test "the desk names each activity once, however many entries, notes and spellings it has" {
  play_at_desk((desk, lee) => {
    for (name, ice) in [("A", "Ice pack"), ("B", "ICE-PACK"), ("C", "Icepack")] {
      _ = publish(lee, name, [
        in_hours(:do, ice, 0, 1, note: "As {name} says."),
        in_hours(:do, ice, 2, 3, note: "As {name} says."),
        in_hours(:do, "Gauze", 1, 2, note: "As {name} says."),
        in_hours(:do, "Rest", 1, 2, note: "Lie down."),
      ])
    }

    begin_patient(desk, ["A", "B", "C"])
    expect to_do(desk).count(it => it == caution) == 3
    expect notices(desk) == [notice_about("Ice pack"), notice_about("Gauze")]
  })
}
