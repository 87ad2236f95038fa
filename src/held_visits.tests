// Sheets that earlier visits hold, from the desk to the dentist and back. It's 9:00 AM on Monday,
// March 1, 2027.
import test_tabs { css }
import server/scenarios { becomes_true, wait }
import ../share/advice { Stance }
import ./main { play }
import ./helpers/accounts { dentist, receptionist }
import ./helpers/desks {
  add_visit, begin_patient, gets_sheet, is_held, play_at_desk, set_finish, stretches,
}
import ./helpers/libraries { deep_cleaning, edit_note, in_hours, publish, rinses, tooth_extraction }
import ./helpers/pages { read }
import ./helpers/ruling {
  all_cases, case_between, gap_in, previews_in, rule_between, rule_within, save_ruling,
}

with scenarios, test_tabs

const ask = "Tell the dentist a patient is waiting"

test "two visits need no ruling until they dispute a minute, and then one for one visit is no help" {
  set_time_limit(120s)
  play_at_desk((tab, lee) => {
    begin_patient(tab, [deep_cleaning])
    add_visit(tab, [tooth_extraction], "2027-02-28", "09:00")
    expect stretches(tab, rinses) == ["Right away: Do until Sun Mar 7, 9:00 AM"]
    expect stretches(tab, "Hard exercise") == ["Right away: Avoid until Tue Mar 2, 9:00 AM"]
    set_finish(tab, 1, "2027-02-28", "11:00")
    expect stretches(tab, rinses) == [
      "Right away: Avoid until Mon Mar 1, 11:00 AM",
      "After 2 hours: Do until Sun Mar 7, 11:00 AM",
    ]

    set_finish(tab, 1, "2027-02-28", "11:01")
    expect read(tab, ".held li small") == [
      "Deep cleaning (this visit) asks for it and Tooth extraction (earlier visit, Sunday, February 28, 2027 at 11:01 AM) forbids it, from 2 hours to 2 hours 1 minute after.",
    ]
    rule_within(lee, deep_cleaning, tooth_extraction, :avoid)
    wait(5s)
    expect is_held(tab)
  })
}

test "reception asks about two visits, the dentist rules, and reception comes back to them" {
  set_time_limit(120s)
  play_at_desk((desk, lee) => {
    surgery = lee.open_tab("/treatments")
    begin_patient(desk, [tooth_extraction])
    add_visit(desk, [deep_cleaning], "2027-02-28", "09:00")
    expect is_held(desk) and surgery.texts(css("nav .badge")) == ["3"]
    desk.click(ask)
    expect not desk.is_visible(ask)

    // Another gap is another patient.
    set_finish(desk, 1, "2027-02-28", "09:01")
    expect desk.is_visible(ask)
    begin_patient(desk, ["Root canal"])
    for hour in ["07:00", "08:00"] { add_visit(desk, ["White filling"], "2027-03-01", hour) }

    title = "Tooth extraction, after Deep cleaning (24 hours earlier)"
    wait(3s)
    expect surgery.texts(css("nav .badge")) == ["4"]
    expect surgery.texts(css(".waiting")) == ["Reception is waiting for {title}. Settle it now"]
    surgery.click("Settle it now")
    form = ".card:first-of-type"
    expect surgery.has_text(css(form), "Deep cleaning comes first")
      and gap_in(surgery) == ["0", "24", "0"]
    expect previews_in(surgery, form) == [
      "Do for the first 7 days",
      "Avoid for the first 24 hours, Do from 24 hours to 7 days after",
    ]
    save_ruling(surgery, form, tooth_extraction)
    wait(3s)
    expect surgery.texts(css("nav .badge")) == ["3"]
      and desk.texts(css(".requests .badge")) == ["Ready"]

    desk.click(title)
    expect desk.count(css(".visit")) == 1 and desk.count(css("input:checked")) == 2
    expect desk.is_checked(tooth_extraction) and desk.is_checked("Deep cleaning at earlier visit 1")
    for field in ["Time", "Date of earlier visit 1", "Time of earlier visit 1"] {
      expect desk.value(field) == ""
    }

    desk.type("Time", "09:00")
    expect desk.is_disabled("Print sheet")
    set_finish(desk, 1, "2027-02-28", "09:00")
    expect stretches(desk, rinses) == [
      "Right away: Avoid until Tue Mar 2, 9:00 AM",
      "After 24 hours: Do until Mon Mar 8, 9:00 AM",
    ]
    expect stretches(desk, "Flossing") == ["Right away: Do until Sun Mar 7, 9:00 AM"]
  })
}

test "going back to a request for one visit removes the desk's earlier visits" {
  play_at_desk((tab, _) => {
    begin_patient(tab, [deep_cleaning, tooth_extraction])
    tab.click(ask)
    add_visit(tab, ["Root canal"], "2027-02-28", "09:00")
    expect tab.is_visible(ask)
    tab.click("Deep cleaning + Tooth extraction")
    expect tab.count(css(".visit")) == 0 and not tab.is_visible(ask)
  })
}

test "two treatments have three rulings, each for its own sheets, and an edit reopens them all" {
  set_time_limit(120s)
  play_at_desk((saturday, lee) => {
    rule_between(lee, deep_cleaning, tooth_extraction, :avoid)
    (together, reversed) = (lee.open_tab("/"), lee.open_tab("/"))
    begin_patient(saturday, [tooth_extraction])
    add_visit(saturday, [deep_cleaning], "2027-02-27", "09:00")
    begin_patient(together, [deep_cleaning, tooth_extraction])
    begin_patient(reversed, [deep_cleaning])
    add_visit(reversed, [tooth_extraction], "2027-02-28", "11:01")
    expect gets_sheet(saturday) and is_held(together) and is_held(reversed)

    rule_within(lee, deep_cleaning, tooth_extraction, :avoid)
    rule_between(lee, tooth_extraction, deep_cleaning, :avoid)
    expect gets_sheet(together) and gets_sheet(reversed)

    saved = case_between(lee, deep_cleaning, tooth_extraction).to_do.instruction
    edit_note(lee, saved, "Use warm water.")
    expect all_cases(lee).filter(it => it.status != :open).map(it => it.status)
      == [:reopened, :reopened, :reopened]
    expect becomes_true(15s, () => is_held(saturday) and is_held(together) and is_held(reversed))
  })
}

test "one treatment at two visits needs a ruling between visits" {
  play_at_desk((tab, lee) => {
    begin_patient(tab, [tooth_extraction])
    add_visit(tab, [tooth_extraction], "2027-02-25", "09:00")
    expect is_held(tab)
      and read(tab, ".held li small") == [
        "Tooth extraction (earlier visit, Thursday, February 25, 2027 at 9:00 AM) asks for it and Tooth extraction (this visit) forbids it, for the first 24 hours.",
      ]
    rule_between(lee, tooth_extraction, tooth_extraction, :avoid)
    expect gets_sheet(tab)
      and stretches(tab, rinses) == [
        "Right away: Avoid until Tue Mar 2, 9:00 AM",
        "After 24 hours: Do until Mon Mar 8, 9:00 AM",
      ]
  })
}

test "an earlier visit's own contradiction holds the sheet until its hours are over" {
  play_at_desk((tab, lee) => {
    begin_patient(tab, ["Root canal"])
    add_visit(tab, [deep_cleaning, "Temporary crown"], "2027-02-27", "09:00")
    expect stretches(tab, "Flossing") == ["Right away: Do until Sat Mar 6, 9:00 AM"]
    set_finish(tab, 1, "2027-02-27", "10:00")
    expect is_held(tab)
    rule_within(lee, deep_cleaning, "Temporary crown", :avoid)
    expect gets_sheet(tab)
      and stretches(tab, "Flossing") == [
        "Right away: Avoid until Mon Mar 1, 10:00 AM",
        "After 1 hour: Do until Sat Mar 6, 10:00 AM",
      ]
  })
}

test "a circle of both kinds of ruling holds the sheet, and is shown once reception asks" {
  set_time_limit(120s)
  play(() => {
    lee = dentist()
    for (name, stance) in [
      ("A", Stance.do),
      ("B", Stance.avoid),
      ("C", Stance.do),
      ("D", Stance.avoid),
    ] {
      _ = publish(lee, name, [in_hours(stance, "Rinsing", 0, 96)])
    }

    rule_within(lee, "A", "B", :do)
    rule_within(lee, "C", "D", :do)
    rule_between(lee, "B", "C", :avoid)
    rule_between(lee, "A", "D", :avoid)
    (desk, surgery) = (receptionist().open_tab("/"), lee.open_tab("/rulings"))
    begin_patient(desk, ["C", "D"])
    add_visit(desk, ["A", "B"], "2027-02-28", "09:00")
    expect is_held(desk) and desk.count(css(".held li")) == 4
    expect surgery.is_visible("To settle (2)") and surgery.is_visible("Settled (2)")

    desk.click(ask)
    wait(3s)
    expect surgery.is_visible("To settle (6)") and surgery.texts(css("nav .badge")) == ["6"]
    expect surgery.count(css(".card:nth-of-type(-n+4) .badge", text: "A patient is waiting")) == 4
    expect surgery.has_text(
      css("[aria-label='Rinsing: A and B'] .history"),
      "A (24 hours earlier) beats B (24 hours earlier) beats C (this visit) beats D (this visit) beats A (24 hours earlier).",
    )

    save_ruling(surgery, "[aria-label='Rinsing: A, then D']", "A")
    expect gets_sheet(desk) and read(desk, ".rule") == ["Do Rinsing until Fri Mar 5, 9:00 AM"]
    expect surgery.is_visible("To settle (2)") and surgery.is_visible("Settled (2)")
  })
}
