// No claim says what a view draws, so these tests read the sheet as a patient would.
import calls { Seen }
import test_tabs { css }
import time
import server/scenarios
import ../share/advice { Stance }
import ./main { play }
import ./rulings
import ./helpers/accounts { dentist, desk_in_new_york }
import ./helpers/desks {
  add_visit, begin_patient, caution, notice_about, pick_rivals, play_at_desk,
}
import ./helpers/libraries { in_hours, publish }
import ./helpers/pages { read }
import ./helpers/ruling { rule_between }

with scenarios, test_tabs

test "all that ends at one time is named, and a restriction isn't taken for an instruction" {
  play(() => {
    lee = dentist()
    _ = publish(lee, "Extraction", [in_hours(:avoid, "Smoking", 0, 3), in_hours(:do, "Ice", 1, 3)])
    _ = publish(lee, "Cleaning", [in_hours(:avoid, "Eating", 2, 3), in_hours(:do, "Gauze", 2, 3)])
    expect read(pick_rivals(lee), ".step:last-child h3, .ended") == [
      "Mon Mar 1, 12:00 PM After 3 hours",
      "Instruction ends: Ice · Gauze",
      "Restriction ends: Smoking · Eating",
    ]
  })
}

type Hour = Int where 0 <= it <= 4

table Remark | words: Str {
  silent     | ""
  gently     | "Gently."
  briskly    | "Briskly."
}

// A treatment's one instruction, which is about rinsing. The dentist rules for the earlier of two.
data Drawn { stance: Stance, from: Hour, extra: Hour, note: Remark }

fn Drawn.until(self) -> Int { @from + @extra + 1 }

// What the sheet should say in this hour, and which notes it should give.
fn advice_in(drawn: [Drawn], hour: Int) -> (Stance?, List<Remark>) {
  applying = drawn.filter(it => it.from <= hour < it.until())
  stance = applying.first()?.stance
  unbeaten = applying[..applying.find_where(it => it.stance != stance) else applying.size]
  (stance, Remark.all.filter(note => note != :silent and unbeaten.any(it => it.note == note)))
}

fn needs_caution(drawn: [Drawn], hour: Int) -> Bool {
  (stance, notes) = advice_in(drawn, hour)
  stance is some(:do) and notes.size > 1
}

// The first hour from `from` on in which `lasts` is false.
fn end_of(from: Int, lasts: fn(Int) -> Bool) -> Int {
  var hour = from
  while lasts(hour) { hour += 1 }

  hour
}

// The treatments finish at 1 AM, so everything has ended by noon.
fn clock(hour: Int) -> Text { "Mon Mar 1, {1 + hour}:00 AM" }

fn is_noted(drawn: [Drawn], stance: Stance, note: Remark, hour: Int) -> Bool {
  (said, notes) = advice_in(drawn, hour)
  said == stance and notes.has(note)
}

fn entry_lines(drawn: [Drawn], stance: Stance, from: Int) -> List<Text> {
  until = end_of(from, hour => advice_in(drawn, hour).0 == stance)
  var lines: List<Text> = ["{stance.label} Rinsing until {clock(until)}"]
  oldest_first = Set.of(drawn.filter(it => it.stance == stance).map(it => it.note))
  for start in from..until {
    for note in oldest_first {
      end = end_of(start, hour => is_noted(drawn, stance, note, hour))
      if end == start or is_noted(drawn, stance, note, start - 1) { continue }
      lines.push(match (start == from, end == until) {
        (true, true) => note.words
        (true, false) => "Until {clock(end)}: {note.words}"
        (false, _) => "From {clock(start)} until {clock(end)}: {note.words}"
      })
    }
  }

  if end_of(from, hour => hour < until and not needs_caution(drawn, hour)) < until {
    lines.push(caution)
  }

  lines
}

fn sheet_lines(drawn: [Drawn]) -> List<Text> {
  var lines = List<Text>()
  for hour in 0..10 {
    (earlier, now) = (advice_in(drawn, hour - 1).0, advice_in(drawn, hour).0)
    if now == earlier { continue }
    lines.push(
      if hour == 0 {
        "{clock(hour)} Right away"
      } else {
        "{clock(hour)} After {hour.with_noun("hour", "hours")}"
      }
    )
    match (earlier, now) {
      (_, some(stance)) => lines.append(entry_lines(drawn, stance, hour))
      (some(:do), none) => lines.push("Instruction ends: Rinsing")
      (_, none) => lines.push("Restriction ends: Rinsing")
    }
  }

  lines
}

test "from the dentist's entries to the paper, it matches a model that goes hour by hour" (
  drawn: [Drawn; 4],
) {
  set_time_limit(120s)
  play(() => {
    lee = dentist()
    for i, it in drawn {
      _ = publish(lee, "Treatment {i}", [
        in_hours(it.stance, "Rinsing", it.from, it.until(), note: it.note.words),
      ])
    }

    for case in lee.send(Server.rulings.list()) {
      winner = if case.to_do.treatment < case.to_avoid.treatment { Stance.do } else { :avoid }
      lee.send(Server.rulings.decide(Seen.of(case.question), winner, ""))
    }

    tab = lee.open_tab("/")
    tab.type("Time", "01:00")
    for i in 0..drawn.size { tab.click("Treatment {i}") }
    lines = sheet_lines(drawn)
    expect read(tab, ".step :is(h3, p, li)") == lines
    expect read(tab, ".desk .alert").count(it => it == notice_about("Rinsing"))
      == Int(lines.has(caution))
  })
}

test "on a phone, no date is split between lines, and the page doesn't scroll sideways" {
  set_time_limit(120s)
  play_at_desk((tab, lee) => {
    rule_between(lee, "Deep cleaning", "Tooth extraction", :avoid)
    begin_patient(tab, ["Tooth extraction"])
    add_visit(tab, ["Deep cleaning"], "2027-02-28", "09:00")

    // The boxes that are measured have every date on the sheet, with its weekday.
    (dates, paper) = (read(tab, ".paper .date"), read(tab, ".paper")[0])
    expect dates[..4]
      == ["Monday, March 1, 2027", "Sunday, February 28, 2027", "Mon Mar 1", "Mon Mar 1"]
    expect dates.size == paper.words().list().count(it => it is "Mar" | "March" | "February")
    for width in [390, 360, 320] {
      tab.resize(width, 800)

      // One line is under 20 pixels high, and two are over 30.
      expect tab.bounding_boxes(css(".paper .date")).all(it => it.height < 25)
      expect not tab.overflows_horizontally(css("html"))
    }
  })
}

// ## Long sheets

test "a restriction for a year doesn't read as if it ended at once" {
  play(() => {
    lee = dentist()
    _ = publish(lee, "Implant", [in_hours(:avoid, "Smoking", 0, 365 * 24)])
    tab = lee.open_tab("/")
    tab.click("Implant")
    tab.type("Date", "2027-01-08")
    expect read(tab, ".step h3, .rule") == [
      "Fri Jan 8, 9:00 AM Right away",
      "Avoid Smoking until Sat Jan 8, 2028, 9:00 AM",
      "Sat Jan 8, 2028, 9:00 AM After 365 days",
    ]
  })
}

// A patient takes a date that has no year for the nearest one to their visit.
fn nearest_to(visit: time.Date, month: Int, day: Int) -> time.Date? {
  [visit.year - 1, visit.year, visit.year + 1]
    .filter_map(year => time.Date.of(year, month, day))
    .min_by(date => (date.day_number() - visit.day_number()).abs())
}

test "in each week of a year, no date can be taken for another" {
  set_time_limit(120s)
  play(() => {
    lee = dentist()
    days = List.filled_by(53, week => 1 + 7 * week)
    _ = publish(lee, "Implant", days.map(n => in_hours(:avoid, "Food {n}", 0, n * 24)))
    tab = lee.open_tab("/")
    tab.click("Implant")
    for typed in ["2027-01-08", "2027-07-01", "2027-12-31", "2028-02-29"] {
      tab.type("Date", typed)
      visit = time.Date.parse(typed) else panic("it's a date")
      for lines in [read(tab, ".rule"), read(tab, ".quiet h3")] {
        expect lines.size == days.size
        for i, line in lines {
          end = visit.plus_days(days[i]) else panic("it's in range")
          expect line.contains(" {end.day}, ")
          expect line.contains(", {end.year}, ") or nearest_to(visit, end.month, end.day) == end
        }
      }
    }
  })
}

test "in the hour that's repeated, a time means the earlier of the two" {
  play(() => {
    _ = publish(dentist(), "Implant", [in_hours(:avoid, "Smoking", 0, 2)])
    tab = desk_in_new_york()
    tab.click("Implant")
    tab.type("Date", "2027-11-07")
    tab.type("Time", "01:30")
    expect read(tab, ".rule") == ["Avoid Smoking until Sun Nov 7, 2:30 AM"]
  })
}

test "a sheet says that the clocks change, even if they've changed back by its end" {
  play(() => {
    _ = publish(dentist(), "Implant", [in_hours(:do, "Flossing", 30 * 24, 300 * 24)])
    tab = desk_in_new_york()
    tab.click("Implant")
    tab.type("Time", "09:00")
    expect read(tab, ".step h3")[0] == "Wed Mar 31, 10:00 AM After 30 days"
    expect tab.screen().contains("The clocks change")
  })
}

test "a sheet says that the clocks change exactly when they do, between the visit and its end" {
  set_time_limit(120s)
  play(() => {
    (lee, lengths) = (dentist(), [1, 14, 130, 250, 365])
    for days in lengths {
      _ = publish(lee, "{days} days", [in_hours(:avoid, "Smoking", 0, days * 24)])
    }

    // They change in the night before each of these days.
    changes = ["2027-03-14", "2027-11-07", "2028-03-12", "2028-11-05"].filter_map(
      day => time.Date.parse(day)
    )
    tab = desk_in_new_york()
    tab.type("Time", "12:00")
    for days in lengths {
      tab.click("{days} days")
      for typed in ["2027-01-08", "2027-03-13", "2027-03-14", "2027-11-06", "2027-11-07"] {
        tab.type("Date", typed)
        visit = time.Date.parse(typed) else panic("it's a date")
        expect tab.screen().contains("The clocks change")
          == changes.any(day => 0 < day.day_number() - visit.day_number() <= days)
      }

      tab.click("{days} days")
    }
  })
}
