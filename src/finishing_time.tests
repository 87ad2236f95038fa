// A finishing time that may be the last patient's, or a slip of the hand.
import test_tabs { BrowserTab }
import time
import server/scenarios { wait }
import ../site/src/printer { Printer }
import ./helpers/desks { FakePrinter, add_visit, asking_again, play_at_desk, printout }
import ./helpers/libraries { deep_cleaning, set_published, tooth_extraction }
import ./helpers/pages { read }

with scenarios, test_tabs, Printer = FakePrinter {}

fn warnings(tab: BrowserTab) -> List<Text> { read(tab, "[aria-label='Finished at'] .warning") }
fn questions(tab: BrowserTab) -> List<Text> { read(tab, "dialog h2") }

// A hidden tab doesn't follow changes, which makes a long wait cheap.
fn leave_for(tab: BrowserTab, duration: Duration) {
  tab.hide()
  wait(duration)
  tab.show()
}

test "a patient doesn't get the last patient's time because Next patient was forgotten" {
  set_time_limit(120s)
  play_at_desk(picked: ["White filling"], (tab, _) => {
    leave_for(tab, 1h)
    expect warnings(tab).is_empty()
    wait(65s)
    untouched = warnings(tab)
    leave_for(tab, 59m)
    tab.click("Root canal")
    tab.click("White filling")
    tab.click("Print sheet")
    expect Printer.print never called
    expect untouched == ["Check the time, since it's 1 hour and 1 minute behind the clock."]
    expect questions(tab) == ["Did the treatment finish on Monday, March 1, 2027 at 9:00 AM?"]
    tab.click("Cancel")
    wait(5s)
    expect Printer.print never called and not tab.screen().contains("it wasn't printed")
    expect tab.value("Time") == "09:00" and tab.is_checked("Root canal")

    tab.click("Set to now")
    expect warnings(tab).is_empty()
    tab.click("Print sheet")
    expect Printer.print.calls.size == 1
    expect printout(tab).contains("Avoid Hot food and drinks until Mon Mar 1, 1:00 PM")
  })
}

test "a time is doubtful from 61 minutes either side of the clock" {
  set_time_limit(120s)
  play_at_desk(picked: ["Root canal"], (tab, _) => {
    (typed, off) = each(
      ("08:00", ""),
      ("10:00", ""),
      ("07:59", "1 hour and 1 minute behind"),
      ("10:01", "1 hour and 1 minute ahead of"),
      ("21:00", "12 hours ahead of"),
    )
    tab.type("Time", typed)
    expect warnings(tab).join("")
      == if off.is_empty() { "" } else { "Check the time, since it's {off} the clock." }
    tab.click("Print sheet")
    expect (questions(tab).size, Printer.print.calls.size)
      == if off.is_empty() { (0, 1) } else { (1, 0) }
  })
}

test "the warning counts a day from 24 hours, though a gap of the same length doesn't" {
  play_at_desk(picked: [tooth_extraction], (tab, _) => {
    tab.type("Date", "2027-02-28")
    tab.type("Time", "07:59")
    add_visit(tab, [deep_cleaning], "2027-02-27", "06:58")
    tab.click("Tell the dentist a patient is waiting")
    expect warnings(tab)[0]
      == "Check the time, since it's 1 day and 1 hour and 1 minute behind the clock."
    expect read(tab, ".requests .link")
      == ["Tooth extraction, after Deep cleaning (25 hours 1 minute earlier)"]
  })
}

test "a yes prints the doubtful time once, and only if the server then agrees" {
  set_time_limit(120s)
  play_at_desk(picked: ["Root canal"], (tab, lee) => {
    tab.type("Time", "07:00")
    tab.click("Print sheet")
    tab.click("Yes, print")
    sheet = printout(tab)
    expect sheet.starts_with("Your aftercare") and not sheet.contains("the clock")
    expect sheet.contains("Finished Monday, March 1, 2027 at 7:00 AM")

    wait(1s)
    tab.click("Print sheet")
    expect questions(tab).size == 1
    set_published(lee, "Root canal", false)
    wait(each(0s, 3s))
    tab.click(each("Yes, print", "Cancel"))
    wait(5s)
    expect Printer.print.calls.size == 1
  })
}

test "the server is asked after the yes" {
  play_at_desk(picked: ["Root canal"], (tab, _) => {
    tab.type("Time", "07:00")
    tab.click("Print sheet")
    wait(3s)
    tab.set_network(:late_request(1s), only: asking_again)
    tab.click("Yes, print")
    expect Printer.print never called
    wait(2s)
    expect Printer.print.calls.size == 1
  })
}

type Answer = yes | cancel | escape
type Seconds = Int where 0 <= it <= 70
type Slack = Int where -2 <= it <= 2

table Distance | minutes: Int {
  hour         | 60
  none_at_all  | 0
  half_a_day   | 720
  day          | 1440
}

// Reception enters a time that's about this far from the clock, dawdles, and presses Print sheet.
data Attempt {
  keeps_time: Bool,
  distance: Distance,
  slack: Slack,
  is_ahead: Bool,
  before_press: Seconds,
  before_answer: Seconds,
  answer: Answer,
}

fn clock_minute() -> Int { Clock.now().ms() / 60_000 }

test "a sheet is printed exactly when its time is within an hour at the press, or gets a yes" (
  attempts: [Attempt; 4],
) {
  set_time_limit(120s)
  play_at_desk(picked: ["Root canal"], (tab, _) => {
    var entered = clock_minute(), expected = 0
    for it in attempts {
      if not it.keeps_time {
        entered = clock_minute() + it.slack + it.distance.minutes * if it.is_ahead { 1 } else { -1 }
        tab.type("Date", "{time.date(Moment.from_ms(entered * 60_000))}")
        tab.type("Time", "{(entered / 60 % 24).zero_pad(2)}:{(entered % 60).zero_pad(2)}")
      }

      leave_for(tab, 1s * (1 + it.before_press))
      is_doubtful = (entered - clock_minute()).abs() > 60
      way = if entered > clock_minute() { "ahead of the clock" } else { "behind the clock" }
      expect warnings(tab).count(text => text.contains(way)) == Int(is_doubtful)

      finished = read(tab, ".finished")[0].replace("Finished ", "")
      tab.click("Print sheet")
      if is_doubtful {
        leave_for(tab, 1s * it.before_answer)
        expect questions(tab) == ["Did the treatment finish on {finished}?"]
        expect Printer.print.calls.size == expected
        match it.answer {
          :yes => tab.click("Yes, print")
          :cancel => tab.click("Cancel")
          :escape => tab.press("escape")
        }
      }

      is_printed = not is_doubtful or it.answer is :yes
      expected += Int(is_printed)
      expect Printer.print.calls.size == expected and questions(tab).is_empty()
      paper = printout(tab)
      expect paper.contains("Finished {finished}") == is_printed and not paper.contains("the clock")
    }
  })
}
