// What reaches the paper when the browser prints, whether or not Print sheet asked it to.
import test_tabs { BrowserTab, css }
import server/scenarios { TestClient, becomes_true, wait }
import ../site/src/printer { Printer }
import ./people
import ./helpers/desks { FakePrinter, asking_again, play_with_sheet, printout }
import ./helpers/libraries { deep_cleaning, tooth_extraction }
import ./helpers/ruling { case_within, rule_within, take_back }

with scenarios, test_tabs, Printer = FakePrinter {}

const one_line = "Use the Print sheet button to print a sheet."

test "the browser's own Print gives one line, before and after Print sheet's dialog" {
  play_with_sheet((tab, _) => {
    expect printout(tab) == one_line and not tab.is_visible(one_line)
    tab.click("Print sheet")
    sheet = printout(tab)
    expect sheet.starts_with("Your aftercare") and sheet.ends_with("Salt-water rinses · Flossing")
    expect not sheet.contains(one_line) and Printer.print.calls.size == 1
    expect printout(tab) == one_line
  })
}

test "a desk that's out of touch doesn't print a sheet whose ruling has been taken back" {
  play_with_sheet((tab, lee) => {
    tab.set_network(:offline)
    take_back(lee, case_within(lee, deep_cleaning, tooth_extraction))
    expect printout(tab) == one_line
  })
}

// Each of these leaves the desk with no press that's owed a print dialog.
type Situation =
  | nothing_picked
  | held
  | no_time
  | menu_open
  | question_open
  | question_cancelled
  | offline
  | press_unanswered
  | press_failed
  | press_refused
  | dialog_closed
  | dialog_never_opened
  | pressed_for_other_treatments
  | pressed_for_other_time
  | pressed_for_other_ruling
  | pressed_and_came_back

fn arrange(tab: BrowserTab, lee: TestClient, situation: Situation) {
  match situation {
    :nothing_picked => tab.click("Next patient")
    :held => {
      tab.click("Temporary crown")
      tab.click("Tell the dentist a patient is waiting")
    }
    :no_time => tab.type("Time", "")
    :menu_open => tab.click("Account menu")
    :question_open | :question_cancelled => {
      tab.type("Time", "07:00")
      tab.click("Print sheet")
      if situation is :question_cancelled { tab.click("Cancel") }
    }
    :offline => {
      tab.set_network(:offline)
      wait(10s)
    }
    :press_unanswered => {
      tab.set_network(:late_reply(1500ms), only: asking_again)
      tab.click("Print sheet")
    }
    :press_failed => {
      tab.set_network(:offline)
      tab.click("Print sheet")
      wait(10s)
    }
    :press_refused => {
      tab.set_network(:late_reply(1500ms), only: asking_again)
      tab.click("Print sheet")
      tab.click("Root canal")
      expect becomes_true(3s, () => tab.screen().contains("it wasn't printed"))
    }
    :dialog_closed => for _ in 0..2 {
      tab.click("Print sheet")
      expect printout(tab).starts_with("Your aftercare")
    }
    :dialog_never_opened => {
      tab.click("Print sheet")
      wait(5s)
    }
    :pressed_for_other_treatments => {
      tab.click("Print sheet")
      tab.click("Root canal")
    }
    :pressed_for_other_time => {
      tab.click("Print sheet")
      tab.type("Time", "08:30")
    }
    :pressed_for_other_ruling => {
      tab.click("Print sheet")
      rule_within(lee, deep_cleaning, tooth_extraction, :do)
      expect becomes_true(1s, () => tab.screen().contains("After 2 hours"))
    }
    :pressed_and_came_back => {
      tab.click("Print sheet")
      tab.click(css("nav a", text: "Treatments"))
      tab.back()
    }
  }
}

test "whatever is on the desk, the paper has just the one line unless a press is owed a dialog" {
  set_time_limit(5m)
  play_with_sheet((tab, lee) => {
    arrange(tab, lee, each(Situation.all))
    expect printout(tab) == one_line
  })
}

test "a sheet stays in its print dialog for as long as that's open" {
  play_with_sheet((tab, _) => {
    tab.click("Print sheet")
    tab.set_printing(true)
    wait(1m)
    expect tab.is_visible("Your aftercare") and not tab.is_visible(one_line)
  })
}

test "once the session has ended, the paper has the form to sign in, and no sheet" {
  play_with_sheet((tab, lee) => {
    ann = lee.send(Server.people.list()).filter(it => it.name == "ann")[0]
    lee.send(Server.people.set_disabled(ann.id, true))
    expect becomes_true(30s, () => tab.is_visible("Your session has ended."))
    tab.set_printing(true)
    expect tab.is_visible("Your session has ended.") and tab.texts(css(".paper")).is_empty()
  })
}

test "the browser's own Print still prints other screens" {
  play_with_sheet((tab, _) => {
    tab.click(css("nav a", text: "Treatments"))
    expect printout(tab).contains("Root canal") and not printout(tab).contains(one_line)
  })
}
