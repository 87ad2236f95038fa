// What's on the screen of a desk that's out of touch with the server.
import test_server
import test_tabs { BrowserTab, css }
import server/scenarios { becomes_true, wait }
import ../site/src/printer { Printer }
import ./helpers/desks { FakePrinter, asking_again, play_with_sheet }
import ./helpers/libraries { deep_cleaning, tooth_extraction }
import ./helpers/ruling { case_within, rule_within, take_back }

with scenarios, test_tabs, Printer = FakePrinter {}

const notice = "This desk is out of touch with the server"

test "a desk that's out of touch has a notice and no sheet, and catches up by itself" {
  set_time_limit(120s)
  play_with_sheet((tab, lee) => {
    (sheet, is_taken_back) = (tab.texts(css(".paper")), each(true, false))
    tab.set_network(:offline)
    if is_taken_back {
      take_back(lee, case_within(lee, deep_cleaning, tooth_extraction))
    }

    wait(90s)
    expect tab.count(css(".paper")) == 0
    expect tab.is_visible(notice) and tab.is_disabled("Print sheet")
    expect tab.is_checked("Deep cleaning") and tab.is_checked("Tooth extraction")
    expect tab.value("Time") == "09:00"

    tab.set_network(:ok)
    expect becomes_true(10s, () => not tab.is_visible(notice))
    expect tab.is_visible("This sheet needs the dentist first") == is_taken_back
    expect tab.texts(css(".paper")) == if is_taken_back { [] } else { sheet }
    expect Printer.print never called
  })
}

type Outage = offline | server_down | calls_lost

// What the receptionist does once the page has said that something is wrong.
type Reaction = dismiss | dismiss_elsewhere | pick_again | switch_tabs

fn react(tab: BrowserTab, reaction: Reaction) {
  match reaction {
    :dismiss => tab.click("Dismiss")
    :dismiss_elsewhere => {
      tab.back()
      expect becomes_true(10s, () => not tab.is_visible("Next patient"))
      tab.click("Dismiss")
      tab.forward()
    }
    :pick_again => for _ in 0..2 { tab.click("Deep cleaning") }
    :switch_tabs => {
      tab.click("Dismiss")
      tab.hide()
      tab.show()
    }
  }
}

test "from the first sign of an outage, a desk shows no sheet until it has the right one" {
  set_time_limit(5m)
  play_with_sheet((tab, lee) => {
    (outage, reaction) = (each(Outage.all), each(Reaction.all))
    old_sheet = tab.texts(css(".paper"))
    for screen in ["Treatments", "Front desk"] { tab.click(css("nav a", text: screen)) }
    match outage {
      :offline => tab.set_network(:offline)
      :server_down => scenarios.kill()
      :calls_lost => tab.set_network(:lost_request(test_server.every_time), only: "/_calls/")
    }

    expect becomes_true(40s, () => tab.is_visible("Dismiss"))
    always(
      () => tab.count(css(".paper")) == 0,
      () => {
        react(tab, reaction)
        wait(20s)
      },
    )

    // A screen can't be opened again without the server, so the error page is in the desk's place.
    why = if reaction is :dismiss_elsewhere { "The server can't be reached." } else { notice }
    expect tab.has_text(css("h1, h2"), why)

    always(
      () => tab.texts(css(".paper")) != old_sheet,
      () => {
        if outage is :server_down { scenarios.start([]) }
        rule_within(lee, deep_cleaning, tooth_extraction, :do)
        tab.set_network(:ok)
        expect becomes_true(10s, () => tab.count(css(".paper")) == 1)
      },
    )
    expect not tab.is_visible(notice) and Printer.print never called
  })
}

test "a press that gets no answer is a sign of an outage, and so is the next outage" {
  set_time_limit(120s)
  play_with_sheet((tab, _) => {
    tab.set_network(:lost_request(test_server.every_time), only: asking_again)
    tab.click("Print sheet")
    expect becomes_true(10s, () => tab.is_visible("Dismiss"))
    for _ in 0..2 {
      tab.click("Dismiss")
      always(() => tab.count(css(".paper")) == 0, () => wait(10s))
      tab.set_network(:ok)
      expect becomes_true(10s, () => tab.count(css(".paper")) == 1)
      tab.set_network(:offline)
      expect becomes_true(10s, () => tab.is_visible("Dismiss"))
    }
  })
}
