// When Print sheet prints, and when it mustn't.
import test_tabs { BrowserTab, css }
import server/scenarios { TestClient, becomes_true, wait }
import ../site/src/printer { Printer }
import ./instructions { in_hours, rewrite }
import ./main { dentist, play, receptionist }
import ./rulings { publish_rivals, rule }
import ./sheets { pick_rivals }
import ./treatments { as_seen }

with scenarios, test_tabs, Printer = FakePrinter {}

data FakePrinter {}

FakePrinter is Printer {
  fn print(self) {}
}

const asking_again = "POST /_calls/sheets/make"

// Gives the scene a desk that shows a sheet, a dentist, and Extraction's id.
fn play_at_desk(scene: fn(BrowserTab, TestClient, Str)) {
  play(() => {
    lee = dentist()
    (extraction, _) = publish_rivals(lee)
    rule(lee, :avoid)
    scene(pick_rivals(receptionist()), lee, extraction)
  })
}

test "each press prints once, and only when the server has answered" {
  play_at_desk((tab, _, _) => {
    expect Printer.print never called
    tab.click("Print sheet")
    expect Printer.print.calls.size == 1 and tab.count(css(".paper")) == 1

    tab.set_network(:late_reply(1s), only: asking_again)
    tab.click("Print sheet")
    expect Printer.print.calls.size == 1
    wait(5s)
    expect Printer.print.calls.size == 2
  })
}

test "it doesn't print while the server can't be reached, nor by itself afterward" {
  set_time_limit(120s)
  play_at_desk((tab, _, _) => {
    is_server_down = each(true, false)
    if is_server_down { scenarios.kill() } else { tab.set_network(:offline) }
    tab.click("Print sheet")
    wait(1m)
    expect Printer.print never called and tab.screen().contains("The server can't be reached.")

    if is_server_down { scenarios.start([]) } else { tab.set_network(:ok) }
    wait(1m)
    expect Printer.print never called
    tab.click("Print sheet")
    expect Printer.print.calls.size == 1
  })
}

type Change = reopened | overturned | withdrawn

test "it doesn't print a sheet that changes on the way to the server, or on the way back" {
  set_time_limit(120s)
  play_at_desk((tab, lee, extraction) => {
    tab.set_network(each(:late_request(1500ms), :late_reply(1500ms)), only: asking_again)
    tab.click("Print sheet")
    match each(Change.reopened, :overturned, :withdrawn) {
      :reopened => rewrite(lee, extraction, in_hours(:avoid, "Rinsing", 0, 12))
      :overturned => rule(lee, :do)
      :withdrawn => lee.send(Server.treatments.set_published(as_seen(lee, extraction), false))
    }

    expect becomes_true(3s, () => tab.screen().contains("it wasn't printed"))
    expect Printer.print never called
  })
}

test "it doesn't print a sheet that has left the screen while the server was asked" {
  play_at_desk((tab, _, _) => {
    tab.set_network(:late_reply(1500ms), only: asking_again)
    tab.click("Print sheet")
    control = each("Next patient", "Cleaning", "Time")
    if control == "Time" { tab.type(control, "") } else { tab.click(control) }
    wait(3s)
    expect Printer.print never called and tab.screen().contains("it wasn't printed")
  })
}

test "it doesn't print another screen" {
  play_at_desk((tab, _, _) => {
    tab.set_network(:late_reply(1500ms), only: asking_again)
    tab.click("Print sheet")
    tab.click(css("nav a", text: "Treatments"))
    wait(3s)
    expect Printer.print never called and tab.screen().contains("it wasn't printed")
  })
}

test "it doesn't print with a finishing time that's still being typed" {
  play_at_desk((tab, _, _) => {
    tab.set_network(:late_reply(1500ms), only: asking_again)
    tab.click("Print sheet")
    tab.type("Time", "01:00")
    wait(3s)
    expect Printer.print never called and tab.screen().contains("it wasn't printed")
  })
}
