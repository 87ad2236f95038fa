// A note as it's read: in the dentist's own lines. It's 9:00 AM on Monday, March 1, 2027.
import test_tabs { BrowserTab, css, role }
import server/scenarios { TestClient }
import ../site/src/printer { Printer }
import ./earlier_visits { begin, play_at_desk }
import ./instructions { Details, in_hours }
import ./printing { FakePrinter }
import ./treatments

with scenarios, test_tabs, Printer = FakePrinter {}

fn id_of(client: TestClient, treatment: Str) -> Text {
  client.send(Server.treatments.list()).filter(it => it.name == treatment)[0].id
}

fn add_to(client: TestClient, treatment: Str, details: Details) {
  _ = client.send(Server.instructions.add(id_of(client, treatment), details))
}

// Unlike `texts` and `screen`, this tells a line break from a space.
fn shows(tab: BrowserTab, text: Str) -> Bool { tab.count(css("body"), showing: text) == 1 }

test "a dose on one line isn't run into the next, on the desk, the paper or a dentist's screens" {
  set_time_limit(120s)
  play_at_desk((desk, lee) => {
    note = "Tablets per dose: 1\n1/2 hour before food"
    tab = lee.open_tab("/treatments/{id_of(lee, "White filling")}")
    tab.click("Add an instruction")
    tab.click(role(:radio, "Do"))
    tab.type("Activity", "Painkillers")
    tab.type("Note for the patient", note)
    tab.click("Add")
    expect shows(tab, note)

    begin(desk, ["White filling"])
    expect shows(desk, note)
    desk.click("Print sheet")
    desk.set_printing(true)
    expect shows(desk, note)

    add_to(lee, "Root canal", in_hours(:avoid, "Painkillers", 0, 2))
    tab.visit("/rulings?search=Painkillers")
    expect shows(tab, note)
  })
}
