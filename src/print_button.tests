// When Print sheet prints, and when it mustn't.
import calls { Edit }
import test_tabs { BrowserTab, css }
import server/scenarios { TestClient, becomes_true, wait }
import ../site/src/printer { Printer }
import ./main { play }
import ./people
import ./practice { Letterhead }
import ./treatments
import ./helpers/accounts { dentist, receptionist, signed_in }
import ./helpers/desks { FakePrinter, asking_again, pick_rivals }
import ./helpers/libraries { as_seen, in_hours, publish_rivals, rewrite }
import ./helpers/ruling { rule }

with scenarios, test_tabs, Printer = FakePrinter {}

// Gives the scene a desk that shows the rivals' sheet, a dentist, and Extraction's id.
fn play_with_rivals(scene: fn(BrowserTab, TestClient, Str)) {
  play(() => {
    lee = dentist()
    (extraction, _) = publish_rivals(lee)
    rule(lee, :avoid)
    scene(pick_rivals(receptionist()), lee, extraction)
  })
}

test "each press prints once, and only when the server has answered" {
  play_with_rivals((tab, _, _) => {
    expect Printer.print never called
    tab.click("Print sheet")
    expect Printer.print.calls.size == 1 and tab.count(css(".paper")) == 1

    tab.set_network(:late_reply(1s), only: asking_again)
    tab.click("Print sheet")
    expect Printer.print.calls.size == 1
    wait(5s)
    expect Printer.print.calls.size == 2
  })
}

test "it doesn't print while the server can't be reached, nor by itself afterward" {
  set_time_limit(120s)
  play_with_rivals((tab, _, _) => {
    is_server_down = each(true, false)
    if is_server_down { scenarios.kill() } else { tab.set_network(:offline) }
    tab.click("Print sheet")
    wait(1m)
    expect Printer.print never called and tab.screen().contains("The server can't be reached.")

    if is_server_down { scenarios.start([]) } else { tab.set_network(:ok) }
    wait(1m)
    expect Printer.print never called
    tab.click("Print sheet")
    expect Printer.print.calls.size == 1
  })
}

type Change = reopened | overturned | withdrawn

test "it doesn't print a sheet that changes on the way to the server, or on the way back" {
  set_time_limit(120s)
  play_with_rivals((tab, lee, extraction) => {
    tab.set_network(each(:late_request(1500ms), :late_reply(1500ms)), only: asking_again)
    tab.click("Print sheet")
    match each(Change.reopened, :overturned, :withdrawn) {
      :reopened => rewrite(lee, extraction, in_hours(:avoid, "Rinsing", 0, 12))
      :overturned => rule(lee, :do)
      :withdrawn => lee.send(Server.treatments.set_published(as_seen(lee, extraction), false))
    }

    expect becomes_true(3s, () => tab.screen().contains("it wasn't printed"))
    expect Printer.print never called
  })
}

test "it doesn't print a sheet that has left the screen while the server was asked" {
  play_with_rivals((tab, _, _) => {
    tab.set_network(:late_reply(1500ms), only: asking_again)
    tab.click("Print sheet")
    control = each("Next patient", "Cleaning", "Time")
    if control == "Time" { tab.type(control, "") } else { tab.click(control) }
    wait(3s)
    expect Printer.print never called and tab.screen().contains("it wasn't printed")
  })
}

test "it doesn't print another screen" {
  play_with_rivals((tab, _, _) => {
    tab.set_network(:late_reply(1500ms), only: asking_again)
    tab.click("Print sheet")
    tab.click(css("nav a", text: "Treatments"))
    wait(3s)
    expect Printer.print never called and tab.screen().contains("it wasn't printed")
  })
}

test "it doesn't print with a finishing time that's still being typed" {
  play_with_rivals((tab, _, _) => {
    tab.set_network(:late_reply(1500ms), only: asking_again)
    tab.click("Print sheet")
    tab.type("Time", "01:00")
    wait(3s)
    expect Printer.print never called and tab.screen().contains("it wasn't printed")
  })
}

type Interruption =
  | next_patient
  | tick
  | other_time
  | same_time
  | other_date
  | open_menu
  | other_screen
  | this_screen
  | new_phone
  | new_draft
  | disabled

fn interrupt(tab: BrowserTab, admin: TestClient, interruption: Interruption) {
  (is_signed_in, is_at_desk) = (tab.is_visible("Account menu"), tab.is_visible("Next patient"))
  match interruption {
    :next_patient if is_at_desk => tab.click("Next patient")
    :tick if is_at_desk => tab.click("Cleaning")
    :other_time if is_at_desk => tab.type("Time", "01:00")
    :same_time if is_at_desk => tab.click("Set to now")
    :other_date if is_at_desk => tab.type("Date", "2027-02-28")
    :open_menu if is_signed_in => tab.click("Account menu")
    :other_screen if is_signed_in => tab.click(css("nav a", text: "Treatments"))
    :this_screen if is_signed_in => tab.click(css("nav a", text: "Front desk"))
    :new_phone => {
      saved = admin.send(Server.practice.letterhead())
      change = Edit.of(saved, Letterhead { ..saved, phone: "{saved.phone}5" })
      _ = admin.send(Server.practice.update(change))
    }
    :new_draft => _ = admin.post_call(Server.treatments.add("Crown"))
    :disabled => for person in admin.send(Server.people.list()).filter(it => it.name == "ann") {
      admin.send(Server.people.set_disabled(person.id, true))
    }
    else => {}
  }
}

fn paper_in_sight(tab: BrowserTab) -> List<Text> {
  if tab.is_visible("Your aftercare") { tab.texts(css(".paper")) } else { [] }
}

// Interrupts a press of Print sheet, and watches the screen for as long as nothing has been
// printed.
fn check_printing(interruptions: [Interruption]) {
  play_with_rivals((tab, _, _) => {
    (admin, pressed_for) = (signed_in("admin"), paper_in_sight(tab))
    tab.set_network(:late_reply(1900ms), only: asking_again)
    tab.click("Print sheet")
    var has_stayed = true
    for tick in 0..12 {
      if tick % 3 == 0 and interruptions.get(tick / 3) is some(next) { interrupt(tab, admin, next) }
      wait(200ms)
      if Printer.print.calls.size > 0 { break }
      if paper_in_sight(tab) != pressed_for { has_stayed = false }
    }

    wait(3s)
    expect Printer.print.calls.size == if has_stayed { 1 } else { 0 }
  })
}

test "it prints exactly when the sheet has stayed on the screen, unchanged, since the press" {
  set_time_limit(120s)
  check_printing([each(Interruption.all)])
}

test "a sheet that has changed and changed back hasn't stayed" {
  set_time_limit(120s)
  (first, second) = each(
    (Interruption.tick, Interruption.tick),
    (:other_time, :same_time),
    (:other_screen, :this_screen),
  )
  check_printing([first, second])
}
