import json
import tasks
import test_tabs { css }
import server/scenarios { TestClient, wait }
import ./main { play }
import ./rulings
import ./treatments
import ./helpers/accounts { dentist, receptionist }
import ./helpers/desks { add_visit, begin_patient, hours_before, pick_rivals, play_at_desk }
import ./helpers/libraries {
  as_seen, deep_cleaning, in_hours, publish, publish_rivals, rewrite, rinses, tooth_extraction,
}
import ./helpers/ruling { case_between, rule, rule_between }

with scenarios

test "reception asks, helps someone else, and comes back once the dentist has ruled"
    with test_tabs {
  play(() => {
    lee = dentist()
    _ = publish_rivals(lee)
    _ = publish(lee, "Crown", [in_hours(:avoid, "Flossing", 0, 24)])
    _ = publish(lee, "Braces", [in_hours(:do, "Flossing", 0, 24)])
    (surgery, desk) = (lee.open_tab("/treatments"), pick_rivals(receptionist()))
    desk.type("Time", "08:40")
    desk.click("Tell the dentist a patient is waiting")

    // It's the same request in whichever order the treatments are picked.
    desk.click("Extraction")
    desk.click("Extraction")
    expect not desk.is_visible("Tell the dentist a patient is waiting")
    desk.click("Next patient")
    desk.click("Crown")
    desk.click("Braces")
    expect desk.is_visible("Tell the dentist a patient is waiting")
    expect desk.texts(css(".requests .badge")) == ["Waiting"]

    wait(3s)
    expect surgery.texts(css(".waiting"))
      == ["Reception is waiting for Cleaning + Extraction. Settle it now"]
    surgery.click("Settle it now")
    expect surgery.texts(css(".case h2, .case .badge"))
      == ["Rinsing", "A patient is waiting", "Flossing"]
    surgery.click("Extraction wins")
    surgery.click(css(".case[aria-label^=Rinsing] button"))

    wait(3s)
    expect surgery.count(css(".waiting")) == 0
    expect desk.texts(css(".requests .badge")) == ["Ready"]
    desk.click("Cleaning + Extraction")

    // The time on the screen was the next patient's, so it has to be entered again.
    expect desk.value("Time") == "" and desk.is_disabled("Print sheet")
    desk.type("Time", "08:40")
    expect desk.texts(css(".treated")) == ["Cleaning + Extraction"]
    desk.click("Clear Cleaning + Extraction")
    expect desk.count(css(".requests")) == 0
  })
}

test "two receptionists who ask at once leave one request, which lapses after 12 hours" {
  play(() => {
    (extraction, cleaning) = publish_rivals(dentist())
    desks = [receptionist(), receptionist("bo")]
    picks: List<List<Text>> = [[extraction, cleaning], [cleaning, extraction, cleaning]]
    replies = simulate(
      only: [],
      () => tasks.map_index(2, i => desks[i].post_call(Server.requests.ask(picks[i]))),
    )
    expect replies.all(reply => reply.status() == 200)
    wait(11h + 59m)
    expect desks[0].send(Server.requests.list()).size == 1
    wait(2m)
    expect desks[0].send(Server.requests.list()).is_empty()
  })
}

test "a request follows its sheet, and there's none for a sheet that isn't held" {
  play(() => {
    (lee, ann) = (dentist(), receptionist())
    (extraction, cleaning) = publish_rivals(lee)
    asking = Server.requests.ask([extraction, cleaning])
    ann.send(asking)
    rule(lee, :avoid)
    expect ann.send(Server.requests.list())[0].progress is :ready
    expect ann.send(asking) fails e and e.message.contains("this sheet is ready")
    rewrite(lee, extraction, in_hours(:avoid, "Rinsing", 0, 12))
    expect ann.send(Server.requests.list())[0].progress is :waiting(_)
    lee.send(Server.treatments.set_published(as_seen(lee, cleaning), false))
    expect ann.send(Server.requests.list())[0].progress is :withdrawn
    expect ann.send(Server.requests.list())[0].title == "Cleaning + Extraction"
    expect ann.send(asking) fails e and e.message.contains("has been withdrawn")
  })
}

test "a request saves its treatments, who asked and when, and is erased once it has lapsed"
    with test_tabs {
  play(() => {
    lee = dentist()
    (extraction, cleaning) = publish_rivals(lee)
    implant = publish(lee, "Implant", [in_hours(:avoid, "Rinsing", 0, 12)])
    ann = receptionist()
    tab = pick_rivals(ann)
    tab.type("Time", "08:40")
    tab.click("Tell the dentist a patient is waiting")
    tab.close()
    saved = json.decode<Map<Text, json.Tree>>(scenarios.stored_rows("requests")[0].value)
    expect saved.keys().sorted() == ["asker_id", "at", "earlier", "title", "treatment_ids"]
    expect Clock.now() - ann.send(Server.requests.list())[0].asked_at < 1m

    scenarios.move_clock(12h + 1m)
    ann.send(Server.requests.ask([implant, cleaning]))
    expect scenarios.stored_rows("requests") is [left] and not left.value.contains(extraction)
  })
}

test "a waiting patient doesn't get the time of a later one with the same treatments"
    with test_tabs {
  play(() => {
    lee = dentist()
    _ = publish_rivals(lee)
    desk = pick_rivals(receptionist())
    desk.type("Time", "08:40")
    desk.click("Tell the dentist a patient is waiting")
    rule(lee, :avoid)
    wait(1m)

    desk.click("Next patient")
    desk.click("Extraction")
    desk.click("Cleaning")
    desk.click(css(".requests .link"))
    expect desk.value("Time") == "" and desk.is_disabled("Print sheet")
  })
}

// The desk can't tell whose time it has, so none of it may survive.
test "whatever is on the desk, going back to a request leaves just its treatments" with test_tabs {
  set_time_limit(120s)
  play(() => {
    (lee, ann) = (dentist(), receptionist())
    (extraction, cleaning) = publish_rivals(lee)
    _ = publish(lee, "Crown", [in_hours(:avoid, "Flossing", 0, 24)])
    ann.send(Server.requests.ask([extraction, cleaning]))
    rule(lee, :avoid)

    desk = ann.open_tab("/")
    treatments: List<Text> = ["Cleaning", "Crown", "Extraction"]
    for picks in 0..(1 << treatments.size) {
      for is_typed in [false, true] {
        desk.click("Next patient")
        for i, name in treatments {
          if (picks >> i) & 1 == 1 { desk.click(name) }
        }

        if is_typed {
          desk.type("Date", "2027-02-28")
          desk.type("Time", "07:15")
        }

        desk.click(css(".requests .link"))
        expect treatments.filter(name => desk.is_checked(name)) == ["Cleaning", "Extraction"]
        expect (desk.value("Date"), desk.value("Time")) == ("2027-03-01", "")
        expect desk.count(css(".paper")) == 0
      }
    }
  })
}

// Publishes nine treatments, and returns 128 different visits that are all held.
fn publish_held_visits(client: TestClient) -> List<List<Text>> {
  (extraction, cleaning) = publish_rivals(client)
  var visits: List<List<Text>> = [[extraction, cleaning]]
  for i in 0..7 {
    id = publish(client, "Filling {i}", [in_hours(:avoid, "Eating", 0, 2)])
    visits.append(visits.map(visit => visit + [id]))
  }

  visits
}

test "a hundred patients can be waiting, but one account can't add requests without end" {
  set_time_limit(120s)
  play(() => {
    (visits, ann) = (publish_held_visits(dentist()), receptionist())
    for visit in visits[..100] { ann.send(Server.requests.ask(visit)) }
    expect ann.send(Server.requests.ask(visits[100])) fails e
      and e.message == "There are already 100 requests. Clear those that are done with."

    // Asking again takes no more room, and a request that's cleared or has lapsed makes some.
    ann.send(Server.requests.ask(visits[0]))
    ann.send(Server.requests.clear(ann.send(Server.requests.list())[0].id))
    ann.send(Server.requests.ask(visits[100]))
    expect ann.send(Server.requests.list()).size == 100
    scenarios.move_clock(12h + 1m)
    ann.send(Server.requests.ask(visits[101]))
    expect ann.send(Server.requests.list()).size == 1
  })
}

// ## With earlier visits

test "a request is the same as another only if each visit's treatments and gap are" {
  play(() => {
    (lee, ann) = (dentist(), receptionist())
    (extraction, cleaning) = publish_rivals(lee)
    filling = publish(lee, "Filling", [in_hours(:avoid, "Eating", 0, 2)])
    histories: List<EarlierVisits> = [
      [hours_before(24, [cleaning])],
      [Visit { treatment_ids: [cleaning], gap: 24 * 60 + 1 }],
      [hours_before(24, [cleaning, filling])],
      [hours_before(100, [filling]), hours_before(24, [cleaning])],
      [hours_before(24, [filling, cleaning, filling])],
    ]
    for earlier in histories { ann.send(Server.requests.ask([extraction], earlier)) }
    expect ann.send(Server.requests.list()).map(it => it.title) == [
      "Extraction, after Cleaning (24 hours earlier)",
      "Extraction, after Cleaning (24 hours 1 minute earlier)",
      "Extraction, after Filling (4 days 4 hours earlier) and Cleaning (24 hours earlier)",
      "Extraction, after Cleaning + Filling (24 hours earlier)",
    ]

    lee.send(Server.treatments.set_published(as_seen(lee, filling), false))
    rule_between(lee, "Cleaning", "Extraction", :avoid)
    expect ann.send(Server.requests.list()).map(it => it.progress)
      == [:ready, :ready, :withdrawn, :withdrawn]
  })
}

test "a pair between visits is awaited once, at its own visits' gap, while a request waits" {
  play(() => {
    (lee, ann) = (dentist(), receptionist())
    (extraction, cleaning) = publish_rivals(lee)
    filling = publish(lee, "Filling", [in_hours(:avoid, "Eating", 0, 2)])
    ann.send(Server.requests.ask([extraction, cleaning], [hours_before(99, [filling])]))
    expect lee.send(Server.rulings.awaited()).is_empty()

    for hours in [10, 20] {
      earlier: EarlierVisits = [hours_before(hours, [cleaning]), hours_before(3, [extraction])]
      ann.send(Server.requests.ask([filling], earlier))
    }

    [case] = lee.send(Server.rulings.awaited()) else panic("both wait on one pair")
    expect case.question == case_between(lee, "Cleaning", "Extraction").question
    expect case.gap == 7 * 60 and lee.send(Server.rulings.unsettled_count()) == 1

    match each("ruled", "cleared", "lapsed", "withdrawn") {
      "ruled" => rule_between(lee, "Cleaning", "Extraction", :do)
      "cleared" => for it in ann.send(Server.requests.list()) {
        ann.send(Server.requests.clear(it.id))
      }
      "lapsed" => scenarios.move_clock(12h + 1m)
      else => lee.send(Server.treatments.set_published(as_seen(lee, filling), false))
    }

    expect lee.send(Server.rulings.awaited()).is_empty()
  })
}

test "requests of both kinds share a banner and come first, and a search leaves the count alone"
    with test_tabs {
  set_time_limit(120s)
  play_at_desk(picked: [deep_cleaning, "Temporary crown"], (desk, lee) => {
    desk.click("Tell the dentist a patient is waiting")
    begin_patient(desk, ["Dental implant"])
    add_visit(desk, [tooth_extraction], "2027-02-27", "09:00")
    desk.click("Tell the dentist a patient is waiting")

    tab = lee.open_tab("/rulings")
    expect tab.texts(css("nav .badge")) == ["4"]
    expect tab.texts(css(".waiting")) == [
      "Reception is waiting for Deep cleaning + Temporary crown, and for Dental implant, after Tooth extraction (48 hours earlier).",
    ]
    expect tab.texts(css(".case h2, .case .badge.warning"))
      == [rinses, "A patient is waiting", "Flossing", "A patient is waiting", rinses, rinses]
    for (typed, count) in [("saltwater", 3), (" crown ", 1), ("implant", 2), ("zzz", 0)] {
      tab.type("Search", typed)
      expect tab.count(css(".case")) == count and tab.is_visible("To settle (4)")
      expect tab.is_visible("Nothing that matches your search needs a ruling.") == (count == 0)
    }
  })
}
