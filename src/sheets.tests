import calls { Seen }
import test_tabs
import server/scenarios { TestClient, anonymous }
import ../share/advice { Stance }
import ./instructions { in_hours, rewrite }
import ./main { dentist, play, receptionist }
import ./rulings { publish_rivals, rule }
import ./treatments { as_seen, publish }

with scenarios

// The sheet's spans, as in "Avoid Rinsing 0-24", or none if there's no sheet.
fn lines(client: TestClient, ids: List<Text>) -> List<Text>? {
  :ready(sheet) = client.send(Server.sheets.make(ids)) else return none
  sheet.tracks
    .flat_map(
      track => track.spans.map(
        span => Text("{track.stance.label} {track.activity} {span.from / 60}-{span.until / 60}")
      )
    )
    .sorted()
}

test "a sheet is held until there's a ruling, and again after an edit" {
  play(() => {
    (lee, ann) = (dentist(), receptionist())
    (extraction, cleaning) = publish_rivals(lee)
    both: List<Text> = [extraction, cleaning]
    expect lines(ann, both) is none and lines(lee, both) is none
    expect lines(ann, [cleaning]) == some(["Avoid Smoking 24-72", "Do Rinsing 2-48"])

    rule(lee, :avoid)
    expect lines(ann, both)
      == some(["Avoid Rinsing 0-24", "Avoid Smoking 0-72", "Do Rinsing 24-48"])
    rule(lee, :do)
    expect lines(ann, both) == some(["Avoid Rinsing 0-2", "Avoid Smoking 0-72", "Do Rinsing 2-48"])
    expect ann.send(Server.sheets.make([cleaning, extraction, cleaning]))
      == ann.send(Server.sheets.make(both))

    rewrite(lee, extraction, in_hours(:avoid, "Rinsing", 0, 12))
    expect lines(ann, both) is none

    // An edit that ends the contradiction needs no ruling.
    rewrite(lee, extraction, in_hours(:avoid, "Rinsing", 0, 1))
    expect lines(ann, both) == some(["Avoid Rinsing 0-1", "Avoid Smoking 0-72", "Do Rinsing 2-48"])
  })
}

test "a treatment that's withdrawn or unknown is never just left off a sheet" {
  play(() => {
    lee = dentist()
    (extraction, cleaning) = publish_rivals(lee)
    lee.send(Server.treatments.set_published(as_seen(lee, cleaning), false))
    for other in [cleaning, "unknown"] {
      expect lee.send(Server.sheets.make([extraction, other])) is :unavailable
    }

    expect lee.send(Server.sheets.make([])) is :unavailable
    expect anonymous().send(Server.sheets.make([extraction])) fails e and e.kind is :signed_out
  })
}

test "rulings that go round in a circle hold the sheet, and are shown to the dentist"
    with test_tabs {
  play(() => {
    lee = dentist()
    stances = [("A", Stance.do), ("B", :avoid), ("C", :do), ("D", :avoid)]
    ids = stances.map(((name, stance)) => publish(lee, name, [in_hours(stance, "Rinsing", 0, 9)]))
    for case in lee.send(Server.rulings.list()) {
      does_win = (case.to_do.treatment == "A") == (case.to_avoid.treatment == "B")
      lee.send(
        Server.rulings.decide(Seen.of(case.question), if does_win { :do } else { :avoid }, "")
      )
    }

    expect lines(lee, ids) is none and lines(lee, ids[..3]) == some(["Do Rinsing 0-9"])
    tab = lee.open_tab("/rulings")
    expect tab.is_visible("To settle (4)")
      and tab.screen().contains("A beats B beats C beats D beats A.")
    rule(lee, :avoid)
    expect lines(lee, ids) == some(["Avoid Rinsing 0-9"])
  })
}
