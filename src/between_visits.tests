// What a dentist sees of the contradictions between visits.
import test_tabs { css }
import server/scenarios { becomes_true }
import ./main { play }
import ./requests
import ./samples
import ./helpers/accounts { dentist, receptionist }
import ./helpers/desks { hours_before }
import ./helpers/libraries { in_hours, publish, publish_rivals, publish_samples, rewrite }
import ./helpers/pages { kept_on_device }
import ./helpers/ruling { case_between, gap_in, previews_in, rule, rule_between }

with scenarios, test_tabs

test "the samples have 10 pairs between visits, which aren't in the menu's count" {
  play(() => {
    lee = dentist()
    lee.send(Server.samples.load())
    tab = lee.open_tab("/rulings")
    tab.click("Between visits")
    activities = tab.texts(css("tbody td:first-child"))
    expect activities.size == 10 and activities.count(it => it == "Salt-water rinses") == 8
    expect tab.texts(css("tbody tr:nth-child(-n+2) td")) == [
      "Flossing",
      "Deep cleaning (draft): do from 24 hours to 7 days after",
      "Temporary crown (draft): avoid for the first 48 hours",
      "No ruling",
      "Review",
      "Flossing",
      "Temporary crown (draft): avoid for the first 48 hours",
      "Deep cleaning (draft): do from 24 hours to 7 days after",
      "No ruling",
      "Review",
    ]
    expect tab.texts(css("nav .badge")) == ["3"] and tab.is_visible("To settle (3)")

    // These two only disagree at gaps of under 24 hours.
    tab.click("Review Flossing: Temporary crown, then Deep cleaning")
    expect tab.has_text(
      css("dialog .at-gap"),
      "At a gap of 1 hour, they disagree from 24 hours to 47",
    )
  })
}

test "a dentist rules ahead on one treatment at two visits, changes it and takes it back" {
  play(() => {
    lee = dentist()
    publish_samples(lee)
    tab = lee.open_tab("/rulings?show=between_visits")
    review = "Review Salt-water rinses: Tooth extraction, then Tooth extraction"
    tab.click(review)
    expect tab.texts(css("dialog hgroup p")) == [
      "Tooth extraction comes first, and Tooth extraction is at a later visit. Your ruling is for that order, and covers every gap between the two.",
    ]
    tab.click("Tooth extraction (later visit) wins")
    tab.type("Reason", "It's a fresh wound.")
    tab.click("Save ruling")
    expect tab.count(css("tbody tr")) == 10
      and tab.is_visible("Tooth extraction (later visit) wins")
    expect case_between(lee, "Tooth extraction", "Tooth extraction").last_ruling?.winner
      == some(:avoid)

    tab.click(review)
    expect tab.texts(css(".history"))
      == ["lee ruled for Tooth extraction (later visit) on Mar 1, 2027. “It's a fresh wound.”"]
    tab.click("Tooth extraction (earlier visit) wins")
    tab.click("Save ruling")
    expect tab.is_visible("Tooth extraction (earlier visit) wins")
    tab.click(review)
    tab.click("Take back")
    expect tab.count(css("td", text: "No ruling")) == 10 and tab.is_visible("Settled (0)")
  })
}

test "the previews follow the gap, which isn't kept, and Enter in it saves nothing" {
  play(() => {
    lee = dentist()
    publish_samples(lee)
    tab = lee.open_tab("/rulings?show=between_visits")
    tab.click("Review Salt-water rinses: Deep cleaning, then Tooth extraction")
    expect gap_in(tab) == ["0", "24", "0"]
    tab.type("Days", "2")
    tab.type("Hours", "18")
    tab.type("Minutes", "30")
    expect tab.texts(css(".at-gap")) == [
      "At a gap of 66 hours 30 minutes, they disagree for the first 5 hours 30 minutes. Times count from the later visit.",
    ]
    expect previews_in(tab, "dialog") == [
      "Do for the first 5 hours 30 minutes, Avoid from 5 hours 30 minutes to 24 hours after, Do from 24 hours to 7 days after",
      "Avoid for the first 24 hours, Do from 24 hours to 7 days after",
    ]

    tab.type("Days", "400")
    expect tab.has_text(css(".at-gap"), "they don't disagree")
    expect previews_in(tab, "dialog")[0] == previews_in(tab, "dialog")[1]
    for typed in ["-1", "1.5", "soon", "9007199254740991"] {
      tab.type("Days", typed)
      expect tab.is_visible("Enter a gap of a minute or more.") and tab.count(css(".outcome")) == 0
    }

    tab.type("Days", "987")
    tab.hide()
    expect not kept_on_device(tab).contains("987")
    tab.show()
    tab.click("Deep cleaning wins")
    tab.press_in("Hours", "enter")
    expect case_between(lee, "Deep cleaning", "Tooth extraction").status is :open
  })
}

test "a pair that a request waits on comes first, and counts until the request lapses" {
  set_time_limit(120s)
  play(() => {
    lee = dentist()
    _ = publish(lee, "Braces", [in_hours(:do, "Flossing", 0, 24)])
    _ = publish(lee, "Crown", [in_hours(:avoid, "Flossing", 0, 24)])
    (extraction, cleaning) = publish_rivals(lee)
    tab = lee.open_tab("/rulings")
    receptionist().send(Server.requests.ask([cleaning], [hours_before(5, [extraction])]))
    expect becomes_true(3s, () => tab.texts(css("nav .badge")) == ["3"])
    expect tab.texts(css(".case h2, .case .badge.warning"))
      == ["Rinsing", "A patient is waiting", "Flossing", "Rinsing"]
    expect gap_in(tab) == ["0", "5", "0"]

    tab.click("Between visits")
    expect tab.count(css("tbody tr")) == 4
    expect tab.texts(css("tbody tr:first-child .badge")) == ["A patient is waiting"]
    tab.click("Review Rinsing: Extraction, then Cleaning")
    expect gap_in(tab) == ["0", "5", "0"]

    scenarios.move_clock(12h + 1m)
    expect becomes_true(5s, () => tab.texts(css("nav .badge")) == ["2"])
  })
}

test "an instruction's badge counts its rulings between visits, until an edit reopens them" {
  play(() => {
    lee = dentist()
    (extraction, _) = publish_rivals(lee)
    rule(lee, :avoid)
    rule_between(lee, "Cleaning", "Extraction", :avoid)
    tab = lee.open_tab("/treatments/{extraction}")
    expect tab.texts(css("li .badge")) == ["2 rulings"]
    rewrite(lee, extraction, in_hours(:avoid, "Rinsing", 0, 36))
    expect becomes_true(15s, () => tab.texts(css("li .badge")) == ["1 to settle"])
    tab.visit("/rulings?show=between_visits")
    expect tab.texts(css("tbody .badge")) == ["Reopened", "No ruling"]
  })
}
