// What a dentist is shown that each ruling would put on the sheet.
import calls { Seen }
import test_tabs { BrowserTab, css }
import server/scenarios { becomes_true }
import ./instructions { in_hours }
import ./main { dentist, play }
import ./rulings
import ./samples { set_published }
import ./treatments { publish }

with scenarios, test_tabs

// The previews of the choices for "do" and for "avoid", in the case that `form` selects.
fn previews_in(tab: BrowserTab, form: Str) -> List<Text> {
  ["do", "avoid"].map(
    winner => tab.texts(css("{form} .choice:has([value={winner}]) .outcome")).join(", ")
  )
}

test "a preview takes in both treatments' other instructions, even while they're drafts" {
  play(() => {
    lee = dentist()
    lee.send(Server.samples.load())
    if each(true, false) {
      for it in lee.send(Server.treatments.list()) { set_published(lee, it.name, true) }
    }

    tab = lee.open_tab("/rulings")
    for (rival, days) in [("Tooth extraction", 7), ("Dental implant", 14)] {
      expect previews_in(tab, "[aria-label='Salt-water rinses: Deep cleaning and {rival}']") == [
        "Avoid for the first 2 hours, Do from 2 hours to {days} days after",
        "Avoid for the first 24 hours, Do from 24 hours to {days} days after",
      ]
    }

    expect previews_in(tab, "[aria-label^='Flossing']") == [
      "Avoid for the first 24 hours, Do from 24 hours to 7 days after",
      "Avoid for the first 48 hours, Do from 48 hours to 7 days after",
    ]
    expect tab.has_text(css(".case"), "Other treatments aren't counted.")
  })
}

test "hours that another contradiction disputes are still to settle, until it has a ruling" {
  play(() => {
    lee = dentist()
    _ = publish(lee, "A", [in_hours(:avoid, "Rinsing", 0, 24), in_hours(:avoid, "Rinsing", 48, 72)])
    _ = publish(lee, "B", [in_hours(:do, "Rinsing", 0, 96)])
    (tab, first) = (lee.open_tab("/rulings"), ".card:first-of-type")
    expect previews_in(tab, first)[1]
      == [
        "Avoid for the first 24 hours",
        "Do from 24 hours to 48 hours after",
        "Still to settle from 48 hours to 72 hours after",
        "Do from 72 hours to 4 days after",
      ].join(", ")

    second = lee.send(Server.rulings.list())[1]
    dentist("kim").send(Server.rulings.decide(Seen.of(second.question), :do, ""))
    expect becomes_true(3s, () => tab.is_visible("To settle (1)"))
    expect previews_in(tab, first) == [
      "Do for the first 4 days",
      "Avoid for the first 24 hours, Do from 24 hours to 4 days after",
    ]
  })
}
