// Getting a sheet, at the front desk or by a call. A scene starts at 9:00 AM on Monday, March 1,
// 2027.
import test_tabs { BrowserTab, css }
import server/scenarios { TestClient, becomes_true }
import ../../share/visits { EarlierVisits, Visit }
import ../../site/src/printer { Printer }
import ../main { play }
import ../sheets
import ./accounts { dentist, receptionist }
import ./libraries { deep_cleaning, publish_samples, tooth_extraction }
import ./pages { read }
import ./ruling { rule_within }

// ## Scenes

// Gives the scene a receptionist's desk and a dentist, with the samples published and no rulings.
pub fn play_at_desk(picked: [Str] = [], scene: fn(BrowserTab, TestClient)) {
  play(() => {
    lee = dentist()
    publish_samples(lee)
    tab = receptionist().open_tab("/")
    for name in picked { tab.click(name) }

    scene(tab, lee)
  })
}

// The same, where Tooth extraction has been ruled to beat Deep cleaning, and the desk shows their
// sheet.
pub fn play_with_sheet(scene: fn(BrowserTab, TestClient)) {
  play_at_desk(picked: [deep_cleaning], (tab, lee) => {
    rule_within(lee, deep_cleaning, tooth_extraction, :avoid)
    tab.click(tooth_extraction)
    scene(tab, lee)
  })
}

// ## Entering a patient's visits

// Opens the front desk, and picks both of `publish_rivals`'s treatments.
pub fn pick_rivals(client: TestClient) -> BrowserTab {
  tab = client.open_tab("/")
  tab.click("Extraction")
  tab.click("Cleaning")
  tab
}

// Begins a patient whose visit finished at 9:00 AM today.
pub fn begin_patient(tab: BrowserTab, treatments: [Str]) {
  tab.click("Next patient")
  for name in treatments { tab.click(name) }

  tab.type("Time", "09:00")
}

pub fn add_visit(tab: BrowserTab, treatments: [Str], date: Str, time: Str) {
  tab.click("Add an earlier visit")
  number = tab.count(css(".visit"))
  for name in treatments { tab.click("{name} at earlier visit {number}") }

  set_finish(tab, number, date, time)
}

pub fn set_finish(tab: BrowserTab, number: Int, date: Str, time: Str) {
  tab.type("Date of earlier visit {number}", date)
  tab.type("Time of earlier visit {number}", time)
}

// ## Reading the desk

// Each stretch of an activity on the sheet, as in "Right away: Do Flossing until …".
pub fn stretches(tab: BrowserTab, activity: Str) -> List<Text> {
  var found = List<Text>(), step = ""
  for line in read(tab, ".step h3 small, .rule") {
    if line == "Right away" or line.starts_with("After ") {
      step = line
    } else if line.contains(activity) {
      found.push("{step}: {line.replace(" {activity}", "")}")
    }
  }

  found
}

pub fn is_held(tab: BrowserTab) -> Bool {
  tab.is_visible("This sheet needs the dentist first")
    and tab.count(css(".paper")) == 0
    and tab.is_disabled("Print sheet")
}

pub fn gets_sheet(tab: BrowserTab) -> Bool {
  becomes_true(15s, () => tab.count(css(".paper")) == 1)
}

pub const caution = "These are separate notes. If they disagree, ask your dentist which to follow."

pub fn notice_about(activity: Str) -> Text {
  "{activity} has different notes for the same time. Check them with the dentist."
}

// ## Printing

pub data FakePrinter {}

pub FakePrinter is Printer {
  fn print(self) {}
}

// The call that a press of Print sheet makes.
pub const asking_again = "POST /_calls/sheets/make"

// Opens a print dialog and closes it, and returns all that was laid out meanwhile.
pub fn printout(tab: BrowserTab) -> Text {
  tab.set_printing(true)
  laid_out = tab.screen().lines()[1..].join("\n")
  tab.set_printing(false)
  laid_out.replace("\u{202f}", " ")
}

// ## By a call

// The sheet's spans, as in "Avoid Rinsing 0-24", or none if there's no sheet.
pub fn lines(client: TestClient, ids: List<Text>, earlier: EarlierVisits = []) -> List<Text>? {
  :ready(sheet) = client.send(Server.sheets.make(ids, earlier)) else return none
  sheet.tracks
    .flat_map(
      track => track.spans.map(
        span => Text("{track.stance.label} {track.activity} {span.from / 60}-{span.until / 60}")
      )
    )
    .sorted()
}

pub fn hours_before(hours: Int, treatment_ids: List<Text>) -> Visit {
  Visit { treatment_ids, gap: hours * 60 }
}
