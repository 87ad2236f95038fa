// Finding a scene's contradictions and ruling on them, by a call or in the form.
import calls { Seen }
import test_tabs { BrowserTab, css }
import server/scenarios { TestClient }
import ../../share/advice { Stance }
import ../rulings { Case, Slot }
import ./libraries { in_hours, publish }

// ## Finding cases

// Those within one visit, and then those between visits.
pub fn all_cases(client: TestClient) -> List<Case> {
  client.send(Server.rulings.list()) + client.send(Server.rulings.between_visits())
}

pub fn first_case(client: TestClient) -> Case { client.send(Server.rulings.list())[0] }

// The first case within one visit in which one treatment asks for what the other forbids.
pub fn case_within(client: TestClient, to_do: Str, to_avoid: Str) -> Case {
  client.send(Server.rulings.list())
    .filter(it => it.to_do.treatment == to_do and it.to_avoid.treatment == to_avoid)[0]
}

// The first case that has one of `earlier`'s instructions before one of `later`'s.
pub fn case_between(client: TestClient, earlier: Str, later: Str) -> Case {
  client.send(Server.rulings.between_visits())
    .filter(case => {
      names = (case.to_do.treatment[..], case.to_avoid.treatment[..])
      if case.question.about.order is :do_first {
        names == (earlier, later)
      } else {
        names == (later, earlier)
      }
    })[0]
}

// Each case's ruling. The rivals' are within one visit, with Cleaning first, and with Extraction
// first.
pub fn signatures(client: TestClient) -> List<Text> {
  all_cases(client).map(case => if case.last_ruling is some(last) {
    "{last.winner.name}, {last.dentist}, {last.reason}"
  } else {
    "none"
  })
}

// ## By a call

// Rules on the first case.
pub fn rule(client: TestClient, winner: Stance, reason: Str = "") {
  client.send(Server.rulings.decide(Seen.of(first_case(client).question), winner, reason))
}

pub fn rule_within(client: TestClient, to_do: Str, to_avoid: Str, winner: Stance) {
  seen = Seen.of(case_within(client, to_do, to_avoid).question)
  client.send(Server.rulings.decide(seen, winner, ""))
}

pub fn rule_between(client: TestClient, earlier: Str, later: Str, winner: Stance) {
  seen = Seen.of(case_between(client, earlier, later).question)
  client.send(Server.rulings.decide(seen, winner, ""))
}

pub fn rule_with_tick(client: TestClient, case: Case, winner: Stance) -> Int {
  client.send(
    Server.rulings.decide_between_too(Seen.of(case.question), seen_slots(case), winner, "")
  )
}

pub fn seen_slots(case: Case) -> Seen<List<Slot>> { Seen.of(case.other_orders.map(it => it.slot)) }

pub fn take_back(client: TestClient, case: Case) {
  client.send(Server.rulings.retract(Seen.of(case.question)))
}

// Publishes four treatments, and rules that A beats B, which beats C, which beats D, which beats A.
pub fn publish_circle(client: TestClient) -> List<Text> {
  stances = [("A", Stance.do), ("B", :avoid), ("C", :do), ("D", :avoid)]
  ids = stances.map(((name, stance)) => publish(client, name, [in_hours(stance, "Rinsing", 0, 9)]))
  for case in client.send(Server.rulings.list()) {
    does_win = (case.to_do.treatment == "A") == (case.to_avoid.treatment == "B")
    client.send(
      Server.rulings.decide(Seen.of(case.question), if does_win { :do } else { :avoid }, "")
    )
  }

  ids
}

// ## In the form

pub const rinses_form = "[aria-label='Salt-water rinses: Deep cleaning and Tooth extraction']"

// `form` is the selector of a case's form.
pub fn save_ruling(tab: BrowserTab, form: Str, winner: Str) {
  tab.click(css("{form} [aria-label='{winner} wins']"))
  tab.click(css("{form} button.primary"))
}

// The previews of the choices for "do" and for "avoid", in the case that `form` selects.
pub fn previews_in(tab: BrowserTab, form: Str) -> List<Text> {
  ["do", "avoid"].map(
    winner => tab.texts(css("{form} .choice:has([value={winner}]) .outcome")).join(", ")
  )
}

pub fn gap_in(tab: BrowserTab) -> List<Text> {
  ["Days", "Hours", "Minutes"].map(it => tab.value(it))
}
