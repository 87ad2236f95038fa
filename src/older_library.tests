// A library that was saved while a space or a hyphen still made two activities of one, and before
// there were earlier visits.
import calls { Seen }
import test_tabs { css }
import server/private_rows { Private }
import server/rules
import server/saved_state
import server/scenarios
import server/store
import ../share/advice { Instruction, Stance }
import ../share/spans { hours }
import ./activities
import ./contradictions { Status }
import ./instructions
import ./main { play_after }
import ./requests
import ./rulings
import ./state { Treatment }
import ./helpers/accounts { dentist }
import ./helpers/desks { add_visit, begin_patient, hours_before, lines }
import ./helpers/libraries { activity_names, in_hours, instructions_of, publish, rewrite }
import ./helpers/ruling { first_case, rule, rule_between, rule_with_tick }

with scenarios

// Four of the State's tables, without the rules that would now refuse these rows.
type OlderState {
  treatments: store.Table<Text, Treatment> = store.Table(),
  instructions: store.Table<Text, Instruction> = store.Table(),
  rulings: store.Table<(Text, Text), SignedRuling> = store.Table(),
  requests: store.Table<Text, Request> = store.Table(),
}

// These are as they were then.
data Contradiction { to_do: Instruction, to_avoid: Instruction }
data Request { treatment_ids: List<Text>, title: Text, asker_id: Text, at: Moment }
data Ruling { about: Contradiction, winner: Stance }
data SignedRuling { id: Text, ruling: Ruling, dentist_id: Text, at: Moment, reason: Private<Text> }

OlderState is store.Tables

OlderState is saved_state.Stored {
  fn rules(_before: OlderState, _after: OlderState, edit _tx: saved_state.Tx) {}
}

// A treatment's name, which is also its id, a stance, an activity, and the hours from and until.
type Row = (Text, Stance, Text, Int, Int)

// A ruling on two of the rows, by their positions. If it's stale, the "do" was edited afterward.
data OlderRuling { to_do: Int, to_avoid: Int, winner: Stance, is_stale: Bool = false }

fn instruction_at(rows: [Row], i: Int) -> Instruction {
  (name, stance, activity, from, until) = rows[i]
  Instruction {
    id: "0{i}",
    treatment_id: name,
    activity,
    stance,
    span: hours(from, until),
    revision: 2,
  }
}

fn signed(rows: [Row], ruled: OlderRuling) -> SignedRuling {
  var about = Contradiction {
    to_do: instruction_at(rows, ruled.to_do),
    to_avoid: instruction_at(rows, ruled.to_avoid),
  }

  if ruled.is_stale { about.to_do.revision -= 1 }
  SignedRuling {
    id: "{ruled.to_do}-{ruled.to_avoid}",
    ruling: Ruling { about, winner: ruled.winner },
    dentist_id: "kim",
    at: Moment.epoch(),
    reason: Private("kim", Text("The clot comes first.")),
  }
}

fn save_older(rows: List<Row>, ruled: List<OlderRuling>, asked: List<Text>?) {
  older = saved_state.Database<OlderState>.new()
  with saved_state.Store = older.open() {
    older.change(rules.no_caller(), (db, tx) => {
      if asked is some(treatment_ids) {
        title = treatment_ids.join(" + ")
        db.requests.insert("0", Request { treatment_ids, title, asker_id: "ann", at: tx.now })
      }

      for i, (name, _, _, _, _) in rows {
        db.treatments.put(name, Treatment { name, is_published: true })
        db.instructions.insert("0{i}", instruction_at(rows, i))
      }

      for row in ruled.map(it => signed(rows, it)) {
        db.rulings.insert((row.ruling.about.to_do.id, row.ruling.about.to_avoid.id), row)
      }
    })

    older.close()
  }
}

fn play_on(rows: List<Row>, ruled: List<OlderRuling> = [], asked: List<Text>? = none, scene: fn()) {
  play_after(() => save_older(rows, ruled, asked), scene)
}

const rivals: List<Row> = [
  ("Extraction", :avoid, "Mouthwash", 0, 24),
  ("Cleaning", :do, "Mouth wash", 0, 48),
]

test "two saved spellings that disagree hold their sheet until there's a ruling" {
  play_on(rivals, () => {
    lee = dentist()
    expect lines(lee, ["Extraction"]) == some(["Avoid Mouthwash 0-24"])
    expect lines(lee, ["Cleaning"]) == some(["Do Mouth wash 0-48"])
    expect lines(lee, ["Extraction", "Cleaning"]) is none
    expect lee.send(Server.rulings.unsettled_count()) == 1
    rule(lee, :avoid)
    expect lines(lee, ["Extraction", "Cleaning"])
      == some(["Avoid Mouthwash 0-24", "Do Mouthwash 24-48"])

    rewrite(lee, "Cleaning", in_hours(:do, "Mouth wash", 0, 48))
    expect first_case(lee).status is :settled
  })
}

test "either spelling's link leads a dentist to the contradiction" with test_tabs {
  play_on(rivals, () => {
    lee = dentist()
    for id in ["Extraction", "Cleaning"] {
      tab = lee.open_tab("/treatments/{id}")
      tab.click("1 to settle")
      expect tab.is_visible("Cleaning and Extraction disagree for the first 24 hours.")
    }
  })
}

test "saved restrictions merge however they were spelled" {
  rows: List<Row> = [
    ("Extraction", :avoid, "Salt-water rinses", 0, 24),
    ("Cleaning", :avoid, "Saltwater rinses", 12, 48),
  ]
  play_on(rows, () => {
    expect lines(dentist(), ["Cleaning", "Extraction"]) == some(["Avoid Salt-water rinses 0-48"])
  })
}

test "a sheet of two visits has the oldest spelling among what's left of them" {
  play_on(rivals, () => {
    lee = dentist()
    expect lines(lee, ["Extraction"], earlier: [hours_before(48, ["Cleaning"])])
      == some(["Avoid Mouthwash 0-24"])
    expect lines(lee, ["Cleaning"], earlier: [hours_before(24, ["Extraction"])])
      == some(["Do Mouth wash 0-48"])
    rule_between(lee, "Cleaning", "Extraction", :do)
    expect lines(lee, ["Extraction"], earlier: [hours_before(12, ["Cleaning"])])
      == some(["Do Mouthwash 0-36"])
  })
}

test "a new instruction takes the oldest spelling, and a rename changes them all" {
  play_on(rivals, () => {
    lee = dentist()
    implant = publish(lee, "Implant", [in_hours(:do, "mouth wash", 48, 72)])
    expect instructions_of(lee, implant)[0].activity == "Mouthwash"
    expect activity_names(lee) == ["Mouthwash"]
    lee.send(Server.activities.rename(Seen.of(lee.send(Server.activities.list())[0]), "Mouth-wash"))
    for id in [implant, "Extraction", "Cleaning"] {
      expect instructions_of(lee, id)[0].activity == "Mouth-wash"
    }
  })
}

test "a saved name that would now be blank is kept, and can be changed" {
  play_on([("Extraction", :avoid, "-", 0, 24)], () => {
    lee = dentist()
    expect lines(lee, ["Extraction"]) == some(["Avoid - 0-24"]) and activity_names(lee) == ["-"]
    rewrite(lee, "Extraction", in_hours(:avoid, "Smoking", 0, 24))
    expect activity_names(lee) == ["Smoking"]
  })
}

test "a saved treatment that contradicts itself gets no sheet until it's edited" with test_tabs {
  rows: List<Row> = [
    ("Extraction", :avoid, "Mouthwash", 0, 24),
    ("Extraction", :do, "Mouth-wash", 12, 48),
  ]
  play_on(rows, () => {
    lee = dentist()
    expect lee.send(Server.rulings.decide(Seen.of(first_case(lee).question), :do, "")) fails e
      and e.message.starts_with("A treatment can't contradict itself.")
    expect rule_with_tick(lee, first_case(lee), :do) fails e
      and e.message.starts_with("A treatment can't contradict itself.")
    expect lines(lee, ["Extraction"]) is none and scenarios.stored_rows("rulings").is_empty()

    lee.send(Server.requests.ask(["Extraction"]))
    tab = lee.open_tab("/rulings")
    expect tab.screen().contains("Extraction contradicts itself")
      and tab.is_visible("A patient is waiting")
    expect tab.texts(css(".outcome"))
      == ["Do Mouth-wash from 12 hours to 48 hours after", "Avoid Mouthwash for the first 24 hours"]
    tab.click("Edit Extraction")
    tab.click("Edit Mouth-wash from 12 hours to 48 hours after")
    tab.type("Starts after", "24")
    tab.click("Save")
    expect lines(lee, ["Extraction"]) == some(["Avoid Mouthwash 0-24", "Do Mouthwash 24-48"])
  })
}

test "a treatment that contradicts itself holds a later visit's sheet until all of it has ended"
    with test_tabs {
  rows: List<Row> = [
    ("Extraction", :avoid, "Mouthwash", 0, 24),
    ("Extraction", :do, "Mouth-wash", 12, 48),
    ("Filling", :avoid, "Eating", 0, 2),
  ]
  play_on(rows, () => {
    lee = dentist()
    for hours in [23, 24, 47] {
      expect lines(lee, ["Filling"], earlier: [hours_before(hours, ["Extraction"])]) is none
    }

    expect lines(lee, ["Filling"], earlier: [hours_before(48, ["Extraction"])])
      == some(["Avoid Eating 0-2"])

    desk = lee.open_tab("/")
    begin_patient(desk, ["Filling"])
    add_visit(desk, ["Extraction"], "2027-02-28", "08:00")
    expect desk.texts(css(".held li small")) == ["Extraction contradicts itself."]
    desk.click("Tell the dentist a patient is waiting")
    desk.click("Settle it now")
    expect desk.has_text(css(".card"), "Extraction contradicts itself")
      and desk.is_visible("A patient is waiting")
  })
}

// ## With rulings

fn statuses(client: scenarios.TestClient) -> List<Status> {
  client.send(Server.rulings.list()).map(case => case.status)
}

test "a saved ruling still counts, but not for a rival that another spelling hid" {
  rows: List<Row> = [
    ("Extraction", :avoid, "Mouthwash", 0, 24),
    ("Cleaning", :do, "Mouthwash", 0, 48),
    ("Implant", :avoid, "Mouth wash", 0, 36),
  ]
  play_on(rows, ruled: [OlderRuling { to_do: 1, to_avoid: 0, winner: :avoid }], () => {
    lee = dentist()
    expect statuses(lee) == [:settled, :open]
    expect first_case(lee).last_ruling?.reason == "The clot comes first."
    expect lines(lee, ["Extraction", "Cleaning"])
      == some(["Avoid Mouthwash 0-24", "Do Mouthwash 24-48"])
    expect lines(lee, ["Extraction", "Cleaning", "Implant"]) is none

    // Joining the spellings edits only the instruction whose name it changes.
    lee.send(Server.activities.rename(Seen.of(lee.send(Server.activities.list())[0]), "Mouthwash"))
    expect statuses(lee) == [:settled, :open]
    rewrite(lee, "Extraction", in_hours(:avoid, "Mouthwash", 0, 12))
    expect statuses(lee) == [:reopened, :open] and lines(lee, ["Extraction", "Cleaning"]) is none
  })
}

test "a saved request is still listed, and a saved ruling counts within any one visit alone" {
  rows: List<Row> = [
    ("Extraction", :avoid, "Mouthwash", 0, 24),
    ("Cleaning", :do, "Mouthwash", 0, 48),
    ("Filling", :avoid, "Eating", 0, 2),
  ]
  ruled: List<OlderRuling> = [OlderRuling { to_do: 1, to_avoid: 0, winner: :avoid }]
  both: List<Text> = ["Cleaning", "Extraction"]
  play_on(rows, ruled: ruled, asked: both, () => {
    lee = dentist()
    [request] = lee.send(Server.requests.list()) else panic("there's one request")
    expect request.treatment_ids == both
      and request.earlier.is_empty()
      and request.progress is :ready
    expect lines(lee, ["Filling"], earlier: [hours_before(20, both)])
      == some(["Avoid Eating 0-2", "Avoid Mouthwash 0-4", "Do Mouthwash 4-28"])
    expect lines(lee, ["Cleaning"], earlier: [hours_before(20, ["Extraction"])]) is none
    expect lines(lee, ["Extraction"], earlier: [hours_before(20, ["Cleaning"])]) is none
    expect lee.send(Server.rulings.between_visits()).map(it => it.status) == [:open, :open]
  })
}

test "a saved ruling that had been reopened stays so, until it's made again" {
  rows: List<Row> = [
    ("Extraction", :avoid, "Mouthwash", 0, 24),
    ("Cleaning", :do, "Mouthwash", 0, 48),
  ]
  play_on(
    rows,
    ruled: [OlderRuling { to_do: 1, to_avoid: 0, winner: :avoid, is_stale: true }],
    () => {
      lee = dentist()
      expect statuses(lee) == [:reopened] and lines(lee, ["Extraction", "Cleaning"]) is none
      rule(lee, :do)
      expect lines(lee, ["Extraction", "Cleaning"]) == some(["Do Mouthwash 0-48"])
    },
  )
}

// No export saves such a ruling, but the sheet mustn't depend on that.
test "not even a saved ruling gets a sheet for a treatment that contradicts itself" {
  rows: List<Row> = [
    ("Extraction", :avoid, "Mouthwash", 0, 24),
    ("Extraction", :do, "Mouth-wash", 12, 48),
  ]
  play_on(rows, ruled: [OlderRuling { to_do: 1, to_avoid: 0, winner: each(:do, :avoid) }], () => {
    lee = dentist()
    expect lines(lee, ["Extraction"]) is none and lee.send(Server.rulings.unsettled_count()) == 1
    expect first_case(lee).is_in_one_treatment and first_case(lee).status != :settled
    lee.send(Server.instructions.remove(Seen.of(instructions_of(lee, "Extraction")[1])))
    expect lines(lee, ["Extraction"]) == some(["Avoid Mouthwash 0-24"])
  })
}
