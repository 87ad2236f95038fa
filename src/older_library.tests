// A library that was saved while a space or a hyphen still made two activities of one.
import calls { Seen }
import test_tabs { css }
import server/rules
import server/saved_state
import server/scenarios
import server/store
import ../share/advice { Instruction, Stance }
import ../share/spans { hours }
import ./activities { activity_names }
import ./instructions { in_hours, instructions_of, rewrite }
import ./main { dentist, play_after }
import ./rulings { first_case, rule }
import ./sheets { lines }
import ./state { Treatment }
import ./treatments { publish }
import ./requests

with scenarios

// Two of the State's tables, without the rules that would now refuse these rows.
type OlderState {
  treatments: store.Table<Text, Treatment> = store.Table(),
  instructions: store.Table<Text, Instruction> = store.Table(),
}

OlderState is store.Tables

OlderState is saved_state.Stored {
  fn rules(_before: OlderState, _after: OlderState, edit _tx: saved_state.Tx) {}
}

// A treatment's name, which is also its id, a stance, an activity, and the hours from and until.
type Row = (Text, Stance, Text, Int, Int)

fn save_older(rows: List<Row>) {
  older = saved_state.Database<OlderState>.new()
  with saved_state.Store = older.open() {
    older.change(rules.no_caller(), (db, _) => {
      for i, (name, stance, activity, from, until) in rows {
        db.treatments.put(name, Treatment { name, is_published: true })
        db.instructions.insert("0{i}", Instruction {
          id: "0{i}",
          treatment_id: name,
          activity,
          stance,
          span: hours(from, until),
        })
      }
    })

    older.close()
  }
}

fn play_on(rows: List<Row>, scene: fn()) { play_after(() => save_older(rows), scene) }

const rivals: List<Row> = [
  ("Extraction", :avoid, "Mouthwash", 0, 24),
  ("Cleaning", :do, "Mouth wash", 0, 48),
]

test "two saved spellings that disagree hold their sheet until there's a ruling" {
  play_on(rivals, () => {
    lee = dentist()
    expect lines(lee, ["Extraction"]) == some(["Avoid Mouthwash 0-24"])
    expect lines(lee, ["Cleaning"]) == some(["Do Mouth wash 0-48"])
    expect lines(lee, ["Extraction", "Cleaning"]) is none
    expect lee.send(Server.rulings.unsettled_count()) == 1
    rule(lee, :avoid)
    expect lines(lee, ["Extraction", "Cleaning"])
      == some(["Avoid Mouthwash 0-24", "Do Mouthwash 24-48"])

    rewrite(lee, "Cleaning", in_hours(:do, "Mouth wash", 0, 48))
    expect first_case(lee).status is :settled
  })
}

test "either spelling's link leads a dentist to the contradiction" with test_tabs {
  play_on(rivals, () => {
    lee = dentist()
    for id in ["Extraction", "Cleaning"] {
      tab = lee.open_tab("/treatments/{id}")
      tab.click("1 to settle")
      expect tab.is_visible("Cleaning and Extraction disagree for the first 24 hours.")
    }
  })
}

test "saved restrictions merge however they were spelled" {
  rows: List<Row> = [
    ("Extraction", :avoid, "Salt-water rinses", 0, 24),
    ("Cleaning", :avoid, "Saltwater rinses", 12, 48),
  ]
  play_on(rows, () => {
    expect lines(dentist(), ["Cleaning", "Extraction"]) == some(["Avoid Salt-water rinses 0-48"])
  })
}

test "a new instruction takes the oldest spelling, and a rename changes them all" {
  play_on(rivals, () => {
    lee = dentist()
    implant = publish(lee, "Implant", [in_hours(:do, "mouth wash", 48, 72)])
    expect instructions_of(lee, implant)[0].activity == "Mouthwash"
    expect activity_names(lee) == ["Mouthwash"]
    lee.send(Server.activities.rename(Seen.of(lee.send(Server.activities.list())[0]), "Mouth-wash"))
    for id in [implant, "Extraction", "Cleaning"] {
      expect instructions_of(lee, id)[0].activity == "Mouth-wash"
    }
  })
}

test "a saved name that would now be blank is kept, and can be changed" {
  play_on([("Extraction", :avoid, "-", 0, 24)], () => {
    lee = dentist()
    expect lines(lee, ["Extraction"]) == some(["Avoid - 0-24"]) and activity_names(lee) == ["-"]
    rewrite(lee, "Extraction", in_hours(:avoid, "Smoking", 0, 24))
    expect activity_names(lee) == ["Smoking"]
  })
}

test "a saved treatment that contradicts itself gets no sheet until it's edited" with test_tabs {
  rows: List<Row> = [
    ("Extraction", :avoid, "Mouthwash", 0, 24),
    ("Extraction", :do, "Mouth-wash", 12, 48),
  ]
  play_on(rows, () => {
    lee = dentist()
    expect lee.send(Server.rulings.decide(Seen.of(first_case(lee).question), :do, "")) fails e
      and e.message.starts_with("A treatment can't contradict itself.")
    expect lines(lee, ["Extraction"]) is none

    lee.send(Server.requests.ask(["Extraction"]))
    tab = lee.open_tab("/rulings")
    expect tab.screen().contains("Extraction contradicts itself")
      and tab.is_visible("A patient is waiting")
    expect tab.texts(css(".outcome"))
      == ["Do Mouth-wash from 12 hours to 48 hours after", "Avoid Mouthwash for the first 24 hours"]
    tab.click("Edit Extraction")
    tab.click("Edit Mouth-wash from 12 hours to 48 hours after")
    tab.type("Starts after", "24")
    tab.click("Save")
    expect lines(lee, ["Extraction"]) == some(["Avoid Mouthwash 0-24", "Do Mouthwash 24-48"])
  })
}
