// Writing treatments and instructions for a scene, and reading them back.
import calls { Edit, Seen }
import server/scenarios { TestClient }
import ../../share/advice { Instruction, Stance }
import ../../share/lengths { Length }
import ../activities
import ../instructions { Details }
import ../samples
import ../treatments { Whole }

// ## Instructions

pub fn in_hours(stance: Stance, activity: Str, from: Int, until: Int, note: Str = "") -> Details {
  Details { activity, stance, from: Length { amount: from }, until: Length { amount: until }, note }
}

pub fn in_minutes(stance: Stance, activity: Str, from: Int, until: Int, note: Str = "") -> Details {
  (start, end) = (Length { amount: from, unit: :minutes }, Length { amount: until, unit: :minutes })
  Details { activity, stance, from: start, until: end, note }
}

pub fn instructions_of(client: TestClient, treatment_id: Str) -> List<Instruction> {
  client.send(Server.treatments.one(treatment_id)).lines.map(line => line.instruction)
}

// Rewrites the instruction that a treatment lists first.
pub fn rewrite(client: TestClient, treatment_id: Str, details: Details) {
  saved = instructions_of(client, treatment_id)[0]
  _ = client.send(Server.instructions.update(saved.id, Edit.of(Details(saved), details)))
}

pub fn edit_note(client: TestClient, saved: Instruction, note: Str) {
  change = Edit.of(Details(saved), Details { ..Details(saved), note })
  _ = client.send(Server.instructions.update(saved.id, change))
}

pub fn activity_names(client: TestClient) -> List<Text> {
  client.send(Server.activities.list()).map(it => it.name)
}

// ## Treatments

// Writes a treatment, publishes it and returns its id.
pub fn publish(client: TestClient, name: Str, lines: [Details]) -> Text {
  id = client.send(Server.treatments.add(name))
  for details in lines { _ = client.send(Server.instructions.add(id, details)) }
  client.send(Server.treatments.set_published(as_seen(client, id), true))
  id
}

pub fn as_seen(client: TestClient, id: Str) -> Seen<Whole> {
  Seen.of(client.send(Server.treatments.one(id)))
}

pub fn id_of(client: TestClient, treatment: Str) -> Text {
  client.send(Server.treatments.list()).filter(it => it.name == treatment)[0].id
}

pub fn set_published(client: TestClient, name: Str, is_published: Bool) {
  client.send(Server.treatments.set_published(as_seen(client, id_of(client, name)), is_published))
}

// Publishes two treatments that disagree about rinsing from hour 2 to 24, and returns their ids.
pub fn publish_rivals(client: TestClient) -> (Text, Text) {
  extraction = publish(client, "Extraction", [
    in_hours(:avoid, "Rinsing", 0, 24), in_hours(:avoid, "Smoking", 0, 48),
  ])
  (
    extraction,
    publish(client, "Cleaning", [
      in_hours(:do, "Rinsing", 2, 48), in_hours(:avoid, "Smoking", 24, 72),
    ]),
  )
}

// ## The samples

// Loads and publishes them, and makes no ruling.
pub fn publish_samples(client: TestClient) {
  client.send(Server.samples.load())
  for it in client.send(Server.treatments.list()) { set_published(client, it.name, true) }
}

pub const deep_cleaning = "Deep cleaning"
pub const tooth_extraction = "Tooth extraction"
pub const rinses = "Salt-water rinses"
