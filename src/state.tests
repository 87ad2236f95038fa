// These tests break each rule on purpose. The mutations never do, so nothing else would notice if a
// rule were weakened or removed.

import ../share/advice { rinsing }
import ./contradictions { Contradiction }

fn sample_state() -> State {
  var sample = State {}
  sample.treatments.insert("extraction", Treatment { name: "Extraction", is_published: true })
  sample.treatments.insert("cleaning", Treatment { name: "Cleaning" })
  put(edit sample, rinsing("extraction", :avoid, 0, 24))
  put(edit sample, rinsing("cleaning", :do, 2, 48))
  sign(edit sample, "kim", revision: 1)
  sample
}

fn sign(edit db: State, dentist_id: Str, revision: Int = 1) {
  to_do = Instruction { ..rinsing("cleaning", :do, 2, 48), revision }
  rule_on(
    edit db,
    Contradiction { to_do, to_avoid: rinsing("extraction", :avoid, 0, 24) },
    dentist_id,
  )
}

fn rule_on(edit db: State, about: Contradiction, dentist_id: Str) {
  ruling = Ruling { about, winner: :avoid }
  reason = Private(dentist_id, Text(""))
  db.rulings.put(ruling.about.pair(), SignedRuling {
    id: "by {dentist_id}",
    ruling,
    dentist_id,
    at: Moment.epoch(),
    reason,
  })
}

fn put(edit db: State, instruction: Instruction) {
  db.instructions.put(instruction.id, instruction)
}

// Returns the rule that Ann would break by making this edit in that role, if any.
fn broken_rule(role: Role, before: State = sample_state(), make_edit: fn(edit State)) -> Text? {
  var after = copy before, tx = saved_state.fake_tx("ann", Moment.epoch(), role.rank)
  make_edit(edit after)
  saved_state.run_rules(before, after, edit tx)
  tx.broken_rule.map(rule => Text("{rule.text()}"))
}

test "only a dentist can set someone else's name" {
  expect broken_rule(:receptionist, db => db.names.put("ann", "Ann")) is none
  expect broken_rule(:dentist, db => db.names.put("bo", "Bo")) is none
  expect broken_rule(:receptionist, db => db.names.put("bo", "Bo"))
    == "only a dentist can set someone else's name"
}

test "only a dentist changes the library" {
  crown = Treatment { name: "Crown" }
  expect broken_rule(:dentist, db => db.treatments.put("crown", crown)) is none
  rule = "only a dentist changes the library"
  expect broken_rule(:receptionist, db => db.treatments.put("crown", crown)) == rule
  expect broken_rule(:receptionist, db => db.remove_instruction("cleaning")) == rule
  expect broken_rule(:receptionist, db => sign(edit db, "ann")) == rule
  expect broken_rule(:receptionist, db => { db.practice.phone = "555 0199" }) == rule
}

test "every edit of an instruction is a new revision" {
  longer = rinsing("extraction", :avoid, 0, 48)
  expect broken_rule(:dentist, db => put(edit db, Instruction { ..longer, revision: 2 })) is none
  expect broken_rule(:dentist, db => put(edit db, longer))
    == "every edit of an instruction is a new revision"
}

test "a treatment never contradicts itself" {
  added = Instruction { ..rinsing("extraction", :do, 0, 1), id: "new" }
  expect broken_rule(:dentist, db => put(edit db, added)) == "a treatment never contradicts itself"
}

test "an activity has one spelling" {
  activity = each("RINSING", "Rin-sing")
  added = Instruction { ..rinsing("extraction", :do, 24, 48), id: "new", activity }
  expect broken_rule(:dentist, db => put(edit db, added)) == "an activity has one spelling"
}

test "an instruction is saved under its own id" {
  expect broken_rule(:dentist, db => db.instructions.put("new", rinsing("cleaning", :do, 0, 1)))
    == "an instruction is saved under its own id"
}

test "an instruction has a treatment, and a published treatment has an instruction" {
  rule = "an instruction has a treatment, and a published treatment has an instruction"
  expect broken_rule(:dentist, db => db.remove_instruction("cleaning")) is none
  expect broken_rule(:dentist, db => db.remove_instruction("extraction")) == rule
  expect broken_rule(:dentist, db => db.treatments.remove("cleaning")) == rule
  expect broken_rule(:dentist, db => put(edit db, rinsing("crown", :do, 0, 1))) == rule
}

test "a dentist rules in their own name, on the instructions as they are" {
  rule = "a dentist rules in their own name, on the instructions as they are"
  expect broken_rule(:dentist, db => sign(edit db, "ann")) is none
  expect broken_rule(:dentist, db => sign(edit db, "bo")) == rule
  expect broken_rule(:dentist, db => sign(edit db, "ann", revision: 2)) == rule

  misfiled = broken_rule(:dentist, db => {
    signed = db.rulings.get(("cleaning", "extraction", "one_visit")) else panic("it's signed")
    db.rulings.put(("cleaning", "extraction", "do_first"), SignedRuling {
      ..signed,
      dentist_id: "ann",
    })
  })

  expect misfiled == rule
}

test "a ruling for one visit is between two treatments" {
  to_do = Instruction { ..rinsing("extraction", :do, 0, 1), id: "older" }
  about = Contradiction { to_do, to_avoid: rinsing("extraction", :avoid, 0, 24) }
  var older = sample_state()
  put(edit older, to_do)
  expect broken_rule(:dentist, before: older, db => rule_on(edit db, about, "ann"))
    == "a ruling for one visit is between two treatments"
  between = Contradiction { ..about, order: each(:do_first, :avoid_first) }
  expect broken_rule(:dentist, before: older, db => rule_on(edit db, between, "ann")) is none
}

test "a ruling that replaces another has a new id" {
  overturned = broken_rule(:dentist, db => {
    _ = db.rulings.update(("cleaning", "extraction", "one_visit"), signed => {
      signed.dentist_id = "ann"
      signed.ruling.winner = :do
    })
  })

  expect overturned == "a ruling that replaces another has a new id"
}

test "no ruling outlasts a change to either instruction" {
  expect broken_rule(:dentist, db => db.instructions.remove("cleaning"))
    == "no ruling outlasts a change to either instruction"
}

test "nobody asks in someone else's name" {
  request = Request { treatment_ids: [], title: "", asker_id: "bo", at: Moment.epoch() }
  expect broken_rule(:receptionist, db => db.requests.put("1", request))
    == "nobody asks in someone else's name"
}

fn add_requests(edit db: State, count: Int) {
  request = Request { treatment_ids: [], title: "", asker_id: "ann", at: Moment.epoch() }
  for i in 0..count { db.requests.put("{i}", request) }
}

test "requests don't pile up" {
  expect broken_rule(:receptionist, db => add_requests(edit db, 100)) is none
  expect broken_rule(:receptionist, db => add_requests(edit db, 101)) == "requests don't pile up"

  var older = sample_state()
  add_requests(edit older, 150)
  expect broken_rule(:receptionist, before: older, db => db.requests.remove("0")) is none
}
