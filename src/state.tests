// These tests break each rule on purpose. The mutations never do, so nothing else would notice if a
// rule were weakened or removed.

fn sample_state() -> State {
  var sample = State {}
  sample.treatments.insert("extraction", Treatment { name: "Extraction", is_published: true })
  sample.treatments.insert("cleaning", Treatment { name: "Cleaning" })
  sample
}

// Returns the rule that Ann would break by making this edit in that role, if any.
fn broken_rule(role: Role, make_edit: fn(edit State)) -> Text? {
  before = sample_state()
  var after = copy before, tx = saved_state.fake_tx("ann", Moment.epoch(), role.rank)
  make_edit(edit after)
  saved_state.run_rules(before, after, edit tx)
  tx.broken_rule.map(rule => Text("{rule.text()}"))
}

test "only a dentist can set someone else's name" {
  expect broken_rule(:receptionist, db => db.names.put("ann", "Ann")) is none
  expect broken_rule(:dentist, db => db.names.put("bo", "Bo")) is none
  expect broken_rule(:receptionist, db => db.names.put("bo", "Bo"))
    == "only a dentist can set someone else's name"
}

test "only a dentist changes the library" {
  crown = Treatment { name: "Crown" }
  expect broken_rule(:dentist, db => db.treatments.put("crown", crown)) is none
  rule = "only a dentist changes the library"
  expect broken_rule(:receptionist, db => db.treatments.put("crown", crown)) == rule
}
