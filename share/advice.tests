import ./spans { hours }

// An instruction about rinsing, from a treatment of its own that has the same id.
pub fn rinsing(id: Str, stance: Stance, from: Int, until: Int) -> Instruction {
  Instruction { id, treatment_id: id, activity: "Rinsing", stance, span: hours(from, until) }
}

test "a contradiction takes the same activity, opposite stances and some time in common" {
  first_day = rinsing("a", :avoid, 0, 24)
  expect first_day.contradicts(rinsing("b", :do, 23, 48))
  expect not first_day.contradicts(rinsing("b", :do, 24, 48))
  expect not first_day.contradicts(rinsing("b", :avoid, 0, 48))
  expect not first_day.contradicts(Instruction { ..rinsing("b", :do, 0, 48), activity: "Flossing" })
}

test "instructions are grouped by activity, in their own order" {
  (a, b, c) = (
    rinsing("a", :do, 0, 1),
    Instruction { ..rinsing("b", :do, 0, 1), activity: "Flossing" },
    Instruction { ..rinsing("c", :do, 0, 1), activity: "rin-sing" },
  )
  groups = ByActivity([a, b, c])
  expect groups.all() == [[a, c], [b]]
  expect groups.about("RIN SING") == [a, c] and groups.about("Rinse").is_empty()
}
