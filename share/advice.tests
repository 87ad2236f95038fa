import ./spans { hours }

// An instruction about rinsing, from a treatment of its own that has the same id.
pub fn rinsing(id: Str, stance: Stance, from: Int, until: Int) -> Instruction {
  Instruction { id, treatment_id: id, activity: "Rinsing", stance, span: hours(from, until) }
}

pub fn one_visit(all: [Instruction]) -> List<Placed> { all.map(it => it.at_this_visit()) }

test "an instruction keeps the hours that are left of it, until none are" {
  second_day = rinsing("a", :do, 24, 48)
  expect second_day.after(0)?.span == hours(24, 48)
  expect second_day.after(6 * 60)?.span == hours(18, 42)
  expect second_day.after(30 * 60)?.span == hours(0, 18)
  expect second_day.after(48 * 60 - 1)?.span == Span { from: 0, until: 1 }
  expect second_day.after(each(48 * 60, Int.max_value())) is none
}

test "a contradiction takes the same activity, opposite stances and some time in common" {
  first_day = rinsing("a", :avoid, 0, 24)
  expect first_day.contradicts(rinsing("b", :do, 23, 48))
  expect not first_day.contradicts(rinsing("b", :do, 24, 48))
  expect not first_day.contradicts(rinsing("b", :avoid, 0, 48))
  expect not first_day.contradicts(Instruction { ..rinsing("b", :do, 0, 48), activity: "Flossing" })
}

test "instructions are grouped by activity, in their own order" {
  (a, b, c) = (
    rinsing("a", :do, 0, 1),
    Instruction { ..rinsing("b", :do, 0, 1), activity: "Flossing" },
    Instruction { ..rinsing("c", :do, 0, 1), activity: "rin-sing" },
  )
  groups = ByActivity(one_visit([a, b, c]))
  expect groups.all() == [one_visit([a, c]), one_visit([b])]
  expect groups.about("RIN SING") == one_visit([a, c]) and groups.about("Rinse").is_empty()
}
