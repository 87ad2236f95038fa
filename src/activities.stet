// The activities that instructions are about. One exists for as long as an instruction names it.
import calls { Seen }
import server/backend { Staff }
import ../share/advice { Activity, Instruction, Stance }
import ../share/names
import ./instructions
import ./state { State }

pub data Listed { key name: Text, asked_by: List<Text>, forbidden_by: List<Text> }

export query list(_: Staff, db: State) -> List<Listed> {
  db.instructions_by_activity().map(related => describe(db, related.map(it => it.written)))
}

fn describe(db: State, related: [Instruction]) -> Listed {
  Listed {
    name: related[0].activity,
    asked_by: treatments_with(db, related, :do),
    forbidden_by: treatments_with(db, related, :avoid),
  }
}

fn treatments_with(db: State, related: [Instruction], stance: Stance) -> List<Text> {
  db.treatment_names(related.filter(it => it.stance == stance).map(it => it.treatment_id))
}

// A new name may change what an instruction means, so this counts as an edit of each of them.
// Giving an activity the name of another joins the two.
export mutation rename(_: Staff, edit db: State, seen: Seen<Listed>, name: Activity) {
  instructions.check_not_blank(name, "name")
  related = db.instructions_about(seen.value.name)
  if related.is_empty() {
    fail calls.not_found("That activity has been renamed or removed.")
  }

  seen.check_unchanged(describe(db, related))

  namesake = db.instructions_about(name).first_where(it => not it.is_about(seen.value.name))
  activity = namesake?.activity else names.tidy(name)
  for instruction in related {
    instructions.save(edit db, Instruction { ..instruction, activity })
  }
}
