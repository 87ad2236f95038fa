// Writing a treatment's instructions.
import calls { Edit, Seen }
import unicode
import server/backend { Staff, Tx }
import ../share/advice { Activity, Instruction, Note, Stance }
import ../share/lengths { Length }
import ../share/names
import ../share/spans { Span }
import ../share/wording
import ./state { State }

// An instruction as its form has it.
pub data Details {
  activity: Activity,
  stance: Stance,
  from: Length,
  until: Length,
  note: Note = "",
}

pub fn Details.new(saved: Instruction) -> Details {
  Instruction { activity, stance, span, note, .. } = saved
  Details { activity, stance, from: Length(span.from), until: Length(span.until), note }
}

fn Details.span(self) -> Span {
  (some(from), some(until)) = (@from.minutes(), @until.minutes())
    else fail calls.invalid("An instruction has to end within 365 days of the treatment.")
  if until <= from {
    fail calls.invalid("An instruction has to end later than it starts.")
  }

  Span { from, until }
}

export mutation add(
  _: Staff,
  edit db: State,
  edit tx: Tx,
  treatment_id: Text,
  details: Details,
) -> Text {
  _ = db.treatment(treatment_id)
  id = tx.new_id()
  save(edit db, written(db, id, treatment_id, details))
  id
}

export mutation update(_: Staff, edit db: State, id: Text, change: Edit<Details>) -> Details {
  saved = db.instruction(id)
  edited = written(db, id, saved.treatment_id, change.over(Details(saved)))
  save(edit db, edited)
  Details(edited)
}

// allow(mass-assignment): what was seen is only compared, and never saved.
export mutation remove(_: Staff, edit db: State, seen: Seen<Instruction>) {
  saved = db.instruction(seen.value.id)
  seen.check_unchanged(saved)
  if db.treatment_of(saved).is_published and db.instruction_count(saved.treatment_id) == 1 {
    fail calls.invalid(
      "A published treatment needs an instruction. Withdraw it before you delete its last one."
    )
  }

  db.remove_instruction(seen.value.id)
}

fn written(db: State, id: Str, treatment_id: Str, details: Details) -> Instruction {
  check_not_blank(details.activity, "activity")
  Instruction {
    id,
    treatment_id,
    activity: usual_spelling(db, id, details.activity),
    stance: details.stance,
    span: details.span(),
    note: unicode.trim(details.note),
  }
}

// Activity's `where` can't say this, since an older library may have such a name.
pub fn check_not_blank(activity: Str, field: Str) {
  if names.activity_key(activity).is_empty() {
    fail calls.invalid("Name the activity, in up to 60 characters.", field: field)
  }
}

// Spells an activity as the other instructions do. An older library may have several spellings, so
// a name that wasn't touched stays, or else saving an instruction unchanged would be an edit.
fn usual_spelling(db: State, id: Str, activity: Activity) -> Activity {
  if db.instructions.get(id)?.activity == activity { return activity }
  db.instructions_about(activity).first_where(other => other.id != id)?.activity
    else names.tidy(activity)
}

// Saves an instruction as its next revision. If nothing in it has changed, it isn't an edit.
pub fn save(edit db: State, take instruction: Instruction) {
  if db.instructions.get(instruction.id) is some(saved) {
    instruction.revision = saved.revision
    if instruction == saved { return }
    instruction.revision += 1
  }

  if db.contradicted_sibling(instruction) is some(other) {
    name = db.treatment_of(other).name
    fail calls.invalid(
      "{name} already says “{other.stance.label}: {other.activity}” {wording.during(other.span)}, and a treatment can't contradict itself."
    )
  }

  db.instructions.put(instruction.id, instruction)
}
