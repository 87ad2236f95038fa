// The library of treatments.
import calls { Edit, Seen }
import fields
import server/backend { Staff, Tx, User }
import ../share/advice { Instruction }
import ../share/names
import ./access
import ./instructions { Details }
import ./roles { Role }
import ./state { State, Treatment }

pub type TreatmentName = state.TreatmentName

pub data Listed {
  key id: Text,
  name: TreatmentName,
  is_published: Bool,
  instruction_count: Int,
  activities: Text,
}

pub Listed is fields.Fields

// A treatment with all its instructions, which is what a dentist decides to publish or delete.
pub data Whole { id: Text, name: TreatmentName, is_published: Bool, lines: List<Line> }
pub data Line { instruction: Instruction, details: Details }

export query list(user: User, db: State) -> List<Listed> {
  claim if succeeds and user.role < Role.dentist.rank {
    every it in result { db.treatments.row(it.id)?.is_published == true }
  }

  access.treatments(db, user).map(((id, treatment)) => Listed {
    id,
    name: treatment.name,
    is_published: treatment.is_published,
    instruction_count: db.instruction_count(id),
    activities: Map.of(db.instructions_of(id), it => (it.activity, true)).keys().join(", "),
  })
}

export query one(user: User, db: State, id: Text) -> Whole {
  claim if user.role < Role.dentist.rank {
    succeeds == (db.treatments.row(id)?.is_published == true)
  }

  whole(db, id, access.treatment(db, user, id))
}

fn whole(db: State, id: Str, treatment: Treatment) -> Whole {
  in_order = db.instructions_of(id).sorted_by(it => (it.span.from, it.span.until))
  lines = in_order.map(instruction => Line { instruction, details: Details(instruction) })
  Whole { id, name: treatment.name, is_published: treatment.is_published, lines }
}

// A treatment begins as a draft, so that reception can't hand out one that's half written.
export mutation add(_: Staff, edit db: State, edit tx: Tx, name: TreatmentName) -> Text {
  id = tx.new_id()
  db.treatments.insert(id, Treatment { name: free_name(db, id, name) })
  id
}

export mutation rename(
  _: Staff,
  edit db: State,
  id: Text,
  name: Edit<TreatmentName>,
) -> TreatmentName {
  var treatment = db.treatment(id)
  treatment.name = free_name(db, id, name.over(treatment.name))
  db.treatments.put(id, treatment)
  treatment.name
}

// allow(mass-assignment): what was seen is only compared, and never saved.
export mutation set_published(_: Staff, edit db: State, seen: Seen<Whole>, is_published: Bool) {
  id = seen.value.id
  treatment = db.treatment(id)
  seen.check_unchanged(whole(db, id, treatment))
  if is_published and db.instruction_count(id) == 0 {
    fail calls.invalid("Write an instruction before you publish this treatment.")
  }

  db.treatments.put(id, Treatment { ..treatment, is_published })
}

// allow(mass-assignment): what was seen is only compared, and never saved.
export mutation remove(_: Staff, edit db: State, seen: Seen<Whole>) {
  id = seen.value.id
  treatment = db.treatment(id)
  seen.check_unchanged(whole(db, id, treatment))
  if treatment.is_published {
    fail calls.invalid("Withdraw this treatment before you delete it.")
  }

  db.remove_treatment(id)
}

// Returns the name as it's to be saved, unless another treatment has it.
fn free_name(db: State, id: Str, name: Str) -> TreatmentName {
  if db.treatments.find(it => it.name, names.key(name)) is some((other_id, other))
      and other_id != id {
    fail calls.invalid("There's already a treatment called “{other.name}”.", field: "name")
  }

  names.tidy(name)
}
