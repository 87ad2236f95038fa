// The library of treatments.
import calls
import fields
import server/backend { Staff, Tx, User }
import ../share/names
import ./access
import ./state { State, Treatment }

pub type TreatmentName = state.TreatmentName

pub data Listed { key id: Text, name: TreatmentName, is_published: Bool }

pub Listed is fields.Fields

export query list(user: User, db: State) -> List<Listed> {
  access.treatments(db, user).map(((id, treatment)) => Listed {
    id,
    name: treatment.name,
    is_published: treatment.is_published,
  })
}

// A treatment begins as a draft, so that reception can't hand out one that's half written.
export mutation add(_: Staff, edit db: State, edit tx: Tx, name: TreatmentName) -> Text {
  id = tx.new_id()
  db.treatments.insert(id, Treatment { name: free_name(db, id, name) })
  id
}

// Returns the name as it's to be saved, unless another treatment has it.
fn free_name(db: State, id: Str, name: Str) -> TreatmentName {
  if db.treatments.find(it => it.name, names.key(name)) is some((other_id, other))
      and other_id != id {
    fail calls.invalid("There's already a treatment called “{other.name}”.", field: "name")
  }

  names.tidy(name)
}
