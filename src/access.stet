// Who may see what. Queries ask these functions, and don't test the user
// themselves. What only a dentist may do takes `Staff`, and `State.rules` holds it to that too.
import calls
import server/backend { User }
import server/private_rows
import ./roles { Role }
import ./state { SignedRuling, State, Treatment }

pub fn is_dentist(user: User) -> Bool { user.role >= Role.dentist.rank }
pub fn is_lead(user: User) -> Bool { user.role >= Role.lead.rank }

fn may_see(user: User, saved: Treatment) -> Bool { saved.is_published or is_dentist(user) }

// The treatments that `user` may see, with their ids, in order of name.
pub fn treatments(db: State, user: User) -> List<(Text, Treatment)> {
  claim every it in result {
    db.treatments.row(it.0) == it.1 and (it.1.is_published or user.role >= Role.dentist.rank)
  }

  by_name = db.treatments.all_by(it => it.name).to_list()
  by_name.filter(((_, saved)) => may_see(user, saved))
}

// To a receptionist, a draft looks just like a treatment that doesn't exist.
pub fn treatment(db: State, user: User, id: Str) -> Treatment {
  claim if succeeds { result.is_published or user.role >= Role.dentist.rank }

  if db.treatments.get(id) is some(saved) and may_see(user, saved) { return saved }
  fail calls.not_found("That treatment isn't in the library.")
}

// A dentist may write anything in a reason, even about a patient, so only dentists can read one.
pub fn reason(rank: Int, signed: SignedRuling) -> Text? {
  claim if result is not none { rank >= Role.dentist.rank }

  if rank < Role.dentist.rank { return none }
  signed.reason.read(private_rows.read_as(signed.reason.owner))
}
