// Who may see what. Queries get their rows from these functions, and don't test the user
// themselves. What only a dentist may do takes `Staff`, and `State.rules` holds it to that too.
import server/backend { User }
import ./roles { Role }
import ./state { State, Treatment }

pub fn is_dentist(user: User) -> Bool { user.role >= Role.dentist.rank }
pub fn is_lead(user: User) -> Bool { user.role >= Role.lead.rank }

// The treatments that `user` may see, with their ids, in order of name. Drafts are for dentists.
pub fn treatments(db: State, user: User) -> List<(Text, Treatment)> {
  by_name = db.treatments.all_by(it => it.name).map(row => (row.key(), row.value()))
  by_name.filter(((_, treatment)) => treatment.is_published or is_dentist(user))
}
