// Each account has one role, which is saved as its rank (`user.role`). An export that takes `Staff`
// in place of `User` refuses anyone who isn't a dentist.
import calls

// The gap is for roles that are added later, since a saved rank can't change its meaning.
pub table Role | rank: Int | title: Str {
  receptionist | 0         | "Receptionist"
  dentist      | 1         | "Dentist"
  lead         | 5         | "Lead dentist"
}

pub fn with_rank(rank: Int) -> Role {
  Role.all.filter(role => role.rank <= rank).max_by(role => role.rank) else :receptionist
}

pub fn check_is_lead(rank: Int) {
  if rank < Role.lead.rank {
    fail calls.forbidden("Only a lead dentist can give out roles.")
  }
}
