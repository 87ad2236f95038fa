// What the server saves, and the rules that it follows. Rows are held in memory, and each change is
// synced to a log on disk before the reply is sent.
import server/members
import server/saved_state
import server/store
import ../share/names
import ./roles { Role }

// A form shows the message that follows each `where`.
pub type UserName = Text
  where not it.is_blank() and it.char_count() <= 100, "Enter a name of up to 100 characters."

pub type TreatmentName = Text where names.is_valid(it), "Enter a name of up to 60 characters."

pub data Treatment { name: TreatmentName, is_published: Bool = false }
pub data TreatmentIndexes { name: store.Index<Text> }

pub TreatmentIndexes is store.Indexes<Text, Treatment> {
  fn add_keys(edit self, _id: Text, treatment: Treatment) {
    @name.add_unique(names.key(treatment.name))
  }
}

pub type State {
  // By user id. Show these to others, and not email addresses.
  pub names: store.Table<Text, UserName> = store.Table(),
  pub treatments: store.Table<Text, Treatment, store.InMemory, TreatmentIndexes> = store.Table(),
}

pub State is store.Tables

pub const database = saved_state.Database<State>.new()

// Users sign in with an email address that they've shown is theirs. Their session is in a cookie.
pub const store_options: saved_state.Options = saved_state.Options {
  members: members.Options {
    token_transport: :cookie,
    names: :confirmed_emails,
    // So that a lead dentist who leaves can be removed by another.
    top_role: Role.lead.rank,
  },
}

pub State is saved_state.Stored {
  keeps_members = true
  keeps_jobs = true
  staff_role = Role.dentist.rank  // The lowest rank for an export that takes `Staff`.

  // This runs after every change. If a rule is broken, nothing is saved.
  fn rules(before: State, after: State, edit tx: saved_state.Tx) {
    // A new table won't compile until it's listed here.
    State { names: people, treatments } = after
    is_dentist = tx.role >= Role.dentist.rank

    only_own_name = people.all_changes(before.names, (member_id, _, _) => member_id == tx.user_id)
    tx.guard_rule("only a dentist can set someone else's name", only_own_name or is_dentist)

    is_library_unchanged = treatments.all_changes(before.treatments, (_, _, _) => false)
    kept_authors =
      tx.keeps_rule("only a dentist changes the library", is_dentist or is_library_unchanged)
    proved require kept_authors
  }
}
