// What the server saves, and the rules that it follows. Rows are held in memory, and each change is
// synced to a log on disk before the reply is sent.
part library

import calls
import server/members
import server/private_rows { Private }
import server/saved_state
import server/store
import ../share/advice { Instruction, Placed, is_group }
import ../share/names
import ../share/visits { Order, Visit }
import ./contradictions { Pair, Ruling, Rulings }
import ./roles { Role }

// A form shows the message that follows each `where`.
pub type UserName = Text
  where not it.is_blank() and it.char_count() <= 100, "Enter a name of up to 100 characters."

pub type TreatmentName = Text where names.is_valid(it), "Enter a name of up to 60 characters."

pub data Treatment { name: TreatmentName, is_published: Bool = false }
pub data TreatmentIndexes { name: store.Index<Text> }

pub TreatmentIndexes is store.Indexes<Text, Treatment> {
  fn add_keys(edit self, _id: Text, treatment: Treatment) {
    @name.add_unique(names.key(treatment.name))
  }
}

pub data InstructionIndexes { treatment: store.Index<Text>, activity: store.Index<Text> }

pub InstructionIndexes is store.Indexes<Text, Instruction> {
  fn add_keys(edit self, _id: Text, instruction: Instruction) {
    @treatment.add(instruction.treatment_id)
    @activity.add(names.activity_key(instruction.activity))
  }
}

// `id` is new for each ruling, so that a dentist can't replace one that they haven't seen.
pub data SignedRuling {
  id: Text,
  ruling: Ruling,
  dentist_id: Text,
  at: Moment,
  reason: Private<Text>,
}

pub data RulingIndexes { instruction: store.Index<Text> }

pub RulingIndexes is store.Indexes<Pair, SignedRuling> {
  fn add_keys(edit self, pair: Pair, _signed: SignedRuling) {
    @instruction.add(pair.0)
    @instruction.add(pair.1)
  }
}

// `title` has the treatments' names as they were, since one may become a draft again.
pub data Request {
  treatment_ids: List<Text>,
  title: Text,
  asker_id: Text,
  at: Moment,
  earlier: List<Visit> = [],
}

// Every desk waits for the list of requests, which works out a sheet for each.
pub const most_requests = 100

pub type Heading = Text where it.char_count() <= 80, "Keep it to 80 characters."
pub type Paragraph = Text where it.char_count() <= 600, "Keep it to 600 characters."
pub data Practice { name: Heading = "", phone: Heading = "", closing: Paragraph = "" }

pub type State {
  // By user id. Show these to others, and not email addresses.
  pub names: store.Table<Text, UserName> = store.Table(),
  pub treatments: store.Table<Text, Treatment, store.InMemory, TreatmentIndexes> = store.Table(),
  pub instructions: store.Table<Text, Instruction, store.InMemory, InstructionIndexes> =
    store.Table(),
  pub rulings: store.Table<Pair, SignedRuling, store.InMemory, RulingIndexes> = store.Table(),
  pub requests: store.Table<Text, Request> = store.Table(),
  pub practice: Practice = Practice {},
}

pub State is store.Tables { rulings as store.key_version(2, by: within_one_visit) }

// An older library's rulings were saved under just the two ids.
fn within_one_visit(ids: (Text, Text)) -> Pair? { (ids.0, ids.1, Order.one_visit.name) }

pub const database = saved_state.Database<State>.new()

// Users sign in with an email address that they've shown is theirs. Their session is in a cookie.
pub const store_options: saved_state.Options = saved_state.Options {
  members: members.Options {
    token_transport: :cookie,
    names: :confirmed_emails,
    // So that a lead dentist who leaves can be removed by another.
    top_role: Role.lead.rank,
  },
}

pub State is saved_state.Stored {
  keeps_members = true
  keeps_jobs = true
  staff_role = Role.dentist.rank  // The lowest rank for an export that takes `Staff`.

  // This runs after every change. If a rule is broken, nothing is saved.
  fn rules(before: State, after: State, edit tx: saved_state.Tx) {
    // A new table won't compile until it's listed here.
    State { names: people, treatments, instructions, rulings, requests, practice } = after
    is_dentist = tx.role >= Role.dentist.rank

    only_own_name = people.all_changes(before.names, (member_id, _, _) => member_id == tx.user_id)
    tx.guard_rule("only a dentist can set someone else's name", only_own_name or is_dentist)

    only_own_request =
      requests.all_new_values(before.requests, it => it.asker_id, id => id == tx.user_id)
    tx.guard_rule("nobody asks in someone else's name", only_own_request)

    // This isn't an invariant, since an older release may have saved more.
    are_few = requests.size() <= max(most_requests, before.requests.size())
    kept_few = tx.keeps_rule("requests don't pile up", are_few)
    proved require kept_few

    is_library_unchanged = treatments.all_changes(before.treatments, (_, _, _) => false)
      and instructions.all_changes(before.instructions, (_, _, _) => false)
      and rulings.all_changes(before.rulings, (_, _, _) => false)
      and practice == before.practice
    kept_authors =
      tx.keeps_rule("only a dentist changes the library", is_dentist or is_library_unchanged)
    proved require kept_authors

    is_revised = instructions.all_changes(before.instructions, (_, old_row, new_row) => {
      (some(earlier), some(later)) = (old_row, new_row) else return true
      later == earlier or later.revision > earlier.revision
    })

    kept_revisions = tx.keeps_rule("every edit of an instruction is a new revision", is_revised)
    proved require kept_revisions

    is_current = rulings.all_changes(before.rulings, (pair, _, row) => {
      signed = row else return true
      signed.dentist_id == tx.user_id
        and instructions.get(pair.0) == signed.ruling.about.to_do
        and instructions.get(pair.1) == signed.ruling.about.to_avoid
        and pair.2 == signed.ruling.about.order.name
    })

    kept_current = tx.keeps_rule(
      "a dentist rules in their own name, on the instructions as they are",
      is_current,
    )
    proved require kept_current

    is_between_two = rulings.all_new_values(
      before.rulings,
      it => it.ruling.about,
      about => about.order != :one_visit or about.to_do.treatment_id != about.to_avoid.treatment_id,
    )
    kept_between_two =
      tx.keeps_rule("a ruling for one visit is between two treatments", is_between_two)
    proved require kept_between_two

    has_new_id = rulings.all_changes(before.rulings, (_, old_row, new_row) => {
      (some(earlier), some(later)) = (old_row, new_row) else return true
      later.id != earlier.id
    })

    tx.guard_rule("a ruling that replaces another has a new id", has_new_id)

    is_reopened = instructions.all_changes(before.instructions, (id, _, row) => {
      after.rulings_on(id)
        .all(it => row is some(edited) and it.about.to_do != edited and it.about.to_avoid != edited)
    })

    tx.guard_rule("no ruling outlasts a change to either instruction", is_reopened)

    // These two aren't invariants, since an older library that breaks them still has to open.
    agrees = instructions.all_changes(before.instructions, (_, _, row) => {
      instruction = row else return true
      after.contradicted_sibling(instruction) is none
    })

    tx.guard_rule("a treatment never contradicts itself", agrees)

    adds_no_spelling = instructions.all_new_values(
      before.instructions,
      it => it.activity,
      activity => after.spelling_count(activity) <= max(1, before.spelling_count(activity)),
    )
    tx.guard_rule("an activity has one spelling", adds_no_spelling)
  }

  // These hold of all the rows, and are also tested when a new release starts on them.
  fn invariants(before: State, after: State, edit checks: saved_state.Checks) {
    State { treatments, instructions, .. } = after

    has_own_id = instructions.all_changes(before.instructions, (id, _, row) => {
      instruction = row else return true
      instruction.id == id
    })

    checks.guard_rule("an instruction is saved under its own id", has_own_id)

    are_whole = treatments.all_changes(before.treatments, (id, _, _) => after.is_whole(id))
      and instructions.all_old_rows(before.instructions, it => after.is_whole(it.treatment_id))
      and instructions.all_new_values(
        before.instructions,
        it => it.treatment_id,
        id => after.is_whole(id),
      )
    checks.guard_rule(
      "an instruction has a treatment, and a published treatment has an instruction",
      are_whole,
    )
  }
}

fn State.is_whole(self, treatment_id: Str) -> Bool {
  count = @instruction_count(treatment_id)
  if @treatments.get(treatment_id) is some(treatment) {
    count > 0 or not treatment.is_published
  } else {
    count == 0
  }
}
