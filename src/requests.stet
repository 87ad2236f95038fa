// Reception's way to tell the dentists that a patient is waiting for a sheet. A request puts
// the contradictions that hold its sheet first on their list.
import calls
import server/backend { Now, Tx, User }
import ../share/visits { EarlierVisits, Visit }
import ../share/wording
import ./account
import ./contradictions { Pair }
import ./sheets
import ./state { Request, State, most_requests }

// By then the patient has gone, and a ruling that's reopened later mustn't seem urgent.
const lifetime = 12h

pub type Progress = waiting(List<Pair>) | ready | withdrawn

pub data Listed {
  key id: Text,
  treatment_ids: List<Text>,
  earlier: List<Visit>,
  title: Text,
  asked_by: Text,
  asked_at: Moment,
  progress: Progress,
}

export query list(_: User, db: State, now: Now) -> List<Listed> {
  recent(db, now).map(((id, request)) => Listed {
    id,
    treatment_ids: request.treatment_ids,
    earlier: request.earlier,
    title: request.title,
    asked_by: account.name_of(db, request.asker_id),
    asked_at: request.at,
    progress: match sheets.outcome(db, request.treatment_ids, request.earlier) {
      :held(holds) => :waiting(holds.map(hold => hold.pair))
      :ready(_) => :ready
      :unavailable => :withdrawn
    },
  })
}

// The requests that haven't lapsed, oldest first, with their ids.
pub fn recent(db: State, now: Moment) -> List<(Text, Request)> {
  db.requests.all().to_list().filter(((_, request)) => is_recent(request, now))
}

fn is_recent(request: Request, now: Moment) -> Bool { now < request.at + lifetime }

// This replaces any request for the same treatments and gaps. It has a new id, so a late Clear
// can't take it.
export mutation ask(
  _: User,
  edit db: State,
  edit tx: Tx,
  treatment_ids: List<Text>,
  earlier: EarlierVisits = [],
) {
  match sheets.outcome(db, treatment_ids, earlier) {
    :held(_) => {}
    :ready(_) => fail calls.invalid("There's no need to ask: this sheet is ready.")
    :unavailable => fail calls.invalid("One of those treatments has been withdrawn.")
  }

  ids = in_order(db, treatment_ids)
  before = earlier.map(visit => Visit { ..visit, treatment_ids: in_order(db, visit.treatment_ids) })
  for (id, other) in db.requests.all().to_list() {
    is_same = other.treatment_ids == ids and other.earlier == before
    if is_same or not is_recent(other, tx.now) { db.requests.remove(id) }
  }

  if db.requests.size() >= most_requests {
    fail calls.invalid(
      "There are already {most_requests} requests. Clear those that are done with."
    )
  }

  title = title_of(db, ids, before)
  db.requests.insert(tx.new_id(), Request {
    treatment_ids: ids,
    earlier: before,
    title,
    asker_id: tx.user_id,
    at: tx.now,
  })
}

fn in_order(db: State, treatment_ids: [Text]) -> List<Text> {
  db.treatments.all().keys().filter(id => treatment_ids.has(id))
}

// The gaps tell apart two patients who had the same treatments.
fn title_of(db: State, treatment_ids: [Text], earlier: [Visit]) -> Text {
  title = db.treatment_names(treatment_ids).join(" + ")
  if earlier.is_empty() { return title }
  others = earlier.map(
    it => Text("{db.treatment_names(it.treatment_ids).join(" + ")} ({wording.visit(it.gap)})")
  )
  "{title}, after {others.join(" and ")}"
}

// The desk is shared, so anyone may clear a request.
export mutation clear(_: User, edit db: State, id: Text) { db.requests.remove(id) }
