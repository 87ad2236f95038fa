// Reception's way to tell the dentists that a patient is waiting for a sheet. Every contradiction
// is on their list anyway, so a request only puts its own first.
import calls
import server/backend { Now, Tx, User }
import ./account
import ./contradictions { Pair }
import ./sheets
import ./state { Request, State, most_requests }

// By then the patient has gone, and a ruling that's reopened later mustn't seem urgent.
const lifetime = 12h

pub type Progress = waiting(List<Pair>) | ready | withdrawn

pub data Listed {
  key id: Text,
  treatment_ids: List<Text>,
  title: Text,
  asked_by: Text,
  asked_at: Moment,
  progress: Progress,
}

export query list(_: User, db: State, now: Now) -> List<Listed> {
  recent = db.requests.all().to_list().filter(((_, request)) => is_recent(request, now))
  recent.map(((id, request)) => Listed {
    id,
    treatment_ids: request.treatment_ids,
    title: request.title,
    asked_by: account.name_of(db, request.asker_id),
    asked_at: request.at,
    progress: match sheets.outcome(db, request.treatment_ids, []) {
      :held(holds) => :waiting(holds.map(hold => hold.pair))
      :ready(_) => :ready
      :unavailable => :withdrawn
    },
  })
}

fn is_recent(request: Request, now: Moment) -> Bool { now < request.at + lifetime }

// This replaces any request for the same treatments. It has a new id, so a late Clear can't take
// it.
export mutation ask(_: User, edit db: State, edit tx: Tx, treatment_ids: List<Text>) {
  match sheets.outcome(db, treatment_ids, []) {
    :held(_) => {}
    :ready(_) => fail calls.invalid("There's no need to ask: this sheet is ready.")
    :unavailable => fail calls.invalid("One of those treatments has been withdrawn.")
  }

  ids = db.treatments.all().keys().filter(id => treatment_ids.has(id))
  for (id, earlier) in db.requests.all().to_list() {
    if earlier.treatment_ids == ids or not is_recent(earlier, tx.now) { db.requests.remove(id) }
  }

  if db.requests.size() >= most_requests {
    fail calls.invalid(
      "There are already {most_requests} requests. Clear those that are done with."
    )
  }

  title = db.treatment_names(ids).join(" + ")
  db.requests.insert(tx.new_id(), Request {
    treatment_ids: ids,
    title,
    asker_id: tx.user_id,
    at: tx.now,
  })
}

// The desk is shared, so anyone may clear a request.
export mutation clear(_: User, edit db: State, id: Text) { db.requests.remove(id) }
