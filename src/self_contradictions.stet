// Treatments that contradict themselves. No change can make one, but an older library may have one
// under two spellings of an activity. It gets no sheet while any of its instructions has time left.
import ../share/advice { Placed }
import ./contradictions { Clash, Rulings }
import ./state { State }

pub spec fn contradicts_itself(db: State, treatment_id: Str) -> Bool {
  opaque

  any a in db.saved_instructions() {
    any b in db.saved_instructions() {
      a.treatment_id == treatment_id and b.treatment_id == treatment_id and a.contradicts(b)
    }
  }
}

// The merge can't see one in hours that are over, so this looks at the whole of each treatment that
// an earlier visit has anything left of.
pub fn at_earlier_visits(db: State, chosen: [Placed]) -> List<Clash> {
  claim result.is_empty() == (every it in chosen {
    not (it.gap > 0 and contradicts_itself(db, it.written.treatment_id))
  })

  ids = Set.of(chosen.filter(it => it.gap > 0).map(it => it.written.treatment_id))
  var found = List<Clash>()
  for id in ids {
    invariant found.is_empty() == (every done: Text {
      not (ids.has(done) and not _rest.has(done) and contradicts_itself(db, done))
    })

    found.append(within(db, id))
  }

  found
}

fn within(db: State, treatment_id: Str) -> List<Clash> {
  claim result.is_empty() == not contradicts_itself(db, treatment_id)

  own = db.all_instructions()
    .filter(it => it.treatment_id == treatment_id)
    .map(it => it.at_this_visit())
  prove every it in db.saved_instructions() {
    if it.treatment_id == treatment_id { own.has(it.at_this_visit()) }
  }

  prove every it in own {
    db.saved_instructions().has(it.written)
      and it.written.treatment_id == treatment_id
      and it.span == it.written.span
  }

  found = contradictions.find(own)
  prove every it in found { it.to_do.written.contradicts(it.to_avoid.written) }
  prove if not found.is_empty() {
    own.has(found[0].to_do) and own.has(found[0].to_avoid) and contradicts_itself(db, treatment_id)
  }

  prove every a in own {
    every b in own {
      if a.written.contradicts(b.written) {
        a.contradicts(b) and b.contradicts(a) and not found.is_empty()
      }
    }
  }

  found
}

// At this visit, all of a treatment's hours are on the sheet, so the merge would have held it.
pub proof fn none_at_this_visit(db: State, rulings: Rulings, chosen: [Placed], treatment_id: Str) {
  require contradictions.all_are_ruled(rulings, chosen)
  require every it in db.saved_instructions() {
    if it.treatment_id == treatment_id { chosen.has(it.at_this_visit()) }
  }

  claim not contradicts_itself(db, treatment_id)
}
