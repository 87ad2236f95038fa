// A timeline as the server sends it, and what the page may take for granted about one.
import ./advice { Activity, Stance }
import ./names { is_same_activity }
import ./spans { Span, are_separate, covers }

// All the times at which a patient should do an activity, or else all those at which they
// shouldn't.
pub data Track { activity: Activity, stance: Stance, spans: List<Span>, notes: List<TimedNote> }

// A note keeps its own hours, which may be fewer than its track's.
pub data TimedNote { text: Text, span: Span }

pub spec fn says(tracks: [Track], activity: Str, stance: Stance, minute: Int) -> Bool {
  any track in tracks {
    is_same_activity(track.activity, activity)
      and track.stance == stance
      and covers(track.spans, minute)
  }
}

// The tracks never require and forbid the same activity at once, however each spells it.
pub spec fn is_consistent(tracks: [Track]) -> Bool {
  every a in tracks {
    every b in tracks {
      every minute: Int {
        if is_same_activity(a.activity, b.activity)
            and covers(a.spans, minute)
            and covers(b.spans, minute) {
          a.stance == b.stance
        }
      }
    }
  }
}

pub spec fn are_merged(tracks: [Track]) -> Bool {
  every i in 0..tracks.size {
    are_separate(tracks[i].spans) and every j in 0..i {
      not is_same_activity(tracks[i].activity, tracks[j].activity)
        or tracks[i].stance != tracks[j].stance
    }
  }
}

// The page compares a sheet's activities letter for letter, so it relies on this.
pub spec fn are_spelled_one_way(tracks: [Track]) -> Bool {
  every a in tracks {
    every b in tracks {
      if is_same_activity(a.activity, b.activity) { a.activity == b.activity }
    }
  }
}

pub spec fn mentions(notes: [TimedNote], text: Str, minute: Int) -> Bool {
  any note in notes { note.text == text and note.span.has(minute) }
}

// A note that two treatments share is given once.
pub spec fn are_unrepeated(notes: [TimedNote]) -> Bool {
  every i in 0..notes.size {
    every j in 0..i {
      notes[i].text != notes[j].text or notes[i].span.has_gap_to(notes[j].span)
    }
  }
}

// A note never runs outside its track's hours, where the sheet may be saying the opposite.
pub spec fn Track.covers_its_notes(self) -> Bool {
  every note in @notes {
    every minute: Int {
      if note.span.has(minute) { covers(@spans, minute) }
    }
  }
}

// The server proves this of every sheet that it sends, and the page's proofs start from it.
pub spec fn are_readable(tracks: [Track]) -> Bool {
  is_consistent(tracks)
    and are_merged(tracks)
    and are_spelled_one_way(tracks)
    and every track in tracks { track.covers_its_notes() }
}
