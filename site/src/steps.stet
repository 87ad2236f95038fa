// Puts a timeline's tracks in the order in which a patient reads them.
import ../../share/advice { Stance }
import ../../share/names { is_same_activity }
import ../../share/spans { Minutes, Span, are_separate }
import ../../share/tracks { TimedNote, Track, are_readable }

pub data Entry { activity: Text, stance: Stance, span: Span, notes: List<TimedNote> }

// What changes at one time.
pub data Step { key at: Minutes, starting: List<Entry>, ending: List<Entry> }

// It says what the track does in that span, with just the notes that lie within it.
spec fn Entry.shows(self, track: Track, span: Span) -> Bool {
  @activity == track.activity
    and @stance == track.stance
    and @span == span
    and @notes == track.notes.filter(note => span.contains(note.span))
}

// Entries about one activity spell it alike, and never apply at once.
spec fn are_apart(a: Entry, b: Entry) -> Bool {
  if is_same_activity(a.activity, b.activity) {
    a.activity == b.activity and not a.span.overlaps(b.span)
  }
}

spec fn are_all_apart(entries: [Entry]) -> Bool {
  every i in 0..entries.size {
    every j in 0..i { are_apart(entries[i], entries[j]) }
  }
}

// The entries miss no span, and make none up.
spec fn are_faithful(entries: [Entry], tracks: [Track]) -> Bool {
  misses_nothing = every track in tracks {
    every span in track.spans {
      any entry in entries { entry.shows(track, span) }
    }
  }

  adds_nothing = every entry in entries {
    any track in tracks {
      track.spans.has(entry.span) and entry.shows(track, entry.span)
    }
  }

  misses_nothing and adds_nothing
}

// One entry for each span of each track, with the earliest first.
pub fn entries_of(tracks: [Track]) -> List<Entry> {
  claim if are_readable(tracks) { are_faithful(result, tracks) }
  claim if are_readable(tracks) { are_all_apart(result) }
  claim every i in 1..result.size { result[i - 1].span.from <= result[i].span.from }

  var entries = List<Entry>()
  for done, track in tracks {
    invariant if are_readable(tracks) { are_faithful(entries, tracks[..done]) }
    invariant if are_readable(tracks) { are_all_apart(entries) }

    entries.append(track.spans.map(span => Entry(track, span)))
  }

  entries.sorted_by(entry => (entry.span.from, Int(entry.stance), entry.span.until))
}

fn Entry.new(track: Track, span: Span) -> Entry {
  claim if track.spans.has(span) and are_separate(track.spans) and track.covers_its_notes() {
    result.shows(track, span)
  } by {
    prove every note in track.notes { note.span.overlaps(span) == span.contains(note.span) } by {
      spans.lies_in_one(track.spans, note.span)
    }
  }

  notes = track.notes.filter(note => note.span.overlaps(span))
  Entry { activity: track.activity, stance: track.stance, span, notes }
}

// No note falls between two entries.
pub proof fn every_note_is_shown(tracks: [Track], entries: [Entry], track: Track, note: TimedNote) {
  require are_readable(tracks) and are_faithful(entries, tracks)
  require tracks.has(track) and track.notes.has(note)
  claim any entry in entries { entry.shows(track, entry.span) and entry.notes.has(note) }

  spans.lies_in_one(track.spans, note.span)
}

spec fn differ_at(notes: [TimedNote], minute: Int) -> Bool {
  any a in notes {
    any b in notes {
      a.text != b.text and a.span.has(minute) and b.span.has(minute)
    }
  }
}

// The app can't tell whether two notes disagree, so any difference in their text counts.
pub fn Entry.needs_caution(self) -> Bool {
  claim result == (@stance is :do and any minute: Int { differ_at(@notes, minute) })

  @stance is :do and @notes.any(a => @notes.any(b => a.span.overlaps(b.span) and a.text != b.text))
}

// A patient never has two different notes for doing one thing at one time without the caution.
pub proof fn no_two_notes_without_caution(
  tracks: [Track],
  entries: [Entry],
  track: Track,
  a: TimedNote,
  b: TimedNote,
) {
  require are_readable(tracks) and are_faithful(entries, tracks)
  require tracks.has(track) and track.stance is :do
  require track.notes.has(a) and track.notes.has(b) and a.text != b.text and a.span.overlaps(b.span)
  claim any entry in entries {
    entry.shows(track, entry.span)
      and entry.notes.has(a)
      and entry.notes.has(b)
      and entry.needs_caution()
  }

  spans.lies_in_one(track.spans, a.span)
  spans.lies_in_one(track.spans, b.span)
}

// The activities whose notes the desk should check with the dentist.
pub fn to_check(entries: [Entry]) -> Set<Text> {
  claim every activity: Text {
    result.has(activity)
      == (any entry in entries { entry.activity == activity and entry.needs_caution() })
  }

  Set.of(entries.filter(entry => entry.needs_caution()).map(entry => entry.activity))
}

spec fn is_advised(entries: [Entry], activity: Str, minute: Int) -> Bool {
  any entry in entries {
    is_same_activity(entry.activity, activity) and entry.span.has(minute)
  }
}

// A patient is told that something ends exactly when the sheet stops saying anything about it.
spec fn Step.ends_truly(self, entries: [Entry]) -> Bool {
  every entry: Entry {
    @ending.has(entry)
      == (entries.has(entry)
        and entry.span.has(@at - 1)
        and not is_advised(entries, entry.activity, @at))
  }
}

pub fn steps_of(entries: [Entry]) -> List<Step> {
  // Time only goes forward, so no two steps are for the same time.
  claim every i in 0..result.size {
    every j in 0..i { result[j].at < result[i].at }
  }

  // Each entry is given once, at its start.
  claim every entry in entries {
    any step in result { step.at == entry.span.from }
  }

  claim every step in result {
    step.starting == entries.filter(entry => entry.span.from == step.at)
  }

  claim every entry in entries {
    any step in result { step.at == entry.span.until }
  }

  claim if are_all_apart(entries) {
    every step in result { step.ends_truly(entries) }
  }

  claim every step in result { step.starting.size + step.ending.size > 0 }

  steps = spans.turning_points(entries.map(entry => entry.span)).map(at => step_at(entries, at))
  steps.filter(step => not step.starting.is_empty() or not step.ending.is_empty())
}

// When one entry takes over from another, there's no need to say that the first has ended.
fn step_at(entries: [Entry], at: Minutes) -> Step {
  claim if are_all_apart(entries) { result.ends_truly(entries) }

  starting = entries.filter(entry => entry.span.from == at)
  ending = entries.filter(
    entry => entry.span.until == at and starting.all(next => next.activity != entry.activity)
  )
  Step { at, starting, ending }
}
