// Merges the instructions of several treatments into one timeline.
import ../share/advice { Activity, ByActivity, Instruction, Stance, is_group }
import ../share/names { is_same_activity }
import ../share/spans { Span, are_separate, covers }
import ./contradictions { Rulings, all_are_ruled, beats, has_circle }
import ./winners { is_always_decided }

// All the times at which a patient should do an activity, or else all those at which they
// shouldn't.
pub data Track { activity: Activity, stance: Stance, spans: List<Span>, notes: List<TimedNote> }

// A note keeps its own hours, which may be fewer than its track's.
pub data TimedNote { text: Text, span: Span }

pub spec fn says(tracks: [Track], activity: Str, stance: Stance, minute: Int) -> Bool {
  any track in tracks {
    is_same_activity(track.activity, activity)
      and track.stance == stance
      and covers(track.spans, minute)
  }
}

// An instruction stands for each of its minutes in which nothing that beats it applies.
pub spec fn stands(
  rulings: Rulings,
  all: [Instruction],
  instruction: Instruction,
  minute: Int,
) -> Bool {
  instruction.span.has(minute) and not any other in all {
    other.span.has(minute) and beats(rulings, other, instruction)
  }
}

// No instruction is shortened, except where it lost a ruling, and the tracks say nothing else.
pub spec fn is_faithful(tracks: [Track], rulings: Rulings, all: [Instruction]) -> Bool {
  misses_nothing = every it in all {
    every minute: Int {
      if stands(rulings, all, it, minute) { says(tracks, it.activity, it.stance, minute) }
    }
  }

  adds_nothing = every track in tracks {
    every minute: Int {
      if covers(track.spans, minute) {
        any it in all {
          it.is_about(track.activity)
            and it.stance == track.stance
            and stands(rulings, all, it, minute)
        }
      }
    }
  }

  misses_nothing and adds_nothing
}

// The tracks never require and forbid the same activity at once, however each spells it.
pub spec fn is_consistent(tracks: [Track]) -> Bool {
  every a in tracks {
    every b in tracks {
      every minute: Int {
        if is_same_activity(a.activity, b.activity)
            and covers(a.spans, minute)
            and covers(b.spans, minute) {
          a.stance == b.stance
        }
      }
    }
  }
}

// However the rulings fall, a patient is never left with no advice where a treatment gave some.
pub spec fn always_advises(tracks: [Track], all: [Instruction]) -> Bool {
  every it in all {
    every minute: Int {
      if it.span.has(minute) {
        says(tracks, it.activity, :do, minute) or says(tracks, it.activity, :avoid, minute)
      }
    }
  }
}

// The page compares a sheet's activities letter for letter, so it relies on this.
pub spec fn are_spelled_one_way(tracks: [Track]) -> Bool {
  every a in tracks {
    every b in tracks {
      if is_same_activity(a.activity, b.activity) { a.activity == b.activity }
    }
  }
}

spec fn Track.has_first_spelling(self, all: [Instruction]) -> Bool {
  advice.first_with_key(all, names.activity_key(@activity))?.activity == @activity
}

pub spec fn mentions(notes: [TimedNote], text: Str, minute: Int) -> Bool {
  any note in notes { note.text == text and note.span.has(minute) }
}

// A track has a note for just the minutes in which one of its instructions with that note stands.
pub spec fn Track.has_exact_notes(self, rulings: Rulings, all: [Instruction]) -> Bool {
  every text: Text {
    every minute: Int {
      mentions(@notes, text, minute)
        == (not text.is_empty() and any it in all {
          @is_for(it) and it.note == text and stands(rulings, all, it, minute)
        })
    }
  }
}

// A note that two treatments share is given once.
pub spec fn are_unrepeated(notes: [TimedNote]) -> Bool {
  every i in 0..notes.size {
    every j in 0..i {
      notes[i].text != notes[j].text or notes[i].span.has_gap_to(notes[j].span)
    }
  }
}

// A note never runs outside its track's hours, where the sheet may be saying the opposite.
pub spec fn Track.covers_its_notes(self) -> Bool {
  every note in @notes {
    every minute: Int {
      if note.span.has(minute) { covers(@spans, minute) }
    }
  }
}

pub fn merge(rulings: Rulings, all: [Instruction]) -> List<Track>? {
  // There's a timeline exactly when every contradiction is settled.
  claim (result is not none) == (all_are_ruled(rulings, all) and not has_circle(rulings, all))

  claim if result is some(made) { is_consistent(made) }
  claim if result is some(made) { is_faithful(made, rulings, all) }
  claim if result is some(made) { always_advises(made, all) }

  // Instructions that agree and overlap have become one.
  claim if result is some(made) { are_merged(made) }
  claim if result is some(made) {
    are_spelled_one_way(made) and every track in made { track.has_first_spelling(all) }
  }

  claim if result is some(made) {
    every track in made {
      track.has_exact_notes(rulings, all) and are_unrepeated(track.notes)
    }
  }

  claim if result is some(made) {
    every track in made { track.covers_its_notes() }
  }

  if not contradictions.unsettled(rulings, all).is_empty() { return none }
  prove every it in all { is_always_decided(rulings, all, it) } by {
    winners.always_a_winner(rulings, all, it)
  }

  tracks = tracks_of(rulings, all)
  prove every track in tracks { track.covers_its_notes() } by {
    exact_notes_are_covered(rulings, all, track)
  }

  tracks
}

pub spec fn are_merged(tracks: [Track]) -> Bool {
  every i in 0..tracks.size {
    are_separate(tracks[i].spans) and every j in 0..i {
      not is_same_activity(tracks[i].activity, tracks[j].activity)
        or tracks[i].stance != tracks[j].stance
    }
  }
}

spec fn Track.is_for(self, instruction: Instruction) -> Bool {
  instruction.is_about(@activity) and @stance == instruction.stance
}

spec fn Track.is_exact(self, rulings: Rulings, all: [Instruction]) -> Bool {
  every minute: Int {
    covers(@spans, minute) == (any it in all { @is_for(it) and stands(rulings, all, it, minute) })
  }
}

fn tracks_of(rulings: Rulings, all: [Instruction]) -> List<Track> {
  claim every track in result { track.is_exact(rulings, all) }
  claim every track in result {
    track.has_exact_notes(rulings, all) and are_unrepeated(track.notes)
  }

  claim every it in all {
    any track in result { track.is_for(it) }
  }

  claim are_merged(result)
  claim every track in result { track.has_first_spelling(all) }

  groups = ByActivity(all)
  var tracks = List<Track>(), tracked = Set<(Text, Stance)>()
  for done, instruction in all {
    invariant every it in all[..done] { tracked.has((names.activity_key(it.activity), it.stance)) }
    invariant every key: (Text, Stance) {
      tracked.has(key)
        == (any track in tracks { (names.activity_key(track.activity), track.stance) == key })
    }

    invariant are_merged(tracks)
    invariant every track in tracks { track.has_first_spelling(all) }

    Instruction { activity, stance, .. } = instruction
    if not tracked.add((names.activity_key(activity), stance)) { continue }
    related = groups.about(activity)
    track = track_for(rulings, related, activity, stance)
    proof other_activities_change_nothing(rulings, related, all, track)
    tracks.push(track)
  }

  tracks
}

proof fn other_activities_change_nothing(
  rulings: Rulings,
  related: [Instruction],
  all: [Instruction],
  track: Track,
) {
  require is_group(related, all, track.activity) and track.is_exact(rulings, related)
  require track.has_exact_notes(rulings, related)
  claim track.is_exact(rulings, all)
  claim track.has_exact_notes(rulings, all)
}

fn track_for(rulings: Rulings, all: [Instruction], activity: Activity, stance: Stance) -> Track {
  claim is_same_activity(result.activity, activity) and result.stance == stance
  claim if all.first() is some(oldest) and oldest.is_about(activity) {
    result.activity == oldest.activity
  }

  claim result.is_exact(rulings, all) and are_separate(result.spans)
  claim result.has_exact_notes(rulings, all) and are_unrepeated(result.notes)

  sources = all.filter(it => it.is_about(activity) and it.stance == stance)
  Track {
    // An older library may have several spellings, and a sheet uses the first throughout.
    activity: all.first_where(it => it.is_about(activity))?.activity else activity,
    stance,
    spans: joined_spans(rulings, all, sources),
    notes: notes_of(rulings, all, sources),
  }
}

// The times at which any of `sources` stands.
fn joined_spans(rulings: Rulings, all: [Instruction], sources: [Instruction]) -> List<Span> {
  claim every minute: Int {
    covers(result, minute) == (any it in sources { stands(rulings, all, it, minute) })
  }

  claim are_separate(result)

  var pieces = List<Span>()
  for done, source in sources {
    invariant every minute: Int {
      covers(pieces, minute) == (any it in sources[..done] { stands(rulings, all, it, minute) })
    }

    pieces.append(standing_spans(rulings, all, source))
  }

  spans.union(pieces)
}

fn standing_spans(rulings: Rulings, all: [Instruction], instruction: Instruction) -> List<Span> {
  claim every minute: Int {
    covers(result, minute) == stands(rulings, all, instruction, minute)
  }

  var left: List<Span> = [instruction.span]
  for other in all {
    if beats(rulings, other, instruction) { left = spans.without(left, other.span) }
  }

  left
}

// A note goes wherever its instruction stands, and one that two treatments share is given once.
fn notes_of(rulings: Rulings, all: [Instruction], sources: [Instruction]) -> List<TimedNote> {
  claim every text: Text {
    every minute: Int {
      mentions(result, text, minute) == is_noted(rulings, all, sources, text, minute)
    }
  }

  claim are_unrepeated(result)

  texts = Set.of(sources.map(it => it.note))
  var notes = List<TimedNote>()
  for text in texts {
    invariant every said: Text {
      every minute: Int {
        mentions(notes, said, minute)
          == (not _rest.has(said) and is_noted(rulings, all, sources, said, minute))
      }
    }

    invariant every note in notes { not _rest.has(note.text) }
    invariant are_unrepeated(notes)

    if text.is_empty() { continue }
    notes.append(times_of_note(rulings, all, sources, text))
  }

  notes.sorted_by(note => note.span.from)
}

fn times_of_note(
  rulings: Rulings,
  all: [Instruction],
  sources: [Instruction],
  text: Str,
) -> List<TimedNote> {
  claim every note in result { note.text == text }
  claim every minute: Int {
    mentions(result, text, minute)
      == (any it in sources { it.note == text and stands(rulings, all, it, minute) })
  }

  claim are_unrepeated(result)

  joined_spans(rulings, all, sources.filter(it => it.note == text))
    .map(span => TimedNote { text, span })
}

spec fn is_noted(
  rulings: Rulings,
  all: [Instruction],
  sources: [Instruction],
  text: Str,
  minute: Int,
) -> Bool {
  not text.is_empty() and any it in sources { it.note == text and stands(rulings, all, it, minute) }
}

proof fn exact_notes_are_covered(rulings: Rulings, all: [Instruction], track: Track) {
  require track.is_exact(rulings, all) and track.has_exact_notes(rulings, all)
  claim track.covers_its_notes()

  prove every note in track.notes {
    every minute: Int {
      if note.span.has(minute) { mentions(track.notes, note.text, minute) }
    }
  }
}
