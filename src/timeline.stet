// Merges the instructions of several treatments into one timeline.
import ../share/advice { Activity, ByActivity, Instruction, Placed, Stance, is_group }
import ../share/names { is_same_activity }
import ../share/spans { Span, are_separate, covers }
import ../share/tracks {
  TimedNote, Track, are_merged, are_spelled_one_way, are_unrepeated, is_consistent, mentions, says,
}
import ./contradictions { Rulings, all_are_ruled, beats, has_circle }
import ./winners { is_always_decided }

// An instruction stands for each of its minutes in which nothing that beats it applies.
pub spec fn stands(rulings: Rulings, all: [Placed], instruction: Placed, minute: Int) -> Bool {
  instruction.span.has(minute) and not any other in all {
    other.span.has(minute) and beats(rulings, other, instruction)
  }
}

// No instruction is shortened, except where it lost a ruling, and the tracks say nothing else.
pub spec fn is_faithful(tracks: [Track], rulings: Rulings, all: [Placed]) -> Bool {
  misses_nothing = every it in all {
    every minute: Int {
      if stands(rulings, all, it, minute) {
        says(tracks, it.written.activity, it.written.stance, minute)
      }
    }
  }

  adds_nothing = every track in tracks {
    every minute: Int {
      if covers(track.spans, minute) {
        any it in all {
          it.is_about(track.activity)
            and it.written.stance == track.stance
            and stands(rulings, all, it, minute)
        }
      }
    }
  }

  misses_nothing and adds_nothing
}

// However the rulings fall, a patient is never left with no advice where a treatment gave some.
pub spec fn always_advises(tracks: [Track], all: [Placed]) -> Bool {
  every it in all {
    every minute: Int {
      if it.span.has(minute) {
        says(tracks, it.written.activity, :do, minute)
          or says(tracks, it.written.activity, :avoid, minute)
      }
    }
  }
}

spec fn has_first_spelling(track: Track, all: [Placed]) -> Bool {
  advice.first_with_key(all, names.activity_key(track.activity))?.written.activity == track.activity
}

// A track has a note for just the minutes in which one of its instructions with that note stands.
pub spec fn has_exact_notes(track: Track, rulings: Rulings, all: [Placed]) -> Bool {
  every text: Text {
    every minute: Int {
      mentions(track.notes, text, minute)
        == (not text.is_empty() and any it in all {
          is_for(track, it) and it.written.note == text and stands(rulings, all, it, minute)
        })
    }
  }
}

pub fn merge(rulings: Rulings, all: [Placed]) -> List<Track>? {
  // There's a timeline exactly when every contradiction is settled.
  claim (result is not none) == (all_are_ruled(rulings, all) and not has_circle(rulings, all))

  claim if result is some(made) { is_consistent(made) }
  claim if result is some(made) { is_faithful(made, rulings, all) }
  claim if result is some(made) { always_advises(made, all) }

  // Instructions that agree and overlap have become one.
  claim if result is some(made) { are_merged(made) }
  claim if result is some(made) {
    are_spelled_one_way(made) and every track in made { has_first_spelling(track, all) }
  }

  claim if result is some(made) {
    every track in made {
      has_exact_notes(track, rulings, all) and are_unrepeated(track.notes)
    }
  }

  claim if result is some(made) {
    every track in made { track.covers_its_notes() }
  }

  if not contradictions.unsettled(rulings, all).is_empty() { return none }
  prove every it in all { is_always_decided(rulings, all, it) } by {
    winners.always_a_winner(rulings, all, it)
  }

  tracks = tracks_of(rulings, all)
  prove every track in tracks { track.covers_its_notes() } by {
    exact_notes_are_covered(rulings, all, track)
  }

  tracks
}

spec fn is_for(track: Track, instruction: Placed) -> Bool {
  instruction.is_about(track.activity) and track.stance == instruction.written.stance
}

spec fn is_exact(track: Track, rulings: Rulings, all: [Placed]) -> Bool {
  every minute: Int {
    covers(track.spans, minute)
      == (any it in all { is_for(track, it) and stands(rulings, all, it, minute) })
  }
}

fn tracks_of(rulings: Rulings, all: [Placed]) -> List<Track> {
  claim every track in result { is_exact(track, rulings, all) }
  claim every track in result {
    has_exact_notes(track, rulings, all) and are_unrepeated(track.notes)
  }

  claim every it in all {
    any track in result { is_for(track, it) }
  }

  claim are_merged(result)
  claim every track in result { has_first_spelling(track, all) }

  groups = ByActivity(all)
  var tracks = List<Track>(), tracked = Set<(Text, Stance)>()
  for done, instruction in all {
    invariant every it in all[..done] {
      tracked.has((names.activity_key(it.written.activity), it.written.stance))
    }

    invariant every key: (Text, Stance) {
      tracked.has(key)
        == (any track in tracks { (names.activity_key(track.activity), track.stance) == key })
    }

    invariant are_merged(tracks)
    invariant every track in tracks { has_first_spelling(track, all) }

    Instruction { activity, stance, .. } = instruction.written
    if not tracked.add((names.activity_key(activity), stance)) { continue }
    related = groups.about(activity)
    track = track_for(rulings, related, activity, stance)
    proof other_activities_change_nothing(rulings, related, all, track)
    tracks.push(track)
  }

  tracks
}

proof fn other_activities_change_nothing(
  rulings: Rulings,
  related: [Placed],
  all: [Placed],
  track: Track,
) {
  require is_group(related, all, track.activity) and is_exact(track, rulings, related)
  require has_exact_notes(track, rulings, related)
  claim is_exact(track, rulings, all)
  claim has_exact_notes(track, rulings, all)
}

fn track_for(rulings: Rulings, all: [Placed], activity: Activity, stance: Stance) -> Track {
  claim is_same_activity(result.activity, activity) and result.stance == stance
  claim if all.first() is some(oldest) and oldest.is_about(activity) {
    result.activity == oldest.written.activity
  }

  claim is_exact(result, rulings, all) and are_separate(result.spans)
  claim has_exact_notes(result, rulings, all) and are_unrepeated(result.notes)

  sources = all.filter(it => it.is_about(activity) and it.written.stance == stance)
  Track {
    // An older library may have several spellings, and a sheet uses the first throughout.
    activity: all.first_where(it => it.is_about(activity))?.written.activity else activity,
    stance,
    spans: joined_spans(rulings, all, sources),
    notes: notes_of(rulings, all, sources),
  }
}

// The times at which any of `sources` stands.
pub fn joined_spans(rulings: Rulings, all: [Placed], sources: [Placed]) -> List<Span> {
  claim every minute: Int {
    covers(result, minute) == (any it in sources { stands(rulings, all, it, minute) })
  }

  claim are_separate(result)

  var pieces = List<Span>()
  for done, source in sources {
    invariant every minute: Int {
      covers(pieces, minute) == (any it in sources[..done] { stands(rulings, all, it, minute) })
    }

    pieces.append(standing_spans(rulings, all, source))
  }

  spans.union(pieces)
}

fn standing_spans(rulings: Rulings, all: [Placed], instruction: Placed) -> List<Span> {
  claim every minute: Int {
    covers(result, minute) == stands(rulings, all, instruction, minute)
  }

  var left: List<Span> = [instruction.span]
  for other in all {
    if beats(rulings, other, instruction) { left = spans.without(left, other.span) }
  }

  left
}

// A note goes wherever its instruction stands, and one that two treatments share is given once.
fn notes_of(rulings: Rulings, all: [Placed], sources: [Placed]) -> List<TimedNote> {
  claim every text: Text {
    every minute: Int {
      mentions(result, text, minute) == is_noted(rulings, all, sources, text, minute)
    }
  }

  claim are_unrepeated(result)

  texts = Set.of(sources.map(it => it.written.note))
  var notes = List<TimedNote>()
  for text in texts {
    invariant every said: Text {
      every minute: Int {
        mentions(notes, said, minute)
          == (not _rest.has(said) and is_noted(rulings, all, sources, said, minute))
      }
    }

    invariant every note in notes { not _rest.has(note.text) }
    invariant are_unrepeated(notes)

    if text.is_empty() { continue }
    notes.append(times_of_note(rulings, all, sources, text))
  }

  notes.sorted_by(note => note.span.from)
}

fn times_of_note(rulings: Rulings, all: [Placed], sources: [Placed], text: Str) -> List<TimedNote> {
  claim every note in result { note.text == text }
  claim every minute: Int {
    mentions(result, text, minute)
      == (any it in sources { it.written.note == text and stands(rulings, all, it, minute) })
  }

  claim are_unrepeated(result)

  joined_spans(rulings, all, sources.filter(it => it.written.note == text))
    .map(span => TimedNote { text, span })
}

spec fn is_noted(
  rulings: Rulings,
  all: [Placed],
  sources: [Placed],
  text: Str,
  minute: Int,
) -> Bool {
  not text.is_empty()
    and any it in sources { it.written.note == text and stands(rulings, all, it, minute) }
}

proof fn exact_notes_are_covered(rulings: Rulings, all: [Placed], track: Track) {
  require is_exact(track, rulings, all) and has_exact_notes(track, rulings, all)
  claim track.covers_its_notes()

  prove every note in track.notes {
    every minute: Int {
      if note.span.has(minute) { mentions(track.notes, note.text, minute) }
    }
  }
}
