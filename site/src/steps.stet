// Puts a timeline's tracks in the order in which a patient reads them.
import ../../share/advice { Stance }
import ../../share/spans { Minutes, Span }
import ../../share/tracks { TimedNote, Track }

pub data Entry { activity: Text, stance: Stance, span: Span, notes: List<TimedNote> }

// What changes at one time.
pub data Step { key at: Minutes, starting: List<Entry>, ending: List<Entry> }

// One entry for each span of each track, with the earliest first.
pub fn entries_of(tracks: [Track]) -> List<Entry> {
  var entries = List<Entry>()
  for track in tracks {
    for span in track.spans {
      notes = track.notes.filter(note => note.span.overlaps(span))
      entries.push(Entry { activity: track.activity, stance: track.stance, span, notes })
    }
  }

  entries.sorted_by(entry => (entry.span.from, Int(entry.stance), entry.span.until))
}

pub fn steps_of(entries: [Entry]) -> List<Step> {
  steps = spans.turning_points(entries.map(entry => entry.span)).map(at => step_at(entries, at))
  steps.filter(step => not step.starting.is_empty() or not step.ending.is_empty())
}

// When one entry takes over from another, there's no need to say that the first has ended.
fn step_at(entries: [Entry], at: Minutes) -> Step {
  starting = entries.filter(entry => entry.span.from == at)
  ending = entries.filter(
    entry => entry.span.until == at and starting.all(next => next.activity != entry.activity)
  )
  Step { at, starting, ending }
}
