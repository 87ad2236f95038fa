import ../../share/spans { hours }

// Rinsing is cut in two by a restriction. The server doesn't put a track's spans in order.
fn interrupted() -> List<Track> {
  (early, late) = (
    TimedNote { text: "Gently.", span: hours(1, 2) },
    TimedNote { text: "Warm water.", span: hours(6, 8) },
  )
  [
    Track { activity: "Rinsing", stance: :avoid, spans: [hours(2, 6)], notes: [] },
    Track { activity: "Smoking", stance: :avoid, spans: [hours(1, 6)], notes: [] },
    Track {
      activity: "Rinsing",
      stance: :do,
      spans: [hours(6, 9), hours(1, 2)],
      notes: [early, late],
    },
  ]
}

fn describe(entry: Entry) -> Text {
  notes = entry.notes.map(note => " {note.text}").join("")
  "{entry.stance.label} {entry.activity} {entry.span.from / 60}-{entry.span.until / 60}{notes}"
}

test "entries are in order of time, with what to do first, and each has its own notes" {
  expect entries_of([]).is_empty()
  expect entries_of(interrupted()).map(describe) == [
    "Do Rinsing 1-2 Gently.",
    "Avoid Smoking 1-6",
    "Avoid Rinsing 2-6",
    "Do Rinsing 6-9 Warm water.",
  ]
}

test "a step says what ends, unless something takes over from it" {
  expect steps_of([]).is_empty()
  steps = steps_of(entries_of(interrupted()))
  expect steps.map(step => (step.at / 60, step.starting.size)) == [(1, 2), (2, 1), (6, 1), (9, 0)]
  expect steps.map(step => step.ending.map(it => it.activity).join(", "))
    == ["", "", "Smoking", "Rinsing"]
}

// What a sheet says about an activity for one hour, and whether each of two notes applies then.
data Hour { stance: Stance?, has_note: [Bool; 2] }

fn spans_where(day: [Hour], is_wanted: fn(Hour) -> Bool) -> List<Span> {
  var found = List<Span>()
  for at, hour in reverse day {
    if is_wanted(hour) { found.push(hours(at, at + 1)) }
  }

  spans.union(found)
}

fn track_of(day: [Hour], activity: Str, stance: Stance) -> Track {
  notes = [0, 1].flat_map(
    n => spans_where(day, it => it.stance == stance and it.has_note[n])
      .map(span => TimedNote { text: "Note {n}", span })
  )
  Track { activity, stance, spans: spans_where(day, it => it.stance == stance), notes }
}

test "a patient who follows the steps does what the tracks say in every hour" (
  days: [[Hour; 6]; 2],
) {
  activities = ["Rinsing", "Smoking"]
  tracks = [0, 1].flat_map(i => Stance.all.map(stance => track_of(days[i], activities[i], stance)))
  var unread = steps_of(entries_of(tracks)).reversed(), following = Map<Text, Entry>()
  for at in 0..=6 {
    if unread.last()?.at == at * 60 and unread.pop() is some(step) {
      for entry in step.ending { expect following.swap_remove(entry.activity) == entry }
      for entry in step.starting {
        expect following.get(entry.activity)?.stance != entry.stance
        following[entry.activity] = entry
      }
    }

    for i, activity in activities {
      expect following.get(activity)?.stance == days[i].get(at)?.stance
      entry = following.get(activity) else continue
      expect (entry.span.until == (at + 1) * 60) == (days[i].get(at + 1)?.stance != entry.stance)
      for n, has_note in days[i][at].has_note {
        expect entry.notes.count(it => it.text == "Note {n}" and it.span.has(at * 60))
          == Int(has_note)
      }
    }
  }

  expect unread.is_empty()
}
