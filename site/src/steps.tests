import ../../share/spans { hours }

// Rinsing is cut in two by a restriction. The server doesn't put a track's spans in order.
fn interrupted() -> List<Track> {
  (early, late) = (
    TimedNote { text: "Gently.", span: hours(1, 2) },
    TimedNote { text: "Warm water.", span: hours(6, 8) },
  )
  [
    Track { activity: "Rinsing", stance: :avoid, spans: [hours(2, 6)], notes: [] },
    Track { activity: "Smoking", stance: :avoid, spans: [hours(1, 6)], notes: [] },
    Track {
      activity: "Rinsing",
      stance: :do,
      spans: [hours(6, 9), hours(1, 2)],
      notes: [early, late],
    },
  ]
}

fn describe(entry: Entry) -> Text {
  notes = entry.notes.map(note => " {note.text}").join("")
  "{entry.stance.label} {entry.activity} {entry.span.from / 60}-{entry.span.until / 60}{notes}"
}

test "entries are in order of time, with what to do first, and each has its own notes" {
  expect entries_of([]).is_empty()
  expect entries_of(interrupted()).map(describe) == [
    "Do Rinsing 1-2 Gently.",
    "Avoid Smoking 1-6",
    "Avoid Rinsing 2-6",
    "Do Rinsing 6-9 Warm water.",
  ]
}
