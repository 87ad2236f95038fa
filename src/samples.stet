// A small library to try the app with. It disagrees with itself on purpose, and isn't clinical
// advice.
import calls
import server/backend { Staff, Tx }
import ../share/advice { Instruction, Stance }
import ../share/spans { Span, minutes_per_day, minutes_per_hour }
import ./state { State, Treatment }

const hour = minutes_per_hour
const day = minutes_per_day

// A stance, an activity, a start, an end and a note.
type Line = (Stance, Text, Int, Int, Text)

const library: List<(Text, List<Line>)> = [
  (
    "Tooth extraction",
    [
      (:do, "Biting on gauze", 0, 30, "Keep a firm, steady pressure."),
      (:avoid, "Salt-water rinses", 0, day, "Rinsing can wash out the blood clot."),
      (:do, "Salt-water rinses", day, 7 * day, "Rinse gently after each meal."),
      (:avoid, "Hot food and drinks", 0, day, ""),
      (:avoid, "Smoking", 0, 3 * day, "It slows healing."),
      (:avoid, "Hard exercise", 0, 2 * day, ""),
    ],
  ),
  (
    "Deep cleaning",
    [
      (:avoid, "Hot food and drinks", 0, 2 * hour, "You may not feel a burn."),
      (:do, "Salt-water rinses", 2 * hour, 3 * day, "Rinse gently after each meal."),
      (:avoid, "Smoking", 0, 2 * day, "It slows healing."),
      (:do, "Flossing", day, 7 * day, "A little bleeding is normal."),
    ],
  ),
  (
    "Temporary crown",
    [
      (:avoid, "Chewing on that side", 0, 2 * hour, ""),
      (:avoid, "Flossing", 0, 2 * day, "It can pull the crown off."),
      (:avoid, "Sticky food", 0, 14 * day, ""),
    ],
  ),
  (
    "White filling",
    [
      (:avoid, "Hot food and drinks", 0, 2 * hour, "You may not feel a burn."),
      (:avoid, "Chewing on that side", 0, 2 * hour, ""),
    ],
  ),
  (
    "Root canal",
    [
      (:avoid, "Hot food and drinks", 0, 2 * hour, "You may not feel a burn."),
      (:avoid, "Chewing on that side", 0, 7 * day, "The tooth is brittle."),
    ],
  ),
  (
    "Dental implant",
    [
      (:do, "Cold compresses", 0, day, "Wrap the ice in a cloth, and take breaks."),
      (:avoid, "Salt-water rinses", 0, day, "Rinsing can wash out the blood clot."),
      (:do, "Salt-water rinses", day, 14 * day, "Rinse gently after each meal."),
      (:avoid, "Hard exercise", 0, 3 * day, ""),
      (:avoid, "Smoking", 0, 14 * day, "It slows healing."),
    ],
  ),
]

// They're drafts, so that none reaches a patient until a dentist has read it and published it.
export mutation load(_: Staff, edit db: State, edit tx: Tx) {
  if db.treatments.size() > 0 {
    fail calls.invalid("The samples can only be loaded into an empty library.")
  }

  for (name, lines) in library {
    treatment_id = tx.new_id()
    db.treatments.insert(treatment_id, Treatment { name })
    for (stance, activity, from, until, note) in lines {
      id = tx.new_id()
      db.instructions.insert(id, Instruction {
        id,
        treatment_id,
        activity,
        stance,
        span: Span { from, until },
        note,
      })
    }
  }
}
