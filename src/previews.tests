// What a dentist is shown that each ruling would put on the sheet.
import calls { Seen }
import test_tabs { css, role }
import server/scenarios { TestClient, becomes_true }
import ../share/advice { Instruction, Stance }
import ../share/spans { hours }
import ../share/wording
import ./instructions
import ./main { play }
import ./rulings { Case }
import ./samples
import ./treatments
import ./helpers/accounts { dentist }
import ./helpers/libraries {
  as_seen, deep_cleaning, edit_note, in_hours, instructions_of, publish, publish_samples,
  set_published, tooth_extraction,
}
import ./helpers/ruling { previews_in, rule_within }

with scenarios, test_tabs

test "a preview takes in both treatments' other instructions, even while they're drafts" {
  play(() => {
    lee = dentist()
    lee.send(Server.samples.load())
    if each(true, false) {
      for it in lee.send(Server.treatments.list()) { set_published(lee, it.name, true) }
    }

    tab = lee.open_tab("/rulings")
    for (rival, days) in [("Tooth extraction", 7), ("Dental implant", 14)] {
      expect previews_in(tab, "[aria-label='Salt-water rinses: Deep cleaning and {rival}']") == [
        "Avoid for the first 2 hours, Do from 2 hours to {days} days after",
        "Avoid for the first 24 hours, Do from 24 hours to {days} days after",
      ]
    }

    expect previews_in(tab, "[aria-label^='Flossing']") == [
      "Avoid for the first 24 hours, Do from 24 hours to 7 days after",
      "Avoid for the first 48 hours, Do from 48 hours to 7 days after",
    ]
    expect tab.has_text(css(".case"), "Other treatments aren't counted.")
  })
}

test "hours that another contradiction disputes are still to settle, until it has a ruling" {
  play(() => {
    lee = dentist()
    _ = publish(lee, "A", [in_hours(:avoid, "Rinsing", 0, 24), in_hours(:avoid, "Rinsing", 48, 72)])
    _ = publish(lee, "B", [in_hours(:do, "Rinsing", 0, 96)])
    (tab, first) = (lee.open_tab("/rulings"), ".card:first-of-type")
    expect previews_in(tab, first)[1]
      == [
        "Avoid for the first 24 hours",
        "Do from 24 hours to 48 hours after",
        "Still to settle from 48 hours to 72 hours after",
        "Do from 72 hours to 4 days after",
      ].join(", ")

    second = lee.send(Server.rulings.list())[1]
    dentist("kim").send(Server.rulings.decide(Seen.of(second.question), :do, ""))
    expect becomes_true(3s, () => tab.is_visible("To settle (1)"))
    expect previews_in(tab, first) == [
      "Do for the first 4 days",
      "Avoid for the first 24 hours, Do from 24 hours to 4 days after",
    ]
  })
}

test "a saved ruling's review shows its sheet's hours, and what the other choice would give" {
  play(() => {
    lee = dentist()
    publish_samples(lee)
    rule_within(lee, deep_cleaning, tooth_extraction, :avoid)
    tab = lee.open_tab("/")
    for name in ["Deep cleaning", "Tooth extraction"] { tab.click(name) }
    expect tab.is_visible(role(:img, "Avoid: Salt-water rinses, for the first 24 hours"))
    expect tab.is_visible(role(:img, "Do: Salt-water rinses, from 24 hours to 7 days after"))
    tab.visit("/rulings?show=settled")
    tab.click("Review Salt-water rinses: Tooth extraction over Deep cleaning")
    expect previews_in(tab, "dialog") == [
      "Avoid for the first 2 hours, Do from 2 hours to 7 days after",
      "Avoid for the first 24 hours, Do from 24 hours to 7 days after",
    ]
  })
}

test "a choice that would close a circle leaves its contradictions' hours still to settle" {
  play(() => {
    lee = dentist()
    _ = publish(lee, "A", [in_hours(:do, "Rinsing", 0, 6), in_hours(:do, "Rinsing", 4, 12)])
    _ = publish(lee, "B", [in_hours(:avoid, "Rinsing", 2, 6), in_hours(:avoid, "Rinsing", 4, 9)])
    for i, case in lee.send(Server.rulings.list())[1..] {
      lee.send(Server.rulings.decide(Seen.of(case.question), if i == 2 { :do } else { :avoid }, ""))
    }

    expect previews_in(lee.open_tab("/rulings"), ".case") == [
      "Do for the first 2 hours, Still to settle from 2 hours to 9 hours after, Do from 9 hours to 12 hours after",
      "Do for the first 2 hours, Avoid from 2 hours to 6 hours after, Do from 6 hours to 12 hours after",
    ]
  })
}

// ## A model that goes hour by hour

type Hour = Int where 0 <= it <= 3

// An instruction about rinsing. One that's unusual has the opposite of its treatment's usual
// stance.
data Drawn { from: Hour, extra: Hour, is_unusual: Bool }

// The ids of each current ruling's winner and loser.
type Wins = List<(Text, Text)>

fn has_won(wins: Wins, a: Instruction, b: Instruction) -> Bool { wins.has((a.id, b.id)) }

fn applying(all: [Instruction], hour: Int) -> List<Instruction> {
  all.filter(it => it.span.from <= hour * 60 < it.span.until)
}

fn is_in_circle(all: [Instruction], wins: Wins, a: Instruction, b: Instruction) -> Bool {
  for hour in 0..12 {
    now = applying(all, hour)
    if not (now.has(a) and now.has(b) and has_won(wins, a, b)) { continue }
    for c in now.filter(it => has_won(wins, b, it)) {
      if now.any(d => has_won(wins, c, d) and has_won(wins, d, a)) { return true }
    }
  }

  false
}

fn advice_in(all: [Instruction], wins: Wins, hour: Int) -> Text? {
  now = applying(all, hour)
  for a in now {
    for b in now.filter(it => it.stance != a.stance) {
      is_ruled = has_won(wins, a, b) or has_won(wins, b, a)
      if not is_ruled or is_in_circle(all, wins, a, b) { return "Still to settle" }
    }
  }

  unbeaten = try now.first_where(it => not now.any(other => has_won(wins, other, it)))
  Text(unbeaten.stance.label)
}

fn model(all: [Instruction], wins: Wins) -> Text {
  var stretches = List<Text>(), from = 0
  for hour in 1..=12 {
    said = advice_in(all, wins, from)
    if advice_in(all, wins, hour) == said { continue }
    if said is some(label) {
      stretches.push("{label} {wording.during(hours(from, hour))}")
    }

    from = hour
  }

  stretches.join(", ")
}

// Publishes those of the instructions that don't contradict an earlier one.
fn publish_drawn(client: TestClient, name: Str, usual: Stance, drawn: [Drawn]) -> Text {
  id = client.send(Server.treatments.add(name))
  for it in drawn {
    stance = if it.is_unusual == (usual is :do) { Stance.avoid } else { :do }
    from = if it.is_unusual { it.from + 3 } else { it.from }
    details = in_hours(stance, "Rinsing", from, from + it.extra + 2)
    _ = client.post_call(Server.instructions.add(id, details))
  }

  client.send(Server.treatments.set_published(as_seen(client, id), true))
  id
}

fn ranked(case: Case, winner: Stance) -> (Text, Text) {
  (to_do, to_avoid, _) = case.question.about.pair()
  if winner is :do { (to_do, to_avoid) } else { (to_avoid, to_do) }
}

test "every preview on the screen matches the model, whatever else is written and ruled" (
  first: [Drawn; 3],
  second: [Drawn; 3],
  third: Drawn,
  verdicts: [Stance?; 15],
  is_edited: Bool,
) {
  set_time_limit(120s)
  play(() => {
    lee = dentist()
    ids = [
      publish_drawn(lee, "A", :do, first),
      publish_drawn(lee, "B", :avoid, second),
      publish_drawn(lee, "C", :avoid, [third]),
    ]
    for i, case in lee.send(Server.rulings.list()) {
      winner = verdicts[i] else continue
      lee.send(Server.rulings.decide(Seen.of(case.question), winner, ""))
    }

    if is_edited { edit_note(lee, instructions_of(lee, ids[0])[0], "Gently.") }

    (cases, tab) = (lee.send(Server.rulings.list()), lee.open_tab("/rulings"))
    wins: Wins = cases
      .filter(it => it.status != :reopened)
      .filter_map(case => case.last_ruling.map(it => ranked(case, it.winner)))
    for i, case in cases.filter(it => it.status != :settled) {
      both = instructions_of(lee, case.to_do.instruction.treatment_id)
        + instructions_of(lee, case.to_avoid.instruction.treatment_id)
      others = wins.filter(it => it != ranked(case, :do) and it != ranked(case, :avoid))
      expect previews_in(tab, ".card:nth-of-type({i + 1})")
        == [Stance.do, :avoid].map(winner => model(both, others + [ranked(case, winner)]))
    }
  })
}
