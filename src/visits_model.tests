// Compares sheets, requests and previews with a model of the ticket, which goes minute by minute
// along one clock and knows nothing of spans.
import calls { Seen }
import server/scenarios { TestClient }
import ../share/advice { Instruction, Stance }
import ../share/spans { Span }
import ../share/visits { EarlierVisits, Visit }
import ./contradictions { Contradiction }
import ./instructions { Details }
import ./main { play }
import ./previews
import ./requests
import ./rulings { Case }
import ./sheets
import ./helpers/accounts { dentist }
import ./helpers/libraries { in_minutes, instructions_of, publish }
import ./helpers/ruling { all_cases, rule_with_tick }

with scenarios

// ## The model

// An instruction, and the minute on the clock at which its visit finished. This visit's is 0.
type Given = (Instruction, Int)

// The ids of a ruling's winner and loser, and whether the winner's visit is before the loser's
// (-1), the same (0) or after it (1).
type Win = (Text, Text, Int)

fn win_of(winner: Given, loser: Given) -> Win {
  (winner.0.id, loser.0.id, (winner.1 - loser.1).clamp(-1, 1))
}

const last_minute = 14

fn applying(all: [Given], minute: Int) -> List<Given> {
  all.filter(((it, finish)) => finish + it.span.from <= minute < finish + it.span.until)
}

fn is_in_circle(all: [Given], wins: [Win], a: Given, b: Given) -> Bool {
  for minute in 0..last_minute {
    now = applying(all, minute)
    if not (now.has(a) and now.has(b) and wins.has(win_of(a, b))) { continue }
    for c in now.filter(it => wins.has(win_of(b, it))) {
      if now.any(d => wins.has(win_of(c, d)) and wins.has(win_of(d, a))) { return true }
    }
  }

  false
}

// The unsettled pairs in this minute, each as the win that its "do" would have.
fn disputes(all: [Given], wins: [Win], minute: Int) -> List<Win> {
  now = applying(all, minute)
  var found = List<Win>()
  for a in now.filter(it => it.0.stance is :do) {
    for b in now.filter(it => it.0.stance is :avoid) {
      is_ruled = wins.has(win_of(a, b)) or wins.has(win_of(b, a))
      if not is_ruled or is_in_circle(all, wins, a, b) or is_in_circle(all, wins, b, a) {
        found.push(win_of(a, b))
      }
    }
  }

  found
}

fn unbeaten(all: [Given], wins: [Win], minute: Int) -> List<Instruction> {
  now = applying(all, minute)
  now.filter(it => not now.any(other => wins.has(win_of(other, it)))).map(it => it.0)
}

// What a ruling with the tick says: that one wins at one visit, and in each order in which the two
// would apply at once at some gap.
fn ticked_wins(winner: Instruction, loser: Instruction) -> List<Win> {
  var found = List<Win>()
  for gap in -last_minute..=last_minute {
    both: List<Given> = [(winner, min(0, gap)), (loser, min(0, -gap))]
    for minute in 0..last_minute {
      if applying(both, minute).size == 2 { found.push(win_of(both[0], both[1])) }
    }
  }

  distinct(found)
}

fn distinct<T: Key + Owned + Copy + Ordered>(items: [T]) -> List<T> {
  Map.of(items, it => (copy it, true)).keys().sorted()
}

// ## What it's given

type Few = Int where 0 <= it <= 3

// A treatment has its usual stance for a while, and may then change to the other.
data Drawn { from: Few, extra: Few, changes: Bool }
data DrawnVisit { picks: [Bool; 4], more_gap: Few }

fn publish_drawn(client: TestClient, i: Int, drawn: Drawn) -> Text {
  until = drawn.from + drawn.extra + 4
  var lines: List<Details> = [
    in_minutes(Stance.all[i % 2], "Rinsing", drawn.from, until, note: "Note {i}."),
  ]
  if drawn.changes {
    lines.push(in_minutes(Stance.all[1 - i % 2], "Rinsing", until, until + 3, note: "Later."))
  }

  publish(client, "Treatment {i}", lines)
}

fn win_for(case: Case, winner: Stance) -> Win {
  about = case.question.about
  do_is = match about.order {
    :do_first => -1
    :one_visit => 0
    :avoid_first => 1
  }

  if winner is :do {
    (about.to_do.id, about.to_avoid.id, do_is)
  } else {
    (about.to_avoid.id, about.to_do.id, -do_is)
  }
}

fn given_at(client: TestClient, treatment_ids: [Text], finish: Int) -> List<Given> {
  treatment_ids.flat_map(id => instructions_of(client, id)).map(it => (copy it, finish))
}

fn has_minute(spans: [Span], minute: Int) -> Bool { spans.any(it => it.from <= minute < it.until) }

// ## The comparisons

fn check_sheet(client: TestClient, wins: [Win], ids: List<Text>, earlier: EarlierVisits) {
  all = given_at(client, ids, 0)
    + earlier.flat_map(it => given_at(client, it.treatment_ids, -it.gap))
  var open = List<Win>()
  for minute in 0..last_minute { open.append(disputes(all, wins, minute)) }

  :ready(sheet) = client.send(Server.sheets.make(ids, earlier)) else {
    expect not open.is_empty()
    return check_request(client, distinct(open), ids, earlier)
  }

  expect open.is_empty()
  for minute in 0..last_minute {
    standing = unbeaten(all, wins, minute)
    said = sheet.tracks.filter(track => has_minute(track.spans, minute))
    notes = sheet.tracks.flat_map(it => it.notes).filter(it => has_minute([it.span], minute))
    expect said.size == Int(not applying(all, minute).is_empty())
    expect standing.all(it => it.stance == said[0].stance)
    expect notes.map(it => Text(it.text)).sorted() == distinct(standing.map(it => Text(it.note)))
  }
}

// The request waits on just what's unsettled, and the dentist has each of those once.
fn check_request(client: TestClient, open: [Win], ids: List<Text>, earlier: EarlierVisits) {
  client.send(Server.requests.ask(ids, earlier))
  [request] = client.send(Server.requests.list()) else panic("there's one request")
  :waiting(pairs) = request.progress else panic("it's held")
  listed = client.send(Server.rulings.list()).filter(it => it.status != :settled)
  awaited = client.send(Server.rulings.awaited())
  urgent = (listed + awaited).filter(it => pairs.has(it.pair))
  expect urgent.map(it => win_for(it, :do)).sorted() == open and urgent.size == distinct(pairs).size
  expect awaited.all(it => pairs.has(it.pair) and it.status != :settled)
  client.send(Server.requests.clear(request.id))
}

fn check_previews(client: TestClient, wins: [Win], case: Case, gap: Size) {
  (about, do_is) = (case.question.about, win_for(case, :do).2)
  both = given_at(client, [about.to_do.treatment_id], if do_is < 0 { -gap } else { 0 })
    + given_at(client, [about.to_avoid.treatment_id], if do_is > 0 { -gap } else { 0 })
  choices =
    client.send(Server.previews.choices(about.to_do.id, about.to_avoid.id, about.order, gap))
  others = wins.filter(it => it != win_for(case, :do) and it != win_for(case, :avoid))
  for (winner, shown) in [(Stance.do, choices.if_do_wins), (Stance.avoid, choices.if_avoid_wins)] {
    ruled = others + [win_for(case, winner)]
    for minute in 0..last_minute {
      is_open = not disputes(both, ruled, minute).is_empty()
      said = if is_open { none } else { unbeaten(both, ruled, minute).first()?.stance }
      expect has_minute(shown.to_settle, minute) == is_open
      expect has_minute(shown.to_do, minute) == (said == some(:do))
      expect has_minute(shown.to_avoid, minute) == (said == some(:avoid))
    }
  }
}

// Rules with the tick, which has to save the model's rulings and leave every other as it was.
fn check_tick(client: TestClient, edit wins: List<Win>, case: Case, winner: Stance) {
  Contradiction { to_do, to_avoid, .. } = case.question.about
  ticked = if winner is :do { ticked_wins(to_do, to_avoid) } else { ticked_wins(to_avoid, to_do) }
  before = all_cases(client)
  expect rule_with_tick(client, case, winner) == ticked.size
  wins.retain(it => not ticked.has(it) and not ticked.has((it.1, it.0, -it.2)))
  wins.append(ticked)

  after = all_cases(client)
  expect after.filter_map(it => win_for(it, try it.last_ruling?.winner)).sorted() == wins.sorted()
  for i, it in after {
    expect (it.question != before[i].question) == ticked.has(win_for(it, winner))
  }
}

test "sheets, requests and previews match the model, for drawn libraries, rulings and visits" (
  treatments: [Drawn; 4],
  do_wins: [Bool; 23],
  unruled: (Few, Few),
  ticks: [(Size, Stance); 2],
  patients: [[DrawnVisit; 4]; 3],
) {
  set_time_limit(120s)
  play(() => {
    lee = dentist()
    var ids = List<Text>(), wins = List<Win>()
    for i, drawn in treatments { ids.push(publish_drawn(lee, i, drawn)) }

    // Nearly all have a ruling, or else there would seldom be a sheet or a circle.
    between = lee.send(Server.rulings.between_visits())
    for i, case in lee.send(Server.rulings.list()) + between {
      if unruled.0 > 0 and i % 11 == 3 * unruled.0 - unruled.1 { continue }
      winner = if do_wins[i % do_wins.size] { Stance.do } else { :avoid }
      lee.send(Server.rulings.decide(Seen.of(case.question), winner, ""))
      wins.push(win_for(case, winner))
    }

    for (pick, winner) in ticks {
      cases = lee.send(Server.rulings.list())
      check_tick(lee, edit wins, cases[pick % cases.size], winner)
    }

    for patient in patients {
      var earlier = List<Visit>(), gap = 0
      for visit in patient[1..] {
        gap += visit.more_gap + 1
        picked = ids.filter(id => visit.picks[ids.find(id) else 0])
        if not picked.is_empty() { earlier.insert(0, Visit { treatment_ids: picked, gap }) }
      }

      today =
        ids.filter(id => patient[0].picks[ids.find(id) else 0] or id == ids[patient[0].more_gap])
      check_sheet(lee, wins, today, earlier)
    }

    for case in between { check_previews(lee, wins, case, 1 + unruled.0 + unruled.1) }
  })
}
