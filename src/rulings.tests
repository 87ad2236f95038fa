import tasks
import server/scenarios { TestClient, kill, start }
import ./instructions { in_hours, instructions_of, rewrite }
import ./main { dentist, play, receptionist }
import ./treatments { as_seen, publish }

with scenarios

// Publishes two treatments that disagree about rinsing from hour 2 to 24, and returns their ids.
pub fn publish_rivals(client: TestClient) -> (Text, Text) {
  extraction = publish(client, "Extraction", [
    in_hours(:avoid, "Rinsing", 0, 24), in_hours(:avoid, "Smoking", 0, 48),
  ])
  (
    extraction,
    publish(client, "Cleaning", [
      in_hours(:do, "Rinsing", 2, 48), in_hours(:avoid, "Smoking", 24, 72),
    ]),
  )
}

pub fn first_case(client: TestClient) -> Case { client.send(Server.rulings.list())[0] }

pub fn rule(client: TestClient, winner: Stance, reason: Str = "") {
  client.send(Server.rulings.decide(Seen.of(first_case(client).question), winner, reason))
}

test "a dentist's ruling settles a contradiction, and lasts through a restart" {
  play(() => {
    lee = dentist()
    _ = publish_rivals(lee)
    expect first_case(lee).status is :open and lee.send(Server.rulings.unsettled_count()) == 1
    deciding = Server.rulings.decide(Seen.of(first_case(lee).question), :avoid, "")
    expect receptionist().send(deciding) fails e and e.kind is :forbidden
    lee.send(deciding)
    kill()
    start([])
    expect first_case(lee).status is :settled and lee.send(Server.rulings.unsettled_count()) == 0
  })
}

test "any edit of either instruction reopens the ruling, even if it's then changed back" {
  play(() => {
    lee = dentist()
    (extraction, cleaning) = publish_rivals(lee)
    rule(lee, :avoid)
    (id, original) = if each(true, false) {
      (extraction, in_hours(:avoid, "Rinsing", 0, 24))
    } else {
      (cleaning, in_hours(:do, "Rinsing", 2, 48))
    }

    rewrite(lee, id, original)
    expect first_case(lee).status is :settled

    var edited = copy original
    if each(true, false) { edited.note = "Gently." } else { edited.until.amount = 20 }
    rewrite(lee, id, edited)
    expect first_case(lee).status is :reopened
    rewrite(lee, id, original)
    expect first_case(lee).status is :reopened
  })
}

test "a ruling that arrives after an edit is refused" {
  play(() => {
    lee = dentist()
    (extraction, _) = publish_rivals(lee)
    seen = Seen.of(first_case(lee).question)
    rewrite(dentist("kim"), extraction, in_hours(:avoid, "Rinsing", 0, 36))
    expect lee.send(Server.rulings.decide(seen, :do, "")) fails e
      and e.message.contains("has just been edited")
    expect first_case(lee).status is :open
  })
}

test "of two dentists who rule at once, one is told of the other's ruling" {
  play(() => {
    dentists = [dentist(), dentist("kim")]
    _ = publish_rivals(dentists[0])
    seen = Seen.of(first_case(dentists[0]).question)
    replies = simulate(
      only: [],
      () => tasks.map_index(
        2,
        i => dentists[i].post_call(Server.rulings.decide(seen, Stance.all[i], "")),
      ),
    )
    first = replies.find_where(reply => reply.status() == 200) else panic("both were refused")
    expect replies[1 - first].contains("Another ruling was made")
    expect first_case(dentists[0]).last_ruling?.winner == Stance.all[first]
  })
}

test "a ruling that's sent again is saved, even if the server crashes or its disk fails" {
  play(() => {
    lee = dentist()
    _ = publish_rivals(lee)
    deciding = Server.rulings.decide(Seen.of(first_case(lee).question), :avoid, "")
    same_call = lee.with_header("idempotency-key", "first-ruling")
    _ = simulate(() => same_call.post_call(deciding))
    same_call.send(deciding)
    expect first_case(lee).status is :settled
  })
}

test "there's no ruling on instructions that agree, or that have been deleted" {
  play(() => {
    lee = dentist()
    (extraction, cleaning) = publish_rivals(lee)
    about = Contradiction {
      to_do: instructions_of(lee, cleaning)[0],
      to_avoid: instructions_of(lee, extraction)[1],
    }

    expect lee.send(
      Server.rulings.decide(Seen.of(Question { about, ruling_id: none }), :do, "")
    ) fails e and e.message == "Those instructions don't contradict each other."

    rule(lee, :avoid)
    seen = Seen.of(first_case(lee).question)
    lee.send(Server.treatments.set_published(as_seen(lee, cleaning), false))
    lee.send(Server.treatments.remove(as_seen(lee, cleaning)))
    expect lee.send(Server.rulings.list()).is_empty()
    expect lee.send(Server.rulings.decide(seen, :do, "")) fails e
      and e.message == "That instruction has been deleted."
  })
}
