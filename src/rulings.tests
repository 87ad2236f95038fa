import tasks
import test_tabs { css }
import server/scenarios { becomes_true, kill, start }
import ../share/visits { Order }
import ./instructions
import ./main { play }
import ./treatments
import ./helpers/accounts { dentist, receptionist }
import ./helpers/desks { hours_before, lines }
import ./helpers/libraries { as_seen, in_hours, instructions_of, publish, publish_rivals, rewrite }
import ./helpers/ruling {
  all_cases, case_between, first_case, publish_circle, rule, rule_between, rule_with_tick,
  seen_slots, signatures, take_back,
}

with scenarios

test "a dentist's ruling settles a contradiction, and lasts through a restart" {
  play(() => {
    lee = dentist()
    _ = publish_rivals(lee)
    expect first_case(lee).status is :open and lee.send(Server.rulings.unsettled_count()) == 1
    deciding = Server.rulings.decide(Seen.of(first_case(lee).question), :avoid, "")
    expect receptionist().send(deciding) fails e and e.kind is :forbidden
    lee.send(deciding)
    kill()
    start([])
    expect first_case(lee).status is :settled and lee.send(Server.rulings.unsettled_count()) == 0
  })
}

test "any edit of either instruction reopens the ruling, even if it's then changed back" {
  play(() => {
    lee = dentist()
    (extraction, cleaning) = publish_rivals(lee)
    rule(lee, :avoid)
    (id, original) = if each(true, false) {
      (extraction, in_hours(:avoid, "Rinsing", 0, 24))
    } else {
      (cleaning, in_hours(:do, "Rinsing", 2, 48))
    }

    rewrite(lee, id, original)
    expect first_case(lee).status is :settled

    var edited = copy original
    if each(true, false) { edited.note = "Gently." } else { edited.until.amount = 20 }
    rewrite(lee, id, edited)
    expect first_case(lee).status is :reopened
    rewrite(lee, id, original)
    expect first_case(lee).status is :reopened
  })
}

test "a ruling that arrives after an edit is refused" {
  play(() => {
    lee = dentist()
    (extraction, _) = publish_rivals(lee)
    seen = Seen.of(first_case(lee).question)
    rewrite(dentist("kim"), extraction, in_hours(:avoid, "Rinsing", 0, 36))
    expect lee.send(Server.rulings.decide(seen, :do, "")) fails e
      and e.message.contains("has just been edited")
    expect first_case(lee).status is :open
  })
}

test "of two dentists who rule at once, one is told of the other's ruling" {
  play(() => {
    dentists = [dentist(), dentist("kim")]
    _ = publish_rivals(dentists[0])
    seen = Seen.of(first_case(dentists[0]).question)
    replies = simulate(
      only: [],
      () => tasks.map_index(
        2,
        i => dentists[i].post_call(Server.rulings.decide(seen, Stance.all[i], "")),
      ),
    )
    first = replies.find_where(reply => reply.status() == 200) else panic("both were refused")
    expect replies[1 - first].contains("Another ruling was made")
    expect first_case(dentists[0]).last_ruling?.winner == Stance.all[first]
  })
}

test "a dentist who saw an earlier ruling can't replace or take back a later one" {
  play(() => {
    lee = dentist()
    _ = publish_rivals(lee)
    rule(lee, :avoid)
    seen = Seen.of(first_case(lee).question)

    // Even one with the same winner has its own author and reason.
    winner = each(Stance.do, :avoid)
    rule(dentist("kim"), winner, reason: "I've looked again.")
    expect lee.send(Server.rulings.decide(seen, :do, "")) fails e
      and e.message.starts_with("Another ruling was made")
    expect lee.send(Server.rulings.retract(seen)) fails e
      and e.message.starts_with("Another ruling was made")
    expect first_case(lee).last_ruling is some(last)
      and (last.winner, last.dentist, last.reason) == (winner, "kim", "I've looked again.")
  })
}

test "a ruling that's sent again is saved, even if the server crashes or its disk fails" {
  play(() => {
    lee = dentist()
    _ = publish_rivals(lee)
    deciding = Server.rulings.decide(Seen.of(first_case(lee).question), :avoid, "")
    same_call = lee.with_header("idempotency-key", "first-ruling")
    _ = simulate(() => same_call.post_call(deciding))
    same_call.send(deciding)
    expect first_case(lee).status is :settled
  })
}

test "there's no ruling on instructions that agree, or that have been deleted" {
  play(() => {
    lee = dentist()
    (extraction, cleaning) = publish_rivals(lee)
    about = Contradiction {
      to_do: instructions_of(lee, cleaning)[0],
      to_avoid: instructions_of(lee, extraction)[1],
    }

    expect lee.send(
      Server.rulings.decide(Seen.of(Question { about, ruling_id: none }), :do, "")
    ) fails e and e.message == "Those instructions don't contradict each other."

    rule(lee, :avoid)
    seen = Seen.of(first_case(lee).question)
    lee.send(Server.treatments.set_published(as_seen(lee, cleaning), false))
    lee.send(Server.treatments.remove(as_seen(lee, cleaning)))
    expect lee.send(Server.rulings.list()).is_empty()
    expect lee.send(Server.rulings.decide(seen, :do, "")) fails e
      and e.message == "That instruction has been deleted."
  })
}

// ## Between visits

test "each order of visits has its own ruling, which can be changed and taken back" {
  play(() => {
    (lee, ann) = (dentist(), receptionist())
    (extraction, cleaning) = publish_rivals(lee)
    rule_between(lee, "Cleaning", "Extraction", :avoid)
    kill()
    start([])
    expect lines(ann, [extraction], earlier: [hours_before(12, [cleaning])])
      == some(["Avoid Rinsing 0-24", "Avoid Smoking 0-60", "Do Rinsing 24-36"])
    expect lines(ann, [cleaning], earlier: [hours_before(12, [extraction])]) is none
    expect lines(ann, [cleaning, extraction]) is none and first_case(lee).status is :open

    seen = Seen.of(case_between(lee, "Cleaning", "Extraction").question)
    dentist("kim").send(Server.rulings.decide(seen, :do, " It has healed. "))
    expect lee.send(Server.rulings.retract(seen)) fails e
      and e.message.starts_with("Another ruling was made")
    changed = case_between(lee, "Cleaning", "Extraction")
    expect changed.last_ruling is some(last)
      and (last.winner, last.dentist, last.reason) == (:do, "kim", "It has healed.")
    expect lines(ann, [extraction], earlier: [hours_before(12, [cleaning])])
      == some(["Avoid Smoking 0-60", "Do Rinsing 0-36"])

    take_back(lee, changed)
    expect lines(ann, [extraction], earlier: [hours_before(12, [cleaning])]) is none
  })
}

test "of two dentists who rule between visits at once, both are heard only if the orders differ" {
  play(() => {
    dentists = [dentist(), dentist("kim")]
    _ = publish_rivals(dentists[0])
    (cases, other) = (dentists[0].send(Server.rulings.between_visits()), each(0, 1))
    seen = [cases[0], cases[other]].map(it => Seen.of(it.question))
    replies = simulate(
      only: [],
      () => tasks.map_index(
        2,
        i => dentists[i].post_call(Server.rulings.decide(seen[i], Stance.all[i], "")),
      ),
    )
    expect replies.count(reply => reply.status() == 200) == 1 + other
  })
}

test "deleting an instruction removes its rulings of every kind" {
  play(() => {
    lee = dentist()
    (extraction, _) = publish_rivals(lee)
    rule(lee, :avoid)
    rule_between(lee, "Cleaning", "Extraction", :avoid)
    rule_between(lee, "Extraction", "Cleaning", :do)
    expect scenarios.stored_rows("rulings").size == 3
    lee.send(Server.instructions.remove(Seen.of(instructions_of(lee, extraction)[0])))
    expect scenarios.stored_rows("rulings").is_empty()
  })
}

test "there's no ruling in an order in which the two could never disagree" {
  play(() => {
    lee = dentist()
    _ = publish(lee, "Extraction", [
      in_hours(:avoid, "Rinsing", 0, 24), in_hours(:do, "Rinsing", 24, 48),
    ])
    [case] = lee.send(Server.rulings.between_visits()) else panic("there's one pair")
    about = Contradiction { ..case.question.about, order: each(Order.avoid_first, :one_visit) }
    expect lee.send(
      Server.rulings.decide(Seen.of(Question { about, ruling_id: none }), :do, "")
    ) fails e and e.message == "Those instructions don't contradict each other."
  })
}

test "a case within one visit lists the orders in which its two would disagree, with their rulings" {
  play(() => {
    lee = dentist()
    (extraction, _) = publish_rivals(lee)
    seen = Seen.of(case_between(lee, "Extraction", "Cleaning").question)
    dentist("kim").send(Server.rulings.decide(seen, :do, "It has healed."))
    [unruled, ruled] = first_case(lee).other_orders else panic("there are two")
    expect unruled.slot == Slot { order: :do_first, ruling_id: none }
      and unruled.last_ruling is none
    between = case_between(lee, "Extraction", "Cleaning")
    expect ruled.slot == Slot { order: :avoid_first, ruling_id: between.question.ruling_id }
    expect ruled.last_ruling == between.last_ruling and between.other_orders.is_empty()
    expect not unruled.is_reopened and not ruled.is_reopened

    rewrite(lee, extraction, in_hours(:avoid, "Rinsing", 0, 36))
    expect first_case(lee).other_orders.map(it => it.is_reopened) == [false, true]
  })
}

// ## The same way between visits

test "a tick replaces the rulings between visits that the dentist saw, and lasts through a restart" {
  play(() => {
    (lee, kim) = (dentist(), dentist("kim"))
    _ = publish_rivals(lee)
    rule_between(lee, "Cleaning", "Extraction", :do)
    case = first_case(kim)
    ticked =
      Server.rulings.decide_between_too(Seen.of(case.question), seen_slots(case), :avoid, " Clot. ")
    expect receptionist().send(ticked) fails e and e.kind is :forbidden
    expect kim.send(ticked) == 3
    kill()
    start([])
    expect signatures(lee) == ["avoid, kim, Clot.", "avoid, kim, Clot.", "avoid, kim, Clot."]
  })
}

test "a tick saves nothing if any of its rulings has changed since the dentist saw it" {
  set_time_limit(120s)
  play(() => {
    (lee, kim, changed) = (dentist(), dentist("kim"), each(0..3))
    _ = publish_rivals(lee)
    was_ruled = each(false, true)
    if was_ruled { _ = rule_with_tick(lee, first_case(lee), :avoid) }
    stale = first_case(lee)

    cases = all_cases(kim)
    seen = Seen.of(cases[changed].question)
    if was_ruled and each(false, true) {
      kim.send(Server.rulings.retract(seen))
    } else {
      kim.send(Server.rulings.decide(seen, :avoid, "I've looked again."))
    }

    before = signatures(lee)
    expect rule_with_tick(lee, stale, :do) fails e
      and e.message.contains("was made or taken back while you were deciding")
    expect signatures(lee) == before
  })
}

test "a tick is refused between visits, after an edit, or if it leaves out an order" {
  play(() => {
    lee = dentist()
    (extraction, _) = publish_rivals(lee)
    expect rule_with_tick(lee, case_between(lee, "Cleaning", "Extraction"), :do) fails e
      and e.message == "That ruling is already between visits."

    case = first_case(lee)
    expect rule_with_tick(lee, Case { ..case, other_orders: case.other_orders[..1] }, :do) fails e
      and e.message.starts_with("A ruling between visits was made")
    rewrite(lee, extraction, in_hours(:avoid, "Rinsing", 0, 36))
    expect rule_with_tick(lee, case, :do) fails e and e.message.contains("has just been edited")
    expect signatures(lee) == ["none", "none", "none"]
  })
}

test "of a tick and a colleague's ruling between visits at once, just one is saved" {
  play(() => {
    (lee, kim) = (dentist(), dentist("kim"))
    _ = publish_rivals(lee)
    (case, between) = (first_case(lee), case_between(kim, "Extraction", "Cleaning"))
    replies = simulate(only: [], () => tasks.map_index(2, i => if i == 0 {
      lee.post_call(
        Server.rulings.decide_between_too(Seen.of(case.question), seen_slots(case), :avoid, "A")
      )
    } else {
      kim.post_call(Server.rulings.decide(Seen.of(between.question), :do, "B"))
    }))

    expect replies.count(reply => reply.status() == 200) == 1
    if replies[0].status() == 200 {
      expect signatures(lee) == ["avoid, lee, A", "avoid, lee, A", "avoid, lee, A"]
    } else {
      expect signatures(lee) == ["none", "none", "do, kim, B"]
    }
  })
}

test "a tick's rulings are saved all together or not at all, through a crash or a failed disk" {
  set_time_limit(120s)
  play(() => {
    lee = dentist()
    _ = publish_rivals(lee)
    case = first_case(lee)
    ticked = Server.rulings.decide_between_too(Seen.of(case.question), seen_slots(case), :do, "A")
    same_call = lee.with_header("idempotency-key", "first-tick")
    _ = simulate(() => same_call.post_call(ticked))
    expect scenarios.stored_rows("rulings").size is 0 | 3
    expect same_call.send(ticked) == 3
    expect signatures(lee) == ["do, lee, A", "do, lee, A", "do, lee, A"]
  })
}

// ## Through the page

test "a dentist sees what each ruling would mean, rules, changes it and takes it back"
    with test_tabs {
  play(() => {
    lee = dentist()
    _ = publish_rivals(lee)
    tab = lee.open_tab("/rulings")
    expect tab.texts(css("nav .badge")) == ["1"]
    expect tab.is_visible("Cleaning and Extraction disagree from 2 hours to 24 hours after.")
    expect tab.texts(css(".outcome")) == [
      "Avoid for the first 2 hours",
      "Do from 2 hours to 48 hours after",
      "Avoid for the first 24 hours",
      "Do from 24 hours to 48 hours after",
    ]

    tab.click("Save ruling")
    expect first_case(lee).status is :open
    tab.click("Extraction wins")
    tab.type("Reason", "The clot comes first.")
    tab.click("Save ruling")
    expect tab.count(css("nav .badge")) == 0 and tab.is_visible("To settle (0)")
    tab.click("Settled (1)")
    expect tab.texts(css("tbody td")) == [
      "Rinsing",
      "Avoid from 2 hours to 24 hours after",
      "Extraction",
      "Cleaning",
      "Mar 1, 2027 by lee",
      "Review",
    ]

    tab.click("Review Rinsing: Extraction over Cleaning")
    expect tab.texts(css(".history"))
      == ["lee ruled for Extraction on Mar 1, 2027. “The clot comes first.”"]
    tab.click("Cleaning wins")
    tab.click("Save ruling")
    tab.click("Review Rinsing: Cleaning over Extraction")
    tab.click("Take back")
    expect first_case(lee).status is :open and tab.is_visible("There are no rulings yet.")
  })
}

test "a dentist whose screen is behind is shown a colleague's ruling before replacing it"
    with test_tabs {
  play(() => {
    lee = dentist()
    _ = publish_rivals(lee)
    rule(lee, :avoid)
    tab = lee.open_tab("/rulings?show=settled")
    tab.click("Review Rinsing: Extraction over Cleaning")
    tab.set_network(:offline)
    rule(dentist("kim"), :do)
    tab.click("Extraction wins")
    tab.click("Save ruling")
    tab.set_network(:ok)
    expect becomes_true(20s, () => tab.screen().contains("Another ruling was made"))
    expect tab.texts(css(".history")) == ["kim ruled for Cleaning on Mar 1, 2027."]
    expect first_case(lee).last_ruling?.winner == Stance.do

    tab.click("Extraction wins")
    tab.click("Save ruling")
    expect first_case(lee).last_ruling?.winner == Stance.avoid
  })
}

test "a reopened ruling shows on its instruction, and says what changed" with test_tabs {
  play(() => {
    lee = dentist()
    (extraction, _) = publish_rivals(lee)
    rule(lee, :avoid)
    tab = lee.open_tab("/treatments/{extraction}")
    expect tab.texts(css("li .badge")) == ["1 ruling"]
    rewrite(dentist("kim"), extraction, in_hours(:avoid, "Rinsing", 0, 36))
    expect becomes_true(15s, () => tab.texts(css("li .badge")) == ["1 to settle"])
    tab.click("1 to settle")
    expect tab.texts(css(".history"))
      == ["Reopened by an edit. lee ruled for Extraction on Mar 1, 2027."]
    expect tab.texts(css(".was")) == ["Before the edit: Avoid “Rinsing” for the first 24 hours."]
    tab.type("Search", "floss")
    expect tab.count(css(".case")) == 0
  })
}

test "a long list of contradictions is shown 20 at a time" with test_tabs {
  play(() => {
    lee = dentist()
    for stance in Stance.all {
      _ = publish(lee, stance.label, List.filled_by(5, i => in_hours(stance, "Rinsing", i, 9)))
    }

    tab = lee.open_tab("/rulings")
    expect tab.is_visible("To settle (25)") and tab.count(css(".case")) == 20
    expect tab.is_visible("5 more will appear as you settle these.")
  })
}

// ## Taking a ruling back

const take_back_button = ".case[aria-label='Rinsing: A and B'] button[type=button]"

test "a ruling in a circle can be taken back, since it still decides smaller sheets"
    with test_tabs {
  play(() => {
    lee = dentist()
    ids = publish_circle(lee)
    expect lines(lee, ids[..2]) == some(["Do Rinsing 0-9"])
    tab = lee.open_tab("/rulings")
    expect tab.texts(css(take_back_button)) == ["Take back"]
    tab.click(css(take_back_button))
    expect lines(lee, ids[..2]) is none and tab.is_visible("To settle (1)")
  })
}

test "whatever its status, a case has Take back exactly when it has a ruling" with test_tabs {
  set_time_limit(120s)
  play(() => {
    (lee, status) = (dentist(), each(Status.all))
    ids = publish_circle(lee)
    match status {
      :open => take_back(lee, first_case(lee))
      :reopened => rewrite(lee, ids[0], in_hours(:do, "Rinsing", 0, 8))
      :circular => {}
      :settled => rule(lee, :avoid)
    }

    tab = lee.open_tab("/rulings")
    if status is :settled {
      tab.click("Settled (4)")
      tab.click("Review Rinsing: B over A")
    }

    expect first_case(lee).status == status
    expect tab.count(css(take_back_button, text: "Take back"))
      == if status is :open { 0 } else { 1 }
    if status is not :open { tab.click(css(take_back_button, text: "Take back")) }
    expect first_case(lee).last_ruling is none
  })
}
