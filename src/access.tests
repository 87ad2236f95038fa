import calls { Seen }
import server/access_test { Customer }
import server/scenarios { TestClient, anonymous }
import server/two_worlds
import ./instructions
import ./main { play }
import ./people
import ./previews
import ./requests
import ./rulings
import ./samples
import ./treatments
import ./helpers/accounts { invited, receptionist, signed_in }
import ./helpers/libraries { in_hours, publish, publish_rivals, rewrite }
import ./helpers/ruling { first_case, seen_slots }

// The whole practice works on one library, so every route is shared, and this tests the roles. It
// finds each export by itself.
test "each route refuses the roles that it isn't for" with scenarios {
  set_time_limit(5m)
  access_test.run(play, set_up_users, [:shared("/*")])
}

// This plays a scene twice, changing only a secret, and fails if any route then sends an outsider
// something different.
test "only a dentist can tell what someone's email address is" with scenarios {
  set_time_limit(5m)
  two_worlds.run(play, worlds => {
    (admin, (bo, _)) = (signed_in("admin"), invited("bo"))
    _ = publish_rivals(admin)
    _ = worlds.secretly_either(
      owner: admin,
      outsiders: [bo, anonymous()],
      () => admin.post_call(Server.people.invite("Ann", "ann@example.com", :receptionist)),
      () => admin.post_call(Server.people.invite("Ann", "amy@example.com", :receptionist)),
    )
    try_rare_calls(bo)
  })
}

test "only a dentist can tell what the reason for a ruling was" with scenarios {
  set_time_limit(5m)
  two_worlds.run(play, worlds => {
    ((lee, _), (ann, _)) = (invited("lee", :dentist), invited("ann"))
    _ = publish_rivals(lee)
    _ = publish(lee, "Implant", [in_hours(:avoid, "Rinsing", 0, 12)])
    seen = Seen.of(first_case(lee).question)
    _ = worlds.secretly_either(
      owner: lee,
      outsiders: [ann, anonymous()],
      () => lee.post_call(Server.rulings.decide(seen, :avoid, "The clot comes first.")),
      () => lee.post_call(Server.rulings.decide(seen, :avoid, "We had a dry socket.")),
    )
    try_rare_calls(ann)

    // Nor can it find this one, which needs a case as it now is.
    case = first_case(lee)
    ticked = Server.rulings.decide_between_too(Seen.of(case.question), seen_slots(case), :do, "")
    expect ann.send(ticked) fails e and e.kind is :forbidden
    expect anonymous().send(ticked) fails e and e.kind is :signed_out
  })
}

test "only a dentist can tell what a draft says" with scenarios {
  set_time_limit(5m)
  two_worlds.run(play, worlds => {
    ((lee, _), (ann, _)) = (invited("lee", :dentist), invited("ann"))
    _ = publish_rivals(lee)
    draft = lee.send(Server.treatments.add("Crown"))
    _ = worlds.secretly_either(
      owner: lee,
      outsiders: [ann, anonymous()],
      () => lee.post_call(Server.instructions.add(draft, in_hours(:do, "Rinsing", 0, 5))),
      () => lee.post_call(Server.instructions.add(draft, in_hours(:avoid, "Toffee", 0, 9))),
    )
    try_rare_calls(ann)
  })
}

test "only a dentist can tell what a draft is called" with scenarios {
  set_time_limit(5m)
  two_worlds.run(play, worlds => {
    ((lee, _), (ann, _)) = (invited("lee", :dentist), invited("ann"))
    _ = publish_rivals(lee)

    // One sorts before the published treatments, and the other after them.
    _ = worlds.secretly_either(
      owner: lee,
      outsiders: [ann, anonymous()],
      () => lee.post_call(Server.treatments.add("Braces")),
      () => lee.post_call(Server.treatments.add("Whitening")),
    )
    try_rare_calls(ann)
  })
}

// two_worlds can't find these by itself, since they need an empty library and a held sheet.
fn try_rare_calls(outsider: TestClient) {
  asking = Server.requests.ask(outsider.send(Server.treatments.list()).map(it => it.id))
  _ = (outsider.post_call(asking), anonymous().post_call(asking))
  expect outsider.send(Server.samples.load()) fails e and e.kind is :forbidden
  expect anonymous().send(Server.samples.load()) fails e and e.kind is :signed_out
}

// What a lower role may use comes after `except`, so that a route that's added later is refused
// too.
const only_for_dentists = """
  /_calls/* except /_calls/account/* /_calls/reset/* /_calls/session /_calls/sign_out
  /_calls/treatments/list /_calls/treatments/one /_calls/sheets/make /_calls/practice/letterhead
  /_calls/requests/list /_calls/requests/ask /_calls/requests/clear
  """

const only_for_leads = """
  /_calls/people/* except /_calls/people/list /_calls/people/invite /_calls/people/withdraw
  /_calls/people/set_disabled
  """

// This is called for each of two receptionists, on one server.
fn set_up_users(name: Str) -> Customer {
  (user, signed_out, lead) = (receptionist(name), receptionist("old-{name}"), signed_in("admin"))
  expect signed_out.post("/_calls/sign_out", "").status() == 204
  ((dentist, _), (leaver, leaver_id)) =
    (invited("dr-{name}", :dentist), invited("left-{name}", :dentist))
  lead.send(Server.people.set_disabled(leaver_id, true))
  _ = dentist.send(Server.treatments.add("Crown {name}"))
  extraction = publish(dentist, "Extraction {name}", [
    in_hours(:avoid, "Rinsing {name}", 0, 24),
    in_hours(:avoid, "Smoking", 0, 72),
  ])
  cleaning = publish(dentist, "Cleaning {name}", [in_hours(:do, "Rinsing {name}", 2, 48)])

  // The test can't make up an edit by itself, since a length is text that has to be valid.
  rewrite(dentist, extraction, in_hours(:avoid, "Rinsing {name}", 0, 24, note: "Let it heal."))
  user.send(Server.requests.ask([extraction, cleaning]))
  for open in dentist.send(Server.rulings.list()).filter(it => it.status is :open) {
    dentist.send(Server.rulings.decide(Seen.of(open.question), :avoid, ""))
  }

  // The test can't find these by itself, since they need a gap.
  for case in dentist.send(Server.rulings.between_visits()) {
    about = case.question.about
    if about.to_do.treatment_id != cleaning { continue }
    _ = dentist.send(
      Server.previews.choices(about.to_do.id, about.to_avoid.id, about.order, case.gap)
    )
  }

  Customer {
    people: [copy user],
    staff: [lead, copy dentist],
    staff_only: ["/_calls/people/*"],
    refused: [
      (signed_out, "/_calls/account/me"),
      (leaver, "/_calls/treatments/*"),
      (user, only_for_dentists),
      (dentist, only_for_leads),
    ],
  }
}
