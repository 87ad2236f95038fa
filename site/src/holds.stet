// What reception sees of a sheet that needs the dentist.
import icons { Icon }
import ../../share/wording
import ../../src/sheets { Hold, Source }
import ./earlier_visits

// `this_finish` is only given if there are earlier visits.
pub view HeldNotice(holds: [Hold], this_finish: Moment?, children: view()) {
  <div class="card stack held">
    <h2 class="row">
      <Icon name={icons.scale} class="warning"/>"This sheet needs the dentist first"
    </h2>
    <p>
      "These treatments give opposite instructions. The sheet will appear here as soon as a dentist has said which wins."
    </p>
    <ul class="list">
      for i, hold in holds key i {
        <li>
          <div>
            <strong>{hold.activity}</strong>
            <small>{describe(hold, this_finish)}</small>
          </div>
        </li>
      }
    </ul>
    if this_finish is not none { <small class="muted">"Times count from this visit."</small> }
    children()
  </div>
}

fn describe(hold: Hold, this_finish: Moment?) -> Text {
  Hold { asked_by, forbidden_by, span, .. } = hold
  finish = this_finish
    else return "{asked_by.treatment} asks for it and {forbidden_by.treatment} forbids it, {wording.during(span)}."

  // This holds a sheet even if its hours are over, so they aren't given.
  if is_self_contradiction(hold) { return "{asked_by.treatment} contradicts itself." }
  "{with_visit(asked_by, finish)} asks for it and {with_visit(forbidden_by, finish)} forbids it, {wording.during(span, style: :mixed)}."
}

// One treatment at one visit is on both sides, which only an older library allows. The same
// treatment at two visits has two gaps, and is an ordinary contradiction.
fn is_self_contradiction(hold: Hold) -> Bool { hold.asked_by == hold.forbidden_by }

fn with_visit(source: Source, this_finish: Moment) -> Text {
  if source.gap == 0 { return "{source.treatment} (this visit)" }
  "{source.treatment} (earlier visit, {earlier_visits.finish_text(this_finish, source.gap)})"
}
