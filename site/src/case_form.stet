// The form in which a dentist rules on one contradiction.
import calls
import widgets/toasts
import ../../share/wording
import ../../src/rulings { Case }
import ./case_previews { Choices }
import ./case_wording {
  circle_text, is_between_visits, name_of, ordered_sides, ranked_sides, ruling_text, sides_in,
  title_of,
}
import ./chart { StanceBadge }
import ./layout { Field }

pub view CaseForm(case: Case, is_urgent: Bool = false, children: view(), on.done) {
  live decision = calls.deciding_on(case.question)

  // This is apart, so that a change between visits only stops a save that has the tick.
  live replacing = calls.deciding_on(case.other_orders.map(it => it.slot))
  var is_ticked = false

  // The reason's field starts over whenever this changes.
  var resets = 0

  // A circle keeps this form on the screen after a save or a Take back. A reason that had been
  // typed would then no longer follow the saved one.
  fn reset() {
    @is_ticked = false
    @resets += 1
  }

  <form
    class="case"
    aria-label={title_of(case)}
    on.submit={
      count = if @is_ticked {
        await Server.rulings.decide_between_too(@decision.seen, @replacing.seen, form)
      } else {
        await Server.rulings.decide(@decision.seen, form)
        1
      }

      reset()
      toasts.show(
        if count == 1 { "Your ruling is saved." } else { "{count} rulings are saved." },
        kind: :success,
      )
      await on.done()
    }
  >
    <Heading case={case} is_urgent={is_urgent}>
      if is_between_visits(case) {
        (first, second) = ordered_sides(case)
        "{first.treatment} comes first, and {second.treatment} is at a later visit. "
        "Your ruling is for that order, and covers every gap between the two."
      } else {
        "{case.to_do.treatment} and {case.to_avoid.treatment} disagree {wording.during(case.span)}."
      }
    </Heading>
    <History case={case}/>
    <Choices case={case}/>
    <SameWay case={case} is_ticked={edit @is_ticked}/>
    <div class="verdict">
      <Field
        key={@resets}
        label="Reason"
        name="reason"
        value={case.last_ruling?.reason else ""}
        placeholder="Optional. Only dentists see it."
        autocomplete="off"
      />
      children()
      if case.last_ruling is not none {
        <button
          type="button"
          on.click={
            await Server.rulings.retract(@decision.seen)
            reset()
            await on.done()
          }
        >
          "Take back"
        </button>
      }
      <button class="primary">"Save ruling"</button>
    </div>
  </form>
}

// Only a click ticks the box. If it were tied to the var, Back would put the tick back.
view SameWay(case: Case, edit is_ticked: Bool) {
  if case.other_orders.is_empty() { return }

  <div class="same-way">
    <label>
      <input
        type="checkbox"
        data-never-store=""
        checked={@is_ticked}
        on.click={@is_ticked = not @is_ticked}
      />
      "Rule the same way between visits"
    </label>
    <ul aria-label="Orders of visits">
      for other in case.other_orders key other.slot.order {
        (first, second) = sides_in(case, other.slot.order)
        <li>
          <span>"{first.treatment}, then {second.treatment}"</span>
          if other.last_ruling is some(last) {
            (winner, _) = ranked_sides(case, last)
            <small class="muted">
              if other.is_reopened { "Reopened by an edit. " }
              "{ruling_text(last, winner.treatment)} The tick replaces that ruling."
            </small>
          }
        </li>
      }
    </ul>
  </div>
}

pub view SelfContradiction(case: Case, is_urgent: Bool) {
  <div class="stack">
    <Heading case={case} is_urgent={is_urgent}>
      "{case.to_do.treatment} contradicts itself, and gets no sheet until you edit or delete one of these."
    </Heading>
    for instruction in [case.to_do.instruction, case.to_avoid.instruction] {
      <p class="outcome">
        <StanceBadge stance={instruction.stance}/>
        " {instruction.activity} {wording.during(instruction.span)}"
      </p>
    }
    <p>
      <a class="button primary" href="/treatments/{case.to_do.instruction.treatment_id}">
        "Edit {case.to_do.treatment}"
      </a>
    </p>
  </div>
}

view Heading(case: Case, is_urgent: Bool, children: view()) {
  <div class="row">
    <hgroup><h2>{case.to_do.instruction.activity}</h2><p>children()</p></hgroup>
    if is_urgent {
      <span class="badge warning end">"A patient is waiting"</span>
    }
  </div>
}

view History(case: Case) {
  last = case.last_ruling else return

  <div class="alert history" class.warning={case.status != :settled}>
    <p>
      match case.status {
        :reopened => <strong>"Reopened by an edit. "</strong>
        :circular => {
          <strong>"These rulings go round in a circle. "</strong>
          "{circle_text(case.circle)}. "
          "Change one of them, or those treatments can't all share a sheet. "
        }
        else => {}
      }
      {ruling_text(last, name_of(case, ranked_sides(case, last).0))}
    </p>
  </div>
}
