// One contradiction, with what each ruling would put on the sheet.
import calls
import locale
import widgets/toasts
import ../../share/advice { Stance }
import ../../share/spans { Span }
import ../../share/wording
import ../../src/previews { Preview }
import ../../src/rulings { Case, Side }
import ../../src/sheets { Source }
import ./chart { Bar, Chart, StanceBadge }
import ./layout { Field }

// The winner and the loser of the last ruling.
pub fn ranked_sides(case: Case) -> (Side, Side) {
  if case.last_ruling?.winner is some(:do) {
    (case.to_do, case.to_avoid)
  } else {
    (case.to_avoid, case.to_do)
  }
}

pub view CaseForm(case: Case, is_urgent: Bool = false, children: view(), on.done) {
  live decision = calls.deciding_on(case.question)
  live choices = Server.previews.choices(case.to_do.instruction.id, case.to_avoid.instruction.id)
  live sides: List<Side> = [case.to_do, case.to_avoid]
  live title =
    "{case.to_do.instruction.activity}: {case.to_do.treatment} and {case.to_avoid.treatment}"

  <form
    class="case"
    aria-label={@title}
    on.submit={
      await Server.rulings.decide(@decision.seen, form)
      toasts.show("Your ruling is saved.", kind: :success)
      await on.done()
    }
  >
    <Heading case={case} is_urgent={is_urgent}>
      "{case.to_do.treatment} and {case.to_avoid.treatment} disagree {wording.during(case.span)}."
    </Heading>
    <History case={case}/>
    <Chart
      bars={@sides.map(it => Bar {
        label: it.treatment,
        stance: it.instruction.stance,
        span: it.instruction.span,
      })}
    />
    <div class="sides" role="radiogroup" aria-label="Which wins?">
      <Choice side={case.to_do} preview={@choices?.if_do_wins}/>
      <Choice side={case.to_avoid} preview={@choices?.if_avoid_wins}/>
    </div>
    <small class="muted">
      {
        @choices.failure?.message
          else "That's for a sheet of just these two. Other treatments aren't counted."
      }
    </small>
    <div class="verdict">
      <Field
        label="Reason"
        name="reason"
        placeholder="Optional. Only dentists see it."
        autocomplete="off"
      />
      children()
      if case.last_ruling is not none {
        <button
          type="button"
          on.click={
            await Server.rulings.retract(@decision.seen)
            await on.done()
          }
        >
          "Take back"
        </button>
      }
      <button class="primary">"Save ruling"</button>
    </div>
  </form>
}

pub view SelfContradiction(case: Case, is_urgent: Bool) {
  <div class="stack">
    <Heading case={case} is_urgent={is_urgent}>
      "{case.to_do.treatment} contradicts itself, and gets no sheet until you edit or delete one of these."
    </Heading>
    for instruction in [case.to_do.instruction, case.to_avoid.instruction] {
      <p class="outcome">
        <StanceBadge stance={instruction.stance}/>
        " {instruction.activity} {wording.during(instruction.span)}"
      </p>
    }
    <p>
      <a class="button primary" href="/treatments/{case.to_do.instruction.treatment_id}">
        "Edit {case.to_do.treatment}"
      </a>
    </p>
  </div>
}

view Heading(case: Case, is_urgent: Bool, children: view()) {
  <div class="row">
    <hgroup><h2>{case.to_do.instruction.activity}</h2><p>children()</p></hgroup>
    if is_urgent {
      <span class="badge warning end">"A patient is waiting"</span>
    }
  </div>
}

view History(case: Case) {
  last = case.last_ruling else return

  <div class="alert history" class.warning={case.status != :settled}>
    <p>
      match case.status {
        :reopened => <strong>"Reopened by an edit. "</strong>
        :circular => {
          <strong>"These rulings go round in a circle. "</strong>
          "{circle_text(case.circle)}. "
          "Change one of them, or those treatments can't all share a sheet. "
        }
        else => {}
      }
      "{last.dentist} ruled for {ranked_sides(case).0.treatment} on {locale.moment_date(last.at)}."
      if not last.reason.is_empty() { " “{last.reason}”" }
    </p>
  </div>
}

fn circle_text(circle: [Source]) -> Text {
  spans_visits = circle.any(it => it.gap > 0)
  names: List<Text> = circle.map(
    it => if spans_visits { "{it.treatment} ({wording.visit(it.gap)})" } else { it.treatment }
  )
  "{names.join(" beats ")} beats {names[0]}"
}

view Choice(side: Side, preview: Preview?) {
  live instruction = side.instruction

  <label class="choice">
    <input
      type="radio"
      name="winner"
      value={@instruction.stance.name}
      aria-label="{side.treatment} wins"
      required
    />
    <span class="about">
      <span class="row">
        <strong>"{side.treatment} wins"</strong>
        if side.is_draft { <span class="badge">"Draft"</span> }
        <a
          class="end"
          href="/treatments/{@instruction.treatment_id}"
          aria-label="Edit {side.treatment}"
        >
          "Edit"
        </a>
      </span>
      if not @instruction.note.is_empty() { <small>"“{@instruction.note}”"</small> }
      if side.as_ruled is some(was) {
        <small class="was">
          "Before the edit: {was.stance.label} “{was.activity}” {wording.during(was.span)}. {was.note}"
        </small>
      }
      <small class="outcome-title">"Together they will say"</small>
      if preview is some(known) {
        for i, (stance, span) in in_order(known) key i {
          <span class="outcome">
            if stance is some(settled) {
              <StanceBadge stance={settled}/>
            } else {
              <span class="badge warning">"Still to settle"</span>
            }
            " {wording.during(span)}"
          </span>
        }
      } else {
        <span class="muted">"Not worked out yet"</span>
      }
    </span>
  </label>
}

// Hours that are still to settle have no stance.
fn in_order(preview: Preview) -> List<(Stance?, Span)> {
  var stretches = List<(Stance?, Span)>()
  for span in preview.to_do { stretches.push((:do, span)) }
  for span in preview.to_avoid { stretches.push((:avoid, span)) }
  for span in preview.to_settle { stretches.push((none, span)) }

  stretches.sorted_by(it => it.1.from)
}
