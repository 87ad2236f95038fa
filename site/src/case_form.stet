// One contradiction, with what each ruling would put on the sheet.
import calls
import widgets/toasts
import ../../share/advice { Stance }
import ../../share/lengths
import ../../share/spans { Span, minutes_per_day, minutes_per_hour }
import ../../share/visits { Gap }
import ../../share/wording { Style }
import ../../src/previews { Preview }
import ../../src/rulings { Case, Side }
import ./case_wording {
  circle_text, is_between_visits, name_of, ordered_sides, ranked_sides, ruling_text, sides_in,
  title_of, visit_of,
}
import ./chart { Bar, Chart, StanceBadge }
import ./layout { Field }

fn style_of(case: Case) -> Style {
  if is_between_visits(case) { :mixed } else { :one_unit }
}

// What's left of each side's instruction, when their visits are this far apart.
fn bars_of(case: Case, gap: Gap) -> List<Bar> {
  (do_gap, avoid_gap) = case.question.about.order.gaps(gap)
  [(case.to_do, do_gap), (case.to_avoid, avoid_gap)].filter_map(((side, own_gap)) => {
    left = try side.instruction.after(own_gap)
    Bar { label: name_of(case, side), stance: side.instruction.stance, span: left.span }
  })
}

pub view CaseForm(case: Case, is_urgent: Bool = false, children: view(), on.done) {
  live decision = calls.deciding_on(case.question)

  // This is apart, so that a change between visits only stops a save that has the tick.
  live replacing = calls.deciding_on(case.other_orders.map(it => it.slot))
  var is_ticked = false

  // A circle keeps this form on the screen. The reason's field starts over at each of its saves, or
  // else it would no longer follow the saved one.
  var saves = 0
  var gap: Gap = case.gap
  live choices = Server.previews.choices(
    case.to_do.instruction.id, case.to_avoid.instruction.id, case.question.about.order, @gap,
  )

  <form
    class="case"
    aria-label={title_of(case)}
    on.submit={
      count = if @is_ticked {
        await Server.rulings.decide_between_too(@decision.seen, @replacing.seen, form)
      } else {
        await Server.rulings.decide(@decision.seen, form)
        1
      }

      @is_ticked = false
      @saves += 1
      toasts.show(
        if count == 1 { "Your ruling is saved." } else { "{count} rulings are saved." },
        kind: :success,
      )
      await on.done()
    }
  >
    <Heading case={case} is_urgent={is_urgent}>
      if is_between_visits(case) {
        (first, second) = ordered_sides(case)
        "{first.treatment} comes first, and {second.treatment} is at a later visit. "
        "Your ruling is for that order, and covers every gap between the two."
      } else {
        "{case.to_do.treatment} and {case.to_avoid.treatment} disagree {wording.during(case.span)}."
      }
    </Heading>
    <History case={case}/>
    if is_between_visits(case) {
      <GapFields first={@gap} on.gap={@gap = value}/>
      <AtGap case={case} gap={@gap}/>
    } else {
      <Chart bars={bars_of(case, 0)}/>
    }
    <div class="sides" role="radiogroup" aria-label="Which wins?">
      <Choice case={case} side={case.to_do} preview={@choices?.if_do_wins}/>
      <Choice case={case} side={case.to_avoid} preview={@choices?.if_avoid_wins}/>
    </div>
    <small class="muted">
      {
        @choices.failure?.message
          else "That's for a sheet of just these two. Other treatments aren't counted."
      }
    </small>
    <SameWay case={case} is_ticked={edit @is_ticked}/>
    <div class="verdict">
      <Field
        key={@saves}
        label="Reason"
        name="reason"
        value={case.last_ruling?.reason else ""}
        placeholder="Optional. Only dentists see it."
        autocomplete="off"
      />
      children()
      if case.last_ruling is not none {
        <button
          type="button"
          on.click={
            await Server.rulings.retract(@decision.seen)
            @is_ticked = false
            @saves += 1
            await on.done()
          }
        >
          "Take back"
        </button>
      }
      <button class="primary">"Save ruling"</button>
    </div>
  </form>
}

// Only a click ticks the box. If it were tied to the var, Back would put the tick back.
view SameWay(case: Case, edit is_ticked: Bool) {
  if case.other_orders.is_empty() { return }

  <div class="same-way">
    <label>
      <input
        type="checkbox"
        data-never-store=""
        checked={@is_ticked}
        on.click={@is_ticked = not @is_ticked}
      />
      "Rule the same way between visits"
    </label>
    <ul aria-label="Orders of visits">
      for other in case.other_orders key other.slot.order {
        (first, second) = sides_in(case, other.slot.order)
        <li>
          <span>"{first.treatment}, then {second.treatment}"</span>
          if other.last_ruling is some(last) {
            (winner, _) = ranked_sides(case, last)
            <small class="muted">
              if other.is_reopened { "Reopened by an edit. " }
              "{ruling_text(last, winner.treatment)} The tick replaces that ruling."
            </small>
          }
        </li>
      }
    </ul>
  </div>
}

// The gap is only for the preview, so it's never kept, and Enter doesn't save the ruling. It's 0
// while what's typed isn't a length.
view GapFields(first: Gap, on.gap: Gap) {
  var days = "{lengths.mixed(first)[0].amount}"
  var hours = "{lengths.mixed(first)[1].amount}"
  var minutes = "{lengths.mixed(first)[2].amount}"

  <div
    class="gap"
    role="group"
    aria-label="Gap between the visits"
    data-never-store=""
    on.input={on.gap(typed_gap(@days, @hours, @minutes) else 0)}
    on.keydown.enter.prevent={}
  >
    <strong>"Preview at a gap of"</strong>
    <Field label="Days" inputmode="numeric" autocomplete="off" value={edit @days}/>
    <Field label="Hours" inputmode="numeric" autocomplete="off" value={edit @hours}/>
    <Field label="Minutes" inputmode="numeric" autocomplete="off" value={edit @minutes}/>
  </div>
}

fn typed_gap(days: Str, hours: Str, minutes: Str) -> Gap? {
  var total = 0
  for (typed, length) in [(days, minutes_per_day), (hours, minutes_per_hour), (minutes, 1)] {
    if typed.is_blank() { continue }
    amount = try Gap.of(try typed.trim().to_int())
    total = try total.checked_add(try amount.checked_mul(length))
  }

  total
}

view AtGap(case: Case, gap: Gap) {
  live bars = bars_of(case, gap)

  if gap == 0 { return }
  <p class="at-gap">
    "At a gap of {wording.gap_length(gap)}, "
    if @bars is [a, b] and a.span.shared_with(b.span) is some(span) {
      "they disagree {wording.during(span, style: :mixed)}."
    } else {
      "they don't disagree."
    }
    " Times count from the later visit."
  </p>
  <Chart bars={@bars} style={:mixed} start="the later visit"/>
}

pub view SelfContradiction(case: Case, is_urgent: Bool) {
  <div class="stack">
    <Heading case={case} is_urgent={is_urgent}>
      "{case.to_do.treatment} contradicts itself, and gets no sheet until you edit or delete one of these."
    </Heading>
    for instruction in [case.to_do.instruction, case.to_avoid.instruction] {
      <p class="outcome">
        <StanceBadge stance={instruction.stance}/>
        " {instruction.activity} {wording.during(instruction.span)}"
      </p>
    }
    <p>
      <a class="button primary" href="/treatments/{case.to_do.instruction.treatment_id}">
        "Edit {case.to_do.treatment}"
      </a>
    </p>
  </div>
}

view Heading(case: Case, is_urgent: Bool, children: view()) {
  <div class="row">
    <hgroup><h2>{case.to_do.instruction.activity}</h2><p>children()</p></hgroup>
    if is_urgent {
      <span class="badge warning end">"A patient is waiting"</span>
    }
  </div>
}

view History(case: Case) {
  last = case.last_ruling else return

  <div class="alert history" class.warning={case.status != :settled}>
    <p>
      match case.status {
        :reopened => <strong>"Reopened by an edit. "</strong>
        :circular => {
          <strong>"These rulings go round in a circle. "</strong>
          "{circle_text(case.circle)}. "
          "Change one of them, or those treatments can't all share a sheet. "
        }
        else => {}
      }
      {ruling_text(last, name_of(case, ranked_sides(case, last).0))}
    </p>
  </div>
}

view Choice(case: Case, side: Side, preview: Preview?) {
  live instruction = side.instruction
  live is_one_treatment = case.to_do.treatment == case.to_avoid.treatment
  live name = if @is_one_treatment { name_of(case, side) } else { side.treatment }

  <label class="choice">
    <input
      type="radio"
      name="winner"
      value={@instruction.stance.name}
      aria-label="{@name} wins"
      required
    />
    <span class="about">
      <span class="row">
        <strong>"{side.treatment} wins"</strong>
        if visit_of(case, side) is some(visit) { <span class="badge">{visit}</span> }
        if side.is_draft { <span class="badge">"Draft"</span> }
        <a
          class="end"
          href="/treatments/{@instruction.treatment_id}"
          aria-label="Edit {side.treatment}"
        >
          "Edit"
        </a>
      </span>
      if not @instruction.note.is_empty() { <small class="note">"“{@instruction.note}”"</small> }
      if side.as_ruled is some(was) {
        <small class="was note">
          "Before the edit: {was.stance.label} “{was.activity}” {wording.during(was.span)}. {was.note}"
        </small>
      }
      <small class="outcome-title">"Together they will say"</small>
      if preview is some(known) {
        for i, (stance, span) in in_order(known) key i {
          <span class="outcome">
            if stance is some(settled) {
              <StanceBadge stance={settled}/>
            } else {
              <span class="badge warning">"Still to settle"</span>
            }
            " {wording.during(span, style: style_of(case))}"
          </span>
        }
      } else {
        <span class="muted">"Not worked out yet"</span>
      }
    </span>
  </label>
}

// Hours that are still to settle have no stance.
fn in_order(preview: Preview) -> List<(Stance?, Span)> {
  var stretches = List<(Stance?, Span)>()
  for span in preview.to_do { stretches.push((:do, span)) }
  for span in preview.to_avoid { stretches.push((:avoid, span)) }
  for span in preview.to_settle { stretches.push((none, span)) }

  stretches.sorted_by(it => it.1.from)
}
