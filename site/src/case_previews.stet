// The two choices in a case's form, with what each would put on the sheet.
import ../../share/advice { Stance }
import ../../share/spans { Span }
import ../../share/visits { Gap }
import ../../share/wording { Style }
import ../../src/previews { Preview }
import ../../src/rulings { Case, Side }
import ./case_wording { is_between_visits, name_of, visit_of }
import ./chart { Bar, Chart, StanceBadge }
import ./gap_fields { GapFields }

// The choices are the radio buttons for the form's `winner`.
pub view Choices(case: Case) {
  var gap: Gap = case.gap
  live choices = Server.previews.choices(
    case.to_do.instruction.id, case.to_avoid.instruction.id, case.question.about.order, @gap,
  )

  if is_between_visits(case) {
    <GapFields first={@gap} on.gap={@gap = value}/>
    <AtGap case={case} gap={@gap}/>
  } else {
    <Chart bars={bars_of(case, 0)}/>
  }
  <div class="sides" role="radiogroup" aria-label="Which wins?">
    <Choice case={case} side={case.to_do} preview={@choices?.if_do_wins}/>
    <Choice case={case} side={case.to_avoid} preview={@choices?.if_avoid_wins}/>
  </div>
  <small class="muted">
    {
      @choices.failure?.message
        else "That's for a sheet of just these two. Other treatments aren't counted."
    }
  </small>
}

view AtGap(case: Case, gap: Gap) {
  live bars = bars_of(case, gap)

  if gap == 0 { return }
  <p class="at-gap">
    "At a gap of {wording.gap_length(gap)}, "
    if @bars is [a, b] and a.span.shared_with(b.span) is some(span) {
      "they disagree {wording.during(span, style: :mixed)}."
    } else {
      "they don't disagree."
    }
    " Times count from the later visit."
  </p>
  <Chart bars={@bars} style={:mixed} start="the later visit"/>
}

// What's left of each side's instruction, when their visits are this far apart.
fn bars_of(case: Case, gap: Gap) -> List<Bar> {
  (do_gap, avoid_gap) = case.question.about.order.gaps(gap)
  [(case.to_do, do_gap), (case.to_avoid, avoid_gap)].filter_map(((side, own_gap)) => {
    left = try side.instruction.after(own_gap)
    Bar { label: name_of(case, side), stance: side.instruction.stance, span: left.span }
  })
}

view Choice(case: Case, side: Side, preview: Preview?) {
  live instruction = side.instruction
  live is_one_treatment = case.to_do.treatment == case.to_avoid.treatment
  live name = if @is_one_treatment { name_of(case, side) } else { side.treatment }

  <label class="choice">
    <input
      type="radio"
      name="winner"
      value={@instruction.stance.name}
      aria-label="{@name} wins"
      required
    />
    <span class="about">
      <span class="row">
        <strong>"{side.treatment} wins"</strong>
        if visit_of(case, side) is some(visit) { <span class="badge">{visit}</span> }
        if side.is_draft { <span class="badge">"Draft"</span> }
        <a
          class="end"
          href="/treatments/{@instruction.treatment_id}"
          aria-label="Edit {side.treatment}"
        >
          "Edit"
        </a>
      </span>
      if not @instruction.note.is_empty() { <small class="note">"“{@instruction.note}”"</small> }
      if side.as_ruled is some(was) {
        <small class="was note">
          "Before the edit: {was.stance.label} “{was.activity}” {wording.during(was.span)}. {was.note}"
        </small>
      }
      <small class="outcome-title">"Together they will say"</small>
      if preview is some(known) {
        for i, (stance, span) in in_order(known) key i {
          <span class="outcome">
            if stance is some(settled) {
              <StanceBadge stance={settled}/>
            } else {
              <span class="badge warning">"Still to settle"</span>
            }
            " {wording.during(span, style: style_of(case))}"
          </span>
        }
      } else {
        <span class="muted">"Not worked out yet"</span>
      }
    </span>
  </label>
}

fn style_of(case: Case) -> Style {
  if is_between_visits(case) { :mixed } else { :one_unit }
}

// Hours that are still to settle have no stance.
fn in_order(preview: Preview) -> List<(Stance?, Span)> {
  var stretches = List<(Stance?, Span)>()
  for span in preview.to_do { stretches.push((:do, span)) }
  for span in preview.to_avoid { stretches.push((:avoid, span)) }
  for span in preview.to_settle { stretches.push((none, span)) }

  stretches.sorted_by(it => it.1.from)
}
