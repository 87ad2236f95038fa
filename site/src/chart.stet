// Draws instructions as bars along the time after a treatment.
import icons { Icon }
import ../../share/advice { Stance }
import ../../share/spans { Minutes, Span }
import ../../share/wording { Style }

// Bars with the same label share a row.
pub data Bar { label: Text, stance: Stance, span: Span }

// Half an hour has to show beside a week, so the times at which anything changes are evenly spaced.
pub view Chart(bars: [Bar], style: Style = :one_unit, start: Str = "treatment") {
  live marks = spans.turning_points(bars.map(bar => bar.span))
  live lines = @marks.map(mark => wording.short_length(mark, style: style).size).max() else 1
  live labels = distinct_labels(bars)

  <figure
    class="chart"
    class.crowded={@marks.size > 10}
    style.--columns="{max(1, @marks.size - 1)}"
    style.--lines="{@lines}"
  >
    <div class="axis" aria-hidden="true">
      for mark in @marks {
        <span style.left="{percent(@marks, mark)}%">
          {wording.short_length(mark, style: style).join("\n")}
        </span>
      }
    </div>
    for label in @labels {
      <span class="lane-label">{label}</span>
      <div class="lane">
        for i, bar in bars.filter(it => it.label == label) key i {
          <span
            class="bar {bar.stance.name}"
            role="img"
            aria-label="{bar.stance.label}: {label}, {wording.during(bar.span, style: style)}"
            style.left="{percent(@marks, bar.span.from)}%"
            style.right="{100.0 - percent(@marks, bar.span.until)}%"
          >
            <Icon name={stance_icon(bar.stance)}/>
            <b>{bar.stance.label}</b>
          </span>
        }
      </div>
    }
    <figcaption>"Time after {start}, not to scale"</figcaption>
  </figure>
}

fn distinct_labels(bars: [Bar]) -> List<Text> {
  var labels = List<Text>()
  for bar in bars {
    if not labels.has(bar.label) { labels.push(bar.label) }
  }

  labels
}

fn percent(marks: [Minutes], time: Minutes) -> F64 {
  100.0 * F64(marks.count(mark => mark < time)) / F64(max(1, marks.size - 1))
}

// A stance has an icon and a word as well as a color, since sheets are often printed in black.
pub view StanceBadge(stance: Stance) {
  <span class="stance {stance.name}"><Icon name={stance_icon(stance)}/>{stance.label}</span>
}

fn stance_icon(stance: Stance) -> icons.Drawing {
  if stance is :do { icons.check } else { icons.ban }
}
