// The fields for the gap at which a ruling between visits is previewed.
import ../../share/lengths
import ../../share/spans { minutes_per_day, minutes_per_hour }
import ../../share/visits { Gap }
import ./layout { Field }

// The gap is only for the preview, so it's never kept, and Enter doesn't save the ruling. It's 0
// while what's typed isn't a length.
pub view GapFields(first: Gap, on.gap: Gap) {
  var days = "{lengths.mixed(first)[0].amount}"
  var hours = "{lengths.mixed(first)[1].amount}"
  var minutes = "{lengths.mixed(first)[2].amount}"

  <div
    class="gap"
    role="group"
    aria-label="Gap between the visits"
    data-never-store=""
    on.input={on.gap(typed_gap(@days, @hours, @minutes) else 0)}
    on.keydown.enter.prevent={}
  >
    <strong>"Preview at a gap of"</strong>
    <Field label="Days" inputmode="numeric" autocomplete="off" value={edit @days}/>
    <Field label="Hours" inputmode="numeric" autocomplete="off" value={edit @hours}/>
    <Field label="Minutes" inputmode="numeric" autocomplete="off" value={edit @minutes}/>
  </div>
}

fn typed_gap(days: Str, hours: Str, minutes: Str) -> Gap? {
  var total = 0
  for (typed, length) in [(days, minutes_per_day), (hours, minutes_per_hour), (minutes, 1)] {
    if typed.is_blank() { continue }
    amount = try Gap.of(try typed.trim().to_int())
    total = try total.checked_add(try amount.checked_mul(length))
  }

  total
}
