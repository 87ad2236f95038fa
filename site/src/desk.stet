// What the receptionist has entered. It's kept while they look at other screens, and never saved.
import locale
import time
import widgets/relative_time { RelativeTime }
import ../../share/visits { EarlierVisits, Visit }
import ./doubts
import ./earlier_visits
import ./layout { Field }
import ./picker

pub var picked: List<Text> = []
var finish_date: time.Date? = none
var finish_time: time.TimeOfDay? = none
var is_time_typed = false

pub live finished = if (@finish_date, @finish_time) is (some(day), some(of_day)) {
  locale.moment_at(day, of_day)
} else {
  none
}

pub live checked = earlier_visits.check(@finished)

// What the server is asked about. It's nothing while an earlier visit is incomplete, so that
// there's never a sheet that leaves one out.
pub live treatment_ids: List<Text> = if @checked is :complete(_) { @picked } else { [] }
pub live earlier: EarlierVisits = if @checked is :complete(visits) { visits } else { [] }

// The desk is open all day, so its time follows the clock until a sheet is begun.
live is_following_clock = @picked.is_empty() and not @is_time_typed

fn finish_now() {
  now = Clock.now()
  local = now + (locale.utc_offset(now) else 0s)
  clock = time.time_of_day(local)
  @finish_date = time.date(local)
  @finish_time = time.TimeOfDay.of(clock.hour, clock.minute, 0)
  @is_time_typed = false
}

pub fn pick(id: Str, is_picked: Bool) {
  if @is_following_clock { finish_now() }
  picker.set_picked(edit @picked, id, is_picked)
}

pub fn start_over() {
  @picked.clear()
  earlier_visits.replace_with([])
  finish_now()
}

// Goes back to a patient who has been waiting. The time on the screen may be someone else's by now,
// even if the treatments are the same.
pub fn return_to(ids: [Text], visits: [Visit]) {
  @picked = ids.sorted()
  earlier_visits.replace_with(visits)
  finish_now()
  @finish_time = none
}

// It's a third of a minute, so that a tick comes just as the clock's minute changes.
const tick = 20s

pub view FinishingTime() {
  var now = Clock.now()

  task follow_clock {
    restart on @finished

    loop {
      @now = Clock.now()
      if @is_following_clock { finish_now() }
      await sleep(tick - Duration.from_ms(@now.ms().floor_mod(tick.ms())))
    }
  }

  <div role="group" aria-label="Finished at">
    <div class="row">
      <h2>"Finished at"</h2>
      <button class="link end" on.click={finish_now()}>"Set to now"</button>
    </div>
    <div class="when">
      <Field
        label="Date"
        type="date"
        data-never-store=""
        value={edit @finish_date}
        on.input={@is_time_typed = true}
      />
      <Field
        label="Time"
        type="time"
        data-never-store=""
        value={edit @finish_time}
        on.input={@is_time_typed = true}
      />
    </div>
    if @finished is some(finished) {
      if doubts.is_doubtful(finished, @now) {
        <p class="alert warning" role="status">
          "Check the time, since it's {doubts.how_far_off(finished, @now)}."
        </p>
      } else {
        <small class="muted">"That's " <RelativeTime at={finished}/> "."</small>
      }
      if @finish_date != locale.local_date(@now) {
        <p class="alert warning">"Check the date, since it isn't today's."</p>
      }
    }
  </div>
}
