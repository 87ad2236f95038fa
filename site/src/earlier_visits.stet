// The visits that a patient is still recovering from. Their finishing times stay on this page, and
// the server only gets the gaps.
import icons { Icon }
import locale
import time
import ../../share/visits { EarlierVisits, Gap, Visit, most_earlier }
import ../../src/treatments { Listed }
import ./layout { Field }
import ./moments { minutes_between, ms_per_minute }
import ./picker { Picker }

data Entered {
  key id: Int,
  picked: List<Text> = [],
  date: time.Date? = none,
  of_day: time.TimeOfDay? = none,
}

var entered: List<Entered> = []
var last_id = 0

fn add(picked: List<Text> = []) {
  @last_id += 1
  @entered.push(Entered { id: @last_id, picked })
}

// Every date and time starts empty.
pub fn replace_with(visits: [Visit]) {
  @entered.clear()
  for visit in visits { add(picked: visit.treatment_ids) }
}

// Either the visits as the server takes them, or else why there can't be a sheet yet.
pub type Checked = complete(EarlierVisits) | incomplete(Text)

pub fn check(this_finish: Moment?) -> Checked {
  var visits = List<Visit>()
  for i, it in @entered {
    if it.picked.is_empty() {
      return :incomplete("Pick the treatments of {name(i)}, or remove it.")
    }

    finish =
      finish_of(it) else return :incomplete("Enter the date and time when {name(i)} finished.")
    latest =
      this_finish else return :incomplete("Enter the date and time when this visit finished.")
    gap = minutes_between(finish, latest)
    if gap <= 0 {
      return :incomplete("Check the times, since {name(i)} has to have finished before this visit.")
    }

    if visits.find_where(other => other.gap == gap) is some(twin) {
      return :incomplete(
        "Check the times, since {name(twin)} and {name(i)} finished in the same minute."
      )
    }

    visits.push(Visit { treatment_ids: it.picked, gap })
  }

  :complete(visits.sorted_by(visit => -visit.gap))
}

fn name(position: Int) -> Text { "earlier visit {position + 1}" }
fn finish_of(it: Entered) -> Moment? { locale.moment_at(try it.date, try it.of_day) }

pub fn finish_at(this_finish: Moment, gap: Gap) -> Moment {
  Moment.from_ms(this_finish.ms() - gap * ms_per_minute)
}

// When a visit finished, as in "Friday, February 26, 2027 at 2:30 PM".
pub fn finish_text(this_finish: Moment, gap: Gap) -> Text {
  finish = finish_at(this_finish, gap)
  "{locale.moment_date(finish, :full)} at {locale.moment_time(finish)}"
}

pub view EarlierVisitFields(treatments: [Listed]) {
  <div role="group" aria-label="Earlier visits" tabindex="-1" data-never-store="">
    <h2>"Earlier visits"</h2>
    if @entered.is_empty() {
      <small class="muted">"Add any that the patient is still recovering from."</small>
    }
    for i, it in @entered {
      <div class="visit" role="group" aria-label="Earlier visit {i + 1}">
        <div class="row">
          <h3>"Earlier visit {i + 1}"</h3>
          <button
            class="ghost icon small end"
            aria-label="Remove {name(i)}"
            data-tip="Remove"
            on.click={@entered.retain(other => other.id != it.id)}
          >
            <Icon name={icons.x}/>
          </button>
        </div>
        <Picker
          treatments={treatments}
          picked={it.picked}
          visit={name(i)}
          on.pick={picker.set_picked(edit @entered[i].picked, value.0, value.1)}
        />
        <div class="when">
          <Field
            label="Date"
            aria-label="Date of {name(i)}"
            type="date"
            value={edit @entered[i].date}
          />
          <Field
            label="Time"
            aria-label="Time of {name(i)}"
            type="time"
            value={edit @entered[i].of_day}
          />
        </div>
      </div>
    }
    <button disabled={@entered.size >= most_earlier} on.click={add()}>
      <Icon name={icons.plus}/>"Add an earlier visit"
    </button>
    if @entered.size >= most_earlier {
      <small class="muted">"A sheet can have up to {most_earlier} earlier visits."</small>
    }
  </div>
}
