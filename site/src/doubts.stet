// Whether a finishing time is too far from the device's clock to be taken on trust.
import locale
import widgets/dialog
import ../../share/spans { minutes_per_hour }
import ../../share/wording

const ms_per_minute = 60_000

// A finishing time has no seconds, so the clock's don't count.
fn minutes_ahead(finished: Moment, now: Moment) -> Int {
  finished.ms().floor_div(ms_per_minute) - now.ms().floor_div(ms_per_minute)
}

pub fn is_doubtful(finished: Moment, now: Moment) -> Bool {
  claim if finished.ms() % ms_per_minute == 0 {
    result
      == (finished.ms() - now.ms() > 60 * ms_per_minute
        or now.ms() - finished.ms() >= 61 * ms_per_minute)
  }

  minutes_ahead(finished, now).abs() > minutes_per_hour
}

// Ends a sentence such as "It's …".
pub fn how_far_off(finished: Moment, now: Moment) -> Text {
  ahead = minutes_ahead(finished, now)
  "{wording.clock_difference(ahead.abs())} {if ahead > 0 { "ahead of" } else { "behind" }} the clock"
}

// Asks the receptionist, if the time is doubtful just now.
pub fn may_print(finished: Moment) -> Bool {
  now = Clock.now()
  if not is_doubtful(finished, now) { return true }
  await dialog.confirm(
    "Did the treatment finish on {locale.moment_date(finished, :full)} at {locale.moment_time(finished)}?",
    detail: "That's {how_far_off(finished, now)}, and every time on the sheet counts from it.",
    accept: "Yes, print",
  )
}
