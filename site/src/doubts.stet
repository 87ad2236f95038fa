// Whether a finishing time is too far from the device's clock to be taken on trust.
import locale
import widgets/dialog
import ../../share/spans { minutes_per_hour }
import ../../share/wording
import ./moments { minutes_between, ms_per_minute }

pub fn is_doubtful(finished: Moment, now: Moment) -> Bool {
  claim if finished.ms() % ms_per_minute == 0 {
    result
      == (finished.ms() - now.ms() > 60 * ms_per_minute
        or now.ms() - finished.ms() >= 61 * ms_per_minute)
  }

  minutes_between(now, finished).abs() > minutes_per_hour
}

// Ends a sentence such as "It's …".
pub fn how_far_off(finished: Moment, now: Moment) -> Text {
  ahead = minutes_between(now, finished)
  "{wording.clock_difference(ahead.abs())} {if ahead > 0 { "ahead of" } else { "behind" }} the clock"
}

// Asks the receptionist, if the time is doubtful just now.
pub fn may_print(finished: Moment) -> Bool {
  now = Clock.now()
  if not is_doubtful(finished, now) { return true }
  await dialog.confirm(
    "Did the treatment finish on {locale.moment_date(finished, :full)} at {locale.moment_time(finished)}?",
    detail: "That's {how_far_off(finished, now)}, and every time on the sheet counts from it.",
    accept: "Yes, print",
  )
}
