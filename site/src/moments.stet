// Counting between moments in whole minutes. A finishing time has no seconds, so the clock's don't
// count.
pub const ms_per_minute = 60_000

// This is negative if `to` is the earlier.
pub fn minutes_between(from: Moment, to: Moment) -> Int { minute_of(to) - minute_of(from) }

fn minute_of(moment: Moment) -> Int { moment.ms().floor_div(ms_per_minute) }

expect minutes_between(Moment.from_ms(59_999), Moment.from_ms(60_000)) == 1
expect minutes_between(Moment.from_ms(59_999), Moment.from_ms(-1)) == -1
