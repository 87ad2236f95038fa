// Whether the page may have missed a change. Stet's notice of that can be dismissed, on any screen,
// and doesn't come back. So it's remembered here until the desk has checked with the server.
import notices
import ../../src/sheets { Outcome }
import ./desk

pub var is_lost = false

live has_notice = notices.all.any(it => it.kind is :out_of_date | :saved_but_out_of_date)

task remember_notice {
  run while @has_notice

  mark_lost()
}

pub fn mark_lost() { @is_lost = true }

// The desk has caught up once the server gives the very answer that it has. This goes on asking
// until its task is stopped.
pub fn catch_up(on_screen: fn() -> Outcome?) {
  loop {
    Server.refresh()
    latest: Outcome? = await Server.sheets.make(desk.treatment_ids, desk.earlier) catch _ { none }

    // allow(stops-itself): all that's cut short is the sleep.
    if latest is not none and latest == on_screen() { @is_lost = @has_notice }
    await sleep(2s)
  }
}
