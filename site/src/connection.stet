// Whether the page may have missed a change. Stet's notice of that can be dismissed, on any screen,
// and doesn't come back. So it's remembered here until the desk has checked with the server.
import notices

pub var is_lost = false

live has_notice = notices.all.any(it => it.kind is :out_of_date | :saved_but_out_of_date)

task remember_notice {
  run while @has_notice

  mark_lost()
}

pub fn mark_lost() { @is_lost = true }
pub fn mark_caught_up() { @is_lost = @has_notice }
