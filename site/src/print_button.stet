// What a press of Print sheet checks before it prints.
import widgets/toasts
import ../../src/practice { Letterhead }
import ../../src/sheets { Outcome, Sheet }
import ./connection
import ./desk
import ./doubts
import ./printer

// How many times a sheet has changed on the screen, or left it. This is outside any view, since a
// press goes on waiting after its screen has gone.
var sheet_changes = 0

// The screen may be behind, so the server has the last word before anything is printed. `on_screen`
// gives the desk's answer, which may change while this waits.
pub fn press(on_screen: fn() -> Outcome?) {
  (at_press, changes_at_press) = (on_screen(), @sheet_changes)
  finished = desk.finished else return
  if not await doubts.may_print(finished) { return }
  latest = await Server.sheets.make(desk.treatment_ids, desk.earlier) catch error {
    connection.mark_lost()
    fail error
  }

  is_still_shown =
    latest == at_press and latest == on_screen() and @sheet_changes == changes_at_press
  if latest is :ready(_) and is_still_shown { return printer.print_once() }
  Server.refresh()
  toasts.show(
    "The sheet has just changed or left the screen, so it wasn't printed. Look at it again.",
    kind: :warning,
  )
}

// This draws nothing. It goes beside a sheet, and ends any press once that changes or leaves.
pub view Watch(sheet: Sheet, letterhead: Letterhead, finished: Moment) {
  task count_changes {
    run while not Server.session_ended
    restart on sheet, letterhead, finished

    on_exit(() => {
      @sheet_changes += 1
      printer.print_once.stop()
    })

    await sleep(forever)
  }
}
