// Printing is a port of the page's own, since a test can't see the browser's print dialog.
pub port Printer {
  print()
}

pub data BrowserPrinter {}

pub BrowserPrinter is Printer {
  fn print(self) {
    claim Window.print.calls.size == 1

    Window.print()
  }
}

// A browser may ignore a call to print, and its next dialog would then be someone's own Print.
const time_to_open = 3s

// The desk's sheet is laid out for paper only while this runs, which is for one print dialog.
pub action print_once() {
  restart if running

  await next_draw()

  // Some browsers return from printing at once, and others only when the dialog has closed. So
  // this is listening before it prints.
  await race(
    () => Window.wait_for(["afterprint"]),
    () => give_up_unless_opened(),
    () => {
      Printer.print()
      await sleep(forever)
    },
  )
}

fn give_up_unless_opened() {
  has_opened = await race(
    () => {
      await Window.wait_for(["beforeprint"])
      true
    },
    () => {
      await sleep(time_to_open)
      false
    },
  )

  if has_opened { await sleep(forever) }
}
