// What reaches the paper when the browser prints, whether or not Print sheet asked it to.
import test_tabs { BrowserTab }
import server/scenarios { TestClient }
import ../site/src/printer { Printer }
import ./main { dentist, play, receptionist }
import ./printing { FakePrinter }
import ./samples { extraction_question, publish_samples }
import ./rulings

with scenarios, test_tabs, Printer = FakePrinter {}

const one_line = "Use the Print sheet button to print a sheet."

// Opens a print dialog and closes it, and returns all that was laid out meanwhile.
pub fn printout(tab: BrowserTab) -> Text {
  tab.set_printing(true)
  laid_out = tab.screen().lines()[1..].join("\n")
  tab.set_printing(false)
  laid_out.replace("\u{202f}", " ")
}

// Gives the scene a desk that shows Deep cleaning with Tooth extraction, and a dentist.
pub fn play_with_samples(scene: fn(BrowserTab, TestClient)) {
  play(() => {
    lee = dentist()
    publish_samples(lee)
    tab = receptionist().open_tab("/")
    tab.click("Deep cleaning")
    tab.click("Tooth extraction")
    scene(tab, lee)
  })
}

test "the browser's own Print gives one line, before and after Print sheet's dialog" {
  play_with_samples((tab, _) => {
    expect printout(tab) == one_line and not tab.is_visible(one_line)
    tab.click("Print sheet")
    sheet = printout(tab)
    expect sheet.starts_with("Your aftercare") and sheet.ends_with("Salt-water rinses · Flossing")
    expect not sheet.contains(one_line) and Printer.print.calls.size == 1
    expect printout(tab) == one_line
  })
}

test "a desk that's out of touch doesn't print a sheet whose ruling has been taken back" {
  play_with_samples((tab, lee) => {
    tab.set_network(:offline)
    lee.send(Server.rulings.retract(extraction_question(lee)))
    expect printout(tab) == one_line
  })
}
