// What's on the screen of a desk that's out of touch with the server.
import test_tabs { css }
import server/scenarios { becomes_true, wait }
import ../site/src/printer { Printer }
import ./printing { FakePrinter }
import ./printout { play_with_samples }
import ./rulings
import ./samples { extraction_question }

with scenarios, test_tabs, Printer = FakePrinter {}

const notice = "This desk is out of touch with the server"

test "a desk that's out of touch has a notice and no sheet, and catches up by itself" {
  set_time_limit(120s)
  play_with_samples((tab, lee) => {
    (sheet, is_taken_back) = (tab.texts(css(".paper")), each(true, false))
    tab.set_network(:offline)
    if is_taken_back { lee.send(Server.rulings.retract(extraction_question(lee))) }
    wait(90s)
    expect tab.count(css(".paper")) == 0
    expect tab.is_visible(notice) and tab.is_disabled("Print sheet")
    expect tab.is_checked("Deep cleaning") and tab.is_checked("Tooth extraction")
    expect tab.value("Time") == "09:00"

    tab.set_network(:ok)
    expect becomes_true(10s, () => not tab.is_visible(notice))
    expect tab.is_visible("This sheet needs the dentist first") == is_taken_back
    expect tab.texts(css(".paper")) == if is_taken_back { [] } else { sheet }
    expect Printer.print never called
  })
}
