// Getting from one screen to another by its links.
import test_tabs { css }
import server/scenarios
import ./main { play, receptionist }

with scenarios, test_tabs

test "a receptionist goes to the library, and back to the front desk" {
  play(() => {
    tab = receptionist().open_tab("/")
    tab.click("Treatments")
    expect tab.address() == "/treatments" and tab.texts(css("nav [aria-current]")) == ["Treatments"]
    tab.click("Front desk")
    expect tab.address() == "/" and tab.is_visible("Next patient")
    expect tab.texts(css("nav [aria-current]")) == ["Front desk"]
  })
}
