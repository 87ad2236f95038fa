// Getting from one screen to another by its links.
import test_tabs { css }
import server/scenarios { anonymous }
import ./main { play }
import ./requests
import ./helpers/accounts { dentist, receptionist }
import ./helpers/libraries { publish_rivals }

with scenarios, test_tabs

test "a receptionist goes to the library, and back to the front desk" {
  play(() => {
    tab = receptionist().open_tab("/")
    tab.click("Treatments")
    expect tab.address() == "/treatments" and tab.texts(css("nav [aria-current]")) == ["Treatments"]
    tab.click("Front desk")
    expect tab.address() == "/" and tab.is_visible("Next patient")
    expect tab.texts(css("nav [aria-current]")) == ["Front desk"]
  })
}

// A link whose address can't be built is drawn without one, and looks just like any other.
test "every link on every screen has an address" {
  set_time_limit(120s)
  play(() => {
    (lee, ann) = (dentist(), receptionist())
    (extraction, cleaning) = publish_rivals(lee)
    ann.send(Server.requests.ask([extraction, cleaning]))
    screens: List<Text> = [
      "/", "/treatments", "/treatments/{extraction}", "/activities", "/rulings", "/practice",
      "/people", "/account", "/forgot-password", "/reset", "/nowhere",
    ]
    for client in [lee, ann, anonymous()] {
      tab = client.open_tab("/")
      for address in screens {
        tab.visit(address)
        if tab.is_visible("Account menu") { tab.click("Account menu") }
        expect tab.count(css("a")) > 0 and tab.texts(css("a:not([href])")) == []
      }
    }
  })
}
