import test_tabs { css }
import server/scenarios
import ./main { dentist, play, receptionist }

with scenarios

test "a dentist adds drafts, which reception doesn't see" with test_tabs {
  play(() => {
    (lee, ann) = (dentist(), receptionist())
    _ = lee.send(Server.treatments.add(" Root   canal "))
    _ = lee.send(Server.treatments.add("filling"))
    tab = lee.open_tab("/treatments")
    expect tab.texts(css(".row-link")) == ["filling", "Root canal"]

    tab.click("New treatment")
    tab.type("Name", "ROOT CANAL")
    tab.click("Create draft")
    expect tab.is_visible("There's already a treatment called “Root canal”.")

    desk = ann.open_tab("/treatments")
    expect desk.is_visible("There are no treatments yet.") and not desk.is_visible("New treatment")
    expect ann.send(Server.treatments.add("Crown")) fails e and e.kind is :forbidden
  })
}
