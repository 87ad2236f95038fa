import test_tabs
import server/scenarios
import ./main { play }
import ./helpers/accounts { dentist, receptionist }

test "a dentist sets the practice's details, which reception can only read"
    with scenarios, test_tabs {
  play(() => {
    (tab, ann) = (dentist().open_tab("/practice"), receptionist())
    tab.type("Practice name", "Harbor Dental ")
    tab.type("Phone number", "555 0100")
    tab.click("Save")
    saved = ann.send(Server.practice.letterhead())
    expect saved == Letterhead { name: "Harbor Dental", phone: "555 0100", closing: "" }
    change = Edit.of(saved, Letterhead { ..saved, phone: "555 0199" })
    expect ann.send(Server.practice.update(change)) fails e and e.kind is :forbidden
  })
}
