import test_tabs
import server/scenarios
import ./main { play }
import ./helpers/accounts { dentist, receptionist }
import ./helpers/desks { play_at_desk }
import ./helpers/pages { read, shows }

test "a dentist sets the practice's details, which reception can only read"
    with scenarios, test_tabs {
  play(() => {
    (tab, ann) = (dentist().open_tab("/practice"), receptionist())
    tab.type("Practice name", "Harbor Dental ")
    tab.type("Phone number", "555 0100")
    tab.click("Save")
    saved = ann.send(Server.practice.letterhead())
    expect saved == Letterhead { name: "Harbor Dental", phone: "555 0100", closing: "" }
    change = Edit.of(saved, Letterhead { ..saved, phone: "555 0199" })
    expect ann.send(Server.practice.update(change)) fails e and e.kind is :forbidden
  })
}

test "a sheet on the desk ends with the practice's new details, in their own lines"
    with scenarios, test_tabs {
  play_at_desk(picked: ["White filling"], (desk, lee) => {
    tab = lee.open_tab("/practice")
    tab.type("Phone number", "555 0100")
    tab.type("When to get in touch", "Bleeding?\nFever?")
    tab.click("Save")
    scenarios.wait(3s)
    expect read(desk, ".paper > :last-child > *") == ["Bleeding? Fever?", "Call 555 0100"]
    expect shows(desk, "Bleeding?\nFever?")
  })
}
