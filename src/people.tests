import test_tabs { css }
import server/scenarios { anonymous, checkpoint }
import ./main { play }
import ./people
import ./reset
import ./helpers/accounts {
  account_id, can_sign_in, dentist, invited, mailed_code, receptionist, signed_in,
}

test "a lead dentist invites a dentist, demotes them, and disables them" with scenarios, test_tabs {
  play(() => {
    (office, since) = (signed_in("admin").open_tab("/"), checkpoint())
    office.click("Account menu")
    office.click("People")
    office.click("Invite someone")
    office.type("Their name", "ann")
    office.type("Their email", "ann@example.com")
    office.type("Their role", "dentist")
    office.click("Invite")
    anonymous().send(Server.reset.set_password(mailed_code("ann", since), "a-password"))

    ann = signed_in("ann")
    expect ann.send(Server.people.list()).size == 2
    expect office.has_text(css("tr", showing: "ann@example.com"), "Dentist")
    office.click("Change ann@example.com")
    office.click("Make receptionist")
    expect ann.send(Server.people.list()) fails e and e.kind is :forbidden
    office.click("Change ann@example.com")
    office.click("Disable")
    expect ann.send(Server.people.list()) fails e and e.kind is :signed_out
  })
}

test "a dentist can't give a role, or change another dentist" with scenarios {
  play(() => {
    ((ann, _), _) = (invited("ann", :dentist), invited("bo", :dentist))
    inviting = Server.people.invite("cy", "cy@example.com", :dentist)
    expect ann.send(inviting) fails e and e.kind is :forbidden
    for person in ann.send(Server.people.list()) {
      expect ann.send(Server.people.set_disabled(person.id, true)) fails e and e.kind is :forbidden
    }
  })
}

test "a lead dentist can disable another, even the first, but not themselves" with scenarios {
  play(() => {
    ((ann, ann_id), first) = (invited("ann", :lead), signed_in("admin"))
    ann.send(Server.people.set_disabled(account_id(ann, "admin"), true))
    expect first.send(Server.people.list()) fails e and e.kind is :signed_out
    expect ann.send(Server.people.set_disabled(ann_id, true)) fails e and e.kind is :forbidden
  })
}

test "a dentist can only invite a receptionist, and withdrawing that ends the link"
    with scenarios, test_tabs {
  play(() => {
    (office, since) = (dentist().open_tab("/people"), checkpoint())
    office.click("Invite someone")
    expect office.texts(css("dialog option")) == ["Receptionist"]
    office.type("Their name", "bo")
    office.type("Their email", "bo@example.com")
    office.click("Invite")
    (code, row) = (mailed_code("bo", since), css("tr", showing: "bo@example.com"))
    expect office.has_text(row, "Invited")

    office.click("Change bo@example.com")
    office.click("Withdraw invitation")
    expect office.count(row) == 0
    expect anonymous().send(Server.reset.set_password(code, "a-password")) fails _
    expect not can_sign_in("bo")
  })
}

test "a receptionist who is disabled and then enabled keeps their password"
    with scenarios, test_tabs {
  play(() => {
    _ = receptionist()
    office = dentist().open_tab("/people")
    for choice in ["Disable", "Enable"] {
      office.click("Change ann@example.com")
      office.click(choice)
      expect can_sign_in("ann") == (choice == "Enable")
    }
  })
}
