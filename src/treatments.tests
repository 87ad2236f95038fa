import test_tabs { css }
import server/scenarios
import ./instructions
import ./main { play }
import ./helpers/accounts { dentist, receptionist }
import ./helpers/libraries { as_seen, in_hours, instructions_of, publish, rewrite }

with scenarios

test "a dentist adds drafts, which reception doesn't see" with test_tabs {
  play(() => {
    (lee, ann) = (dentist(), receptionist())
    _ = lee.send(Server.treatments.add(" Root   canal "))
    _ = lee.send(Server.treatments.add("filling"))
    tab = lee.open_tab("/treatments")
    expect tab.texts(css(".row-link")) == ["filling", "Root canal"]

    tab.click("New treatment")
    tab.type("Name", "ROOT CANAL")
    tab.click("Create draft")
    expect tab.is_visible("There's already a treatment called “Root canal”.")

    desk = ann.open_tab("/treatments")
    expect desk.is_visible("There are no treatments yet.") and not desk.is_visible("New treatment")
    expect ann.send(Server.treatments.add("Crown")) fails e and e.kind is :forbidden
  })
}

test "a published treatment always has an instruction" {
  play(() => {
    lee = dentist()
    expect publish(lee, "Crown", []) fails e and e.message.starts_with("Write an instruction")
    id = publish(lee, "Filling", [in_hours(:avoid, "Eating", 0, 2)])
    expect lee.send(Server.instructions.remove(Seen.of(instructions_of(lee, id)[0]))) fails e
      and e.message.starts_with("A published treatment needs an instruction.")
  })
}

test "a treatment is withdrawn from reception before it can be deleted" {
  play(() => {
    (lee, ann) = (dentist(), receptionist())
    id = publish(lee, "Filling", [in_hours(:avoid, "Eating", 0, 2)])
    expect ann.send(Server.treatments.one(id)).name == "Filling"
    expect lee.send(Server.treatments.remove(as_seen(lee, id))) fails e
      and e.message.starts_with("Withdraw")
    lee.send(Server.treatments.set_published(as_seen(lee, id), false))
    expect ann.send(Server.treatments.one(id)) fails e and e.kind is :not_found

    stale = as_seen(lee, id)
    rewrite(lee, id, in_hours(:avoid, "Eating", 0, 3))
    expect lee.send(Server.treatments.set_published(stale, true)) fails e
      and e.code == "changed_elsewhere"
    expect lee.send(Server.treatments.remove(stale)) fails e and e.code == "changed_elsewhere"
    lee.send(Server.treatments.remove(as_seen(lee, id)))
    expect lee.send(Server.treatments.list()).is_empty()
  })
}

test "a dentist creates, publishes, renames, withdraws and deletes a treatment" with test_tabs {
  play(() => {
    tab = dentist().open_tab("/treatments")
    tab.click("New treatment")
    tab.type("Name", "Extraction")
    tab.click("Create draft")
    expect tab.is_disabled("Publish")
    tab.click("Add an instruction")
    tab.type("Activity", "Rinsing")
    tab.click("Add")
    tab.click("Publish")
    tab.click("Rename")
    tab.type("Name", "Simple extraction")
    tab.click("Save")

    desk = receptionist().open_tab("/treatments")
    expect desk.texts(css("tbody td")) == ["Simple extraction", "Rinsing", "Published", "1"]
    desk.click("Simple extraction")
    expect desk.texts(css(".summary")) == ["Rinsing for the first 24 hours"]
    expect desk.count(css("main button")) == 0

    tab.click("Withdraw")
    tab.click("Delete")
    tab.click("Delete it")
    expect tab.is_visible("There are no treatments yet.")
  })
}
