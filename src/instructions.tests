import test_tabs { css, role }
import server/scenarios
import ./main { play }
import ./treatments
import ./helpers/accounts { dentist }
import ./helpers/libraries { in_hours, instructions_of, publish, rewrite }

with scenarios

test "hours that run backward or past a year are refused" {
  play(() => {
    lee = dentist()
    id = lee.send(Server.treatments.add("Extraction"))
    for until in [0, 5] {
      expect lee.send(Server.instructions.add(id, in_hours(:avoid, "Rinsing", 5, until))) fails e
        and e.message == "An instruction has to end later than it starts."
    }

    for until in [8761, 1 << 52] {
      expect lee.send(Server.instructions.add(id, in_hours(:avoid, "Rinsing", 0, until))) fails e
        and e.message.contains("within 365 days")
    }

    _ = lee.send(Server.instructions.add(id, in_hours(:avoid, "Rinsing", 0, 8760)))
  })
}

test "a treatment can't contradict itself, however the activity is typed" {
  play(() => {
    lee = dentist()
    id = publish(lee, "Extraction", [in_hours(:avoid, "Rinsing", 0, 24)])
    expect lee.send(Server.instructions.add(id, in_hours(:do, " RINSING", 23, 48))) fails e
      and e.message.starts_with("Extraction already says “Avoid: Rinsing” for the first 24 hours")
    _ = lee.send(Server.instructions.add(id, in_hours(:do, " RINSING", 24, 48)))
    expect instructions_of(lee, id).map(it => it.activity) == ["Rinsing", "Rinsing"]
    expect rewrite(lee, id, in_hours(:avoid, "Rinsing", 0, 25)) fails e
      and e.message.contains("contradict itself")

    // An instruction doesn't contradict what it used to say.
    rewrite(lee, id, in_hours(:do, "Rinsing", 0, 24))
  })
}

test "only a real change makes a new revision" {
  play(() => {
    lee = dentist()
    id = publish(lee, "Extraction", [in_hours(:avoid, "Rinsing", 0, 24)])
    rewrite(lee, id, Details {
      ..in_hours(:avoid, "Rinsing", 0, 24),
      until: Length { amount: 1, unit: :days },
    })

    expect instructions_of(lee, id)[0].revision == 1
    rewrite(lee, id, in_hours(:avoid, "Rinsing", 0, 24, note: "It protects the clot."))
    expect instructions_of(lee, id)[0].revision == 2
  })
}

test "a screen that's behind can't delete or overwrite an edited instruction" {
  play(() => {
    (lee, kim) = (dentist(), dentist("kim"))
    id = publish(lee, "Extraction", [
      in_hours(:avoid, "Rinsing", 0, 24), in_hours(:avoid, "Smoking", 0, 72),
    ])
    seen = instructions_of(kim, id)[0]
    rewrite(lee, id, in_hours(:avoid, "Rinsing", 0, 48))
    change = Edit.of(Details(seen), in_hours(:avoid, "Rinsing", 0, 12))
    expect kim.send(Server.instructions.update(seen.id, change)) fails e
      and e.code == "changed_elsewhere"
    expect kim.send(Server.instructions.remove(Seen.of(seen))) fails e
      and e.code == "changed_elsewhere"
  })
}

// ## Through the page

test "a dentist adds, edits and deletes an instruction" with test_tabs {
  play(() => {
    lee = dentist()
    id = publish(lee, "Extraction", [in_hours(:do, "Rinsing", 24, 168)])
    tab = lee.open_tab("/treatments/{id}")
    tab.click("Add an instruction")
    tab.type("Activity", "rins")
    warning = "This name is new, so it isn't compared with any other."
    expect tab.is_visible(warning)
    tab.click(role(:option, "Rinsing"))
    expect not tab.is_visible(warning)
    tab.type("Ends after", "30")
    tab.click("Add")
    expect tab.has_text(css("dialog"), "a treatment can't contradict itself")
    tab.type("Ends after, unit", "minutes")
    tab.set_network(:lost_reply(1))
    tab.click("Add")
    scenarios.wait(45s)
    expect tab.texts(css(".summary"))
      == ["Rinsing for the first 30 minutes", "Rinsing from 24 hours to 7 days after"]
    expect tab.texts(css("li .stance")) == ["Avoid", "Do"]

    tab.click("Edit Rinsing for the first 30 minutes")
    tab.click(role(:radio, "Do"))
    tab.type("Activity", "Gauze")
    tab.click("Save")
    tab.click("Delete Rinsing from 24 hours to 7 days after")
    tab.click("Delete it")
    expect tab.texts(css(".summary")) == ["Gauze for the first 30 minutes"]
    expect tab.texts(css("li .stance")) == ["Do"]
  })
}

test "each bar of a chart runs between the marks for its hours" with test_tabs {
  play(() => {
    lee = dentist()
    lines = [
      in_hours(:avoid, "Rinsing", 0, 24), in_hours(:do, "Rinsing", 24, 168),
      in_hours(:do, "Ice", 2, 48),
    ]
    tab = lee.open_tab("/treatments/{publish(lee, "Extraction", lines)}")
    expect tab.texts(css(".axis span")) == ["0", "2 h", "24 h", "48 h", "7 d"]
    expect tab.texts(css(".lane-label")) == ["Rinsing", "Ice"]
    expect tab.attribute(role(:img, "Avoid: Rinsing, for the first 24 hours"), "style")
      == "left: 0%; right: 50%;"
    expect tab.attribute(role(:img, "Do: Ice, from 2 hours to 48 hours after"), "style")
      == "left: 25%; right: 25%;"
  })
}
