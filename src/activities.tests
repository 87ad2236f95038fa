import test_tabs { css, role }
import server/scenarios
import ./instructions
import ./main { play }
import ./rulings
import ./treatments
import ./helpers/accounts { dentist, receptionist }
import ./helpers/desks { lines, pick_rivals }
import ./helpers/libraries { activity_names, in_hours, instructions_of, publish, publish_rivals }
import ./helpers/pages { read }
import ./helpers/ruling { first_case, rule }

with scenarios

test "joining two names for one activity finds the contradiction that they hid" with test_tabs {
  play(() => {
    lee = dentist()
    _ = publish(lee, "Extraction", [in_hours(:avoid, "Rinsing", 0, 24)])
    _ = publish(lee, "Cleaning", [in_hours(:do, "Mouthwash", 2, 48)])
    tab = lee.open_tab("/activities")
    expect tab.count(css("tbody tr")) == 2 and tab.count(css("nav .badge")) == 0
    tab.click("Rename Mouthwash")
    tab.type(css("dialog input"), "rinsing")
    tab.click("Join them")
    expect tab.texts(css("tbody td")) == ["Rinsing", "Cleaning", "Extraction", "Rename"]
    expect tab.texts(css("nav .badge")) == ["1"]
  })
}

test "renaming an activity reopens its rulings, and no others" {
  play(() => {
    lee = dentist()
    _ = publish_rivals(lee)
    rule(lee, :avoid)
    [rinsing, smoking] = lee.send(Server.activities.list()) else panic("there are two")
    lee.send(Server.activities.rename(Seen.of(smoking), "SMOKING"))
    expect lee.send(Server.activities.list())[1].name == "SMOKING"
      and first_case(lee).status is :settled
    lee.send(Server.activities.rename(Seen.of(rinsing), "Spitting"))
    expect first_case(lee).status is :reopened
    expect lee.send(Server.activities.rename(Seen.of(rinsing), "Gargling")) fails e
      and e.kind is :not_found
  })
}

test "a join that would make a treatment contradict itself changes nothing" {
  play(() => {
    lee = dentist()
    _ = publish_rivals(lee)
    before = lee.send(Server.activities.list())
    expect lee.send(Server.activities.rename(Seen.of(before[0]), "Smoking")) fails e
      and e.message.starts_with("Cleaning already says")
    expect lee.send(Server.activities.list()) == before
  })
}

// ## Spellings

test "a space or an invisible character doesn't hide a contradiction" with test_tabs {
  typed = each(
    "Mouth wash",
    "Mouthwash\u{200b}",
    "Mouth\u{ad}wash",
    "Mouthwash\u{fffc}",
    "Mouth\u{2800}wash",
  )
  play(() => {
    lee = dentist()
    _ = publish(lee, "Extraction", [in_hours(:avoid, "Mouthwash", 0, 24)])
    cleaning = lee.send(Server.treatments.add("Cleaning"))
    editor = lee.open_tab("/treatments/{cleaning}")
    editor.click("Add an instruction")
    editor.click(role(:radio, "Do"))
    editor.type("Activity", typed)
    expect editor.is_visible(role(:option, "Mouthwash"))
    expect not editor.screen().contains("This name is new")
    editor.type("Ends after", "48")
    editor.click("Add")
    editor.click("Publish")

    tab = pick_rivals(receptionist())
    expect tab.is_disabled("Print sheet") and lee.send(Server.rulings.unsettled_count()) == 1
    expect instructions_of(lee, cleaning)[0].activity == "Mouthwash"

    rule(lee, :avoid)
    expect scenarios.becomes_true(15s, () => tab.count(css(".paper")) == 1)
    expect read(tab, ".finished, .step h3, .rule") == [
      "Finished Monday, March 1, 2027 at 9:00 AM",
      "Mon Mar 1, 9:00 AM Right away",
      "Avoid Mouthwash until Tue Mar 2, 9:00 AM",
      "Tue Mar 2, 9:00 AM After 24 hours",
      "Do Mouthwash until Wed Mar 3, 9:00 AM",
      "Wed Mar 3, 9:00 AM After 48 hours",
    ]
  })
}

test "respelling an activity renames all of its instructions, and reopens their ruling" {
  play(() => {
    lee = dentist()
    ids = [
      publish(lee, "Extraction", [in_hours(:avoid, "Mouthwash", 0, 24)]),
      publish(lee, "Cleaning", [in_hours(:do, "Mouth wash", 0, 48)]),
    ]
    expect activity_names(lee) == ["Mouthwash"]
    rule(lee, :avoid)
    lee.send(Server.activities.rename(Seen.of(lee.send(Server.activities.list())[0]), "Mouth wash"))
    expect ids.all(id => instructions_of(lee, id)[0].activity == "Mouth wash")
    expect first_case(lee).status is :reopened
  })
}

test "any spelling of another activity's name joins the two" with test_tabs {
  play(() => {
    lee = dentist()
    _ = publish(lee, "Extraction", [in_hours(:avoid, "Mouthwash", 0, 24)])
    _ = publish(lee, "Cleaning", [in_hours(:do, "Gargling", 0, 48)])
    tab = lee.open_tab("/activities")
    tab.click("Rename Gargling")
    tab.type(css("dialog input"), "mouth-wash")
    tab.click("Join them")
    expect tab.texts(css("tbody td")) == ["Mouthwash", "Cleaning", "Extraction", "Rename"]
  })
}

test "restrictions merge however each was spaced or hyphenated" {
  play(() => {
    lee = dentist()
    ids: List<Text> = [
      publish(lee, "Extraction", [in_hours(:avoid, "Salt-water rinses", 0, 24)]),
      publish(lee, "Cleaning", [in_hours(:avoid, "Saltwater rinses", 12, 48)]),
      publish(lee, "Implant", [in_hours(:avoid, "salt water rinses", 0, 6)]),
    ]
    expect lines(lee, ids) == some(["Avoid Salt-water rinses 0-48"])
    expect activity_names(lee) == ["Salt-water rinses"]
  })
}

test "a hyphen doesn't let a treatment contradict itself" {
  play(() => {
    lee = dentist()
    id = publish(lee, "Extraction", [in_hours(:avoid, "Mouthwash", 0, 24)])
    expect lee.send(Server.instructions.add(id, in_hours(:do, "Mouth-wash", 12, 48))) fails e
      and e.message.contains("a treatment can't contradict itself")
    _ = lee.send(Server.instructions.add(id, in_hours(:do, "Mouth-wash", 24, 48)))
    expect instructions_of(lee, id).map(it => it.activity) == ["Mouthwash", "Mouthwash"]
  })
}

test "digits that are apart, and plurals, make different activities" {
  play(() => {
    lee = dentist()
    typed = ["Taking 1-2 tablets", "Taking 1 – 2 tablets", "Taking 12 tablets", "Rinse", "Rinses"]
    _ = publish(lee, "Extraction", typed.map(name => in_hours(:do, name, 0, 24)))
    expect activity_names(lee) == ["Rinse", "Rinses", "Taking 1-2 tablets", "Taking 12 tablets"]
  })
}

const blank_message = "Name the activity, in up to 60 characters."

test "a name with only spaces, dashes or invisible characters is refused as blank" {
  play(() => {
    lee = dentist()
    id = publish(lee, "Extraction", [in_hours(:avoid, "Mouthwash", 0, 24)])
    seen = Seen.of(lee.send(Server.activities.list())[0])
    saved = lee.send(Server.treatments.one(id)).lines[0]
    for name in ["\u{200b}", "-", " – \u{ad}"] {
      details = in_hours(:avoid, name, 0, 24)
      expect lee.send(Server.instructions.add(id, details)) fails e and e.message == blank_message
      change = calls.Edit.of(saved.details, details)
      expect lee.send(Server.instructions.update(saved.instruction.id, change)) fails e
        and e.message == blank_message
      expect lee.send(Server.activities.rename(seen, name)) fails e and e.message == blank_message
    }
  })
}

test "a form says at its field that a name is blank" with test_tabs {
  play(() => {
    lee = dentist()
    id = publish(lee, "Extraction", [in_hours(:avoid, "Mouthwash", 0, 24)])
    forms: List<(Text, Text, Text, Text)> = [
      ("/treatments/{id}", "Add an instruction", "Activity", "Add"),
      ("/treatments/{id}", "Edit Mouthwash for the first 24 hours", "Activity", "Save"),
      ("/activities", "Rename Mouthwash", "Name", "Save"),
    ]
    for (address, opener, field, accept) in forms {
      tab = lee.open_tab(address)
      tab.click(opener)
      tab.type(field, "-")
      tab.click(accept)
      expect tab.is_visible(blank_message) and tab.attribute(field, "aria-invalid") == "true"
    }
  })
}
