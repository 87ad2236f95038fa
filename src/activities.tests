import test_tabs { css }
import server/scenarios
import ./instructions { in_hours }
import ./main { dentist, play }
import ./rulings { first_case, publish_rivals, rule }
import ./treatments { publish }

with scenarios

test "joining two names for one activity finds the contradiction that they hid" with test_tabs {
  play(() => {
    lee = dentist()
    _ = publish(lee, "Extraction", [in_hours(:avoid, "Rinsing", 0, 24)])
    _ = publish(lee, "Cleaning", [in_hours(:do, "Mouthwash", 2, 48)])
    tab = lee.open_tab("/activities")
    expect tab.count(css("tbody tr")) == 2 and tab.count(css("nav .badge")) == 0
    tab.click("Rename Mouthwash")
    tab.type(css("dialog input"), "rinsing")
    tab.click("Join them")
    expect tab.texts(css("tbody td")) == ["Rinsing", "Cleaning", "Extraction", "Rename"]
    expect tab.texts(css("nav .badge")) == ["1"]
  })
}

test "renaming an activity reopens its rulings, and no others" {
  play(() => {
    lee = dentist()
    _ = publish_rivals(lee)
    rule(lee, :avoid)
    [rinsing, smoking] = lee.send(Server.activities.list()) else panic("there are two")
    lee.send(Server.activities.rename(Seen.of(smoking), "SMOKING"))
    expect lee.send(Server.activities.list())[1].name == "SMOKING"
      and first_case(lee).status is :settled
    lee.send(Server.activities.rename(Seen.of(rinsing), "Spitting"))
    expect first_case(lee).status is :reopened
    expect lee.send(Server.activities.rename(Seen.of(rinsing), "Gargling")) fails e
      and e.kind is :not_found
  })
}

test "a join that would make a treatment contradict itself changes nothing" {
  play(() => {
    lee = dentist()
    _ = publish_rivals(lee)
    before = lee.send(Server.activities.list())
    expect lee.send(Server.activities.rename(Seen.of(before[0]), "Smoking")) fails e
      and e.message.starts_with("Cleaning already says")
    expect lee.send(Server.activities.list()) == before
  })
}
