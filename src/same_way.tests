// The tick that rules the same way between visits. It's 9:00 AM on Monday, March 1, 2027.
import calls { Seen }
import test_tabs { BrowserTab, css }
import server/scenarios { TestClient, becomes_true, wait }
import ../share/advice { Stance }
import ./instructions
import ./main { play }
import ./requests
import ./rulings
import ./treatments
import ./helpers/accounts { dentist, receptionist }
import ./helpers/desks { add_visit, begin_patient, hours_before, is_held, play_at_desk, stretches }
import ./helpers/libraries {
  deep_cleaning, edit_note, in_hours, in_minutes, publish_rivals, rewrite, rinses, tooth_extraction,
}
import ./helpers/ruling {
  all_cases, case_between, publish_circle, rinses_form, rule, rule_between, save_ruling, signatures,
}

with scenarios, test_tabs

const box = "Rule the same way between visits"
const review_rinses = "Review Salt-water rinses: Tooth extraction over Deep cleaning"

fn tick(tab: BrowserTab, form: Str) { tab.click(css("{form} .same-way input")) }

fn orders_in(tab: BrowserTab, form: Str) -> List<Text> { tab.texts(css("{form} .same-way li > *")) }

fn protect_the_clot(tab: BrowserTab) {
  tick(tab, rinses_form)
  tab.type(css("{rinses_form} [name=reason]"), "Protect the clot.")
  save_ruling(tab, rinses_form, tooth_extraction)
}

// Desks for Tooth extraction after Deep cleaning, for the reverse, and for both at one visit.
fn open_desks(client: TestClient) -> List<BrowserTab> {
  desks = List.filled_by(3, _ => client.open_tab("/"))
  begin_patient(desks[0], [tooth_extraction])
  add_visit(desks[0], [deep_cleaning], "2027-02-28", "09:00")
  begin_patient(desks[1], [deep_cleaning])
  add_visit(desks[1], [tooth_extraction], "2027-02-28", "15:00")
  begin_patient(desks[2], [deep_cleaning, tooth_extraction])
  desks
}

fn expect_clot_protected(desks: [BrowserTab]) {
  wait(3s)
  expect stretches(desks[0], rinses)
    == ["Right away: Avoid until Tue Mar 2, 9:00 AM", "After 24 hours: Do until Mon Mar 8, 9:00 AM"]
  expect stretches(desks[1], rinses)
    == ["Right away: Avoid until Mon Mar 1, 3:00 PM", "After 6 hours: Do until Sun Mar 7, 3:00 PM"]
}

test "one tick saves three rulings, which are then ordinary rulings between visits" {
  set_time_limit(120s)
  play_at_desk((_, lee) => {
    tab = lee.open_tab("/rulings")
    expect tab.texts(css(".same-way label")) == [box, box, box]
    expect tab.count(css(".same-way :checked")) == 0 and tab.texts(css("nav .badge")) == ["3"]
    orders: List<Text> = [
      "Deep cleaning, then Tooth extraction",
      "Tooth extraction, then Deep cleaning",
    ]
    expect orders_in(tab, rinses_form) == orders
    protect_the_clot(tab)
    expect tab.is_visible("3 rulings are saved.") and tab.texts(css("nav .badge")) == ["2"]
    expect tab.count(css(".same-way input")) == 2 and tab.count(css(".same-way :checked")) == 0

    tab.click("Between visits")
    expect tab.count(css("td", text: "No ruling")) == 8
    for (order, visit) in [(orders[0], "later"), (orders[1], "earlier")] {
      expect tab.is_visible("Tooth extraction ({visit} visit) wins")
      tab.click("Review Salt-water rinses: {order}")
      expect tab.texts(css(".history"))
        == ["lee ruled for Tooth extraction ({visit} visit) on Mar 1, 2027. “Protect the clot.”"]
      expect not tab.is_visible(box)
      tab.click("Close")
    }

    tab.click("Review Salt-water rinses: {orders[0]}")
    tab.click("Take back")
    expect tab.count(css("td", text: "No ruling")) == 9 and tab.is_visible("Settled (1)")
  })
}

test "a request that waited only on those rulings is then ready" {
  set_time_limit(120s)
  play_at_desk((_, lee) => {
    desks = open_desks(lee)
    desks[0].click("Tell the dentist a patient is waiting")
    tab = lee.open_tab("/rulings")
    expect tab.texts(css("nav .badge")) == ["4"]
    protect_the_clot(tab)
    expect tab.texts(css("nav .badge")) == ["2"]
    expect_clot_protected(desks)
    expect desks[0].texts(css(".requests .badge")) == ["Ready"]
  })
}

test "a ruling without the tick is for one visit, and can be saved again with it" {
  set_time_limit(120s)
  play_at_desk((_, lee) => {
    tab = lee.open_tab("/rulings")
    save_ruling(tab, rinses_form, tooth_extraction)
    expect tab.is_visible("Your ruling is saved.")
    desks = open_desks(lee)
    expect desks.map(is_held) == [true, true, false] and desks[2].count(css(".paper")) == 1

    tab.click("Settled (1)")
    tab.click(review_rinses)
    expect not tab.is_checked(box)
    tab.click(box)
    save_ruling(tab, "dialog", tooth_extraction)
    expect tab.is_visible("3 rulings are saved.")
    expect_clot_protected(desks)
  })
}

test "a \"do\" that wins with the tick wins in both orders, for just the disputed hours" {
  set_time_limit(120s)
  play_at_desk((desk, lee) => {
    (tab, form) = (lee.open_tab("/rulings"), "[aria-label^='Flossing:']")
    tick(tab, form)
    save_ruling(tab, form, deep_cleaning)
    begin_patient(desk, ["Temporary crown"])
    add_visit(desk, [deep_cleaning], "2027-02-28", "09:00")
    expect stretches(desk, "Flossing") == ["Right away: Do until Sun Mar 7, 9:00 AM"]
    begin_patient(desk, [deep_cleaning])
    add_visit(desk, ["Temporary crown"], "2027-03-01", "07:00")
    expect stretches(desk, "Flossing") == [
      "Right away: Avoid until Tue Mar 2, 9:00 AM",
      "After 24 hours: Do until Mon Mar 8, 9:00 AM",
    ]
  })
}

test "taking back the ruling for one visit leaves the other two" {
  set_time_limit(120s)
  play_at_desk((_, lee) => {
    tab = lee.open_tab("/rulings")
    protect_the_clot(tab)
    desks = open_desks(lee)
    tab.click("Settled (1)")
    tab.click(review_rinses)
    tab.click("Take back")
    expect_clot_protected(desks)
    expect is_held(desks[2])
  })
}

test "an edit reopens all three" {
  set_time_limit(120s)
  play_at_desk((_, lee) => {
    protect_the_clot(lee.open_tab("/rulings"))
    desks = open_desks(lee)
    saved = case_between(lee, deep_cleaning, tooth_extraction).to_do.instruction
    edit_note(lee, saved, "Use warm water.")
    expect all_cases(lee).filter(it => it.status != :open).map(it => it.status)
      == [:reopened, :reopened, :reopened]
    expect becomes_true(15s, () => desks.all(is_held))
  })
}

fn add_draft(client: TestClient, name: Str, stance: Stance, minutes: Int) {
  id = client.send(Server.treatments.add(name))
  _ = client.send(Server.instructions.add(id, in_minutes(stance, "Rinsing", 0, minutes)))
}

test "two drafts that disagree in only one order get two rulings" {
  play(() => {
    lee = dentist()
    add_draft(lee, "A", :do, 1)
    add_draft(lee, "B", :avoid, 60)
    tab = lee.open_tab("/rulings")
    expect orders_in(tab, ".case") == ["B, then A"]
    tab.click(box)
    save_ruling(tab, ".case", "A")
    expect tab.is_visible("2 rulings are saved.") and scenarios.stored_rows("rulings").size == 2
  })
}

test "there's no box if they disagree in neither order" {
  play(() => {
    lee = dentist()
    add_draft(lee, "A", :do, 1)
    add_draft(lee, "B", :avoid, 1)
    tab = lee.open_tab("/rulings")
    expect tab.is_visible("A wins") and not tab.is_visible(box)
  })
}

// ## Rulings that a tick would replace

test "the form shows each ruling that a tick would replace, even a reopened one" {
  play(() => {
    lee = dentist()
    (extraction_id, _) = publish_rivals(lee)
    seen = Seen.of(case_between(lee, "Extraction", "Cleaning").question)
    dentist("kim").send(Server.rulings.decide(seen, :do, "It has healed."))
    tab = lee.open_tab("/rulings")
    kims = "kim ruled for Cleaning on Mar 1, 2027. “It has healed.” The tick replaces that ruling."
    expect orders_in(tab, ".case")
      == ["Cleaning, then Extraction", "Extraction, then Cleaning", kims]

    // The edit itself stops one press.
    tab.click(box)
    rewrite(dentist("max"), extraction_id, in_hours(:avoid, "Rinsing", 0, 36))
    expect becomes_true(5s, () => orders_in(tab, ".case")[2] == "Reopened by an edit. {kims}")
    save_ruling(tab, ".case", "Extraction")
    expect signatures(lee) == ["none", "none", "do, kim, It has healed."]
    save_ruling(tab, ".case", "Extraction")
    expect signatures(lee) == ["avoid, lee, ", "avoid, lee, ", "avoid, lee, "]
  })
}

test "a colleague's new ruling between visits stops one press, but only with the tick" {
  set_time_limit(120s)
  play(() => {
    (lee, is_ticked, is_behind) = (dentist(), each(true, false), each(true, false))
    _ = publish_rivals(lee)
    tab = lee.open_tab("/rulings")
    if is_ticked { tab.click(box) }
    if is_behind { tab.set_network(:offline) }
    rule_between(dentist("kim"), "Cleaning", "Extraction", :do)
    wait(1s)
    save_ruling(tab, ".case", "Extraction")
    tab.set_network(:ok)
    wait(20s)
    if not is_ticked {
      expect signatures(lee) == ["avoid, lee, ", "do, kim, ", "none"]
      return
    }

    expect signatures(lee) == ["none", "do, kim, ", "none"] and tab.is_checked(box)
    expect tab.count(css(".form-error")) == 1
      and orders_in(tab, ".case")[1].starts_with("kim ruled")
    save_ruling(tab, ".case", "Extraction")
    expect signatures(lee) == ["avoid, lee, ", "avoid, lee, ", "avoid, lee, "]
  })
}

test "a dentist's own ruling for a waiting patient doesn't stop their tick" {
  play(() => {
    lee = dentist()
    (extraction_id, cleaning_id) = publish_rivals(lee)
    receptionist().send(Server.requests.ask([extraction_id], [hours_before(5, [cleaning_id])]))
    tab = lee.open_tab("/rulings")
    save_ruling(tab, "[aria-label='Rinsing: Cleaning, then Extraction']", "Extraction")
    wait(3s)
    tab.click(box)
    save_ruling(tab, ".case", "Extraction")
    expect tab.is_visible("3 rulings are saved.")
  })
}

// ## It starts unticked

test "the box is unticked after a reload, after Back, and when a review is opened again" {
  set_time_limit(120s)
  play(() => {
    lee = dentist()
    _ = publish_rivals(lee)
    tab = lee.open_tab("/rulings")
    tab.type("Reason", each("", "Clot."))
    tab.click(box)
    expect tab.is_checked(box)
    if each(true, false) {
      tab.reload()
    } else {
      tab.click("Treatments")
      tab.back()
    }

    expect not tab.is_checked(box)

    rule(lee, :avoid)
    tab.visit("/rulings?show=settled")
    for leave in ["Close", "Save ruling", "Close"] {
      tab.click("Review Rinsing: Extraction over Cleaning")
      expect not tab.is_checked(box)
      tab.click(box)
      tab.click("Extraction wins")
      tab.click(leave)
    }
  })
}

test "the box follows its label and the keyboard, and a tick that's undone saves one ruling" {
  play(() => {
    lee = dentist()
    _ = publish_rivals(lee)
    tab = lee.open_tab("/rulings")
    tab.click(css(".same-way label"))
    expect tab.is_checked(box)
    tab.press_in(box, "space")
    expect not tab.is_checked(box)
    save_ruling(tab, ".case", "Extraction")
    expect signatures(lee) == ["avoid, lee, ", "none", "none"]
  })
}

test "the box is unticked when a circle keeps its form on the screen" {
  play(() => {
    lee = dentist()
    _ = publish_circle(lee)
    (tab, form) = (lee.open_tab("/rulings"), "[aria-label='Rinsing: A and B']")
    tick(tab, form)
    if each(true, false) {
      save_ruling(tab, form, "A")
      expect tab.is_visible("3 rulings are saved.")
    } else {
      tab.click(css("{form} button", text: "Take back"))
    }

    expect not tab.is_checked(css("{form} .same-way input"))
  })
}
