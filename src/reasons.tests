// A ruling's reason only changes when a dentist edits it.
import calls { Seen }
import test_tabs { BrowserTab, css }
import server/scenarios { TestClient, wait }
import ./main { play }
import ./requests
import ./rulings { Case }
import ./helpers/accounts { dentist }
import ./helpers/desks { hours_before, play_at_desk }
import ./helpers/libraries {
  deep_cleaning, edit_note, in_hours, publish_rivals, rewrite, tooth_extraction,
}
import ./helpers/pages { kept_on_device }
import ./helpers/ruling {
  case_between, first_case, publish_circle, rinses_form, rule, save_ruling, signatures, take_back,
}

with scenarios, test_tabs

test "a ruling that's saved again keeps its reason, until a dentist changes or clears it" {
  set_time_limit(120s)
  play_at_desk((_, lee) => {
    kims = dentist("kim").open_tab("/rulings")
    kims.type(css("{rinses_form} [name=reason]"), "Protect the clot.")
    save_ruling(kims, rinses_form, tooth_extraction)

    tab = lee.open_tab("/rulings?show=settled")
    tab.click("Review Salt-water rinses: Tooth extraction over Deep cleaning")
    expect tab.value("Reason") == "Protect the clot."
    tab.click("Rule the same way between visits")
    save_ruling(tab, "dialog", tooth_extraction)
    (kept, cleared) = ("avoid, lee, Protect the clot.", "avoid, lee, ")
    expect signatures(lee).filter(it => it != "none") == [kept, kept, kept]

    tab.click("Between visits")
    tab.click("Review Salt-water rinses: Tooth extraction, then Deep cleaning")
    tab.type("Reason", "")
    save_ruling(tab, "dialog", tooth_extraction)
    expect signatures(lee).filter(it => it != "none") == [kept, kept, cleared]

    saved = case_between(lee, deep_cleaning, tooth_extraction).to_do.instruction
    edit_note(lee, saved, "Use warm water.")
    tab.visit("/rulings")
    expect tab.has_text(css(rinses_form), "Reopened by an edit.")
    expect tab.value(css("{rinses_form} [name=reason]")) == "Protect the clot."
    expect tab.value(css("[aria-label^='Flossing:'] [name=reason]")) == ""
  })
}

// Each way to the form for a ruling. A waiting patient puts one between visits under To settle.
table Way          | is_between: Bool | is_reopened: Bool | pile: Str        | review: Str {
  settled          | false            | false             | "settled"        | "Extraction over Cleaning"
  reopened         | false            | true              | "unsettled"      | ""
  between          | true             | false             | "between_visits" | "Cleaning, then Extraction"
  reopened_between | true             | true              | "between_visits" | "Cleaning, then Extraction"
  awaited          | true             | true              | "unsettled"      | ""
}

fn case_for(client: TestClient, way: Way) -> Case {
  if way.is_between { case_between(client, "Cleaning", "Extraction") } else { first_case(client) }
}

test "however a ruling's form is reached, it starts with the reason, and a save keeps that" {
  set_time_limit(120s)
  play(() => {
    (lee, kim, way) = (dentist(), dentist("kim"), each(Way.all))
    (extraction, cleaning) = publish_rivals(lee)
    reason = "It's “dry” & <sore>,  so wait."
    kim.send(Server.rulings.decide(Seen.of(case_for(kim, way).question), :avoid, reason))
    if way.is_reopened { rewrite(kim, extraction, in_hours(:avoid, "Rinsing", 0, 36)) }
    if way is :awaited {
      kim.send(Server.requests.ask([extraction], [hours_before(5, [cleaning])]))
    }

    tab = lee.open_tab("/rulings?show={way.pile}")
    if not way.review.is_empty() { tab.click("Review Rinsing: {way.review}") }
    form = if way.is_between { ".case[aria-label*=then]" } else { ".case" }
    expect tab.value(css("{form} [name=reason]")) == reason
    tab.click(css("{form} [aria-label='Cleaning wins']"))
    expect not kept_on_device(tab).contains("so wait")
    tab.click(css("{form} button.primary"))
    expect case_for(lee, way).last_ruling is some(last)
      and (last.winner, last.dentist, last.reason) == (:do, "lee", reason)
  })
}

// A colleague's change stops one press, so this presses again if it has to.
fn press(tab: BrowserTab, form: Str, button: Str) {
  before = scenarios.stored_rows("rulings")
  for _ in 0..2 {
    if scenarios.stored_rows("rulings") == before { tab.click(css("{form} button", text: button)) }
  }
}

table Reason | words: Str {
  blank      | ""
  clot       | "Protect the clot."
  healed     | "It has healed."
}

type Step = types(Reason) | saves | takes_back | colleague_rules(Reason) | colleague_takes_back

// These rulings are in a circle, so the form stays on the screen whatever either dentist does.
test "a form that stays open shows the saved reason, unless it has one that's yet to be saved" (
  steps: [Step; 6],
) {
  set_time_limit(120s)
  play(() => {
    (lee, kim, form) = (dentist(), dentist("kim"), "[aria-label='Rinsing: A and B']")
    _ = publish_circle(lee)
    (tab, field) = (lee.open_tab("/rulings"), css("{form} [name=reason]"))
    var saved: Reason? = :blank, typed: Reason? = none
    for step in steps {
      match step {
        :types(reason) if reason != (typed else saved else :blank) => {
          tab.type(field, reason.words)
          typed = reason
        }
        :saves => {
          tab.click(css("{form} [aria-label='A wins']"))
          press(tab, form, "Save ruling")
          saved = typed.take() else saved else :blank
        }
        :takes_back if saved is not none => {
          press(tab, form, "Take back")
          (saved, typed) = (none, none)
        }
        :colleague_rules(reason) => {
          rule(kim, :do, reason: reason.words)
          saved = reason
        }
        :colleague_takes_back if saved is not none => {
          take_back(kim, first_case(kim))
          saved = none
        }
        else => {}
      }

      wait(3s)
      expect first_case(kim).last_ruling?.reason == saved?.words
      expect tab.value(field) == (typed else saved else :blank).words
    }
  })
}
