// The dialogs that add an instruction and edit one.
import editing { Draft }
import locale
import unicode
import widgets/combobox
import widgets/dialog
import ../../share/advice { Activity, Stance }
import ../../share/lengths { Length, Unit }
import ../../share/names
import ../../src/activities
import ../../src/instructions { Details }
import ../../src/treatments { Line }
import ./chart { StanceBadge }
import ./layout { FormButtons }

pub view NewInstructionDialog(treatment_id: Text, on.close) {
  var draft = Draft<Details>.blank().preset((edit new) => {
    new.stance.set(:avoid)
    new.from.set(Length { amount: 0 })
    new.until.set(Length { amount: 24 })
  })

  <dialog.AlertDialog aria-label="New instruction" on.close={on.close()}>
    <form
      edits={edit @draft}
      key={treatment_id}
      on.submit={
        _ = await Server.instructions.add(treatment_id, form)
        on.close()
      }
    >
      <h2>"New instruction"</h2>
      <Fields draft={edit @draft}/>
      <FormButtons accept="Add" on.cancel={on.close()}/>
    </form>
  </dialog.AlertDialog>
}

pub view EditInstructionDialog(line: Line, on.close) {
  var draft = Draft.of(line.details)

  <dialog.AlertDialog aria-label="Edit instruction" on.close={on.close()}>
    <form
      edits={edit @draft}
      key={line.instruction.id}
      on.submit={
        await Server.instructions.update(line.instruction.id, form)
        on.close()
      }
    >
      <h2>"Edit instruction"</h2>
      <Fields draft={edit @draft}/>
      <p class="muted">"Any change reopens the rulings on this instruction."</p>
      <FormButtons accept="Save" on.cancel={on.close()}/>
    </form>
  </dialog.AlertDialog>
}

view Fields(edit draft: Draft<Details>) {
  <div class="row" role="radiogroup" aria-label="Do or avoid">
    for stance in Stance.all {
      <label>
        <input type="radio" value={stance.name} checked={edit @draft.stance}/>
        <StanceBadge stance={stance}/>
      </label>
    }
  </div>
  <ActivityField activity={edit @draft.activity}/>
  <div class="lengths">
    <LengthField label="Starts after" length={edit @draft.from}/>
    <LengthField label="Ends after" length={edit @draft.until}/>
    <small class="muted">"Both are counted from the end of the treatment."</small>
  </div>
  <div>
    <label>
      "Note for the patient"
      <textarea aria-label="Note for the patient" value={edit @draft.note}></textarea>
      <small>"Say how or why, but not when: a ruling can change the hours."</small>
    </label>
  </div>
}

// Contradictions are found by an activity's name, so this steers toward the names that are in use.
view ActivityField(edit activity: Draft<Activity>) {
  live listed = Server.activities.list()
  live known: List<Text> = if @listed is some(listed) { listed.map(it => it.name) } else { [] }
  live typed = @activity.text()
  live is_new = @listed is not none
    and not names.activity_key(@typed).is_empty()
    and not @known.any(name => names.is_same_activity(name, @typed))

  <div>
    <label>
      "Activity"
      <combobox.Combobox
        aria-label="Activity"
        placeholder="Hot drinks"
        autofocus
        form-part={edit @activity}
        text={@activity.text()}
        options={@known.filter(name => names.activity_contains(name, @typed))}
        no_options=""
        on.input={editing.enter(edit @activity, value)}
        on.pick={editing.enter(edit @activity, value)}
      >
        view row(name) { {name} }
      </combobox.Combobox>
      <small>
        if @is_new {
          <span class="warning">"This name is new, so it isn't compared with any other."</span>
        } else {
          "Reuse a name if you can, so that contradictions are found."
        }
      </small>
    </label>
  </div>
}

// The two fields edit one part of the draft, which holds text such as "14 days".
view LengthField(label: Str, edit length: Draft<Length>) {
  fn enter(amount: Str, unit: Unit) {
    plain = lengths.touched_text(plain_number(amount), unit)
    editing.enter(edit @length, plain, shown: Str("{amount} {unit.name}"))
  }

  (amount, unit) = lengths.amount_and_unit(@length.text()) else panic("it always has a unit")

  <div class="length">
    <label>
      {label}
      <input
        inputmode="numeric"
        form-part={edit @length}
        value={amount}
        on.input={enter(value, unit)}
        required
      />
    </label>
    <select aria-label="{label}, unit" value={unit} on.change={enter(amount, value)}>
      for it in Unit.all { <option value={it.name}>{it.name}</option> }
    </select>
  </div>
}

// As in Stet's own fields, a number may have any script's digits, or the reader's separators.
fn plain_number(typed: Str) -> Text {
  text = unicode.trim(typed)
  var digits = ""
  for char in text.chars {
    if unicode.digit_value(char) is some(digit) { digits.add("{digit}") }
  }

  is_grouped = digits.to_int() is some(number) and text == locale.number(number)
  if is_grouped or digits.size == text.char_count() { digits } else { text }
}
