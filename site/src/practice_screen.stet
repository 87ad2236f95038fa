// Where a dentist sets what every sheet says about the practice.
import editing { Draft }
import widgets/toasts
import ../../src/practice
import ./layout { Field, Shell }

view PracticeScreen() at "/practice" in Shell {
  live letterhead = await Server.practice.letterhead()
  var draft = Draft.of(@letterhead)

  <title>"Practice details"</title>
  <hgroup>
    <h1>"Practice details"</h1>
    <p>"These are printed on every sheet. Only a dentist can change them."</p>
  </hgroup>
  <form
    class="card settings"
    edits={edit @draft}
    key={1}
    on.submit={
      await Server.practice.update(form)
      toasts.show("The details are saved.", kind: :success)
    }
  >
    <Field label="Practice name" value={edit @draft.name}/>
    <Field label="Phone number" type="tel" value={edit @draft.phone}/>
    <div>
      <label>
        "When to get in touch"
        <textarea
          value={edit @draft.closing}
          placeholder="Call us if bleeding won't stop, or if the pain gets worse."
        ></textarea>
      </label>
    </div>
    <footer><button class="primary">"Save"</button></footer>
  </form>
}
