// The front desk, where a receptionist makes a sheet.
import icons { Icon }
import ../../src/practice
import ../../src/requests
import ../../src/sheets
import ../../src/treatments { Listed }
import ./asking { RequestList }
import ./connection
import ./desk
import ./desk_answer { DeskAnswer }
import ./earlier_visits { EarlierVisitFields }
import ./layout { Shell }
import ./picker { Picker }
import ./printer
import ./print_button

view DeskScreen() at "/" in Shell {
  live listed = await Server.treatments.list()
  live published = @listed.filter(it => it.is_published)
  live letterhead = await Server.practice.letterhead()
  live asked = await Server.requests.list()
  live outcome = Server.sheets.make(desk.treatment_ids, desk.earlier)
  live is_ready =
    @outcome is some(:ready(_)) and desk.finished is not none and not connection.is_lost

  task catch_up {
    run while connection.is_lost and not Server.session_ended

    await connection.catch_up(() => @outcome)
  }

  <title>"Aftercare sheet"</title>
  <header class="off-paper">
    <hgroup>
      <h1>"Front desk"</h1>
      <p>"One sheet for all of a visit's treatments. It needs nothing about the patient."</p>
    </hgroup>
    <div class="row">
      <button on.click={desk.start_over()}>"Next patient"</button>
      <button
        class="primary"
        disabled={not @is_ready}
        on.click={await print_button.press(() => @outcome)}
      >
        <Icon name={icons.printer}/>"Print sheet"
      </button>
    </div>
  </header>
  if not printer.print_once.running {
    <p class="only-on-paper">"Use the Print sheet button to print a sheet."</p>
  }
  <div class="desk" class.off-paper={not printer.print_once.running}>
    <div class="controls off-paper">
      <Treatments treatments={@published}/>
      <desk.FinishingTime/>
      <EarlierVisitFields treatments={@published}/>
      if not @asked.is_empty() { <RequestList asked={@asked}/> }
    </div>
    <div>
      <DeskAnswer
        outcome={@outcome}
        failure={@outcome.failure?.message}
        letterhead={@letterhead}
        asked={@asked}
      />
    </div>
  </div>
}

view Treatments(treatments: [Listed]) {
  <div role="group" aria-label="Treatments">
    <h2>"Treatments"</h2>
    if treatments.is_empty() {
      <p class="muted">
        "There are none until a dentist publishes them in "
        <a href="/treatments">"the library"</a> "."
      </p>
    }
    <Picker treatments={treatments} picked={desk.picked} on.pick={desk.pick(value.0, value.1)}/>
  </div>
}
