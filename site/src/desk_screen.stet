// The front desk, where a receptionist makes a sheet.
import icons { Icon }
import ../../src/practice { Letterhead }
import ../../src/requests
import ../../src/sheets { Sheet }
import ../../src/treatments { Listed }
import ./asking { AskButton, RequestList }
import ./connection
import ./desk
import ./earlier_visits { EarlierVisitFields }
import ./holds { HeldNotice }
import ./layout { Shell }
import ./paper { Paper }
import ./picker { Picker }
import ./printer
import ./printing
import ./steps

view DeskScreen() at "/" in Shell {
  live listed = await Server.treatments.list()
  live published = @listed.filter(it => it.is_published)
  live letterhead = await Server.practice.letterhead()
  live asked = await Server.requests.list()
  live outcome = Server.sheets.make(desk.treatment_ids, desk.earlier)
  live is_ready =
    @outcome is some(:ready(_)) and desk.finished is not none and not connection.is_lost

  task catch_up {
    run while connection.is_lost and not Server.session_ended

    await connection.catch_up(() => @outcome)
  }

  <title>"Aftercare sheet"</title>
  <header class="off-paper">
    <hgroup>
      <h1>"Front desk"</h1>
      <p>"One sheet for all of a visit's treatments. It needs nothing about the patient."</p>
    </hgroup>
    <div class="row">
      <button on.click={desk.start_over()}>"Next patient"</button>
      <button
        class="primary"
        disabled={not @is_ready}
        on.click={await printing.press(() => @outcome)}
      >
        <Icon name={icons.printer}/>"Print sheet"
      </button>
    </div>
  </header>
  if not printer.print_once.running {
    <p class="only-on-paper">"Use the Print sheet button to print a sheet."</p>
  }
  <div class="desk" class.off-paper={not printer.print_once.running}>
    <div class="controls off-paper">
      <Treatments treatments={@published}/>
      <desk.FinishingTime/>
      <EarlierVisitFields treatments={@published}/>
      if not @asked.is_empty() { <RequestList asked={@asked}/> }
    </div>
    <div>
      match (@outcome, desk.finished) {
        _
          if desk.picked.is_empty() => <Blank text="Pick the treatments of this visit, and their sheet will appear here."/>
        _ if connection.is_lost => <OutOfTouchNotice/>
        _ if desk.checked is :incomplete(why) => <Blank text={why}/>
        (some(:ready(sheet)), some(finished)) => <WatchedPaper
          sheet={sheet}
          letterhead={@letterhead}
          finished={finished}
        />
        (
          some(:ready(_)),
          none,
        ) => <Blank text="Enter the date and time when the treatment finished."/>
        (some(:held(holds)), _) => <HeldNotice
          holds={holds}
          this_finish={if desk.earlier.is_empty() { none } else { desk.finished }}
        >
          <AskButton asked={@asked}/>
        </HeldNotice>
        (
          some(:unavailable),
          _,
        ) => <Blank text="The dentist has withdrawn a treatment that you picked. Check with them, or press Next patient."/>
        (none, _) => <Blank text={@outcome.failure?.message else "Checking the instructions…"}/>
      }
    </div>
  </div>
}

view WatchedPaper(sheet: Sheet, letterhead: Letterhead, finished: Moment) {
  <printing.Watch sheet={sheet} letterhead={letterhead} finished={finished}/>
  for visit in sheet.earlier if visit.has_ended {
    <p class="alert off-paper over" role="status">
      "The aftercare for {visit.treatments.join(" + ")}, finished {earlier_visits.finish_text(finished, visit.gap)}, has ended. It's left off this sheet."
    </p>
  }
  for activity in steps.to_check(steps.entries_of(sheet.tracks)) {
    <p class="alert warning off-paper over" role="status">
      "{activity} has different notes for the same time. Check them with the dentist."
    </p>
  }
  <Paper sheet={sheet} letterhead={letterhead} finished={finished}/>
}

view OutOfTouchNotice() {
  <div class="card stack" role="status">
    <h2 class="row">
      <Icon name={icons.wifi_off} class="warning"/>"This desk is out of touch with the server"
    </h2>
    <p>
      "It may have missed a change by the dentist, so it can't show or print a sheet. Your treatments and time are kept, and the answer will appear here when the desk has caught up."
    </p>
  </div>
}

view Blank(text: Str) {
  <div class="empty blank"><Icon name={icons.file_text}/><p>{text}</p></div>
}

view Treatments(treatments: [Listed]) {
  <div role="group" aria-label="Treatments">
    <h2>"Treatments"</h2>
    if treatments.is_empty() {
      <p class="muted">
        "There are none until a dentist publishes them in "
        <a href="/treatments">"the library"</a> "."
      </p>
    }
    <Picker treatments={treatments} picked={desk.picked} on.pick={desk.pick(value.0, value.1)}/>
  </div>
}
