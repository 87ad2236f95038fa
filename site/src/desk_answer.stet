// What the desk shows for the visits that have been entered: their sheet, or why there's none.
import icons { Icon }
import ../../src/practice { Letterhead }
import ../../src/requests { Listed }
import ../../src/sheets { Outcome, Sheet }
import ./asking { AskButton }
import ./connection
import ./desk
import ./earlier_visits
import ./holds { HeldNotice }
import ./paper { Paper }
import ./print_button
import ./steps

// The desk's own reasons for having no sheet come before the server's answer. `failure` says why
// that hasn't come, if its call failed.
pub view DeskAnswer(outcome: Outcome?, failure: Text?, letterhead: Letterhead, asked: [Listed]) {
  if desk.picked.is_empty() {
    <Blank text="Pick the treatments of this visit, and their sheet will appear here."/>
  } else if connection.is_lost {
    <OutOfTouchNotice/>
  } else if desk.checked is :incomplete(why) {
    <Blank text={why}/>
  } else if outcome is some(known) {
    <ServersAnswer outcome={known} letterhead={letterhead} asked={asked}/>
  } else {
    <Blank text={failure else "Checking the instructions…"}/>
  }
}

view ServersAnswer(outcome: Outcome, letterhead: Letterhead, asked: [Listed]) {
  match outcome {
    :ready(sheet) => if desk.finished is some(finished) {
      <print_button.Watch sheet={sheet} letterhead={letterhead} finished={finished}/>
      <EndedVisits sheet={sheet} finished={finished}/>
      <NotesToCheck sheet={sheet}/>
      <Paper sheet={sheet} letterhead={letterhead} finished={finished}/>
    } else {
      <Blank text="Enter the date and time when the treatment finished."/>
    }
    :held(holds) => {
      this_finish = if desk.earlier.is_empty() { none } else { desk.finished }
      <HeldNotice holds={holds} this_finish={this_finish}><AskButton asked={asked}/></HeldNotice>
    }
    :unavailable => {
      <Blank text="The dentist has withdrawn a treatment that you picked. Check with them, or press Next patient."/>
    }
  }
}

view EndedVisits(sheet: Sheet, finished: Moment) {
  for visit in sheet.earlier if visit.has_ended {
    <p class="alert above-sheet" role="status">
      "The aftercare for {visit.treatments.join(" + ")}, finished {earlier_visits.finish_text(finished, visit.gap)}, has ended. It's left off this sheet."
    </p>
  }
}

view NotesToCheck(sheet: Sheet) {
  for activity in steps.to_check(steps.entries_of(sheet.tracks)) {
    <p class="alert warning above-sheet" role="status">
      "{activity} has different notes for the same time. Check them with the dentist."
    </p>
  }
}

view OutOfTouchNotice() {
  <div class="card stack" role="status">
    <h2 class="row">
      <Icon name={icons.wifi_off} class="warning"/>"This desk is out of touch with the server"
    </h2>
    <p>
      "It may have missed a change by the dentist, so it can't show or print a sheet. Your treatments and time are kept, and the answer will appear here when the desk has caught up."
    </p>
  </div>
}

view Blank(text: Str) {
  <div class="empty blank"><Icon name={icons.file_text}/><p>{text}</p></div>
}
