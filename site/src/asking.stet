// Reception's requests for a ruling, as the desk and the dentists see them.
import icons { Icon }
import router
import widgets/relative_time { RelativeTime }
import ../../src/requests { Listed }
import ./desk

pub view AskButton(asked: [Listed]) {
  if asked.any(
    request => request.treatment_ids == desk.treatment_ids and request.earlier == desk.earlier
  ) {
    <p class="alert success" role="status">
      "The dentists can see that you're waiting. You can help the next patient meanwhile."
    </p>
  } else {
    <div>
      <button
        class="primary"
        on.click={await Server.requests.ask(desk.treatment_ids, desk.earlier)}
      >
        <Icon name={icons.bell_ring}/>"Tell the dentist a patient is waiting"
      </button>
    </div>
  }
}

pub view RequestList(asked: [Listed]) {
  <div role="group" aria-label="Sent to the dentist">
    <h2>"Sent to the dentist"</h2>
    <ul class="list requests">
      for request in asked {
        <li>
          <div>
            <button class="link" on.click={desk.return_to(request.treatment_ids, request.earlier)}>
              {request.title}
            </button>
            <small>
              "{request.asked_by}, " <RelativeTime at={request.asked_at} is_past={true}/>
            </small>
          </div>
          match request.progress {
            :waiting(_) => <span class="badge warning">"Waiting"</span>
            :ready => <span class="badge success">"Ready"</span>
            :withdrawn => <span class="badge">"Withdrawn"</span>
          }
          <button
            class="ghost icon small"
            aria-label="Clear {request.title}"
            data-tip="Clear"
            on.click={await Server.requests.clear(request.id)}
          >
            <Icon name={icons.x}/>
          </button>
        </li>
      }
    </ul>
  </div>
}

// A dentist sees this on every screen.
pub view WaitingBanner() {
  live asked = Server.requests.list()

  waiting = (@asked else return).filter(request => request.progress is :waiting(_))

  if waiting.is_empty() { return }
  <div class="alert warning waiting" role="status">
    <Icon name={icons.bell_ring}/>
    <p>
      <strong>"Reception is waiting"</strong>
      " for {waiting.map(request => request.title).join(", and for ")}. "
      if router.segments().first() != "rulings" { <a href="/rulings">"Settle it now"</a> }
    </p>
  </div>
}
