// What reception sees of a sheet that needs the dentist.
import icons { Icon }
import ../../share/wording
import ../../src/sheets { Hold }

pub view HeldNotice(holds: [Hold], children: view()) {
  <div class="card stack held">
    <h2 class="row">
      <Icon name={icons.scale} class="warning"/>"This sheet needs the dentist first"
    </h2>
    <p>
      "These treatments give opposite instructions. The sheet will appear here as soon as a dentist has said which wins."
    </p>
    <ul class="list">
      for i, hold in holds key i {
        <li>
          <div>
            <strong>{hold.activity}</strong>
            <small>
              "{hold.asked_by.treatment} asks for it and {hold.forbidden_by.treatment} forbids it, {wording.during(hold.span)}."
            </small>
          </div>
        </li>
      }
    </ul>
    children()
  </div>
}
