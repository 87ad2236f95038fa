// The activities that instructions are about. One exists for as long as an instruction names it.
import server/backend { Staff }
import ./state { State }

pub data Listed { key name: Text }

export query list(_: Staff, db: State) -> List<Listed> {
  var activities = List<Listed>()
  for instruction in db.instructions.all_by(it => it.activity).values() {
    if activities.last()?.name != instruction.activity {
      activities.push(Listed { name: instruction.activity })
    }
  }

  activities
}
