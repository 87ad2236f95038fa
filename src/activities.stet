// The activities that instructions are about. One exists for as long as an instruction names it.
import server/backend { Staff }
import ./state { State }

pub data Listed { key name: Text }

export query list(_: Staff, db: State) -> List<Listed> {
  db.instructions_by_activity().map(related => Listed { name: related[0].activity })
}
