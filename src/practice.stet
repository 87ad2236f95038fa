// What the practice prints at the top and the bottom of every sheet.
import calls { Edit }
import server/backend { Staff, User }
import ./state { Heading, Paragraph, Practice, State }

pub data Letterhead { name: Heading, phone: Heading, closing: Paragraph }

fn Letterhead.new(saved: Practice) -> Letterhead {
  Letterhead { name: saved.name, phone: saved.phone, closing: saved.closing }
}

export query letterhead(_: User, db: State) -> Letterhead { Letterhead(db.practice) }

export mutation update(_: Staff, edit db: State, change: Edit<Letterhead>) -> Letterhead {
  Letterhead { name, phone, closing } = change.over(Letterhead(db.practice))
  db.practice = Practice { name: name.trim(), phone: phone.trim(), closing: closing.trim() }
  Letterhead(db.practice)
}
