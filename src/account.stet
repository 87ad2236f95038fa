// Signing in, and a user's own account.
import calls { Edit }
import server/backend { Password, Session, User }
import ./access
import ./state { database, State }

pub type UserName = state.UserName

pub fn name_of(db: State, user_id: Str) -> Text { db.names.get(user_id) else "" }

pub data Me { name: Text, is_dentist: Bool, is_lead: Bool }

export query me(user: User, db: State) -> Me {
  Me {
    name: name_of(db, user.id),
    is_dentist: access.is_dentist(user),
    is_lead: access.is_lead(user),
  }
}

// Rulings and requests show this name.
export mutation rename(user: User, edit db: State, name: Edit<UserName>) -> UserName {
  chosen = name.over(name_of(db, user.id))
  db.names.put(user.id, chosen)
  chosen
}

// The only way in is `people.invite`. The page never calls this, and it only tells a direct caller
// why they can't join. Its parameters are here so that such a call is read, and gets that answer.
export mutation join(
  edit _session: Session,
  name: UserName,
  email: Text,
  password: Password,
  code: Text?,
) by anyone {
  safe to repeat

  _ = (name, email, password, code)
  fail calls.forbidden("You need an invitation to join.")
}

export mutation sign_in(edit session: Session, email: Text, password: Password) by anyone {
  safe to repeat

  backend.sign_in(edit session, email, password, database)
}

export mutation change_password(
  edit session: Session,
  user: User,
  old_password: Password,
  new_password: Password,
) {
  backend.change_password(edit session, user, old_password, new_password, database, (_, _) => {})
}
