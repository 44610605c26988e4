// Signing in, and a user's own account. Nobody joins by themselves: a chair invites them.
import calls { Edit }
import server/backend { Password, Session, User }
import ./access
import ./state { database, State }

pub type Name = state.Name

pub data Me { id: Text, name: Name, is_chair: Bool }

pub fn name_of(db: State, user_id: Str) -> Name {
  db.names.get(user_id) else panic("every account is given a name")
}

export query me(user: User, db: State) -> Me {
  Me { id: user.id, name: name_of(db, user.id), is_chair: access.is_chair(user) }
}

export mutation rename(user: User, edit db: State, change: Edit<Name>) -> Name {
  name = change.over(name_of(db, user.id))
  db.names.put(user.id, name)
  name
}

export mutation sign_in(edit session: Session, email: Text, password: Password) by anyone {
  safe to repeat

  backend.sign_in(edit session, email, password, database)
}

export mutation change_password(
  edit session: Session,
  user: User,
  old_password: Password,
  new_password: Password,
) {
  backend.change_password(edit session, user, old_password, new_password, database, (_, _) => {})
}
