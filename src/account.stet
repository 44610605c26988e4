// Signing in, and a user's own account. Nobody joins by themselves: a chair invites them.
import calls { Edit }
import server/backend { Password, Session, User }
import ./access
import ./state { database, State }

pub type Name = state.Name

pub data Me { id: Text, name: Name, is_chair: Bool }

pub fn name_of(db: State, user_id: Str) -> Name {
  db.names.get(user_id) else panic("every account is given a name")
}

export query me(user: User, db: State) -> Me {
  Me { id: user.id, name: name_of(db, user.id), is_chair: access.is_chair(user) }
}

export mutation rename(user: User, edit db: State, change: Edit<Name>) -> Name {
  old_name = name_of(db, user.id)
  name = change.over(old_name)

  // The history shows people by name, so nobody may pass as someone else.
  key = state.name_key(name)
  if key != state.name_key(old_name)
      and db.names.all().values().any(it => state.name_key(it) == key) {
    fail calls.invalid("Someone else has that name. Add an initial to tell you apart.")
  }

  db.names.put(user.id, name)
  name
}

export mutation sign_in(edit session: Session, email: Text, password: Password) by anyone {
  safe to repeat

  backend.sign_in(edit session, email, password, database)
}

export mutation change_password(
  edit session: Session,
  user: User,
  old_password: Password,
  new_password: Password,
) {
  backend.change_password(edit session, user, old_password, new_password, database, (_, _) => {})
}
