// Signing in, and a user's own account. Nobody joins by themselves: a chair invites them.
import calls { Edit }
import server/backend { Password, Session, Tx, User }
import ../share/no_asker
import ./naming { name_key }
import ./roles
import ./state { database, State }

pub type Name = state.Name

pub data Me { id: Text, name: Name, is_chair: Bool }

pub fn name_of(db: State, user_id: Str) -> Name {
  db.names.get(user_id) else panic("every account is given a name")
}

export query me(user: User, db: State) -> Me {
  Me { id: user.id, name: name_of(db, user.id), is_chair: roles.is_chair(user) }
}

export mutation rename(user: User, edit db: State, edit tx: Tx, change: Edit<Name>) -> Name {
  name = change.over(name_of(db, user.id))
  set_name(edit db, tx, user.id, name)
  name
}

// The board knows people by their names alone, so nobody may pass as someone else.
pub fn set_name(edit db: State, tx: Tx, user_id: Text, name: Name) {
  naming.check_visible(name, was: db.names.get(user_id))
  is_own = db.names.get(user_id).map(it => name_key(it)) == name_key(name)
  if not is_own and is_name_taken(db, tx, name) {
    fail calls.invalid("Someone else has that name. Add an initial to tell the two apart.")
  }

  db.names.put(user_id, name)
}

// Someone who is disabled keeps their name, since the history has what they did.
pub fn is_name_taken(db: State, tx: Tx, name: Str) -> Bool {
  key = name_key(name)
  [no_asker.nobody, no_asker.row_name].any(it => name_key(it) == key)
    or tx.members.list().items.any(it => db.names.get(it.id).map(other => name_key(other)) == key)
}

export mutation sign_in(edit session: Session, email: Text, password: Password) by anyone {
  safe to repeat

  backend.sign_in(edit session, email, password, database)
}

export mutation change_password(
  edit session: Session,
  user: User,
  old_password: Password,
  new_password: Password,
) {
  backend.change_password(edit session, user, old_password, new_password, database, (_, _) => {})
}
