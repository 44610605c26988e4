// What a chair does to other people's accounts. Chairs can demote or disable each other, but nobody
// can change their own account, so a chair is always left.
//
// Nothing here sets a password or an address, since whoever can do that can sign in as anyone, and
// read what's private to them. People choose their own passwords, by a link that's mailed to them.
import fields
import server/backend { After, Staff, Tx }
import server/members
import server/password_reset
import ./account
import ./account { Name }
import ./account_mail
import ./asking
import ./history
import ./roles { Role }
import ./state { database, State }

// If the role went to whoever joined first, a stranger could take over a new server. If no chair
// can sign in, a new ADMIN_EMAIL adds another, who can then disable the old ones.
pub fn add_first_chair() {
  members.add_admin_from_env_with(
    "ADMIN_EMAIL",
    "ADMIN_PASSWORD",
    database,
    Role.chair.rank,
    (draft, chair) => {
      draft.state.names.insert(chair.id, unused_name(draft.state, draft.tx))
    },
  )
}

fn unused_name(db: State, tx: Tx) -> Name {
  var name: Text = "Chair", number = 1
  while account.is_name_taken(db, tx, name) {
    number += 1
    name = "Chair {number}"
  }

  name
}

pub type Standing = active | invited | disabled

pub data Person {
  key id: Text,
  name: Text,
  email: Text,
  role: Role,
  standing: Standing,
  may_change: Bool,
}

pub Person is fields.Fields

export query list(staff: Staff) -> List<Person> {
  database.members().list().items.map(member => Person {
    id: member.id,
    name: account.name_of(database.state(), member.id),
    email: member.name,
    role: roles.with_rank(member.role),
    standing: if member.disabled { :disabled } else if member.invited { :invited } else { :active },
    may_change: member.id != staff.id,
  })
}

// Adds a member, and mails them a link. Until they've used it, inviting them again sends a new one.
// Checking the mail settings needs a port, which a transaction can't use. So this returns `After`,
// and Invitation's `save` is the transaction.
export mutation invite(_: Staff, name: Name, email: Text, role: Role) -> After<Invitation, ()> {
  account_mail.check_can_send()
  After(Invitation { name, email, role })
}

data Invitation { name: Name, email: Text, role: Role }

Invitation is backend.Change {
  fn save(self, staff: Staff, edit db: State, edit tx: Tx) {
    member = password_reset.invite(edit tx, @email, members.as_staff(staff), database)
    members.set_role(edit tx, member.id, @role.rank, members.as_staff(staff), database)
    account.set_name(edit db, tx, member.id, @name)
    db.inviters.put(member.id, staff.id)
  }
}

// Removes someone who hasn't accepted, which ends their link and frees their address. Their name
// is kept, since other rows may mention them.
export mutation withdraw(staff: Staff, edit db: State, edit tx: Tx, id: Text) {
  claim if succeeds { asking.has_released(old db, db, [id]) }
  claim history.has_kept_up(old db, db)

  members.withdraw_invitation(edit tx, id, members.as_staff(staff), database)
  db.inviters.remove(id)
  asking.release_all(edit db, edit tx, id)
}

// This and `set_disabled` return the names of those whose invitations went as a result.
export mutation set_role(
  staff: Staff,
  edit db: State,
  edit tx: Tx,
  id: Text,
  role: Role,
) -> List<Name> {
  claim if succeeds and role is :member {
    asking.has_released(old db, db, waiting_invitees(old db, old tx, id))
  }

  withdrawn = if role is :chair { [] } else { withdraw_all_from(staff, edit db, edit tx, id) }
  members.set_role(edit tx, id, role.rank, members.as_staff(staff), database)
  withdrawn
}

// For someone who has left. They're signed out and can't sign in, and their rows stay.
export mutation set_disabled(
  staff: Staff,
  edit db: State,
  edit tx: Tx,
  id: Text,
  is_disabled: Bool,
) -> List<Name> {
  claim if succeeds and is_disabled {
    asking.has_released(old db, db, waiting_invitees(old db, old tx, id) + [id])
  }

  if not is_disabled {
    members.enable(edit tx, id, members.as_staff(staff), database)
    return []
  }

  withdrawn = withdraw_all_from(staff, edit db, edit tx, id)
  members.disable(edit tx, id, members.as_staff(staff), database)
  asking.release_all(edit db, edit tx, id)
  withdrawn
}

fn withdraw_all_from(staff: Staff, edit db: State, edit tx: Tx, sender_id: Text) -> List<Name> {
  ids = waiting_invitees(db, tx, sender_id)
  for done, id in ids {
    invariant history.has_kept_up(old db, db)
    invariant asking.has_released(old db, db, ids[..done])

    withdraw(staff, edit db, edit tx, id)
  }

  ids.map(id => account.name_of(db, id))
}

// Those whom this chair invited last, and who haven't joined.
fn waiting_invitees(db: State, tx: Tx, sender_id: Text) -> List<Text> {
  db.inviters.all()
    .keys()
    .filter(id => db.inviters.get(id) == sender_id and tx.members.get(id)?.invited == true)
}
