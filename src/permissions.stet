// Who may do what to a prospect. The page is sent these answers too, so it offers only what the
// server would allow.
import server/backend { User }
import server/saved_state { Tx }
import ../share/stage { Stage }
import ./roles
import ./rules { Actor }
import ./state { Campaign, Details, Prospect, State }

pub type Action = take_on | hand_back | assign | record | update | remove

pub type Refusal =
  | answered
  | not_taken
  | already_yours
  | anothers
  | only_chair
  | not_your_addition
  | chair_must_remove

// A closed campaign needs no reason, since it refuses everything to everyone.
pub type Verdict = allowed | closed | refused(Refusal)

pub fn Verdict.reason(self) -> Refusal? {
  if self is :refused(reason) { reason } else { none }
}

pub fn verdict(
  action: Action,
  db: State,
  user: User,
  campaign: Campaign,
  id: Text,
  prospect: Prospect,
) -> Verdict {
  if campaign.is_closed { return :closed }
  refusal = if action is :remove {
    why_not_remove(db, user.id, roles.is_chair(user), id, prospect)
  } else {
    why_not_change(action, user.id, roles.is_chair(user), prospect)
  }

  if refusal is some(reason) { :refused(reason) } else { :allowed }
}

// ## Removing a prospect

pub fn why_not_remove(
  db: State,
  user_id: Str,
  is_chair: Bool,
  id: Text,
  prospect: Prospect,
) -> Refusal? {
  if prospect.stage.is_answered() { return :answered }
  if is_chair { return none }
  if prospect.added_by != user_id { return :not_your_addition }
  if prospect.asker_id is none { return :not_taken }
  if prospect.asker_id != user_id { return :anothers }

  // Only the asker gets this far, so the answer tells nobody else whether there are notes.
  if has_ever_answered(db, id) or has_anothers_note(db, user_id, id) { return :chair_must_remove }
  none
}

fn has_ever_answered(db: State, id: Text) -> Bool {
  events = db.events.all().under(id).values()
  events.any(event => event.happening is :recorded(stage) and stage.is_answered())
}

fn has_anothers_note(db: State, user_id: Str, id: Text) -> Bool {
  claim result == any note_id: Text {
    db.notes.row((id, note_id)) is some(note) and note.owner != user_id
  }

  for row in db.notes.all().under(id) {
    if row.value().owner != user_id {
      prove db.notes.row((id, row.key().1))?.owner == row.value().owner
      return true
    }
  }

  false
}

// ## Changing a prospect

// These are decided by the prospect's row alone.
pub type Change = Action where it is not :remove

pub fn why_not_change(
  action: Change,
  user_id: Str,
  is_chair: Bool,
  prospect: Prospect,
) -> Refusal? {
  // The rules in rules.stet would all hold if everything were refused, so these say just when the
  // two main things are allowed.
  claim if action is :record {
    (result is none) == (is_chair or prospect.asker_id == user_id)
  }

  claim if action is :take_on {
    (result is none) == (prospect.asker_id is none and prospect.stage is :to_ask | :asked)
  }

  whose: Whose = match prospect.asker_id {
    none => :nobodys
    some(asker_id) => if asker_id == user_id { :mine } else { :anothers }
  }

  refusal_for(action, prospect.stage, is_chair, whose, is_adder: prospect.added_by == user_id)
}

type Whose = nobodys | mine | anothers

// The first row that matches wins.
table refusal_for(
  action: Change,
  stage: Stage,
  is_chair: Bool,
  whose: Whose,
  is_adder: Bool,
) -> Refusal? {
  :record or :update | _                        | true | _         | _    => none
  :record or :update | _                        | _    | :mine     | _    => none
  :record or :update | _                        | _    | :anothers | _    => :anothers
  _                  | :pledged(_) or :declined | _    | _         | _    => :answered
  :take_on           | _                        | _    | :nobodys  | _    => none
  :take_on           | _                        | _    | :mine     | _    => :already_yours
  :assign            | _                        | true | _         | _    => none
  :assign            | _                        | _    | _         | _    => :only_chair
  :update            | :to_ask                  | _    | :nobodys  | true => none
  _                  | _                        | _    | :mine     | _    => none
  _                  | _                        | _    | :nobodys  | _    => :not_taken
  _                  | _                        | _    | :anothers | _    => :anothers
}

// ## Against the rules

// The table refuses a change exactly when rules.stet does. That every mutation keeps the rules
// wouldn't show a rule that allows too much, or a row here that allows too little.
pub proof fn agrees_with_rules(
  tx: Tx,
  actor: Actor,
  saved: Prospect,
  asker_id: Text?,
  stage: Stage,
  details: Details,
) {
  spec change_of_asker = if saved.asker_id is none and asker_id == actor.id {
    Action.take_on
  } else if saved.asker_id == actor.id and asker_id is none {
    Action.hand_back
  } else {
    Action.assign
  }

  claim if asker_id != saved.asker_id {
    agree(change_of_asker, tx, actor, saved, Prospect { ..saved, asker_id })
  }

  claim if stage != saved.stage {
    agree(:record, tx, actor, saved, Prospect { ..saved, stage })
  }

  claim if details != saved.details {
    agree(:update, tx, actor, saved, Prospect { ..saved, details })
  }
}

// This leaves out the history and the notes, which the claim on `prospects.remove` covers.
pub proof fn removal_agrees_with_rules(db: State, tx: Tx, actor: Actor, id: Text, saved: Prospect) {
  claim keeps_rules(tx, actor, saved, none)
    == (why_not_remove(db, actor.id, actor.is_chair, id, saved) is none | some(:chair_must_remove))
}

spec fn agree(action: Change, tx: Tx, actor: Actor, was: Prospect, now: Prospect) -> Bool {
  keeps_rules(tx, actor, was, now)
    == (why_not_change(action, actor.id, actor.is_chair, was) is none)
}

spec fn keeps_rules(tx: Tx, actor: Actor, was: Prospect, now: Prospect?) -> Bool {
  rules.may_change_asker(actor, was, now)
    and rules.may_change_details(actor, was, now)
    and rules.may_change_stage(actor, was, now)
    and rules.may_remove(actor, was, now)
    and rules.keeps_answered(tx, was, now)
}
