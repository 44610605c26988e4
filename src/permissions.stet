// Who may do what to a prospect. The page is sent these answers too, so it offers only what the
// server would allow.
import server/saved_state { Tx }
import ../share/stage { Stage }
import ./rules { Actor }
import ./state { Details, Prospect }

pub type Action = take_on | hand_back | assign | record | update | remove

pub type Refusal =
  | answered
  | not_taken
  | already_yours
  | anothers
  | only_chair
  | not_your_addition
  | chair_must_remove

// This goes by the prospect's row alone. `access.refusal` adds what their history and notes decide.
pub fn refusal(action: Action, user_id: Str, is_chair: Bool, prospect: Prospect) -> Refusal? {
  // The rules in rules.stet would all hold if everything were refused, so these say just when the
  // two main things are allowed.
  claim if action is :record {
    (result is none) == (is_chair or prospect.asker_id == user_id)
  }

  claim if action is :take_on {
    (result is none) == (prospect.asker_id is none and prospect.stage is :to_ask | :asked)
  }

  whose: Whose = match prospect.asker_id {
    none => :nobodys
    some(asker_id) => if asker_id == user_id { :mine } else { :anothers }
  }

  refusal_for(action, prospect.stage, is_chair, whose, is_adder: prospect.added_by == user_id)
}

type Whose = nobodys | mine | anothers

// The first row that matches wins.
table refusal_for(
  action: Action,
  stage: Stage,
  is_chair: Bool,
  whose: Whose,
  is_adder: Bool,
) -> Refusal? {
  :record or :update | _                        | true | _         | _     => none
  :record or :update | _                        | _    | :mine     | _     => none
  :record or :update | _                        | _    | :anothers | _     => :anothers
  _                  | :pledged(_) or :declined | _    | _         | _     => :answered
  :take_on           | _                        | _    | :nobodys  | _     => none
  :take_on           | _                        | _    | :mine     | _     => :already_yours
  :assign or :remove | _                        | true | _         | _     => none
  :assign            | _                        | _    | _         | _     => :only_chair
  :remove            | _                        | _    | _         | false => :not_your_addition
  :update            | :to_ask                  | _    | :nobodys  | true  => none
  _                  | _                        | _    | :mine     | _     => none
  _                  | _                        | _    | :nobodys  | _     => :not_taken
  _                  | _                        | _    | :anothers | _     => :anothers
}

// The table refuses a change exactly when rules.stet does. That every mutation keeps the rules
// wouldn't show a rule that allows too much, or a row here that allows too little.
pub proof fn agrees_with_rules(
  tx: Tx,
  actor: Actor,
  saved: Prospect,
  asker_id: Text?,
  stage: Stage,
  details: Details,
) {
  spec change_of_asker = if saved.asker_id is none and asker_id == actor.id {
    Action.take_on
  } else if saved.asker_id == actor.id and asker_id is none {
    Action.hand_back
  } else {
    Action.assign
  }

  claim if asker_id != saved.asker_id {
    agree(change_of_asker, tx, actor, saved, Prospect { ..saved, asker_id })
  }

  claim if stage != saved.stage {
    agree(:record, tx, actor, saved, Prospect { ..saved, stage })
  }

  claim if details != saved.details {
    agree(:update, tx, actor, saved, Prospect { ..saved, details })
  }

  claim agree(:remove, tx, actor, saved, none)
}

spec fn agree(action: Action, tx: Tx, actor: Actor, was: Prospect, now: Prospect?) -> Bool {
  keeps_rules = rules.may_change_asker(actor, was, now)
    and rules.may_change_details(actor, was, now)
    and rules.may_change_stage(actor, was, now)
    and rules.may_remove(actor, was, now)
    and rules.keeps_answered(tx, was, now)
  keeps_rules == (refusal(action, actor.id, actor.is_chair, was) is none)
}
