// Who may do what to a prospect. The page is sent these answers too, so it offers only what the
// server would allow.
import ../share/stage { Stage }
import ./state { Prospect }

pub type Action = take_on | hand_back | assign | record | update | remove

pub type Refusal = answered | not_taken | already_yours | anothers | only_chair | not_your_addition

pub fn refusal(action: Action, user_id: Str, is_chair: Bool, prospect: Prospect) -> Refusal? {
  // The rules in state.stet would all hold if everything were refused, so these say just when the
  // two main things are allowed.
  claim if action is :record {
    (result is none) == (is_chair or prospect.asker_id == user_id)
  }

  claim if action is :take_on {
    (result is none) == (prospect.asker_id is none and prospect.stage is :to_ask | :asked)
  }

  whose: Whose = match prospect.asker_id {
    none => :nobodys
    some(asker_id) => if asker_id == user_id { :mine } else { :anothers }
  }

  refusal_for(action, prospect.stage, is_chair, whose, is_adder: prospect.added_by == user_id)
}

type Whose = nobodys | mine | anothers

// The first row that matches wins.
table refusal_for(
  action: Action,
  stage: Stage,
  is_chair: Bool,
  whose: Whose,
  is_adder: Bool,
) -> Refusal? {
  :record or :update | _                        | true | _         | _     => none
  :record or :update | _                        | _    | :mine     | _     => none
  :record or :update | _                        | _    | :anothers | _     => :anothers
  _                  | :pledged(_) or :declined | _    | _         | _     => :answered
  :take_on           | _                        | _    | :nobodys  | _     => none
  :take_on           | _                        | _    | :mine     | _     => :already_yours
  :assign or :remove | _                        | true | _         | _     => none
  :assign            | _                        | _    | _         | _     => :only_chair
  :remove            | _                        | _    | _         | false => :not_your_addition
  :update or :remove | :to_ask                  | _    | :nobodys  | true  => none
  _                  | _                        | _    | :mine     | _     => none
  _                  | _                        | _    | :nobodys  | _     => :not_taken
  _                  | _                        | _    | :anothers | _     => :anothers
}
