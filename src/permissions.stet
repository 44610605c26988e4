// Who may do what to a prospect. The page is sent these answers too, so it offers only what the
// server would allow.
import ./state { Prospect }

pub type Action = take_on | hand_back | assign | record | update | remove

pub type Refusal = answered | not_taken | already_yours | anothers | only_chair | not_your_addition

pub fn refusal(action: Action, user_id: Str, is_chair: Bool, prospect: Prospect) -> Refusal? {
  // The rules in state.stet would all hold if everything were refused, so these say just when the
  // two main things are allowed.
  claim if action is :record {
    (result is none) == (is_chair or prospect.asker_id == user_id)
  }

  claim if action is :take_on {
    (result is none) == (prospect.asker_id is none and prospect.stage is :to_ask | :asked)
  }

  if prospect.stage.is_answered() and action is not :record | :update { return :answered }
  whose: Whose = match prospect.asker_id {
    none => :nobodys
    some(asker_id) => if asker_id == user_id { :mine } else { :anothers }
  }

  refusal_for(action, is_chair, whose, is_adder: prospect.added_by == user_id)
}

type Whose = nobodys | mine | anothers

// The first row that matches wins.
table refusal_for(action: Action, is_chair: Bool, whose: Whose, is_adder: Bool) -> Refusal? {
  :take_on                                 | _    | :nobodys  | _     => none
  :take_on                                 | _    | :mine     | _     => :already_yours
  :assign or :record or :update or :remove | true | _         | _     => none
  :assign                                  | _    | _         | _     => :only_chair
  :remove                                  | _    | _         | false => :not_your_addition
  :update or :remove                       | _    | :nobodys  | true  => none
  _                                        | _    | :mine     | _     => none
  _                                        | _    | :nobodys  | _     => :not_taken
  _                                        | _    | :anothers | _     => :anothers
}
