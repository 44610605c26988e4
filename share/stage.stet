// How far the asking of one prospect has got.
import ./money { Amount }

pub type Stage = to_ask | asked | pledged(amount: Amount) | declined

pub fn Stage.is_answered(self) -> Bool {
  // The rules and the code both call this, so only this claim would notice a mistake in it.
  claim result == (self is not :to_ask | :asked)

  self is :pledged(_) | :declined
}

pub fn Stage.pledge(self) -> Amount? {
  if self is :pledged(amount) { amount } else { none }
}

pub fn Stage.raised(self) -> Int {
  if self is :pledged(amount) { amount } else { 0 }
}

// A stage without its amount.
pub table Status | label: Str {
  to_ask         | "To ask"
  asked          | "Asked"
  pledged        | "Pledged"
  declined       | "Declined"
}

pub table Stage.status(self) -> Status {
  :to_ask     => :to_ask
  :asked      => :asked
  :pledged(_) => :pledged
  :declined   => :declined
}

// This is none for a pledge that has no amount.
pub fn Status.stage(self, amount: Amount?) -> Stage? {
  match self {
    :to_ask => :to_ask
    :asked => :asked
    :pledged => :pledged(try amount)
    :declined => :declined
  }
}
