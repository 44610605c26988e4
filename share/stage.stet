// How far the asking of one prospect has got.
import ./money { Amount }

pub type Stage = to_ask | asked | pledged(amount: Amount) | declined

pub fn Stage.is_answered(self) -> Bool { self is :pledged(_) | :declined }

pub fn Stage.pledge(self) -> Amount? {
  if self is :pledged(amount) { amount } else { none }
}
