// Counts a pyramid again, for a campaign that uses its spare names and money.
import ./pyramid { Tier }

// ## Spare names

// This is negative at a level that lacks names.
fn surplus(tier: Tier) -> Int {
  tier.tally.prospects - tier.open_places() * tier.level.prospects_per_gift
}

// The names that these levels can offer to lower ones, once they've lent to each other.
fn spare_in(tiers: [Tier]) -> Int {
  lowest = tiers.last() else return 0
  max(0, spare_in(tiers[..tiers.size - 1]) + surplus(lowest))
}

// The names that these levels lack from higher ones, once they've lent to each other.
fn lacking_in(tiers: [Tier]) -> Int {
  highest = tiers.first() else return 0
  max(0, lacking_in(tiers[1..]) - surplus(highest))
}

// A higher level borrows before a lower one, and a nearer level lends before a farther one.
fn names_at(tiers: [Tier], at: Size) -> Int {
  (own, extra) = (tiers[at].tally.prospects, surplus(tiers[at]))
  if extra < 0 {
    own + min(-extra, spare_in(tiers[..at]))
  } else {
    own - min(extra, lacking_in(tiers[at + 1..]))
  }
}

fn borrow(tiers: [Tier]) -> List<Tier> {
  List.filled_by(tiers.size, at => Tier { ..tiers[at], names: names_at(tiers, at) })
}
