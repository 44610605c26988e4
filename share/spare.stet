// Counts a pyramid again, for a campaign that uses its spare names and money.
import ./money { Amount }
import ./pyramid { Pyramid, Tier }

pub fn recount(plain: Pyramid, goal: Amount) -> Pyramid {
  borrowed = Pyramid { ..plain, tiers: borrow(plain.tiers) }
  marked = borrowed.tiers.filter(tier => tier.level.is_always_filled)
  to_find = goal - borrowed.within_reach() - marked.sum(uncovered_money)
  Pyramid { ..borrowed, tiers: keep_for(to_find, borrowed.tiers) }
}

// ## Spare names

// This is negative at a level that lacks names.
fn surplus(tier: Tier) -> Int {
  tier.tally.prospects - tier.open_places() * tier.level.prospects_per_gift
}

// The names that these levels can offer to lower ones, once they've lent to each other.
fn spare_in(tiers: [Tier]) -> Int {
  lowest = tiers.last() else return 0
  max(0, spare_in(tiers[..tiers.size - 1]) + surplus(lowest))
}

// The names that these levels lack from higher ones, once they've lent to each other.
fn lacking_in(tiers: [Tier]) -> Int {
  highest = tiers.first() else return 0
  max(0, lacking_in(tiers[1..]) - surplus(highest))
}

// A higher level borrows before a lower one, and a nearer level lends before a farther one.
fn names_at(tiers: [Tier], at: Size) -> Int {
  (own, extra) = (tiers[at].tally.prospects, surplus(tiers[at]))
  if extra < 0 {
    own + min(-extra, spare_in(tiers[..at]))
  } else {
    own - min(extra, lacking_in(tiers[at + 1..]))
  }
}

fn borrow(tiers: [Tier]) -> List<Tier> {
  List.filled_by(tiers.size, at => Tier { ..tiers[at], names: names_at(tiers, at), not_needed: 0 })
}

// ## Spare money

fn uncovered_money(tier: Tier) -> Int { tier.uncovered_places() * tier.level.amount }

fn keeping(tier: Tier, uncovered: Int) -> Tier {
  Tier { ..tier, not_needed: tier.not_needed + tier.uncovered_places() - uncovered }
}

// The levels that aren't marked keep only the uncovered places that `money` needs.
fn keep_for(money: Int, tiers: [Tier]) -> List<Tier> {
  top = tiers.first() else return []
  if top.level.is_always_filled { return [top] + keep_for(money, tiers[1..]) }

  fitting = min(top.uncovered_places(), max(0, money) / top.level.amount)
  rest = money - fitting * top.level.amount
  (kept, below) = (keeping(top, fitting), keep_for(rest, tiers[1..]))
  if rest <= 0 or fitting == top.uncovered_places() { return [kept] + below }

  with_another = keeping(top, fitting + 1)
  unmarked = below.filter(tier => not tier.level.is_always_filled)
  is_left_to_below = unmarked.sum(uncovered_money) >= rest
    and unmarked.sum(tier => tier.names_needed())
      <= with_another.names_needed() - kept.names_needed()
  if is_left_to_below { [kept] + below } else { [with_another] + keep_for(0, tiers[1..]) }
}
