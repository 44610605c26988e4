// Counts a pyramid again, for a campaign that uses its spare names and money. README.md gives the
// steps. A marked level is one whose "Always fill" is ticked, which is `is_always_filled`.
import ./money { Amount }
import ./pyramid { Pyramid, Tier }

part proofs/spare

pub fn recount(plain: Pyramid, goal: Amount) -> Pyramid {
  // Only the counting changes.
  claim result.below == plain.below and has_same_tallies(result.tiers, plain.tiers)
  claim result.raised_unbounded() == plain.raised_unbounded()

  claim every i, tier in result.tiers { tier.names == names_at(plain.tiers, i) }
  claim is_fairly_lent(result.tiers)
  claim every tier in result.tiers {
    if tier.level.is_always_filled { tier.not_needed == 0 }
  }

  // No place is dropped unless those that are kept come to the goal.
  claim result.raised_unbounded() + result.tiers.sum(kept_money) >= goal
    or every tier in result.tiers { tier.not_needed == 0 }

  // An unmarked level only asks for names if the goal would be missed with one place fewer there.
  claim if is_in_order(plain.tiers) {
    every tier in result.tiers {
      if tier.names_needed() > 0 and not tier.level.is_always_filled {
        result.raised_unbounded() + result.tiers.sum(kept_money) - tier.level.amount < goal
      }
    }
  }

  // Making the choice never raises a level's need.
  claim if pyramid.is_plain(plain.tiers) {
    every i, tier in result.tiers { tier.names_needed() <= plain.tiers[i].names_needed() }
  }

  borrowed = Pyramid { ..plain, tiers: borrow(plain.tiers) }
  marked = borrowed.tiers.filter(tier => tier.level.is_always_filled)
  to_find = goal - borrowed.within_reach() - marked.sum(uncovered_money)
  tiers = keep_for(to_find, borrowed.tiers)
  proof pledges_stay(plain.tiers, borrowed.tiers)
  proof pledges_stay(plain.tiers, tiers)
  proof kept_money_adds_up(borrowed.tiers, tiers)
  proof names_at_is_fair(plain.tiers, tiers)
  Pyramid { ..borrowed, tiers }
}

// The board is never told to stop too soon. Nothing calls this.
pub fn asked_names_are_enough(plain: Pyramid, later: Pyramid, goal: Amount) -> ProofOnly<Bool> {
  claim result

  (asked, counted) = (recount(plain, goal), recount(later, goal))
  reach = counted.within_reach()
  prove reach == counted.raised_unbounded() + counted.tiers.sum(covered_money)
  prove if has_added(later, asked) {
    counted.raised_unbounded() + counted.tiers.sum(covered_money)
        == asked.raised_unbounded() + asked.tiers.sum(kept_money)
      and every i, tier in asked.tiers { counted.tiers[i].covered_places() == tier.kept_places() }
  } by {
    kept_places_get_covered(plain.tiers, asked.tiers, later.tiers, counted.tiers)
  }

  proof_only(
    not has_added(later, asked)
      or reach >= goal
      or every tier in counted.tiers { tier.covered_places() == tier.open_places() }
  )
}

// Whether `later` is the same campaign, with just the names that `asked` needs added to each level.
spec fn has_added(later: Pyramid, asked: Pyramid) -> Bool {
  later.below == asked.below and has_names_for(later.tiers, asked.tiers)
}

spec fn has_names_for(later: [Tier], asked: [Tier]) -> Bool {
  later.size == asked.size and every i, tier in asked {
    later[i].level == tier.level
      and later[i].tally.pledges == tier.tally.pledges
      and later[i].tally.raised == tier.tally.raised
      and later[i].tally.prospects == tier.tally.prospects + tier.names_needed()
  }
}

spec fn kept_money(tier: Tier) -> Int { tier.kept_places() * tier.level.amount }

spec fn has_same_tallies(tiers: [Tier], others: [Tier]) -> Bool {
  tiers.size == others.size and every i, tier in tiers {
    tier.level == others[i].level and tier.tally == others[i].tally
  }
}

spec fn is_in_order(tiers: [Tier]) -> Bool {
  every i in 0..tiers.size {
    every j in 0..i { tiers[j].level.amount > tiers[i].level.amount }
  }
}

// ## Spare names

// How many prospects of the top `count` levels are counted under those levels.
spec fn passed_down(tiers: [Tier], count: Int) -> Int {
  tiers[..count].sum(tier => tier.tally.prospects - tier.names)
}

spec fn is_fairly_lent(tiers: [Tier]) -> Bool {
  // Nobody is lost or counted twice, and nobody counts above their own level.
  passed_down(tiers, tiers.size) == 0
    and (every count in 0..=tiers.size { passed_down(tiers, count) >= 0 })
    and every i, tier in tiers {
      takes = tier.open_places() * tier.level.prospects_per_gift

      // A level lends only what it can spare, and borrows only what it lacks.
      min(takes, tier.tally.prospects) <= tier.names <= max(takes, tier.tally.prospects)
        // No name goes past a level that still lacks one, or that could have lent one itself.
        and (tier.names >= takes or passed_down(tiers, i + 1) == 0)
        and (tier.names <= takes or passed_down(tiers, i) == 0)
        // Nor is one left spare above a level that lacks one.
        and every j in i + 1..tiers.size {
          tier.names <= takes
            or tiers[j].names >= tiers[j].open_places() * tiers[j].level.prospects_per_gift
        }
    }
}

// This is negative at a level that lacks names.
fn surplus(tier: Tier) -> Int {
  tier.tally.prospects - tier.open_places() * tier.level.prospects_per_gift
}

// The names that these levels can offer to lower ones, once they've lent to each other.
spec fn spare_in(tiers: [Tier]) -> Int {
  lowest = tiers.last() else return 0
  max(0, spare_in(tiers[..tiers.size - 1]) + surplus(lowest))
}

// The names that these levels lack from higher ones, once they've lent to each other.
spec fn lacking_in(tiers: [Tier]) -> Int {
  highest = tiers.first() else return 0
  max(0, lacking_in(tiers[1..]) - surplus(highest))
}

spec fn borrowed_at(tiers: [Tier], at: Size) -> Int {
  tier = tiers.get(at) else return 0
  max(0, min(-surplus(tier), spare_in(tiers[..at])))
}

spec fn names_at(tiers: [Tier], at: Size) -> Int {
  tier = tiers.get(at) else return 0
  lent = max(0, min(surplus(tier), lacking_in(tiers[at + 1..])))
  tier.tally.prospects + borrowed_at(tiers, at) - lent
}

fn borrow(plain: [Tier]) -> List<Tier> {
  claim has_same_tallies(result, plain)
  claim every i, tier in result { tier.names == names_at(plain, i) and tier.not_needed == 0 }

  // Going down, so that a higher level borrows before a lower one.
  var tiers = List<Tier>(), spare = 0
  for at, tier in plain {
    invariant spare == spare_in(plain[..at]) and has_same_tallies(tiers, plain[..at])
    invariant every i, it in tiers {
      it.names == it.tally.prospects + borrowed_at(plain, i) and it.not_needed == 0
    }

    names = tier.tally.prospects + (-surplus(tier)).clamp(0, spare)
    tiers.push(Tier { level: tier.level, tally: tier.tally, names })
    spare = max(0, spare + surplus(tier))
  }

  // Going up, so that a nearer level lends before a farther one.
  var lacking = 0
  for at, tier in reverse plain {
    invariant lacking == lacking_in(plain[at..]) and has_same_tallies(tiers, plain)
    invariant every i, it in tiers {
      it.not_needed == 0
        and it.names
          == if i < at { it.tally.prospects + borrowed_at(plain, i) } else { names_at(plain, i) }
    }

    tiers[at].names -= surplus(tier).clamp(0, lacking)
    lacking = max(0, lacking - surplus(tier))
  }

  tiers
}

// ## Spare money

fn uncovered_money(tier: Tier) -> Int { tier.uncovered_places() * tier.level.amount }

fn unmarked_money(tier: Tier) -> Int {
  if tier.level.is_always_filled { 0 } else { uncovered_money(tier) }
}

fn keeping(tier: Tier, uncovered: Int) -> Tier {
  Tier { ..tier, not_needed: tier.not_needed + tier.uncovered_places() - uncovered }
}

// The levels that aren't marked keep only the uncovered places that `money` needs.
// allow(deep-input): each call has one level fewer, and a gift table has at most 15.
fn keep_for(money: Int, tiers: [Tier]) -> List<Tier> {
  proved require every tier in tiers { tier.not_needed == 0 }
  claim terminates
  claim has_same_tallies(result, tiers) and every i, tier in result { tier.names == tiers[i].names }
  claim every tier in result {
    if tier.level.is_always_filled { tier.not_needed == 0 }
  }

  claim result.sum(unmarked_money) >= money or every tier in result { tier.not_needed == 0 }
  claim if money <= 0 { result.sum(unmarked_money) == 0 }
  claim if is_in_order(tiers) {
    every tier in result {
      if unmarked_money(tier) > 0 { result.sum(unmarked_money) - tier.level.amount < money }
    }
  }

  top = tiers.first() else return []
  if top.level.is_always_filled { return [top] + keep_for(money, tiers[1..]) }

  fitting = min(top.uncovered_places(), max(0, money) / top.level.amount)
  rest = money - fitting * top.level.amount
  (kept, below) = (keeping(top, fitting), keep_for(rest, tiers[1..]))
  if rest <= 0 or fitting == top.uncovered_places() { return [kept] + below }

  // `rest` is less than one gift here, so it takes either one more place at this level, or smaller
  // gifts. Names are what the board is short of, so the levels below get it if they can raise it
  // with no more new names than that place needs. Marked levels need their names either way, so
  // they're left out.
  with_another = keeping(top, fitting + 1)
  names_here = with_another.names_needed() - kept.names_needed()
  unmarked = below.filter(tier => not tier.level.is_always_filled)
  is_left_to_below =
    below.sum(unmarked_money) >= rest and unmarked.sum(tier => tier.names_needed()) <= names_here
  if is_left_to_below { return [kept] + below }

  // That place brings in all of `rest`, which `below` kept places for. So the lower levels are
  // counted again with nothing to find, and the unmarked ones drop their uncovered places.
  [with_another] + keep_for(0, tiers[1..])
}
