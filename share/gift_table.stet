// A campaign's plan: how many gifts it needs at each size.
import ./money { Amount }

pub const max_levels = 15

pub type GiftCount = Int where 1 <= it <= 100_000, "Enter a number from 1 to 100,000."
pub type Odds = Int where 1 <= it <= 100, "Enter a whole number from 1 to 100."

// `id` only tells the rows of the chair's form apart. A level is called marked if the chair has
// ticked its "Always fill".
pub data Level {
  key id: Int,
  amount: Amount,
  gifts: GiftCount,
  prospects_per_gift: Odds = 3,
  is_always_filled: Bool = false,
}

// What the level brings in if every place is filled at just its amount.
pub fn Level.total(self) -> Int { @amount * @gifts }

// How many prospects it takes to fill the level from empty.
pub fn Level.names_wanted(self) -> Int { @gifts * @prospects_per_gift }

// The largest gift comes first, and no two levels have the same amount.
pub type GiftTable = List<Level> where 1 <= it.size <= max_levels and is_descending(it)

pub fn is_descending(levels: [Level]) -> Bool {
  claim result == every i in 0..levels.size {
    every j in 0..i { levels[j].amount > levels[i].amount }
  }

  for i in 1..levels.size {
    if levels[i - 1].amount <= levels[i].amount { return false }
  }

  true
}

// Returns the position of the highest level that `amount` reaches.
pub fn level_reached(levels: GiftTable, amount: Int) -> Size? {
  claim if result is some(at) {
    levels[at].amount <= amount
      and every level in levels { level.amount > amount or level.amount <= levels[at].amount }
  } else {
    every level in levels { level.amount > amount }
  }

  levels.find_where(level => level.amount <= amount)
}

// The same level, by its amount.
pub fn amount_reached(levels: GiftTable, amount: Int) -> Amount? {
  level_reached(levels, amount).map(at => levels[at].amount)
}

pub fn planned_total(levels: [Level]) -> Int { levels.sum(level => level.total()) }

// The sizes that people are used to seeing on a gift table.
const round_amounts: List<Amount> = [
  1_000_000_000, 500_000_000, 250_000_000, 100_000_000, 50_000_000, 25_000_000, 10_000_000,
  5_000_000, 2_500_000, 1_000_000, 500_000, 250_000, 100_000, 50_000, 25_000, 10_000, 5_000, 2_500,
  1_000, 500, 250, 100, 50, 25, 10, 5, 2, 1,
]

// Larger gifts take more asking. There's one of these for each level that's suggested.
const usual_odds: List<Odds> = [5, 4, 4, 3, 3, 3]

// A first draft for the chair to change. The lead gift is up to a quarter of the goal, and each
// level raises about as much as the next.
pub fn suggested(goal: Amount) -> GiftTable {
  amounts = round_amounts.filter(amount => amount <= max(1, goal / 4))
  level_count = min(amounts.size, usual_odds.size)
  var levels = List<Level>(), left: Int = goal
  for i in 0..level_count {
    if left <= 0 { break }
    (amount, share) = (amounts[i], left / (level_count - i))
    gifts = if i == level_count - 1 {
      left.ceil_div(amount)
    } else {
      max(1, (share + amount / 2) / amount)
    }

    levels.push(Level { id: i, amount, gifts, prospects_per_gift: usual_odds[i] })
    left -= gifts * amount
  }

  levels
}
