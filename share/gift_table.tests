// This plans for $100,000, and takes 4 + 9 + 8 names.
pub fn roof_levels() -> GiftTable {
  [
    Level { id: 1, amount: 50_000, gifts: 1, prospects_per_gift: 4 },
    Level { id: 2, amount: 10_000, gifts: 3, prospects_per_gift: 3 },
    Level { id: 3, amount: 5_000, gifts: 4, prospects_per_gift: 2 },
  ]
}

test "an amount reaches a level at exactly its size, and not a dollar sooner" {
  reached = [900_000, 50_000, 49_999, 10_000, 9_999, 5_000, 4_999].map(
    amount => level_reached(roof_levels(), amount)
  )
  expect reached == [some(0), some(0), some(1), some(1), some(2), some(2), none]
}

test "levels that are missing, tied or out of order aren't a gift table" {
  top = roof_levels()[0]
  expect GiftTable.of([]) is none
  expect GiftTable.of([top, top]) is none
  expect GiftTable.of(roof_levels().reversed()) is none
}

test "the table that's suggested for half a million" {
  expect suggested(500_000).map(level => "{level.gifts} x {level.amount}")
    == ["1 x 100000", "2 x 50000", "3 x 25000", "8 x 10000", "15 x 5000", "28 x 2500"]
}

fn just_reaches(goal: Amount) -> Bool {
  levels = suggested(goal)
  0 <= planned_total(levels) - goal < levels[levels.size - 1].amount
}

test "a suggested table reaches its goal, with less than one gift to spare" (goal: Amount) {
  expect just_reaches(goal)
}

test "so does the table for each small goal, and for the largest" {
  for goal in 1..=3_000 { expect just_reaches(goal) }
  expect just_reaches(10_000_000_000)
}
