import ./gift_table { Level }
import ./pyramid { Tally }

test "the stones show each pledge once, and lack just the names that are needed" (
  gifts: u8,
  pledges: u8,
  prospects: u8,
  dropped: u8,
) {
  level = Level { id: 1, amount: 100, gifts: Int(gifts) + 1, prospects_per_gift: each(1, 4) }
  whole = Tier { level, tally: Tally { pledges, prospects: each(0, 7) }, names: prospects }
  tier = Tier { ..whole, not_needed: Int(dropped) % (whole.uncovered_places() + 1) }
  stones = lay_out(tier)
  filled = stones.filter(it => it.kind is :pledged | :extra)
  open = stones.filter(it => it.kind is not :pledged | :extra | :not_needed)
  expect filled.sum(it => it.places) == pledges
  expect open.sum(it => it.places * (level.prospects_per_gift - it.names)) == tier.names_needed()
  expect stones.sum(it => it.places) == max(level.gifts, Int(pledges))
  expect stones.size <= 120
}
