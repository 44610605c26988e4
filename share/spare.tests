import ./gift_table { GiftTable, Level, roof_levels }
import ./pyramid { Entry }

// `prospects` has a number for each level, from the top down.
fn plain(levels: GiftTable, prospects: [Int], pledges: [Amount] = []) -> Pyramid {
  var entries = pledges.map(amount => Entry { hoped: amount, stage: :pledged(amount) })
  for i, count in prospects {
    entries += List.filled(count, Entry { hoped: levels[i].amount, stage: :to_ask })
  }

  pyramid.build(levels, entries)
}

fn names_on_roof(prospects: [Int]) -> List<Int> {
  borrow(plain(roof_levels(), prospects).tiers).map(tier => Int(tier.names))
}

test "the nearest level lends first, and the highest borrows first" {
  expect names_on_roof([6, 11, 5]) == [5, 9, 8]
  expect names_on_roof([9, 5, 5]) == [4, 9, 6]
}

test "a name is never counted higher, or lent by a level that takes it" {
  expect names_on_roof([0, 0, 20]) == [0, 0, 20]
  expect names_on_roof([3, 8, 0]) == [3, 8, 0]
}

fn needs(counted: Pyramid) -> List<Int> { counted.tiers.map(tier => tier.names_needed()) }

fn not_needed(counted: Pyramid) -> List<Int> { counted.tiers.map(tier => Int(tier.not_needed)) }

fn marking(levels: GiftTable, amount: Amount) -> GiftTable {
  levels.map(level => Level { ..level, is_always_filled: level.amount == amount })
}

test "a lead gift's spare prospects close the gap" {
  wing = plain(gift_table.suggested(500_000), [4, 4, 8, 12, 12, 16], [300_000])
  expect wing.names_needed() == 121 and wing.within_reach() == 472_500
  counted = recount(wing, 500_000)
  expect counted.names_needed() == 0 and counted.within_reach() == 522_500
  expect not_needed(counted) == [0, 0, 1, 4, 11, 23]
}

test "a marked level keeps its places, and the others only find the rest" {
  for (mark, wanted, widest) in [
    (1, [0, 1, 0, 0, 0, 0], 50_000),
    (2_500, [0, 0, 0, 0, 0, 68], 2_500),
    (25_000, [0, 1, 4, 0, 0, 0], 50_000),
  ] {
    levels = marking(gift_table.suggested(500_000), mark)
    counted = recount(plain(levels, [3, 4, 8, 12, 12, 16], [300_000]), 500_000)
    expect needs(counted) == wanted and counted.widest_gap()?.level.amount == widest
  }
}

test "the rest is left to lower levels unless they take more names, so a tie goes to them" {
  counted = recount(plain(roof_levels(), [], [88_000]), 100_000)
  expect needs(counted) == [0, 3, 2] and not_needed(counted) == [0, 2, 3]
  expect needs(recount(plain(roof_levels(), [], [82_000]), 100_000)) == [0, 6, 0]
  expect needs(recount(plain(roof_levels(), [0, 0, 1], [82_000]), 100_000)) == [0, 3, 3]
}

test "a goal that's reached needs only the marked places, and one beyond the plan needs them all" {
  expect needs(recount(plain(roof_levels(), [], [100_000]), 100_000)) == [0, 0, 0]
  expect needs(recount(plain(marking(roof_levels(), 5_000), [], [100_000]), 100_000)) == [0, 0, 8]
  expect needs(recount(plain(roof_levels(), []), 120_000)) == [4, 9, 8]
}

test "spare names don't help a higher level" {
  expect needs(recount(plain(roof_levels(), [0, 0, 20]), 100_000)) == [4, 9, 0]
  counted = recount(plain(roof_levels(), [3, 9, 8], [10_000]), 100_000)
  expect needs(counted) == [1, 0, 0] and counted.widest_gap()?.level.amount == 50_000
  expect counted.within_reach() - counted.raised() == 40_000
}

// ## A plain model, written from README.md, that moves one name and keeps one place at a time

// `kept` is how many uncovered places the level keeps.
pub data ModelLevel { level: Level, open: Int, names: Int, kept: Int = 0 }

fn ModelLevel.takes(self) -> Int { @open * @level.prospects_per_gift }

fn ModelLevel.covered(self) -> Int { min(@open, @names / @level.prospects_per_gift) }

fn ModelLevel.can_keep_more(self) -> Bool { @covered() + @kept < @open }

pub fn ModelLevel.needs(self) -> Int {
  max(0, (@covered() + @kept) * @level.prospects_per_gift - @names)
}

pub fn model_count(take rows: List<ModelLevel>, goal: Int, pledged: Int) -> List<ModelLevel> {
  for low in 0..rows.size {
    for high in reverse 0..low {
      while rows[low].names < rows[low].takes() and rows[high].names > rows[high].takes() {
        rows[high].names -= 1
        rows[low].names += 1
      }
    }
  }

  var to_find = goal - pledged
  for edit row in rows {
    if row.level.is_always_filled { row.kept = row.open - row.covered() }
    to_find -= (row.covered() + row.kept) * row.level.amount
  }

  _ = model_keep(edit rows, 0, to_find)
  rows
}

// Returns the money that's still to find after the last level.
fn model_keep(edit rows: List<ModelLevel>, from: Int, to_find: Int) -> Int {
  var left = to_find
  for i in from..rows.size {
    if rows[i].level.is_always_filled { continue }
    while rows[i].can_keep_more() and rows[i].level.amount <= left {
      rows[i].kept += 1
      left -= rows[i].level.amount
    }

    if left > 0 and rows[i].can_keep_more() {
      var trial = copy rows
      is_made_up = model_keep(edit trial, i + 1, left) <= 0
      new_names = trial.sum(it => it.needs()) - rows.sum(it => it.needs())
      place_needs = ModelLevel { ..rows[i], kept: rows[i].kept + 1 }.needs() - rows[i].needs()
      if not is_made_up or new_names > place_needs {
        rows[i].kept += 1
        left -= rows[i].level.amount
      }
    }
  }

  left
}

type Few = Int where 0 <= it <= 3
type Several = Int where 0 <= it <= 14

// The numbers are small, so that ties and exact fits are common.
data Drawn { step: Few, gifts: Few, odds: Few, mark: Few, pledges: Few, prospects: Several }
type Table = List<Drawn> where 1 <= it.size <= 7

fn drawn_pyramid(table: Table, added: [Int] = []) -> Pyramid {
  var levels = List<Level>(), pledges: List<Amount> = [1]
  for i, row in table {
    amount: Amount = 1 + table[i..].sum(it => it.step + 1)
    levels.push(Level {
      id: i,
      amount,
      gifts: 2 * row.gifts + 1,
      prospects_per_gift: row.odds + 1,
      is_always_filled: row.mark == 3,
    })

    pledges += List.filled(row.pledges, amount)
  }

  plain(
    levels,
    List.filled_by(table.size, i => table[i].prospects + (added.get(i) else 0)),
    pledges,
  )
}

// From a goal that's already reached to one that's beyond the plan.
fn every_goal(counted: Pyramid) -> List<Amount> {
  List.filled_by(gift_table.planned_total(counted.levels()) + 2, i => counted.raised() + i)
}

test "the count is the model's, whatever the goal" (table: Table) {
  before = drawn_pyramid(table)
  rows = before.tiers.map(tier => ModelLevel {
    level: tier.level,
    open: max(0, tier.level.gifts - tier.tally.pledges),
    names: tier.tally.prospects,
  })

  for goal in every_goal(before) {
    counted = recount(before, goal)
    for i, row in model_count(rows, goal, before.raised()) {
      tier = counted.tiers[i]
      expect tier.names == row.names and tier.names_needed() == row.needs()
      expect tier.not_needed == row.open - row.covered() - row.kept
    }
  }
}

test "adding the names that are asked for is enough, and then none are asked for" (table: Table) {
  before = drawn_pyramid(table)
  for goal in every_goal(before) {
    later = recount(drawn_pyramid(table, added: needs(recount(before, goal))), goal)
    expect later.within_reach() >= goal
      or later.tiers.all(tier => tier.covered_places() == tier.open_places())
    expect later.names_needed() == 0
  }
}
