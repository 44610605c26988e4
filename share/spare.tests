import ./gift_table { GiftTable, Level, roof_levels }
import ./money { Amount }
import ./pyramid { Entry, Pyramid }

// `prospects` has a number for each level, from the top down.
fn plain(levels: GiftTable, prospects: [Int], pledges: [Amount] = []) -> Pyramid {
  var entries = pledges.map(amount => Entry { hoped: amount, stage: :pledged(amount) })
  for i, count in prospects {
    entries += List.filled(count, Entry { hoped: levels[i].amount, stage: :to_ask })
  }

  pyramid.build(levels, entries)
}

fn names_on_roof(prospects: [Int]) -> List<Int> {
  borrow(plain(roof_levels(), prospects).tiers).map(tier => Int(tier.names))
}

test "the nearest level lends first, and the highest borrows first" {
  expect names_on_roof([6, 11, 5]) == [5, 9, 8]
  expect names_on_roof([9, 5, 5]) == [4, 9, 6]
}

test "a name is never counted higher, or lent by a level that takes it" {
  expect names_on_roof([0, 0, 20]) == [0, 0, 20]
  expect names_on_roof([3, 8, 0]) == [3, 8, 0]
}

// ## A plain model, written from NOTES.md

type Few = Int where 0 <= it <= 3
type Several = Int where 0 <= it <= 14

// The numbers are small, so that ties and exact fits are common.
data Drawn { step: Few, gifts: Few, odds: Few, pledges: Few, prospects: Several }
type Table = List<Drawn> where 1 <= it.size <= 7

fn drawn_pyramid(table: Table) -> Pyramid {
  var levels = List<Level>(), pledges = List<Amount>()
  for i, row in table {
    amount = table[i..].sum(it => it.step + 1)
    levels.push(Level { id: i, amount, gifts: row.gifts + 1, prospects_per_gift: row.odds + 1 })
    pledges += List.filled(row.pledges, Amount.of(amount) else never)
  }

  plain(levels, table.map(row => Int(row.prospects)), pledges)
}

data Row { odds: Int, open: Int, names: Int }

fn model(before: Pyramid) -> List<Row> {
  var rows = before.tiers.map(tier => Row {
    odds: tier.level.prospects_per_gift,
    open: max(0, tier.level.gifts - tier.tally.pledges),
    names: tier.tally.prospects,
  })

  for low in 0..rows.size {
    for high in reverse 0..low {
      while rows[low].names < rows[low].open * rows[low].odds
          and rows[high].names > rows[high].open * rows[high].odds {
        rows[high].names -= 1
        rows[low].names += 1
      }
    }
  }

  rows
}

test "the count is the model's" (table: Table) {
  before = drawn_pyramid(table)
  expect borrow(before.tiers).map(tier => Int(tier.names)) == model(before).map(row => row.names)
}
