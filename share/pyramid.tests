import ./gift_table { roof_levels }

fn hoping(hoped: Amount, stage: Stage = :to_ask) -> Entry { Entry { hoped, stage } }

fn needed(entries: [Entry]) -> List<Int> {
  build(roof_levels(), entries).tiers.map(tier => tier.names_needed())
}

test "a prospect counts until they answer" {
  expect needed([]) == [4, 9, 8]
  expect needed([hoping(49_999, each(Stage.to_ask, Stage.asked))]) == [4, 8, 8]
  expect needed([hoping(49_999, :declined)]) == [4, 9, 8]
}

test "one who gives less than hoped fills a lower level, and reopens the gap above" {
  expect needed([hoping(50_000)]) == [3, 9, 8]
  expect needed([hoping(50_000, :pledged(12_000))]) == [4, 6, 8]
}

test "one who gives more than hoped fills a higher level, but only one place" {
  expect needed([hoping(5_000, :pledged(40_000))]) == [4, 6, 8]
  expect needed([hoping(5_000, :pledged(900_000))]) == [0, 9, 8]
}

test "in the plain count, extra pledges and spare names stay at their own level" {
  lead = hoping(50_000, :pledged(50_000))
  expect needed([lead, lead, hoping(50_000)]) == [0, 9, 8]

  crowded = build(roof_levels(), List.filled(30, hoping(5_000)))
  expect crowded.names_needed() == 13 and crowded.within_reach() == 20_000
}

test "a small pledge counts toward the goal, and fills no place" {
  small = build(roof_levels(), [hoping(5_000, :pledged(4_999)), hoping(100)])
  expect small.below == Tally { prospects: 1, pledges: 1, raised: 4_999 }
  expect small.names_needed() == 21
  expect (small.raised(), small.pledge_count(), small.prospect_count()) == (4_999, 1, 1)
}

test "only a full set of names brings a place within reach" {
  expect build(roof_levels(), List.filled(5, hoping(12_000))).within_reach() == 10_000
  expect build(roof_levels(), List.filled(6, hoping(12_000))).within_reach() == 20_000
}

fn widest(entries: [Entry]) -> Amount? { build(roof_levels(), entries).widest_gap()?.level.amount }

test "the widest gap goes by dollars, and a tie goes to the higher level" {
  (lead, second) = (hoping(50_000, :pledged(50_000)), hoping(10_000, :pledged(10_000)))
  expect widest([]) == 50_000
  expect widest([lead, second]) == 10_000  // Both lower levels lack $20,000.
  expect widest([lead, second, second]) == 5_000
  expect widest([lead, second, second, second] + List.filled(8, hoping(5_000))) is none
}
