import ./gift_table { Level, roof_levels }
import ./pyramid { Entry }

// $12,000 is pledged, and there are just the names for one more gift of $10,000.
fn under_way() -> List<Entry> {
  [Entry { hoped: 10_000, stage: :pledged(12_000) }]
    + List.filled(3, Entry { hoped: 10_000, stage: :asked })
}

test "the outlook changes at exactly the goal" {
  counted = pyramid.build(roof_levels(), under_way())
  expect Outlook(counted, 12_000) == :goal_reached
  expect Outlook(counted, each(12_001, 22_000)) == :enough_names
  expect Outlook(counted, 22_001) == :names_run_out(22_000, 50_000)
}

test "a plan that has all its names may still fall short" {
  counted = pyramid.build([Level { id: 1, amount: 10_000, gifts: 2 }], under_way())
  expect Outlook(counted, 22_001) == :plan_too_small(22_000)
}
