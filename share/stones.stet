// Lays one level of the pyramid out as a row of stones.
import ./pyramid { Tier }

// An `extra` place is a pledge beyond those that were planned. A `short` one has some of its names.
pub type Kind = pledged | extra | covered | short | bare | not_needed

// `names` is how many prospects stand behind each of its places.
pub data Stone { kind: Kind, places: Int, names: Int = 0 }

// With more places than this, they'd be too small to see.
const max_separate_places = 120

// Gives a stone for each place, or on a very wide level, one for each run of like places.
pub fn lay_out(tier: Tier) -> List<Stone> {
  runs = runs_of(tier).filter(run => run.places > 0)
  if runs.sum(run => run.places) > max_separate_places { return runs }
  runs.flat_map(run => List.filled(run.places, Stone { ..run, places: 1 }))
}

fn runs_of(tier: Tier) -> List<Stone> {
  odds = tier.level.prospects_per_gift
  filled = tier.level.gifts - tier.open_places()
  left_over = tier.names % odds
  short = if left_over > 0 and tier.uncovered_places() > 0 { 1 } else { 0 }
  [
    Stone { kind: :pledged, places: filled },
    Stone { kind: :extra, places: tier.tally.pledges - filled },
    Stone { kind: :covered, places: tier.covered_places(), names: odds },
    Stone { kind: :short, places: short, names: left_over },
    Stone { kind: :bare, places: tier.uncovered_places() - short },
    Stone { kind: :not_needed, places: tier.not_needed },
  ]
}
