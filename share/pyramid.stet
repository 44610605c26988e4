// Sets a campaign's prospects and pledges against its gift table.
//
// A level has `names`, it takes `names_wanted` to fill it, and `names_needed` are those that it
// lacks.
import ./gift_table { GiftTable, Level }
import ./money { Amount }
import ./stage { Stage }

// What the counting needs to know about a prospect.
pub data Entry { hoped: Amount, stage: Stage }

// How many prospects haven't answered, how many pledges there are, and the dollars that those
// raise.
pub data Tally { prospects: Size = 0, pledges: Size = 0, raised: Int = 0 }

// `names` is how many prospects count here, which is the tally's unless some are borrowed or lent.
// `not_needed` is how many open places the goal can do without. None of them has its names.
pub data Tier { level: Level, tally: Tally, names: Size, not_needed: Size = 0 }
  where not_needed == 0
    or tally.pledges + names / level.prospects_per_gift + not_needed <= level.gifts

// `below` has the amounts that reach no level.
pub data Pyramid { tiers: List<Tier>, below: Tally }

pub fn build(levels: GiftTable, entries: [Entry]) -> Pyramid {
  claim is_count_of(result, levels, entries) and is_plain(result.tiers)

  // Whatever the levels are, the campaign's figures lose no dollar, pledge or prospect, and count
  // none twice.
  claim result.raised() == entries.sum(it => if it.stage is :pledged(amount) { amount } else { 0 })
  claim result.raised_unbounded()
    == entries.sum(it => if it.stage is :pledged(amount) { amount } else { 0 })
  claim result.pledge_count() == entries.count(it => it.stage is :pledged(_))
  claim result.prospect_count() == entries.count(it => it.stage is :to_ask | :asked)

  tallies = count_by_band(levels, entries)
  Pyramid {
    tiers: List.filled_by(levels.size, i => Tier {
      level: levels[i],
      tally: tallies[i],
      names: tallies[i].prospects,
    }),
    below: tallies[levels.size],
  }
}

// A band is the amounts from one level up to the next. The last band is under every level.
fn count_by_band(levels: GiftTable, entries: [Entry]) -> List<Tally> {
  claim result.size == levels.size + 1
  claim every band in 0..result.size { is_tally_of(result[band], levels, band, entries) }
  claim result.sum(it => it.pledges) == entries.count(it => it.stage is :pledged(_))
  claim result.sum(it => it.raised)
    == entries.sum(it => if it.stage is :pledged(amount) { amount } else { 0 })
  claim result.sum(it => it.prospects) == entries.count(it => it.stage is :to_ask | :asked)

  var tallies = List.filled(levels.size + 1, Tally {})
  for entry in entries {
    match entry.stage {
      :to_ask | :asked => tallies[band_of(levels, entry.hoped)].prospects += 1
      :pledged(amount) => {
        edit tally = tallies[band_of(levels, amount)]
        tally.pledges += 1
        tally.raised += amount
      }
      :declined => {}
    }
  }

  tallies
}

fn band_of(levels: GiftTable, amount: Amount) -> Size {
  claim result <= levels.size
  claim every band in 0..=levels.size { is_in_band(levels, band, amount) == (band == result) }

  gift_table.level_reached(levels, amount) else levels.size
}

spec fn is_in_band(levels: [Level], band: Int, amount: Int) -> Bool {
  (levels.get(band) is not some(own) or amount >= own.amount)
    and (levels.get(band - 1) is not some(above) or amount < above.amount)
}

// Each level has just the pledges, dollars and unanswered prospects that are in its band.
pub spec fn is_count_of(counted: Pyramid, levels: [Level], entries: [Entry]) -> Bool {
  counted.tiers.size == levels.size
    and is_tally_of(counted.below, levels, levels.size, entries)
    and every i in 0..levels.size {
      counted.tiers[i].level == levels[i]
        and is_tally_of(counted.tiers[i].tally, levels, i, entries)
    }
}

// Each prospect counts at their own level, and every open place is kept.
pub spec fn is_plain(tiers: [Tier]) -> Bool {
  every tier in tiers { tier.names == tier.tally.prospects and tier.not_needed == 0 }
}

spec fn is_tally_of(tally: Tally, levels: [Level], band: Int, entries: [Entry]) -> Bool {
  tally.pledges
      == entries.count(it => it.stage is :pledged(amount) and is_in_band(levels, band, amount))
    and tally.raised
      == entries.sum(it => if it.stage is :pledged(amount) and is_in_band(levels, band, amount) {
        amount
      } else {
        0
      })
    and tally.prospects
      == entries.count(it => it.stage is :to_ask | :asked and is_in_band(levels, band, it.hoped))
}

// ## One level

pub fn Tier.open_places(self) -> Int {
  claim result == if @tally.pledges >= @level.gifts { 0 } else { @level.gifts - @tally.pledges }

  max(0, @level.gifts - @tally.pledges)
}

// The open places that the campaign still means to fill.
pub fn Tier.kept_places(self) -> Int {
  claim result >= 0 and result + @not_needed == @open_places()

  @open_places() - @not_needed
}

pub fn Tier.borrowed(self) -> Int { max(0, @names - @tally.prospects) }
pub fn Tier.lent(self) -> Int { max(0, @tally.prospects - @names) }

// How many prospects it takes to fill the kept places.
pub fn Tier.names_wanted(self) -> Int {
  claim result >= 0 and would_fill(self, result)
  claim result == 0 or not would_fill(self, result - 1)

  @kept_places() * @level.prospects_per_gift
}

// Whether, at the usual odds, this many prospects would complete the places that the level keeps.
spec fn would_fill(tier: Tier, prospects: Int) -> Bool {
  tier.tally.pledges + prospects / tier.level.prospects_per_gift
    >= tier.level.gifts - tier.not_needed
}

pub fn Tier.names_needed(self) -> Int {
  // The board is never told to stop looking too soon, or sent after a name that it doesn't need.
  claim result >= 0 and would_fill(self, @names + result)
  claim result == 0 or not would_fill(self, @names + result - 1)

  max(0, @names_wanted() - @names)
}

// The kept places that the prospects should fill, at the usual odds.
pub fn Tier.covered_places(self) -> Int {
  claim (result == @kept_places()) == (@names_needed() == 0)

  // Each place that's counted on is kept, and has a full set of names to itself.
  claim 0 <= result <= @kept_places() and result * @level.prospects_per_gift <= @names

  // One more wouldn't.
  claim result == @kept_places() or (result + 1) * @level.prospects_per_gift > @names

  min(@kept_places(), @names / @level.prospects_per_gift)
}

// The kept places that will still be open when the level runs out of people to ask.
pub fn Tier.uncovered_places(self) -> Int {
  // They're the places that the missing names are for.
  claim result == @names_needed().ceil_div(@level.prospects_per_gift)

  @kept_places() - @covered_places()
}

// The dollars that are needed from this level, and that neither a pledge nor the names should
// bring.
spec fn Tier.gap(self) -> Int {
  max(0, @level.gifts - @not_needed - @tally.pledges - @names / @level.prospects_per_gift)
    * @level.amount
}

// ## The whole campaign

// The dollars that have been pledged.
pub fn Pyramid.raised(self) -> Int {
  claim result == @raised_unbounded()

  @below.raised + @tiers.sum(tier => tier.tally.raised)
}

// The same as `raised`, for proofs, where a sum can't overflow.
pub spec fn Pyramid.raised_unbounded(self) -> Int {
  @below.raised + @tiers.sum(tier => tier.tally.raised)
}

pub fn Pyramid.pledge_count(self) -> Int { @below.pledges + @tiers.sum(tier => tier.tally.pledges) }

pub fn Pyramid.prospect_count(self) -> Int {
  @below.prospects + @tiers.sum(tier => tier.tally.prospects)
}

// Any spare names that count lower are already in those levels' `names`, by `spare.recount`. So a
// surplus that's still left at one level takes nothing off another's need.
pub fn Pyramid.names_needed(self) -> Int {
  claim every tier in @tiers { result >= tier.names_needed() }
  claim result == @tiers.sum(tier => max(0, tier.names_wanted() - tier.names))

  @tiers.sum(tier => tier.names_needed())
}

// What will have been raised when the names run out, if each covered place brings its level's
// amount.
pub fn Pyramid.within_reach(self) -> Int {
  claim result
    == @raised() + @tiers.sum(tier => tier.kept_places() * tier.level.amount - tier.gap())

  // It never counts on more than the kept places would bring, or on money with nobody to ask for
  // it.
  claim 0 <= result - @raised() <= @tiers.sum(tier => tier.kept_places() * tier.level.amount)
  claim if @tiers.all(tier => tier.names == 0) { result == @raised() }

  @raised() + @tiers.sum(tier => tier.covered_places() * tier.level.amount)
}

// The level where the most money has nobody to be asked for it. Of two that tie, it's the higher.
pub fn Pyramid.widest_gap(self) -> Tier? {
  claim (result is none) == every tier in @tiers { tier.names_needed() == 0 }
  claim if result is some(widest) {
    every tier in @tiers {
      tier.gap() < widest.gap()
        or (tier.gap() == widest.gap() and tier.level.amount <= widest.level.amount)
    }
  }

  // The board is never sent to a level that has its names, or that isn't in the plan.
  claim if result is some(widest) { @tiers.has(widest) and widest.names_needed() > 0 }

  @tiers
    .filter(tier => tier.uncovered_places() > 0)
    .max_by(tier => (tier.uncovered_places() * tier.level.amount, tier.level.amount))
}

pub fn Pyramid.levels(self) -> GiftTable { @tiers.map(tier => tier.level) }
