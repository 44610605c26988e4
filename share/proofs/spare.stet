part of spare

proof fn pledges_stay(before: [Tier], after: [Tier]) {
  require has_same_tallies(after, before)
  claim after.sum(tier => tier.tally.raised) == before.sum(tier => tier.tally.raised)

  if before.size > 0 { pledges_stay(before[1..], after[1..]) }
}

proof fn kept_money_adds_up(before: [Tier], after: [Tier]) {
  require has_same_tallies(after, before)
  require every i, tier in after {
    tier.names == before[i].names
      and before[i].not_needed == 0
      and (not tier.level.is_always_filled or tier.not_needed == 0)
  }

  claim after.sum(kept_money)
    == before.sum(tier => tier.covered_places() * tier.level.amount)
      + before.filter(tier => tier.level.is_always_filled).sum(uncovered_money)
      + after.sum(unmarked_money)

  if before.size > 0 {
    kept_money_adds_up(before[1..], after[1..])
    prove after[0].covered_places() == before[0].covered_places()
  }
}

// What crosses from the top `count` levels is all that they can offer, or else all that's lacking.
proof fn passes_down(plain: [Tier], tiers: [Tier], count: Size) {
  require has_same_tallies(tiers, plain) and count <= tiers.size
  require every i, tier in tiers { tier.names == names_at(plain, i) }
  claim passed_down(tiers, count) == min(spare_in(plain[..count]), lacking_in(plain[count..]))

  if count > 0 {
    passes_down(plain, tiers, count - 1)
    prove plain[..count][..count - 1] == plain[..count - 1]
    prove plain[count - 1..][1..] == plain[count..]
    prove tiers[..count] == tiers[..count - 1] + [tiers[count - 1]]
  }
}

// Levels that have the names which `names_at` gives them meet each part of `is_fairly_lent`.
proof fn names_at_is_fair(plain: [Tier], tiers: [Tier]) {
  require has_same_tallies(tiers, plain)
  require every i, tier in tiers { tier.names == names_at(plain, i) }
  claim is_fairly_lent(tiers)

  prove every count in 0..=tiers.size {
    passed_down(tiers, count) == min(spare_in(plain[..count]), lacking_in(plain[count..]))
  } by {
    passes_down(plain, tiers, count)
  }

  prove every i in 0..plain.size {
    every j in i + 1..plain.size {
      if surplus(plain[i]) > lacking_in(plain[i + 1..]) {
        spare_in(plain[..j]) >= -surplus(plain[j])
      }
    }
  } by {
    spare_goes_round(plain, i, j)
  }
}

// A level that has names left over has enough for every level under it.
proof fn spare_goes_round(plain: [Tier], high: Size, low: Size) {
  require high < low < plain.size
  claim if surplus(plain[high]) > lacking_in(plain[high + 1..]) {
    spare_in(plain[..low]) >= lacking_in(plain[low..]) >= -surplus(plain[low])
  }

  if low > high + 1 { spare_goes_round(plain, high, low - 1) }
  prove plain[..low][..low - 1] == plain[..low - 1]
  prove plain[low - 1..][1..] == plain[low..]
}

// Names that are asked for fill a lack that nothing above could, so they change no borrowing.
proof fn spare_stays(plain: [Tier], later: [Tier], count: Size) {
  require plain.size == later.size and count <= plain.size
  require every i, tier in plain {
    surplus(later[i]) == surplus(tier)
      or surplus(tier) <= surplus(later[i]) <= -spare_in(plain[..i])
  }

  claim spare_in(later[..count]) == spare_in(plain[..count])

  if count > 0 {
    spare_stays(plain, later, count - 1)
    prove plain[..count][..count - 1] == plain[..count - 1]
    prove later[..count][..count - 1] == later[..count - 1]
  }
}

proof fn kept_money_is_covered(asked: [Tier], later: [Tier]) {
  require asked.size == later.size
  require every i, tier in asked {
    later[i].level == tier.level
      and later[i].covered_places() == tier.kept_places()
      and later[i].tally.raised == tier.tally.raised
  }

  claim later.sum(covered_money) == asked.sum(kept_money)
  claim later.sum(tier => tier.tally.raised) == asked.sum(tier => tier.tally.raised)

  if asked.size > 0 { kept_money_is_covered(asked[1..], later[1..]) }
}

spec fn covered_money(tier: Tier) -> Int { tier.covered_places() * tier.level.amount }

proof fn kept_places_get_covered(plain: [Tier], asked: [Tier], later: [Tier], counted: [Tier]) {
  require has_same_tallies(asked, plain) and has_same_tallies(counted, later)
  require every i, tier in asked { tier.names == names_at(plain, i) }
  require every i, tier in counted { tier.names == names_at(later, i) }
  require has_names_for(later, asked)
  claim every i, tier in asked { counted[i].covered_places() == tier.kept_places() }
  claim counted.sum(covered_money) == asked.sum(kept_money)
  claim counted.sum(tier => tier.tally.raised) == asked.sum(tier => tier.tally.raised)

  prove every i in 0..plain.size { spare_in(later[..i]) == spare_in(plain[..i]) } by {
    spare_stays(plain, later, i)
  }

  prove every i, tier in asked { counted[i].covered_places() == tier.kept_places() }

  kept_money_is_covered(asked, counted)
}
