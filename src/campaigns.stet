// Starting a campaign, planning it, and seeing how it stands.
import calls { Edit }
import time
import server/backend { Staff, Tx, User }
import ../share/gift_table { GiftTable, Level, max_levels }
import ../share/money { Amount, dollars }
import ../share/pyramid { Entry, Pyramid }
import ../share/spare
import ./access
import ./naming
import ./state { Campaign, State }

pub type Name = state.Name

pub data Overview {
  key id: Text,
  name: Name,
  goal: Amount,
  ends_on: time.Date?,
  is_closed: Bool,
  uses_spare: Bool,
  pyramid: Pyramid,
}

// What the chair's form edits. Its levels may be in any order.
pub data Plan {
  name: Name,
  goal: Amount,
  ends_on: time.Date?,
  levels: List<Level>,
  uses_spare: Bool = false,
}

fn Overview.new(db: State, user: User, id: Text, campaign: Campaign) -> Overview {
  Campaign { name, goal, ends_on, levels, is_closed, uses_spare } = campaign
  entries = access.prospects(db, user, id)
    .map(((_, it)) => Entry { hoped: it.details.hoped, stage: it.stage })
  plain = pyramid.build(levels, entries)
  counted = if uses_spare { spare.recount(plain, goal) } else { plain }
  Overview { id, name, goal, ends_on, is_closed, uses_spare, pyramid: counted }
}

// Whether `shown` is counted from its own campaign's saved plan and prospects.
spec fn is_as_saved(shown: Overview, db: State, user: User) -> Bool {
  campaign = db.campaigns.row(shown.id) else return false
  entries = access.prospects(db, user, shown.id)
    .map(((_, it)) => Entry { hoped: it.details.hoped, stage: it.stage })
  shown.goal == campaign.goal
    and shown.is_closed == campaign.is_closed
    and shown.uses_spare == campaign.uses_spare
    and pyramid.is_count_of(shown.pyramid, campaign.levels, entries)
    and (if campaign.uses_spare {
      shown.pyramid == spare.recount(pyramid.build(campaign.levels, entries), campaign.goal)
    } else {
      pyramid.is_plain(shown.pyramid.tiers)
    })
    and shown.pyramid.raised_unbounded()
      == entries.sum(it => if it.stage is :pledged(amount) { amount } else { 0 })
}

fn Plan.new(campaign: Campaign) -> Plan {
  Campaign { name, goal, ends_on, levels, uses_spare, .. } = campaign
  Plan { name, goal, ends_on, levels, uses_spare }
}

export query list(user: User, db: State) -> List<Overview> {
  claim succeeds and every shown in result { is_as_saved(shown, db, user) }
  claim succeeds and every id: Text {
    if db.campaigns.row(id) is not none { result.any(shown => shown.id == id) }
  }

  access.campaigns(db, user).map(((id, campaign)) => Overview(db, user, id, campaign))
}

export query overview(user: User, db: State, id: Text) -> Overview {
  claim succeeds == (db.campaigns.row(id) is not none)
  claim if succeeds { result.id == id and is_as_saved(result, db, user) }

  Overview(db, user, id, access.campaign(db, user, id))
}

export query of_prospect(user: User, db: State, id: Text) -> Overview {
  claim if succeeds {
    db.prospects.row(id)?.campaign_id == result.id and is_as_saved(result, db, user)
  }

  campaign_id = access.prospect(db, user, id).campaign_id
  Overview(db, user, campaign_id, access.campaign(db, user, campaign_id))
}

export query plan(chair: Staff, db: State, id: Text) -> Plan {
  Plan(access.campaign(db, User.of_staff(chair), id))
}

// A new campaign has a suggested gift table, so it's never without one.
export mutation start(
  _: Staff,
  edit db: State,
  edit tx: Tx,
  name: Name,
  goal: Amount,
  ends_on: time.Date?,
) -> Text {
  naming.check_visible(name)
  id = tx.new_id()
  db.campaigns.insert(id, Campaign { name, goal, ends_on, levels: gift_table.suggested(goal) })
  id
}

// No prospect or pledge is tied to a level, so they all find their places in the new table.
export mutation replan(chair: Staff, edit db: State, id: Text, change: Edit<Plan>) -> Plan {
  saved = access.open_campaign(db, User.of_staff(chair), id)
  Plan { name, goal, ends_on, levels, uses_spare } = change.over(Plan(saved))
  naming.check_visible(name, was: saved.name)
  campaign = Campaign { name, goal, ends_on, levels: as_table(levels), uses_spare }
  db.campaigns.put(id, campaign)
  Plan(campaign)
}

export mutation set_closed(chair: Staff, edit db: State, id: Text, is_closed: Bool) {
  saved = access.campaign(db, User.of_staff(chair), id)
  db.campaigns.put(id, Campaign { ..saved, is_closed })
}

fn as_table(levels: [Level]) -> GiftTable {
  claim if succeeds { is_permutation(result, levels) }

  if not 1 <= levels.size <= max_levels {
    fail calls.invalid("A gift table has from 1 to {max_levels} levels.")
  }

  for i, level in levels {
    if levels[..i].any(earlier => earlier.amount == level.amount) {
      fail calls.invalid(
        "There's already a level at {dollars(level.amount)}.",
        field: "levels[{i}].amount",
      )
    }

    if levels[..i].any(earlier => earlier.id == level.id) {
      fail calls.invalid("Two levels were sent as the same row. Reload the page, and try again.")
    }
  }

  levels.sorted_by(level => -level.amount)
}
