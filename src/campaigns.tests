import server/scenarios { kill }
import ../share/gift_table { roof_levels }
import ./helpers/accounts { as_chair, joined }
import ./helpers/campaign { set_levels, set_spare, start_roof }
import ./main { play }

test "levels are saved largest first, whatever order they're sent in" with scenarios {
  play(() => {
    chair = as_chair()
    roof = start_roof(chair)
    set_levels(chair, roof, roof_levels().reversed())
    expect joined("Ann").send(Server.campaigns.overview(roof)).pyramid.levels() == roof_levels()
  })
}

test "a new plan replaces every part of the old one, even by having no end date" with scenarios {
  play(() => {
    chair = as_chair()
    id = chair.send(Server.campaigns.start("Organ", 5_000, time.Date.of(2027, 12, 31)))
    wanted = Plan { name: "New roof", goal: 100_000, ends_on: none, levels: roof_levels() }
    seen = chair.send(Server.campaigns.plan(id))
    expect chair.send(Server.campaigns.replan(id, Edit.of(seen, wanted))) == wanted
    expect chair.send(Server.campaigns.plan(id)) == wanted
  })
}

test "a table that's empty, too long or has a level twice is refused" with scenarios {
  play(() => {
    chair = as_chair()
    (roof, top) = (start_roof(chair), roof_levels()[0])
    for levels in [
      List<Level>(),
      List.filled_by(16, i => Level { id: i, amount: i + 1, gifts: 1 }),
    ] {
      expect set_levels(chair, roof, levels) fails e
        and e.message == "A gift table has from 1 to 15 levels."
    }

    expect set_levels(chair, roof, [top, Level { ..top, id: 9 }]) fails e
      and e.message == "There's already a level at $50,000."
    expect set_levels(chair, roof, [top, Level { ..top, amount: 9 }]) fails e
      and e.message.contains("the same row")
  })
}

test "a board member can't start or plan a campaign" with scenarios {
  play(() => {
    (chair, ann) = (as_chair(), joined("Ann"))
    roof = start_roof(chair)
    seen = chair.send(Server.campaigns.plan(roof))
    expect ann.send(Server.campaigns.start("Mine", 5, none)) fails e and e.kind is :forbidden
    expect ann.send(Server.campaigns.replan(roof, Edit.of(seen, Plan { ..seen, goal: 5 }))) fails e
      and e.kind is :forbidden
  })
}

test "a new campaign doesn't use spare names and money, and has no marks" with scenarios {
  play(() => {
    chair = as_chair()
    started =
      chair.send(Server.campaigns.plan(chair.send(Server.campaigns.start("Wing", 500_000, none))))
    expect not started.uses_spare and started.levels.all(level => not level.is_always_filled)
  })
}

test "the choice and its marks last through a restart, and no other campaign changes"
    with scenarios {
  play(() => {
    chair = as_chair()
    (roof, other) = (start_roof(chair), start_roof(chair))
    before = chair.send(Server.campaigns.overview(other))
    set_spare(chair, roof, true, marked: [5_000])
    kill()
    scenarios.start([])
    saved = chair.send(Server.campaigns.plan(roof))
    expect saved.uses_spare and saved.levels.map(it => it.is_always_filled) == [false, false, true]
    expect chair.send(Server.campaigns.overview(other)) == before
  })
}

test "a member can't set the choice or a mark, and nor can a chair once it's closed"
    with scenarios {
  play(() => {
    (chair, ann) = (as_chair(), joined("Ann"))
    roof = start_roof(chair)
    seen = chair.send(Server.campaigns.plan(roof))
    marked = seen.levels.map(level => Level { ..level, is_always_filled: true })
    change = Edit.of(seen, each(Plan { ..seen, uses_spare: true }, Plan { ..seen, levels: marked }))
    expect ann.send(Server.campaigns.replan(roof, change)) fails e and e.kind is :forbidden
    chair.send(Server.campaigns.set_closed(roof, true))
    expect chair.send(Server.campaigns.replan(roof, change)) fails e
      and e.message == "This campaign is closed. A chair can reopen it."
    expect chair.send(Server.campaigns.plan(roof)) == seen
  })
}

test "a save from before another chair made the choice doesn't undo it" with scenarios {
  play(() => {
    (chair, co_chair) = (as_chair(), joined("Ann", :chair))
    roof = start_roof(chair)
    seen = chair.send(Server.campaigns.plan(roof))
    set_spare(co_chair, roof, true)
    expect chair.send(Server.campaigns.replan(roof, Edit.of(seen, Plan {
      ..seen,
      goal: 5,
    }))) fails _

    expect chair.send(Server.campaigns.plan(roof)) == Plan { ..seen, uses_spare: true }
  })
}
