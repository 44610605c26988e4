import server/scenarios { TestClient }
import ../share/gift_table { roof_levels }
import ./account { as_chair }
import ./main { play }
import ./people { invited }

// Starts a campaign for $100,000 that has `roof_levels`, and returns its id.
pub fn start_roof(chair: TestClient) -> Text {
  id = chair.send(Server.campaigns.start("New roof", 100_000, none))
  set_levels(chair, id, roof_levels())
  id
}

pub fn set_levels(chair: TestClient, id: Str, levels: List<Level>) {
  seen = chair.send(Server.campaigns.plan(id))
  _ = chair.send(Server.campaigns.replan(id, Edit.of(seen, Plan { ..seen, levels })))
}

test "levels are saved largest first, whatever order they're sent in" with scenarios {
  play(() => {
    chair = as_chair()
    roof = start_roof(chair)
    set_levels(chair, roof, roof_levels().reversed())
    expect invited("Ann").send(Server.campaigns.overview(roof)).pyramid.levels() == roof_levels()
  })
}

test "a new plan replaces every part of the old one, even by having no end date" with scenarios {
  play(() => {
    chair = as_chair()
    id = chair.send(Server.campaigns.start("Organ", 5_000, time.Date.of(2027, 12, 31)))
    wanted = Plan { name: "New roof", goal: 100_000, ends_on: none, levels: roof_levels() }
    seen = chair.send(Server.campaigns.plan(id))
    expect chair.send(Server.campaigns.replan(id, Edit.of(seen, wanted))) == wanted
    expect chair.send(Server.campaigns.plan(id)) == wanted
  })
}

test "a table that's empty, too long or has a level twice is refused" with scenarios {
  play(() => {
    chair = as_chair()
    (roof, top) = (start_roof(chair), roof_levels()[0])
    for levels in [
      List<Level>(),
      List.filled_by(16, i => Level { id: i, amount: i + 1, gifts: 1 }),
    ] {
      expect set_levels(chair, roof, levels) fails e
        and e.message == "A gift table has from 1 to 15 levels."
    }

    expect set_levels(chair, roof, [top, Level { ..top, id: 9 }]) fails e
      and e.message == "There's already a level at $50,000."
    expect set_levels(chair, roof, [top, Level { ..top, amount: 9 }]) fails e
      and e.message.contains("the same row")
  })
}

test "a board member can't start or plan a campaign" with scenarios {
  play(() => {
    (chair, ann) = (as_chair(), invited("Ann"))
    roof = start_roof(chair)
    seen = chair.send(Server.campaigns.plan(roof))
    expect ann.send(Server.campaigns.start("Mine", 5, none)) fails e and e.kind is :forbidden
    expect ann.send(Server.campaigns.replan(roof, Edit.of(seen, Plan { ..seen, goal: 5 }))) fails e
      and e.kind is :forbidden
  })
}
