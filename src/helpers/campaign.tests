// Sets a campaign up, and works on it, by the server's calls.
import calls { Edit, Seen }
import server/scenarios { TestClient }
import /share/gift_table { Level, roof_levels }
import /share/stage { Stage }
import /src/asking
import /src/campaigns { Plan }
import /src/prospects { Ask, Details }
import ./accounts { as_chair, joined }

// Where most scenes begin: a chair, two board members, and a campaign that has no names yet.
pub data Cast { chair: TestClient, ann: TestClient, bo: TestClient, roof: Text }

pub fn Cast.new() -> Cast {
  chair = as_chair()
  Cast { roof: start_roof(chair), chair, ann: joined("Ann"), bo: joined("Bo") }
}

// A cast whose campaign is under way.
pub fn midway() -> Cast {
  cast = Cast()
  Cast { chair, ann, bo, roof } = cast
  answer(ann, add_name(ann, roof, "Vera", 60_000, will_ask: true), :asked)
  answer(ann, add_name(ann, roof, "Walt", 10_000, will_ask: true), :pledged(12_000))
  answer(ann, add_name(ann, roof, "Xena", 5_000, will_ask: true), :pledged(750))
  answer(bo, add_name(bo, roof, "Yuri", 50_000, will_ask: true), :declined)
  _ = add_name(bo, roof, "Zoe", 10_000, will_ask: true)
  for name in ["Pia", "Quin", "Rex"] { _ = add_name(chair, roof, name, 20_000) }
  _ = add_name(bo, roof, "Sam", 9_999)
  cast
}

// ## The plan

// Starts a campaign for $100,000, and returns its id. The plan is one gift of $50,000 at four names
// each, three of $10,000 at three, and four of $5,000 at two.
pub fn start_roof(chair: TestClient) -> Text {
  id = chair.send(Server.campaigns.start("New roof", 100_000, none))
  set_levels(chair, id, roof_levels())
  id
}

pub fn set_levels(chair: TestClient, id: Str, levels: List<Level>) {
  seen = chair.send(Server.campaigns.plan(id))
  _ = chair.send(Server.campaigns.replan(id, Edit.of(seen, Plan { ..seen, levels })))
}

// Sets the choice, and marks just the levels that have these amounts.
pub fn set_spare(chair: TestClient, id: Str, uses_spare: Bool, marked: [Int] = []) {
  seen = chair.send(Server.campaigns.plan(id))
  levels = seen.levels.map(level => Level { ..level, is_always_filled: marked.has(level.amount) })
  _ = chair.send(Server.campaigns.replan(id, Edit.of(seen, Plan { ..seen, levels, uses_spare })))
}

// ## Prospects

// Adds a prospect, and returns their id.
pub fn add_name(
  adder: TestClient,
  campaign_id: Str,
  name: Str,
  hoped: Int,
  will_ask: Bool = false,
) -> Text {
  adder.send(Server.prospects.add(campaign_id, Details { name, hoped }, will_ask))
}

pub fn seen_by(person: TestClient, id: Str) -> Seen<Ask> {
  Seen.of(person.send(Server.prospects.one(id)).ask)
}

pub fn rename(person: TestClient, id: Str, name: Str) {
  details = person.send(Server.prospects.one(id)).details
  _ = person.send(Server.prospects.update(id, Edit.of(details, Details { ..details, name })))
}

pub fn answer(person: TestClient, id: Str, stage: Stage) {
  person.send(Server.asking.record(seen_by(person, id), stage))
}

pub fn remove(person: TestClient, id: Str) {
  person.send(Server.prospects.remove(seen_by(person, id)))
}
