import calls { Edit }
import time
import server/access_test { Customer }
import server/request_search
import server/scenarios { TestClient, anonymous }
import server/two_worlds
import ./asking
import ./campaigns { Plan }
import ./helpers/accounts { as_chair, id_of, invite, joined }
import ./helpers/campaign { add_name, answer, remove, rename, seen_by, start_roof }
import ./main { play }
import ./notes
import ./pasting
import ./people
import ./reset

// The whole board works on the same campaigns, so this is about roles. It finds each export by
// itself, and fails if a visitor, a board member or someone who has left can use one that isn't
// theirs.
test "each route refuses those it isn't for" with scenarios {
  set_time_limit(5m)
  access_test.run(play, set_up_users, [:shared("/*")])
}

test "no made-up request breaks a rule or gets a 500" (seed: request_search.Seed) with scenarios {
  set_time_limit(10m)
  request_search.run(play, seed, set_up_users, requests: 250)
}

// This plays a scene twice, changing only a secret, and fails if any route then sends an outsider
// something different.
test "only a chair can tell what a board member's email address is" with scenarios {
  set_time_limit(5m)
  two_worlds.run(play, worlds => {
    (chair, bo) = (as_chair(), joined("Bo"))
    _ = worlds.secretly_either(
      owner: chair,
      outsiders: [bo, anonymous()],
      () => chair.post_call(Server.people.invite("Ann", "ann@example.com", :member)),
      () => chair.post_call(Server.people.invite("Ann", "amy@example.com", :member)),
    )
  })
}

fn set_up_users(name: Str) -> Customer {
  (chair, member, leaver) = (as_chair(), joined(name), joined("left-{name}", :chair))
  _ = chair.send(Server.people.set_disabled(id_of(leaver), true))
  chair.send(Server.people.invite("typo-{name}", "typo-{name}@example.com", :member))
  mistaken = chair.send(Server.people.list()).first_where(it => it.standing is :invited) else never
  chair.send(Server.people.withdraw(mistaken.id))
  _ = member.send(Server.account.rename(Edit.of(name, "{name} Lee")))
  _ = member.send(Server.account.rename(Edit.of("{name} Lee", name)))
  pass_through_a_campaign(chair, member, name)
  leave_a_link_unused(chair, member, "new-{name}")
  Customer {
    people: [member],
    staff: [chair],
    staff_only: [
      "/_calls/people/*", "/_calls/campaigns/start", "/_calls/campaigns/plan",
      "/_calls/campaigns/replan", "/_calls/campaigns/set_closed",
    ],
    refused: [(leaver, all_but_signing_in)],
  }
}

// A link works once, and the search can't read mail. So this shows it a code that still works, in a
// request that's refused only for its password.
fn leave_a_link_unused(chair: TestClient, sender: TestClient, name: Str) {
  code = invite(chair, name)
  expect sender.send(Server.reset.set_password(code, "short")) fails e
    and e.message.starts_with("The password is too short.")
}

// This gives the search some working calls to start from.
fn pass_through_a_campaign(chair: TestClient, member: TestClient, name: Str) {
  roof = start_roof(chair)
  plan = chair.send(Server.campaigns.plan(roof))
  dated = Plan { ..plan, ends_on: time.Date.of(2027, 12, 31) }
  _ = chair.send(Server.campaigns.replan(roof, Edit.of(plan, dated)))

  // The access test makes up a pledge for the first prospect, and leaves the asker out of what it
  // has seen. So that one has no asker, or the pledge would be refused as out of date.
  cousin = add_name(member, roof, "Cousin of {name}", 500)
  answer(chair, cousin, :pledged(500))
  answer(chair, cousin, :to_ask)

  donor = add_name(member, roof, "Donor of {name}", 50_000, will_ask: true)
  for text in ["Note", "Slip"] { member.send(Server.notes.add(donor, "{text} of {name}")) }
  kept = member.send(Server.notes.list(donor)) else never
  member.send(Server.notes.delete(donor, kept[0].id))
  answer(member, donor, :pledged(12_000))
  answer(chair, add_name(member, roof, "Rival of {name}", 5_000), :declined)
  _ = member.send(Server.pasting.add_all(roof, "Neighbor of {name} $500"))

  friend = add_name(member, roof, "Friend of {name}", 5_000)
  member.send(Server.asking.take_on(seen_by(member, friend)))
  rename(member, friend, "Old friend of {name}")
  answer(member, friend, :asked)
  member.send(Server.asking.hand_back(seen_by(member, friend)))
  chair.send(Server.asking.assign(seen_by(chair, friend), id_of(member)))
  remove(member, friend)
}

const all_but_signing_in =
  "/_calls/* except /_calls/account/sign_in /_calls/reset/* /_calls/session /_calls/sign_out"
