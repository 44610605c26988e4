// A name has to have something that can be seen.
import calls { Edit }
import server/scenarios
import /src/account
import /src/campaigns { Plan }
import /src/main { play }
import /src/pasting
import /src/people
import /src/prospects { Cast, add_name, rename }

with scenarios

// Every way to give something a name.
type Way = add | paste | update | start | replan | invite | own_account

fn give_name(cast: Cast, way: Way, name: Str) {
  Cast { chair, ann, roof, .. } = cast
  match way {
    :add => _ = add_name(ann, roof, name, 500)
    :paste => _ = ann.send(Server.pasting.add_all(roof, "{name} $500"))
    :update => rename(ann, add_name(ann, roof, "Walt", 500), name)
    :start => _ = chair.send(Server.campaigns.start(name, 5_000, none))
    :replan => {
      seen = chair.send(Server.campaigns.plan(roof))
      _ = chair.send(Server.campaigns.replan(roof, Edit.of(seen, Plan { ..seen, name })))
    }
    :invite => chair.send(Server.people.invite(name, "cy@example.com", :member))
    :own_account => _ = ann.send(Server.account.rename(Edit.of("Ann", name)))
  }
}

const enter_a_name = "Enter a name of up to 100 characters."

test "a name that can't be seen is refused as an empty one is, however it's given" {
  play(() => {
    (cast, way) = (Cast(), Way.all[each(0..Way.all.size)])
    refusal = if way is :paste {
      "Line 1 needs a name of up to 100 characters."
    } else {
      enter_a_name
    }

    expect give_name(cast, way, "\u{3164}") fails e and e.message == refusal
    give_name(cast, way, "Vera\u{3164}")
  })
}

test "Vera with a filler after her name is still Vera" {
  play(() => {
    cast = Cast()
    give_name(cast, :add, "Vera")
    expect give_name(cast, :add, "Vera\u{3164}") fails e
      and e.message == "Ann has already added Vera."
  })
}
