// A name has to have something that can be seen, and not be one that's in use.
import calls { Edit }
import test_tabs
import server/scenarios
import /src/account
import /src/campaigns { Plan }
import /src/helpers/campaign { Cast, add_name, rename }
import /src/main { play }
import /src/pasting
import /src/people
import /src/prospects

with scenarios

// Every way to give something a name.
type Way = add | paste | update | start | replan | invite | own_account

fn give_name(cast: Cast, way: Way, name: Str) {
  Cast { chair, ann, roof, .. } = cast
  match way {
    :add => _ = add_name(ann, roof, name, 500)
    :paste => _ = ann.send(Server.pasting.add_all(roof, "{name} $500"))
    :update => rename(ann, add_name(ann, roof, "Not yet {name}", 500), name)
    :start => _ = chair.send(Server.campaigns.start(name, 5_000, none))
    :replan => {
      seen = chair.send(Server.campaigns.plan(roof))
      _ = chair.send(Server.campaigns.replan(roof, Edit.of(seen, Plan { ..seen, name })))
    }
    :invite => chair.send(Server.people.invite(name, "cy@example.com", :member))
    :own_account => _ = ann.send(Server.account.rename(Edit.of("Ann", name)))
  }
}

const enter_a_name = "Enter a name of up to 100 characters."

test "a name that can't be seen is refused as an empty one is, however it's given" {
  play(() => {
    (cast, way) = (Cast(), Way.all[each(0..Way.all.size)])
    refusal = if way is :paste {
      "Line 1 needs a name of up to 100 characters."
    } else {
      enter_a_name
    }

    expect give_name(cast, way, "\u{3164}") fails e and e.message == refusal
    give_name(cast, way, "Vera\u{3164}")
  })
}

test "Vera with a filler after her name is still Vera" {
  play(() => {
    cast = Cast()
    give_name(cast, :add, "Vera")
    expect give_name(cast, :add, "Vera\u{3164}") fails e
      and e.message == "Ann has already added Vera."
  })
}

test "a braille blank is a space, in a prospect's name and in a person's" {
  play(() => {
    (cast, name) = (Cast(), each("Vera Lee\u{2800}", "Vera\u{2800}Lee"))
    give_name(cast, :add, "Vera Lee")
    for way in [Way.add, :update] {
      expect give_name(cast, way, name) fails e and e.message == "Ann has already added Vera Lee."
    }

    expect cast.bo.send(Server.pasting.add_all(cast.roof, "{name} $500")).skipped == [name]
    give_name(cast, :own_account, "Vera Lee")
    expect give_name(cast, :invite, name) fails e and e.message.starts_with("Someone else has")
  })
}

test "each form shows that refusal" with test_tabs {
  set_time_limit(5m)
  play(() => {
    Cast { chair, roof, .. } = Cast()
    vera = add_name(chair, roof, "Vera", 500)
    forms: List<(Text, Text?, Text, Text)> = [
      ("/", "Start a campaign", "Campaign name", "Start"),
      ("/campaigns/{roof}/plan", none, "Campaign name", "Save the plan"),
      ("/campaigns/{roof}", "Add a prospect at $5,000", "Name", "Add"),
      ("/campaigns/{roof}/prospects/{vera}", "Edit", "Name", "Save"),
      ("/people", none, "Their name", "Invite"),
      ("/account", none, "What the board calls you", "Change name"),
    ]

    for (address, opener, field, submit) in forms {
      tab = chair.open_tab(address)
      if opener is some(button) { tab.click(button) }
      if submit == "Start" { tab.type("Goal", "5000") }
      if submit == "Invite" { tab.type("Their email", "cy@example.com") }
      tab.type(field, "\u{3164}")
      tab.click(submit)

      // The account's form edits a bare name, so its refusal goes at the form's end, with a label.
      label = if address == "/account" { "Name: " } else { "" }
      expect tab.is_visible("{label}{enter_a_name}")
      tab.close()
    }
  })
}

const spellings: List<(Text, List<Text>)> = [
  ("Robert \"Bob\" Lee", ["Robert 'Bob' Lee", "Robert „Bob“ Lee", "Robert «Bob» Lee"]),
  ("O'Brien", ["O´Brien", "O′Brien", "O‛Brien"]),
  ("Ann-Lee", ["Ann\u{2212}Lee", "Ann\u{fe58}Lee"]),
  ("Ayşe Işık", ["AYŞE IŞIK"]),
  ("İpek", ["ipek"]),
]

test "another quotation mark, dash or letter i doesn't make another prospect" {
  play(() => {
    Cast { ann, bo, roof, .. } = Cast()
    walt = add_name(bo, roof, "Walt", 500)
    for (listed, others) in spellings {
      _ = add_name(ann, roof, listed, 500)
      refusal = "Ann has already added {listed}."
      for name in others {
        expect add_name(bo, roof, name, 500) fails e and e.message == refusal
        expect rename(bo, walt, name) fails e and e.message == refusal
        expect bo.send(Server.pasting.add_all(roof, "{name} $500")).skipped == [name]
      }
    }

    different: List<Text> = ["Robert Bob Lee", "OBrien", "Ann Lee", "Ayse Isik"]
    for name in different { _ = add_name(bo, roof, name, 500) }
    expect bo.send(Server.prospects.list(roof)).map(it => Text(it.ask.name))
      == ["Walt"] + spellings.map(it => it.0) + different
  })
}

test "another apostrophe doesn't make another person" {
  play(() => {
    cast = Cast()
    give_name(cast, :own_account, "O'Neil")
    expect give_name(cast, :invite, "O´Neil") fails e and e.message.starts_with("Someone else has")
  })
}
