import calls { Edit }
import test_tabs { css }
import server/saved_state
import server/scenarios { checkpoint, start }
import ./helpers/accounts {
  as_chair, id_named, id_of, invite, join, joined, mailed_code, signed_in,
}
import ./main { play }

test "a chair invites a co-chair, makes them a board member, and disables them"
    with scenarios, test_tabs {
  play(() => {
    (tab, since) = (as_chair().open_tab("/people"), checkpoint())
    tab.type("Their name", "Ann")
    tab.type("Their email", "ann@example.com")
    tab.type("Their role", "Chair")
    tab.click("Invite")
    join(mailed_code("Ann", since))

    ann = signed_in("Ann")
    expect ann.send(Server.people.list()).size == 2
    tab.click("Change ann@example.com")
    tab.click("Make board member")
    expect ann.send(Server.people.list()) fails e and e.kind is :forbidden
    tab.click("Change ann@example.com")
    tab.click("Disable")
    tab.click("Disable them")
    expect ann.send(Server.people.list()) fails e and e.kind is :signed_out
    expect tab.texts(css("td .status")) == ["Disabled", "Active"]
  })
}

test "a board member can't invite, promote or disable anyone" with scenarios {
  play(() => {
    (ann, bo_id) = (joined("Ann"), id_of(joined("Bo")))
    expect ann.send(Server.people.invite("Cy", "cy@example.com", :member)) fails e
      and e.kind is :forbidden
    expect ann.send(Server.people.set_role(id_of(ann), :chair)) fails e and e.kind is :forbidden
    expect ann.send(Server.people.set_disabled(bo_id, true)) fails e and e.kind is :forbidden
  })
}

test "a chair can disable another, even the first, but not themselves" with scenarios {
  play(() => {
    (ann, first) = (joined("Ann", :chair), as_chair())
    _ = ann.send(Server.people.set_disabled(id_of(first), true))
    expect first.send(Server.people.list()) fails e and e.kind is :signed_out
    expect ann.send(Server.people.set_disabled(id_of(ann), true)) fails e and e.kind is :forbidden
  })
}

test "a chair whom a new ADMIN_EMAIL adds gets a name of their own" with scenarios {
  play(() => {
    for name in ["ruth", "sam"] { start(["ADMIN_EMAIL={name}@example.com"]) }
    expect as_chair().send(Server.people.list()).map(it => it.name)
      == ["Chair", "Chair 2", "Chair 3"]
  })
}

test "an invitation can be sent again, and withdrawing it frees its name" with scenarios {
  play(() => {
    (chair, bo) = (as_chair(), joined("Bo"))
    for _ in 0..2 {
      _ = invite(chair, "Robert Lee")
      id = id_named(chair, "Robert Lee")
      _ = invite(chair, "Robert Lee")
      expect id_named(chair, "Robert Lee") == id
      chair.send(Server.people.withdraw(id))
    }

    expect bo.send(Server.account.rename(Edit.of("Bo", "Robert Lee"))) == "Robert Lee"
  })
}

test "an invitation from an earlier build has no sender, so it goes with no chair" {
  var db = State {}, tx = saved_state.fake_tx("chair", Moment.epoch(), Role.chair.rank)
  _ = members.add_account(edit tx, "eve", members.no_password(), database)
  fay = members.add_account(edit tx, "fay", members.no_password(), database)
  db.inviters.put(fay.id, "di")
  expect waiting_invitees(db, tx, "di") == [fay.id]
}
