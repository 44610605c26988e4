import test_tabs { css }
import server/scenarios { TestClient, anonymous, checkpoint }
import ./account { as_chair, mailed_code, signed_in }
import ./main { play }
import ./reset

// Has the chair invite someone, and signs them in.
pub fn invited(name: Str, role: Role = :member) -> TestClient {
  since = checkpoint()
  as_chair().send(Server.people.invite(name, account.email_of(name), role))
  anonymous().send(Server.reset.set_password(mailed_code(name, since), "a-password"))
  signed_in(name)
}

// Invites someone who doesn't use their link, and returns their id.
pub fn yet_to_accept(chair: TestClient, name: Str) -> Text {
  chair.send(Server.people.invite(name, account.email_of(name), :member))
  chair.send(Server.people.list()).first_where(it => it.name == name)?.id else never
}

pub fn id_of(person: TestClient) -> Text { person.send(Server.account.me()).id }

test "a chair invites a co-chair, makes them a board member, and disables them"
    with scenarios, test_tabs {
  play(() => {
    (tab, since) = (as_chair().open_tab("/people"), checkpoint())
    tab.type("Their name", "Ann")
    tab.type("Their email", "ann@example.com")
    tab.type("Their role", "Chair")
    tab.click("Invite")
    anonymous().send(Server.reset.set_password(mailed_code("Ann", since), "a-password"))

    ann = signed_in("Ann")
    expect ann.send(Server.people.list()).size == 2
    tab.click("Change ann@example.com")
    tab.click("Make board member")
    expect ann.send(Server.people.list()) fails e and e.kind is :forbidden
    tab.click("Change ann@example.com")
    tab.click("Disable")
    tab.click("Disable them")
    expect ann.send(Server.people.list()) fails e and e.kind is :signed_out
    expect tab.texts(css("td .status")) == ["Disabled", "Active"]
  })
}

test "a board member can't invite, promote or disable anyone" with scenarios {
  play(() => {
    (ann, bo_id) = (invited("Ann"), id_of(invited("Bo")))
    expect ann.send(Server.people.invite("Cy", "cy@example.com", :member)) fails e
      and e.kind is :forbidden
    expect ann.send(Server.people.set_role(id_of(ann), :chair)) fails e and e.kind is :forbidden
    expect ann.send(Server.people.set_disabled(bo_id, true)) fails e and e.kind is :forbidden
  })
}

test "a chair can disable another, even the first, but not themselves" with scenarios {
  play(() => {
    (ann, first) = (invited("Ann", :chair), as_chair())
    ann.send(Server.people.set_disabled(id_of(first), true))
    expect first.send(Server.people.list()) fails e and e.kind is :signed_out
    expect ann.send(Server.people.set_disabled(id_of(ann), true)) fails e and e.kind is :forbidden
  })
}
