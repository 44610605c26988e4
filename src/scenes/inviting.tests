// What becomes of a chair's invitations when they stop being one.
import test_tabs { css }
import server/scenarios
import /src/account
import /src/asking
import /src/helpers/accounts {
  as_chair, dead_link, id_named, id_of, invite, join, joined, signed_in,
}
import /src/helpers/campaign { Cast, add_name, seen_by }
import /src/helpers/screens { column }
import /src/main { play }
import /src/people

with scenarios

test "disabling or demoting a chair withdraws the unused invitations that they sent last" {
  play(() => {
    Cast { chair, roof, .. } = Cast()
    di = joined("Di", :chair)
    (di_id, vera) = (id_of(di), add_name(di, roof, "Vera", 10_000))
    ended = [invite(di, "Eve", :chair), invite(di, "Fay"), invite(di, "Hal")]
    di.send(Server.asking.assign(seen_by(di, vera), id_named(di, "Fay")))
    join(invite(di, "Gus"))
    hals_new_code = invite(chair, "Hal")

    if each(true, false) {
      _ = chair.send(Server.people.set_disabled(di_id, true))
      _ = chair.send(Server.people.set_disabled(di_id, false))
    } else {
      _ = chair.send(Server.people.set_role(di_id, :member))
      _ = chair.send(Server.people.set_role(di_id, :chair))
    }

    for code in ended { expect join(code) fails e and e.message == dead_link }
    expect seen_by(chair, vera).value.asker_id is none
    join(hals_new_code)
    for name in ["Gus", "Hal"] {
      expect signed_in(name).send(Server.account.me()).name == name
    }

    expect chair.send(Server.people.list()).map(it => it.name).sorted()
      == ["Ann", "Bo", "Chair", "Di", "Gus", "Hal"]
  })
}

test "whoever disables or demotes a chair is told whose invitations went" with test_tabs {
  play(() => {
    di = joined("Di", :chair)
    for name in ["Eve", "Fay"] { _ = invite(di, name) }
    tab = as_chair().open_tab("/people")
    tab.click("Change di@example.com")
    if each(true, false) {
      tab.click("Disable")
      tab.click("Disable them")
    } else {
      tab.click("Make board member")
    }

    expect tab.is_visible("2 unused invitations were withdrawn: Eve, Fay.")
    expect tab.count(css("td .status")) == 2
  })
}

test "an invitation goes with its sender even while the invitee is disabled" {
  play(() => {
    (chair, di) = (as_chair(), joined("Di", :chair))
    _ = invite(di, "Eve", :chair)
    expect di.send(Server.people.set_disabled(id_named(di, "Eve"), true)).is_empty()
    expect chair.send(Server.people.set_disabled(id_of(di), true)) == ["Eve"]
  })
}

test "a chair's refused try at stepping down withdraws nothing" {
  play(() => {
    di = joined("Di", :chair)
    code = invite(di, "Eve")
    expect di.send(Server.people.set_disabled(id_of(di), true)) fails e and e.kind is :forbidden
    expect di.send(Server.people.set_role(id_of(di), :member)) fails e and e.kind is :forbidden
    join(code)
  })
}

test "on People, a chair demotes another, withdraws an invitation, and promotes them again"
    with test_tabs {
  play(() => {
    chair = Cast().chair
    _ = invite(joined("Di", :chair), "Eve")
    _ = invite(chair, "Fay")
    tab = chair.open_tab("/people")
    tab.click("Change di@example.com")
    tab.click("Make board member")
    expect tab.is_visible("1 unused invitation was withdrawn: Eve.")

    tab.click("Change fay@example.com")
    tab.click("Withdraw invitation")
    tab.click("Change di@example.com")
    tab.click("Make chair")
    expect column(tab, 1) == "Ann | Bo | Chair | Di"
    expect column(tab, 3) == "Board member | Board member | Chair | Chair"
    expect column(tab, 4) == "Active | Active | Active | Active"
  })
}
