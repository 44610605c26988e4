// What people do on one prospect's screen.
import test_tabs { css }
import server/scenarios { becomes_true, wait }
import /src/asking
import /src/helpers/accounts { id_of }
import /src/helpers/campaign { Cast, add_name, answer, seen_by }
import /src/helpers/screens { facts, names_listed, needs, open_prospect }
import /src/main { play }

with scenarios

test "a smaller pledge fills a lower level and reopens the gap above, until it's taken back"
    with test_tabs {
  play(() => {
    Cast { ann, bo, roof, .. } = Cast()
    tab = open_prospect(ann, roof, add_name(bo, roof, "Vera", 50_000))
    watcher = bo.open_tab("/campaigns/{roof}")
    expect needs(watcher) == ["3 more names", "9 more names", "8 more names"]
    expect tab.is_visible("Counts as a name at the $50,000 level.")
      and tab.is_visible("Added to New roof by Bo")

    tab.click("I'll ask Vera")
    tab.click("Record answer from Vera")
    tab.type("Amount pledged", "400")
    expect tab.is_visible("$400 counts toward the goal, but is too small to fill a place.")
    tab.type("Amount pledged", "12,000")
    expect tab.is_visible("$12,000 fills a place at $10,000, and the $50,000 level loses a name.")
    tab.click("Save")
    expect facts(tab) == ["$50,000", "Ann", "$12,000"]
      and tab.is_visible("Fills a place at the $10,000 level.")
    expect becomes_true(
      15s,
      () => needs(watcher) == ["4 more names", "6 more names", "8 more names"],
    )

    tab.click("Correct answer from Vera")
    tab.click("They're thinking it over")
    tab.click("Save")
    expect tab.texts(css(".facts .badge")) == ["Asked"]
    expect becomes_true(
      15s,
      () => needs(watcher) == ["3 more names", "9 more names", "8 more names"],
    )
  })
}

test "an asker records a refusal, and takes it back" with test_tabs {
  play(() => {
    Cast { ann, roof, .. } = Cast()
    tab = open_prospect(ann, roof, add_name(ann, roof, "Vera", 50_000, will_ask: true))
    tab.click("Record answer from Vera")
    tab.type("Amount pledged", "55000")
    expect tab.is_visible("$55,000 fills a place at $50,000.")
    tab.click("They declined")
    tab.click("Save")
    expect facts(tab)[2] == "Not this time" and tab.texts(css(".facts .badge")) == ["Declined"]

    tab.click("Correct answer from Vera")
    tab.click("They haven't been asked yet")
    tab.click("Save")
    expect tab.texts(css(".facts .badge")) == ["To ask"]
  })
}

test "a chair chooses the asker, who can hand the prospect back" with test_tabs {
  play(() => {
    Cast { chair, ann, bo, roof } = Cast()
    vera = add_name(ann, roof, "Vera", 50_000, will_ask: true)
    office = open_prospect(chair, roof, vera)
    office.click("Choose asker")
    office.click("Bo")
    expect open_prospect(ann, roof, vera).count(css("main button")) == 0

    tab = open_prospect(bo, roof, vera)
    expect facts(tab) == ["$50,000", "Bo", "None yet"]
    tab.click("Hand back")
    expect facts(tab) == ["$50,000", "Nobody", "None yet"]
  })
}

test "a dialog that was left open can't overwrite a pledge unseen, or outlast its asker"
    with test_tabs {
  play(() => {
    Cast { chair, ann, bo, roof } = Cast()
    vera = add_name(ann, roof, "Vera", 50_000, will_ask: true)
    tab = open_prospect(ann, roof, vera)
    tab.click("Record answer from Vera")
    tab.click("They declined")
    answer(chair, vera, :pledged(60_000))
    wait(5s)
    tab.click("Save")
    expect tab.has_text(css("body"), "has changed since")
    expect tab.is_visible("We hoped for $50,000. A pledge of $60,000 is on record.")
    expect seen_by(ann, vera).value.stage == :pledged(60_000)

    answer(chair, vera, :asked)
    chair.send(Server.asking.assign(seen_by(chair, vera), id_of(bo)))
    wait(5s)
    tab.click("Save")
    tab.click("Save")
    expect tab.is_visible("Bo is the one asking Vera.")
  })
}

test "a pledge whose reply is lost is saved, and shown as saved" with test_tabs {
  play(() => {
    Cast { ann, roof, .. } = Cast()
    tab = open_prospect(ann, roof, add_name(ann, roof, "Vera", 50_000, will_ask: true))
    tab.click("Record answer from Vera")
    tab.type("Amount pledged", "55000")
    tab.set_network(:lost_reply(1))
    tab.click("Save")
    expect becomes_true(15s, () => tab.is_visible("$55,000 pledged. Well done!"))
    expect facts(tab) == ["$50,000", "Ann", "$55,000"]
  })
}

test "whoever added a prospect corrects them, and removes them after taking them on"
    with test_tabs {
  play(() => {
    Cast { ann, roof, .. } = Cast()
    tab = open_prospect(ann, roof, add_name(ann, roof, "Vera", 50_000))
    tab.click("Edit")
    tab.type("Hoping for", "5000")
    tab.type("Follow up by (optional)", "2027-02-27")
    tab.click("Save")
    expect facts(tab)[0] == "$5,000" and tab.is_visible("Overdue since Feb 27, 2027")

    tab.click("I'll ask Vera")
    tab.click("Remove")
    tab.click("Remove them")
    expect tab.is_visible("There are no names yet. Who do you know?")
      and names_listed(tab).is_empty()
  })
}

test "correcting a refusal to a pledge loses no name, and a small amount is at no level"
    with test_tabs {
  play(() => {
    Cast { ann, roof, .. } = Cast()
    vera = add_name(ann, roof, "Vera", 50_000, will_ask: true)
    answer(ann, vera, :declined)
    tab = open_prospect(ann, roof, vera)
    tab.click("Correct answer from Vera")
    expect tab.is_visible("We hoped for $50,000. A refusal is on record.")
    tab.click("They pledged")
    tab.type("Amount pledged", "12,000")
    expect tab.texts(css("dialog .hint")) == ["$12,000 fills a place at $10,000."]
    tab.type("Amount pledged", "4,999")
    tab.click("Save")
    expect tab.is_visible("Too small to fill a place.")

    pat = add_name(ann, roof, "Pat", 4_999)
    expect open_prospect(ann, roof, pat).is_visible("Under the lowest level.")
  })
}
