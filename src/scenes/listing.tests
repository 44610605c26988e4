// Board members add names, look through them, and take them on.
import test_tabs { css }
import server/scenarios { becomes_true, wait }
import /src/helpers/campaign { Cast, add_name, midway }
import /src/helpers/screens { column, download, names_listed, needs, open_list }
import /src/main { play }
import /src/pasting
import /src/prospects { Details }

with scenarios

test "the list has each prospect's level, amounts, status and asker" with test_tabs {
  play(() => {
    Cast { bo, roof, .. } = midway()
    tab = open_list(bo, roof)
    expect column(tab, 1) == "Vera | Yuri | Pia | Quin | Rex | Walt | Zoe | Sam | Xena"
    expect column(tab, 2)
      == "$50,000 | $50,000 | $10,000 | $10,000 | $10,000 | $10,000 | $10,000 | $5,000 | No level"
    expect column(tab, 3)
      == "$60,000 | $50,000 | $20,000 | $20,000 | $20,000 | $10,000 | $10,000 | $9,999 | $5,000"
    expect tab.texts(css("tbody strong")) == ["$12,000", "$750"]
    expect column(tab, 5)
      == "Asked | Declined | To ask | To ask | To ask | Pledged | To ask | To ask | Pledged"
    expect column(tab, 6) == "Ann | Bo | I'll ask | I'll ask | I'll ask | Ann | Bo | I'll ask | Ann"
  })
}

test "a level of the pyramid leads to its names, and adds one at its amount" with test_tabs {
  play(() => {
    Cast { bo, roof, .. } = midway()
    tab = bo.open_tab("/campaigns/{roof}")
    tab.click("Add a prospect at $10,000")
    tab.type("Name", "Abe")
    expect tab.is_visible("Counts at the $10,000 level.")
    tab.click("I'll ask them myself")
    tab.click("Add")
    expect needs(tab) == ["3 more names", "1 more name", "7 more names"]
    tab.click("See the $10,000 level")
    expect names_listed(tab) == ["Abe", "Pia", "Quin", "Rex", "Walt", "Zoe"]
    expect column(tab, 6).starts_with("Bo | ")
  })
}

test "a mistake is explained, and what was typed stays" with test_tabs {
  play(() => {
    Cast { bo, roof, .. } = midway()
    tab = bo.open_tab("/campaigns/{roof}")
    tab.click("Add a prospect")
    tab.type("Name", "vera")
    tab.type("Hoping for", "0")
    tab.click("Add")
    expect tab.is_visible("Enter whole dollars, from 1 to 10 billion.")
    tab.type("Hoping for", "50")
    expect tab.is_visible("That's under the lowest level.")
    tab.click("Add")
    expect tab.is_visible("Ann has already added Vera.") and tab.value("Name") == "vera"
  })
}

test "a prospect is added once, whatever the network does" with test_tabs {
  play(() => {
    Cast { ann, roof, .. } = Cast()
    tab = ann.open_tab("/campaigns/{roof}")
    tab.click("Add a prospect at $50,000")
    tab.type("Name", "Vera")
    tab.set_network(each(:lost_request(1), :lost_reply(1), :repeat(5s)))
    tab.click("Add")
    wait(45s)
    expect needs(tab)[0] == "3 more names" and not tab.is_visible("Cancel")
  })
}

test "of two people who both see a prospect as free, the second is told who is asking"
    with test_tabs {
  play(() => {
    Cast { ann, bo, roof, .. } = midway()
    (slow, quick) = (open_list(ann, roof), open_list(bo, roof))
    slow.set_network(:late_request(2s))
    slow.click("I'll ask Pia")
    quick.click("I'll ask Pia")
    expect quick.is_visible("You're asking Pia.")
    expect becomes_true(5s, () => slow.is_visible("Bo is the one asking Pia."))
    expect not slow.is_visible("You're asking Pia.")
  })
}

test "the rows that match a filter can be downloaded" with test_tabs {
  play(() => {
    Cast { bo, roof, .. } = midway()
    tab = bo.open_tab("/campaigns/{roof}/prospects?filter=status:pledged")
    tab.click("Download")
    expect tab.downloads()[0].text().lines()[1..] == [
      "Walt,10000,,Pledged,12000,10000,Ann,2027-03-01", "Xena,5000,,Pledged,750,,Ann,2027-03-01",
    ]
  })
}

test "the download has the rows of every page, and no cell that a spreadsheet would run"
    with test_tabs {
  play(() => {
    Cast { ann, bo, roof, .. } = Cast()
    _ = add_name(ann, roof, "Vera", 50_000, will_ask: true)
    fund = Details { name: "=Fund", hoped: 5_000, connection: "Rotary, \"Bud\"" }
    _ = ann.send(Server.prospects.add(roof, fund, false))
    _ = ann.send(Server.pasting.add_all(roof, List.filled_by(28, i => "G{i} $500").join("\n")))

    tab = open_list(bo, roof)
    expect names_listed(tab).size == 25
    lines = download(tab)
    expect lines.size == 31 and lines[0].starts_with("Name,Hoped for,")
    expect lines[2] == `"'=Fund","5000","Rotary, ""Bud""","To ask","","5000","Nobody","2027-03-01"`
  })
}

test "those who reach no level can be listed by themselves" with test_tabs {
  play(() => {
    Cast { bo, roof, .. } = midway()
    tab = bo.open_tab("/campaigns/{roof}/prospects?filter=level:0")
    expect names_listed(tab) == ["Xena"] and column(tab, 2) == "No level"
  })
}
