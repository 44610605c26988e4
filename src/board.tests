import calls { Edit }
import test_tabs { css }
import server/scenarios
import ./asking
import ./helpers/accounts { id_named, id_of, invite, joined }
import ./helpers/campaign { Cast, add_name, answer, midway, seen_by }
import ./helpers/screens { column, names_listed }
import ./main { play }
import ./people

test "the board's table adds up, and keeps only those leavers who took part"
    with scenarios, test_tabs {
  play(() => {
    Cast { chair, ann, bo, roof } = midway()
    for leaver in [ann, joined("Cy")] {
      _ = chair.send(Server.people.set_disabled(id_of(leaver), true))
    }

    _ = joined("Di")
    tab = bo.open_tab("/campaigns/{roof}/board")
    expect tab.texts(css(".member")) == ["Ann", "Chair", "Bo", "Di"] and tab.is_visible("No asker")
    expect [2, 3, 4, 5, 6, 7].map(number => column(tab, number)) == [
      "3 | 3 | 3 | 0 | 0",
      "0 | 0 | 1 | 0 | 4",
      "0 | 0 | 0 | 0 | 1",
      "0 | 0 | 1 | 0 | 0",
      "2 | 0 | 0 | 0 | 0",
      "$12,750 | $0 | $0 | $0 | $0",
    ]

    _ = add_name(chair, roof, "Abe", 500)
    expect scenarios.becomes_true(15s, () => column(tab, 2) == "3 | 4 | 3 | 0 | 0")
    tab.click(css(".member", text: "Ann"))
    expect names_listed(tab) == ["Walt", "Xena"]
  })
}

test "a pledge stays in the board's table when its asker's invitation is withdrawn" with scenarios {
  play(() => {
    Cast { chair, roof, .. } = Cast()
    _ = invite(chair, "Cy")
    (vera, cy_id) = (add_name(chair, roof, "Vera", 10_000), id_named(chair, "Cy"))
    chair.send(Server.asking.assign(seen_by(chair, vera), cy_id))
    answer(chair, vera, :pledged(9_000))
    chair.send(Server.people.withdraw(cy_id))
    expect chair.send(Server.board.shares(roof)).map(it => "{it.name} {it.raised}")
      == ["Chair 0", "Ann 0", "Bo 0", "Cy 9000"]
  })
}

test "a name that has a comma and a colon leads to just that person's asks"
    with scenarios, test_tabs {
  play(() => {
    Cast { ann, bo, roof, .. } = Cast()
    _ = add_name(ann, roof, "Vera", 50_000, will_ask: true)
    _ = add_name(bo, roof, "Walt", 5_000, will_ask: true)
    _ = ann.send(Server.account.rename(Edit.of("Ann", "Lee, Ann: Jr")))
    tab = bo.open_tab("/campaigns/{roof}/board")
    tab.click(css(".member", text: "Lee, Ann: Jr"))
    expect names_listed(tab) == ["Vera"]
  })
}
