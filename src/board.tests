import test_tabs { css }
import server/scenarios
import ./main { play }
import ./people { id_of, invited }
import ./prospects { Cast }
import ./scenes/listing { column, names_listed }
import ./scenes/midway { midway }

test "the board's table adds up, and keeps only those leavers who took part"
    with scenarios, test_tabs {
  play(() => {
    Cast { chair, ann, bo, roof } = midway()
    for leaver in [ann, invited("Cy")] {
      chair.send(Server.people.set_disabled(id_of(leaver), true))
    }

    _ = invited("Di")
    tab = bo.open_tab("/campaigns/{roof}/board")
    expect tab.texts(css(".member")) == ["Ann", "Chair", "Bo", "Di"] and tab.is_visible("No asker")
    expect [2, 3, 4, 5, 6, 7].map(number => column(tab, number)) == [
      "3 | 3 | 3 | 0 | 0",
      "0 | 0 | 1 | 0 | 4",
      "0 | 0 | 0 | 0 | 1",
      "0 | 0 | 1 | 0 | 0",
      "2 | 0 | 0 | 0 | 0",
      "$12,750 | $0 | $0 | $0 | $0",
    ]

    _ = prospects.add_name(chair, roof, "Abe", 500)
    expect scenarios.becomes_true(15s, () => column(tab, 2) == "3 | 4 | 3 | 0 | 0")
    tab.click(css(".member", text: "Ann"))
    expect names_listed(tab) == ["Walt", "Xena"]
  })
}
