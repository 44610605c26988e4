// What becomes of an answer's asker once they've left the board.
import test_tabs { BrowserTab, css }
import server/scenarios { TestClient }
import /src/asking
import /src/board
import /src/helpers/accounts { id_named, id_of, invite, joined }
import /src/helpers/campaign { Cast, add_name, answer, seen_by }
import /src/helpers/screens { facts, open_prospect }
import /src/history
import /src/main { play }
import /src/people

with scenarios

fn take_back(chair: TestClient, campaign_id: Str, id: Str, choice: Str) -> BrowserTab {
  tab = open_prospect(chair, campaign_id, id)
  tab.click("Correct answer from {seen_by(chair, id).value.name}")
  tab.click(choice)
  tab.click("Save")
  tab
}

// The newest comes first.
fn history_of(person: TestClient, id: Str) -> List<Text> {
  person.send(Server.history.of_prospect(id)).map(it => it.text)
}

test "taking back an answer frees the prospect of someone who is disabled, and correcting it doesn't"
    with test_tabs {
  set_time_limit(2m)
  play(() => {
    (Cast { chair, bo, roof, .. }, cy) = (Cast(), joined("Cy"))
    [vera, abe] =
      ["Vera", "Abe"].map(name => add_name(cy, roof, name, 50_000, will_ask: true)) else never
    answer(cy, vera, :declined)
    answer(cy, abe, :pledged(5_000))
    _ = chair.send(Server.people.set_disabled(id_of(cy), true))

    expect facts(take_back(chair, roof, vera, "They're thinking it over"))[1] == "Nobody"
    expect history_of(bo, vera)[..3] == [
      "Chair freed Vera for someone else to ask.",
      "Chair recorded that Vera is thinking it over.",
      "Cy recorded that Vera declined.",
    ]

    tab = bo.open_tab("/campaigns/{roof}/my-asks")
    expect tab.texts(css(".free a")) == ["Vera"]
    tab.click("I'll ask Vera")
    expect tab.texts(css(".waiting a")) == ["Vera"]

    answer(chair, abe, :pledged(6_000))
    expect bo.send(Server.board.shares(roof)).first_where(it => it.name == "Cy")?.raised == 6_000
  })
}

test "taking back an answer frees the prospect of someone whose invitation was withdrawn"
    with test_tabs {
  play(() => {
    Cast { chair, roof, .. } = Cast()
    _ = invite(chair, "Wanda")
    (wanda_id, pat) = (id_named(chair, "Wanda"), add_name(chair, roof, "Pat", 10_000))
    chair.send(Server.asking.assign(seen_by(chair, pat), wanda_id))
    answer(chair, pat, :pledged(10_000))
    chair.send(Server.people.withdraw(wanda_id))
    expect facts(take_back(chair, roof, pat, "They haven't been asked yet"))[1] == "Nobody"
  })
}

test "someone who has been enabled again stays the asker when an answer is taken back" {
  play(() => {
    (Cast { chair, roof, .. }, cy) = (Cast(), joined("Cy"))
    (cy_id, abe) = (id_of(cy), add_name(cy, roof, "Abe", 50_000, will_ask: true))
    answer(cy, abe, :pledged(5_000))
    for is_disabled in [true, false] {
      _ = chair.send(Server.people.set_disabled(cy_id, is_disabled))
    }

    before = history_of(chair, abe)
    answer(chair, abe, :asked)
    expect seen_by(chair, abe).value.asker_id == cy_id
    expect history_of(chair, abe) == ["Chair recorded that Abe is thinking it over."] + before
  })
}
