import test_tabs { css }
import time
import server/scenarios
import ./asking
import ./helpers/accounts { id_of }
import ./helpers/campaign { Cast, add_name, answer, rename, seen_by, start_roof }
import ./helpers/screens { open_prospect }
import ./main { play }
import ./prospects

with scenarios

test "a prospect's history has each change, by whoever made it, and no save that changed nothing"
    with test_tabs {
  play(() => {
    Cast { chair, ann, bo, roof } = Cast()
    vera = add_name(ann, roof, "Vera", 50_000, will_ask: true)
    _ = add_name(ann, roof, "Walt", 5_000)
    for _ in 0..2 { answer(ann, vera, :asked) }
    ann.send(Server.asking.hand_back(seen_by(ann, vera)))
    chair.send(Server.asking.assign(seen_by(chair, vera), id_of(bo)))
    for _ in 0..2 { rename(bo, vera, "Vera Lind") }
    answer(bo, vera, :declined)
    answer(chair, vera, :pledged(9_000))
    expect open_prospect(ann, roof, vera).texts(css(".news p")) == [
      "Chair recorded a pledge of $9,000 from Vera Lind.",
      "Bo recorded that Vera Lind declined.",
      "Bo edited the details of Vera Lind.",
      "Chair chose Bo to ask Vera.",
      "Ann freed Vera for someone else to ask.",
      "Ann recorded that Vera is thinking it over.",
      "Ann took on Vera.",
      "Ann added Vera, hoping for $50,000.",
    ]
  })
}

test "a campaign shows its own latest news, even of a name that's been removed" with test_tabs {
  play(() => {
    Cast { chair, ann, roof: earlier, .. } = Cast()
    (roof, later) = (start_roof(chair), start_roof(chair))
    ann.send(
      Server.prospects.remove(seen_by(ann, add_name(ann, roof, "Vera", 500, will_ask: true)))
    )
    for i in 0..10 {
      _ = add_name(ann, if i == 0 { earlier } else { later }, "Other {i}", 5)
    }

    expect ann.open_tab("/campaigns/{roof}").texts(css(".news p"))
      == ["Ann removed Vera.", "Ann took on Vera.", "Ann added Vera, hoping for $500."]

    latest = ann.send(Server.history.latest(later))
    expect latest.size == 8 and latest[0].text.contains("Other 9")
  })
}

test "taking a pledge back adds a line at that time, and leaves the pledge's line" {
  play(() => {
    Cast { ann, roof, .. } = Cast()
    vera = add_name(ann, roof, "Vera", 50_000, will_ask: true)
    answer(ann, vera, :pledged(9_000))
    scenarios.move_clock(48h)
    answer(ann, vera, :to_ask)
    expect ann.send(Server.history.of_prospect(vera))[..2]
        .map(it => "{time.date(it.at)}: {it.text}")
      == [
        "2027-03-03: Ann recorded that Vera hasn't been asked yet.",
        "2027-03-01: Ann recorded a pledge of $9,000 from Vera.",
      ]
  })
}
