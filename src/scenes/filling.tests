// A campaign's list fills up.
import server/scenarios { TestClient }
import /src/asking { answer }
import /src/campaigns { start_roof }
import /src/main { play }
import /src/pasting
import /src/prospects { Cast, add_name, seen_by }

with scenarios

fn add_guests(adder: TestClient, campaign_id: Str, count: Size) {
  for lines in List.filled_by(count, i => "Guest {i} $5,000").chunks(500) {
    _ = adder.send(Server.pasting.add_all(campaign_id, lines.join("\n")))
  }
}

test "a campaign takes 10,000 prospects, answered or not, and says how many more fit" {
  set_time_limit(5m)
  play(() => {
    Cast { chair, ann, roof, .. } = Cast()
    organ = start_roof(chair)
    add_guests(ann, roof, 9_996)
    walt = add_name(ann, roof, "Walt", 500)
    answer(chair, add_name(ann, roof, "Vera", 500), :declined)

    expect ann.send(Server.pasting.add_all(roof, "Abe $5\nCy $5\nDot $5")) fails e
      and e.message == "A campaign holds up to 10,000 prospects, and only 2 more fit."
    outcome = ann.send(Server.pasting.add_all(roof, "Abe $5\nCy $5\nVera $5\nABE $7"))
    expect outcome.added == 2 and outcome.skipped == ["Vera", "ABE"]

    full = "A campaign holds up to 10,000 prospects, and no more fit."
    expect add_name(chair, roof, "Dot", 5) fails e and e.message == full
    expect ann.send(Server.pasting.add_all(roof, "Dot $5")) fails e and e.message == full
    expect ann.send(Server.pasting.add_all(roof, "Vera $5")).skipped == ["Vera"]
    _ = add_name(ann, organ, "Dot", 5)

    chair.send(Server.prospects.remove(seen_by(chair, walt)))
    expect ann.send(Server.pasting.add_all(roof, "Dot $5\nEd $5")) fails e
      and e.message == "A campaign holds up to 10,000 prospects, and only 1 more fits."
    _ = add_name(chair, roof, "Dot", 5)
  })
}
