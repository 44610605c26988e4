// When each prospect last had any activity. A scene starts just after 09:00 UTC on March 1, 2027.
import time
import server/scenarios { TestClient, move_clock }
import /src/asking { answer }
import /src/main { play }
import /src/notes
import /src/prospects { Cast, add_name, seen_by }

with scenarios

fn dates_sent_to(reader: TestClient, campaign_id: Str) -> List<Text> {
  reader.send(Server.prospects.list(campaign_id))
    .map(it => it.last_activity.map(at => "{time.date(at)}") else "none")
}

test "a note counts for whoever may read it now, and for nobody else" {
  play(() => {
    Cast { chair, ann, bo, roof } = Cast()
    vera = add_name(ann, roof, "Vera", 50_000, will_ask: true)
    move_clock(24h)
    ann.send(Server.notes.add(vera, "Called her"))
    expect [chair, ann, bo].flat_map(it => dates_sent_to(it, roof))
      == ["2027-03-02", "2027-03-02", "2027-03-01"]

    move_clock(24h)
    ann.send(Server.asking.hand_back(seen_by(ann, vera)))
    move_clock(24h)
    chair.send(Server.notes.add(vera, "Needs an asker"))
    expect [chair, ann, bo].flat_map(it => dates_sent_to(it, roof))
      == ["2027-03-04", "2027-03-03", "2027-03-03"]
  })
}

test "a clock that ran fast doesn't hide what has happened since it was put right" {
  play(() => {
    Cast { ann, roof, .. } = Cast()
    vera = add_name(ann, roof, "Vera", 50_000, will_ask: true)
    move_clock(120h)
    ann.send(Server.notes.add(vera, "Called her"))
    answer(ann, vera, :asked)
    move_clock(-96h)
    if each(true, false) { scenarios.start([]) }
    if each(true, false) {
      answer(ann, vera, :declined)
    } else {
      ann.send(Server.notes.add(vera, "Called again"))
    }

    expect dates_sent_to(ann, roof) == ["2027-03-02"]
  })
}
