// Who may take a prospect off the list.
import server/scenarios { TestClient }
import /share/stage { Stage }
import /src/asking { answer }
import /src/main { play }
import /src/notes
import /src/prospects { Cast, add_name, seen_by }

with scenarios

fn remove(person: TestClient, id: Str) { person.send(Server.prospects.remove(seen_by(person, id))) }

test "a member can't erase a chair's note by removing its prospect" {
  play(() => {
    Cast { chair, ann, roof, .. } = Cast()
    vera = add_name(ann, roof, "Vera", 10_000, will_ask: each(false, true))
    chair.send(Server.notes.add(vera, "Selling her firm"))
    expect remove(ann, vera) fails e and e.kind is :forbidden
    expect chair.send(Server.notes.list(vera))?.size == 1
  })
}

test "only a chair removes someone whose answer was taken back" {
  play(() => {
    Cast { chair, ann, roof, .. } = Cast()
    abe = add_name(ann, roof, "Abe", 10_000, will_ask: true)
    seen_before = seen_by(ann, abe)
    answer(ann, abe, each(Stage.pledged(5_000), Stage.declined))
    answer(ann, abe, :to_ask)
    expect ann.send(Server.prospects.remove(seen_before)) fails e and e.kind is :forbidden
    remove(chair, abe)
  })
}

test "a member removes someone who was only ever thinking it over" {
  play(() => {
    Cast { ann, roof, .. } = Cast()
    abe = add_name(ann, roof, "Abe", 10_000, will_ask: true)
    answer(ann, abe, :asked)
    answer(ann, abe, each(Stage.asked, Stage.to_ask))
    remove(ann, abe)
    expect ann.send(Server.prospects.list(roof)).is_empty()
  })
}
