// Who may take a prospect off the list.
import test_tabs { css }
import server/scenarios { TestClient }
import /share/stage { Stage }
import /src/asking
import /src/campaigns
import /src/helpers/campaign { Cast, add_name, answer, remove, seen_by }
import /src/helpers/screens { open_prospect }
import /src/main { play }
import /src/notes
import /src/prospects

with scenarios

test "another member can't remove an adder's own ask, and a removed name can be added again" {
  play(() => {
    Cast { chair, ann, bo, roof } = Cast()
    for remover in [copy ann, chair] {
      seen = seen_by(bo, add_name(ann, roof, "Vera", 10_000, will_ask: true))
      expect bo.send(Server.prospects.remove(seen)) fails e
        and e.message == "Only a chair, or whoever added Vera, can remove them."
      remover.send(Server.prospects.remove(seen))
      expect remover.send(Server.prospects.remove(seen)) fails e
        and e.message == "That prospect is no longer on the list."
    }
  })
}

test "a member can't erase a chair's note by removing its prospect" {
  play(() => {
    Cast { chair, ann, roof, .. } = Cast()
    vera = add_name(ann, roof, "Vera", 10_000, will_ask: each(false, true))
    chair.send(Server.notes.add(vera, "Selling her firm"))
    expect remove(ann, vera) fails e and e.kind is :forbidden
    expect chair.send(Server.notes.list(vera))?.size == 1
  })
}

test "only a chair removes someone whose answer was taken back" {
  play(() => {
    Cast { chair, ann, roof, .. } = Cast()
    abe = add_name(ann, roof, "Abe", 10_000, will_ask: true)
    seen_before = seen_by(ann, abe)
    answer(ann, abe, each(Stage.pledged(5_000), Stage.declined))
    answer(ann, abe, :to_ask)
    expect ann.send(Server.prospects.remove(seen_before)) fails e and e.kind is :forbidden
    remove(chair, abe)
  })
}

test "a member removes someone who was only ever thinking it over" {
  play(() => {
    Cast { ann, roof, .. } = Cast()
    abe = add_name(ann, roof, "Abe", 10_000, will_ask: true)
    answer(ann, abe, :asked)
    answer(ann, abe, each(Stage.asked, Stage.to_ask))
    remove(ann, abe)
    expect ann.send(Server.prospects.list(roof)).is_empty()
  })
}

const take_on_first = "To remove them, take them on first."
const chair_must = "If they don't belong on the list, a chair must remove them."

// What a prospect's page offers or says about removing them.
fn shown_to(person: TestClient, campaign_id: Str, id: Str) -> Text {
  tab = open_prospect(person, campaign_id, id)
  button = if tab.is_visible("Remove") { "Remove" } else { "" }
  advice = tab.texts(css("hgroup p"))[1..].join(" ")
  tab.close()
  "{button}{advice}"
}

test "an adder is told what stands in the way, and of a note only once they're asking"
    with test_tabs {
  play(() => {
    Cast { chair, ann, bo, roof } = Cast()
    (vera, walt) = (add_name(ann, roof, "Vera", 10_000), add_name(ann, roof, "Walt", 10_000))
    chair.send(Server.notes.add(vera, "Selling her firm"))
    for (id, name) in [(copy vera, "Vera"), (copy walt, "Walt")] {
      expect open_prospect(chair, roof, id)
        .is_visible("Anyone on the board who takes them on can read these.")
      expect shown_to(ann, roof, id) == take_on_first and shown_to(bo, roof, id) == ""
      expect remove(ann, id) fails e
        and e.message == "You aren't asking {name}. Take them on first."
      ann.send(Server.asking.take_on(seen_by(ann, id)))
    }

    ann.send(Server.notes.add(walt, "An old friend"))
    expect shown_to(ann, roof, walt) == "Remove"
    remove(ann, walt)
    expect shown_to(ann, roof, vera) == chair_must and shown_to(chair, roof, vera) == "Remove"
    expect remove(ann, vera) fails e and e.message.starts_with("A chair must remove Vera")

    chair.send(Server.notes.delete(vera, (chair.send(Server.notes.list(vera)) else never)[0].id))
    expect shown_to(ann, roof, vera) == "Remove"
    remove(ann, vera)
  })
}

test "an adder is sent to a chair only when a chair could remove the prospect" with test_tabs {
  play(() => {
    Cast { chair, ann, roof, .. } = Cast()
    abe = add_name(ann, roof, "Abe", 10_000, will_ask: true)
    answer(ann, abe, :pledged(5_000))
    expect shown_to(ann, roof, abe) == ""
    answer(ann, abe, :to_ask)
    expect shown_to(ann, roof, abe) == chair_must
    chair.send(Server.campaigns.set_closed(roof, true))
    expect shown_to(ann, roof, abe) == ""
  })
}
