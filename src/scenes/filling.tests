// A campaign's list fills up.
import tasks
import test_tabs
import server/scenarios { TestClient }
import /src/helpers/campaign { Cast, add_name, answer, remove, start_roof }
import /src/main { play }
import /src/pasting
import /src/prospects { Details }

with scenarios

const full = "A campaign holds up to 10,000 prospects, and no more fit."

fn add_guests(adder: TestClient, campaign_id: Str, count: Size) {
  for lines in List.filled_by(count, i => "Guest {i} $5,000").chunks(500) {
    _ = adder.send(Server.pasting.add_all(campaign_id, lines.join("\n")))
  }
}

test "a campaign takes 10,000 prospects, answered or not, and says how many more fit" {
  set_time_limit(5m)
  play(() => {
    Cast { chair, ann, roof, .. } = Cast()
    organ = start_roof(chair)
    add_guests(ann, roof, 9_996)
    walt = add_name(ann, roof, "Walt", 500)
    answer(chair, add_name(ann, roof, "Vera", 500), :declined)

    expect ann.send(Server.pasting.add_all(roof, "Abe $5\nCy $5\nDot $5")) fails e
      and e.message == "A campaign holds up to 10,000 prospects, and only 2 more fit."
    outcome = ann.send(Server.pasting.add_all(roof, "Abe $5\nCy $5\nVera $5\nABE $7"))
    expect outcome.added == 2 and outcome.skipped == ["Vera", "ABE"]

    expect add_name(chair, roof, "Dot", 5) fails e and e.message == full
    expect ann.send(Server.pasting.add_all(roof, "Dot $5")) fails e and e.message == full
    expect ann.send(Server.pasting.add_all(roof, "Vera $5")).skipped == ["Vera"]
    _ = add_name(ann, organ, "Dot", 5)

    remove(chair, walt)
    expect ann.send(Server.pasting.add_all(roof, "Dot $5\nEd $5")) fails e
      and e.message == "A campaign holds up to 10,000 prospects, and only 1 more fits."
    _ = add_name(chair, roof, "Dot", 5)
  })
}

test "of three people who reach for the last place at once, one gets it" {
  set_time_limit(5m)
  play(() => {
    Cast { chair, ann, bo, roof } = Cast()
    add_guests(ann, roof, 9_999)
    replies = tasks.map_index(3, i => match i {
      0 => ann.post_call(Server.prospects.add(roof, Details { name: "Vera", hoped: 5 }, true))
      1 => bo.post_call(Server.pasting.add_all(roof, "Walt $5"))
      else => chair.post_call(Server.pasting.add_all(roof, "Xena $5"))
    })

    expect replies.map(reply => reply.status()).sorted() == [200, 400, 400]
  })
}

test "the form says that a campaign is full, and keeps what was typed" with test_tabs {
  set_time_limit(5m)
  play(() => {
    Cast { chair, roof, .. } = Cast()
    add_guests(chair, roof, 10_000)
    tab = chair.open_tab("/campaigns/{roof}")
    tab.click("Add a prospect at $10,000")
    tab.type("Name", "Vera")
    tab.click("Add")
    expect tab.is_visible(full) and tab.value("Name") == "Vera"
  })
}
