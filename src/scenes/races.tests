// People act on the same thing at the same moment.
import calls { Edit }
import tasks
import server/scenarios { Reply, wait }
import /share/stage { Stage }
import /src/account
import /src/asking
import /src/helpers/accounts { as_chair, id_of, invite, joined }
import /src/helpers/campaign { Cast, add_name, answer, seen_by }
import /src/main { play }
import /src/notes
import /src/pasting
import /src/people
import /src/prospects { Details }
import /src/reset

with scenarios

// Sends some calls together, and returns their replies. Starting the server uses up so much of a
// simulation that it tries only about ten orders. So there's a simulation for each call that could
// set off first, and for each of several gaps between them.
fn race(count: Size, send: concurrent fn(Int) -> Reply) -> List<Reply> {
  (first, gap) = (each(0..count), each(0ms, 1ms, 2ms, 5ms))
  simulate(only: [], () => tasks.map_index(count, i => {
    wait(gap * (i - first).floor_mod(count))
    send(i)
  }))
}

// Returns the position of the only call that worked. The others have to be refused, and not get
// a 500.
fn winner_of(replies: [Reply]) -> Int {
  expect replies.count(reply => 400 <= reply.status() < 500) == replies.size - 1
  replies.find_where(reply => reply.status() == 200) else panic("no call worked")
}

test "four people reach for one prospect at once, and one of them becomes the asker" {
  play(() => {
    Cast { chair, ann, bo, roof } = Cast()
    vera = add_name(chair, roof, "Vera", 10_000)
    seen = seen_by(chair, vera)
    rivals = [ann, bo, joined("Cy"), copy chair]
    replies = race(rivals.size, i => rivals[i].post_call(Server.asking.take_on(seen)))
    expect replies.map(reply => reply.status()).sorted() == [200, 403, 403, 403]
    expect seen_by(chair, vera).value.asker_id == id_of(rivals[winner_of(replies)])
  })
}

test "of two answers that are sent at once, one is saved and the other is refused" {
  play(() => {
    Cast { chair, ann, roof, .. } = Cast()
    vera = add_name(ann, roof, "Vera", 10_000, will_ask: true)
    seen = seen_by(ann, vera)
    (senders, answers) = ([copy ann, chair], [Stage.pledged(8_000), Stage.declined])
    replies = race(2, i => senders[i].post_call(Server.asking.record(seen, answers[i])))
    winner = winner_of(replies)
    expect replies[1 - winner].contains("changed since you saw it")
    expect seen_by(ann, vera).value.stage == answers[winner]
  })
}

test "a pledge that's accepted isn't lost to a chair who moves or removes its giver" {
  play(() => {
    Cast { chair, ann, bo, roof } = Cast()
    (bo_id, seen) = (id_of(bo), seen_by(ann, add_name(ann, roof, "Vera", 10_000, will_ask: true)))
    replies = race(3, i => match i {
      0 => ann.post_call(Server.asking.record(seen, :pledged(8_000)))
      1 => chair.post_call(Server.asking.assign(seen, bo_id))
      else => chair.post_call(Server.prospects.remove(seen))
    })

    listed = bo.send(Server.prospects.list(roof))
      .map(it => "{it.asker else "nobody"} {it.ask.stage.raised()}")
    expect listed.join(", ") == ["Ann 8000", "Bo 0", ""][winner_of(replies)]
  })
}

test "a chair's note that's accepted isn't lost to a member who removes its prospect" {
  play(() => {
    Cast { chair, ann, roof, .. } = Cast()
    vera = add_name(ann, roof, "Vera", 10_000, will_ask: true)
    seen = seen_by(ann, vera)
    replies = race(2, i => match i {
      0 => ann.post_call(Server.prospects.remove(seen))
      else => chair.post_call(Server.notes.add(vera, "Selling her firm"))
    })

    expect chair.send(Server.prospects.list(roof)).is_empty() == (winner_of(replies) == 0)
  })
}

test "someone who is disabled just as they get a prospect isn't left as the asker" {
  play(() => {
    Cast { chair, ann, roof, .. } = Cast()
    seen = ["Vera", "Walt"].map(name => seen_by(ann, add_name(ann, roof, name, 10_000)))
    ann_id = id_of(ann)
    replies = race(4, i => match i {
      0 => chair.post_call(Server.people.set_disabled(ann_id, true))
      1 => chair.post_call(Server.asking.assign(seen[0], ann_id))
      2 => ann.post_call(Server.asking.take_on(seen[1]))
      else => ann.post_call(Server.prospects.add(roof, Details { name: "Xena", hoped: 5 }, true))
    })

    expect replies.map(reply => reply.status()) is [200, 200 | 400, 200 | 401, 200 | 401]
    expect chair.send(Server.prospects.list(roof)).all(it => it.asker is none)
  })
}

test "someone who is disabled just as their answer is taken back isn't left as the asker" {
  play(() => {
    Cast { chair, ann, roof, .. } = Cast()
    (ann_id, vera) = (id_of(ann), add_name(ann, roof, "Vera", 10_000, will_ask: true))
    answer(ann, vera, :declined)
    seen = seen_by(chair, vera)
    replies = race(2, i => match i {
      0 => chair.post_call(Server.people.set_disabled(ann_id, true))
      else => chair.post_call(Server.asking.record(seen, :asked))
    })

    expect replies.all(reply => reply.status() == 200)
    expect seen_by(chair, vera).value.asker_id is none
  })
}

test "a name that's added, pasted and given to another prospect at once is listed once" {
  play(() => {
    Cast { chair, ann, bo, roof } = Cast()
    (walt, vera) = (Details { name: "Walt", hoped: 500 }, Details { name: "Vera", hoped: 500 })
    walt_id = chair.send(Server.prospects.add(roof, walt, false))
    replies = race(3, i => match i {
      0 => ann.post_call(Server.prospects.add(roof, vera, true))
      1 => chair.post_call(Server.prospects.update(walt_id, Edit.of(walt, vera)))
      else => bo.post_call(Server.pasting.add_all(roof, "Vera $500"))
    })

    expect replies.all(reply => reply.status() == 200 or reply.contains("has already added Vera."))
    expect bo.send(Server.prospects.list(roof)).count(it => it.ask.name == "Vera") == 1
  })
}

test "two chairs who disable or demote each other leave one in charge" {
  play(() => {
    chairs = [as_chair(), joined("Ann", :chair)]
    (ids, is_disabling) = (chairs.map(id_of), each(true, false))
    replies = race(2, i => if is_disabling {
      chairs[i].post_call(Server.people.set_disabled(ids[1 - i], true))
    } else {
      chairs[i].post_call(Server.people.set_role(ids[1 - i], :member))
    })

    expect chairs[winner_of(replies)].send(Server.account.me()).is_chair
  })
}

test "a chair who goes just as they invite, or as their invitee joins, leaves no invitation" {
  play(() => {
    (chair, di) = (as_chair(), joined("Di", :chair))
    (di_id, eves_code, is_disabling) = (id_of(di), invite(di, "Eve", :chair), each(true, false))
    replies = race(3, i => match i {
      0 if is_disabling => chair.post_call(Server.people.set_disabled(di_id, true))
      0 => chair.post_call(Server.people.set_role(di_id, :member))
      1 => scenarios.anonymous().post_call(Server.reset.set_password(eves_code, "a-password"))
      else => di.post_call(Server.people.invite("Fay", "fay@example.com", :chair))
    })

    expect replies.map(reply => reply.status()) is [200, 200 | 400, 200 | 401 | 403]
    has_eve_joined = replies[1].status() == 200
    expect replies[0].contains("Eve") != has_eve_joined
    expect replies[0].contains("Fay") == (replies[2].status() == 200)
    expect chair.send(Server.people.list()).map(it => it.name).join(" ")
      == if has_eve_joined { "Chair Di Eve" } else { "Chair Di" }
  })
}
