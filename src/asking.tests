import server/scenarios { TestClient, kill, start }
import ./helpers/accounts { id_named, id_of, invite }
import ./helpers/campaign { Cast, add_name, answer, remove, rename, seen_by }
import ./main { play }
import ./people
import ./permissions { Action }

with scenarios

test "the right to record an answer moves with the prospect" {
  play(() => {
    Cast { chair, ann, bo, roof } = Cast()
    vera = add_name(ann, roof, "Vera", 10_000)
    expect answer(ann, vera, :declined) fails e
      and e.message == "You aren't asking Vera. Take them on first."
    ann.send(Server.asking.take_on(seen_by(ann, vera)))
    answer(ann, vera, :asked)

    stale = seen_by(ann, vera)
    chair.send(Server.asking.assign(stale, id_of(bo)))
    expect ann.send(Server.asking.record(stale, :declined)) fails e
      and e.message == "Bo is the one asking Vera."
    answer(bo, vera, :pledged(7_500))
    answer(chair, vera, :pledged(7_000))
    expect ann.send(Server.prospects.one(vera)).asker == "Bo"
  })
}

fn attempt(action: Action, person: TestClient, id: Str) {
  seen = seen_by(person, id)
  match action {
    :take_on => person.send(Server.asking.take_on(seen))
    :hand_back => person.send(Server.asking.hand_back(seen))
    :assign => person.send(Server.asking.assign(seen, id_of(person)))
    :record => person.send(Server.asking.record(seen, :pledged(1)))
    :update => rename(person, id, "{seen.value.name} Jr")
    :remove => person.send(Server.prospects.remove(seen))
  }
}

// Tries each action on a fresh prospect that Ann added, and returns those that work. Those have to
// be just the ones that the page is told to offer.
fn possible(cast: Cast, person: TestClient, asker_id: Text?, stage: Stage) -> Text {
  var worked = List<Text>()
  for action in Action.all {
    id = add_name(cast.ann, cast.roof, "Prospect {Random.below(1 << 50)}", 10_000)
    cast.chair.send(Server.asking.assign(seen_by(cast.chair, id), asker_id))
    answer(cast.chair, id, stage)
    if person.send(Server.prospects.one(id)).allowed.has(action) {
      attempt(action, person, id)
      worked.push(action.name)
    } else {
      expect attempt(action, person, id) fails e and e.kind is :forbidden
    }
  }

  worked.join(" ")
}

test "what each person may do before the answer" {
  play(() => {
    cast = Cast()
    bo_id = id_of(cast.bo)
    expect possible(cast, cast.ann, none, :to_ask) == "take_on update"
    expect possible(cast, cast.bo, none, :to_ask) == "take_on"
    expect possible(cast, cast.chair, none, :to_ask) == "take_on assign record update remove"
    expect possible(cast, cast.ann, none, :asked) == "take_on"
    expect possible(cast, cast.ann, id_of(cast.ann), :asked) == "hand_back record update remove"
    expect possible(cast, cast.ann, bo_id, :asked) == ""
    expect possible(cast, cast.bo, bo_id, :asked) == "hand_back record update"
    expect possible(cast, cast.chair, bo_id, :asked) == "assign record update remove"
  })
}

test "what each person may do after the answer" {
  play(() => {
    (cast, stage) = (Cast(), each(Stage.pledged(5_000), Stage.declined))
    bo_id = id_of(cast.bo)
    expect possible(cast, cast.ann, bo_id, stage) == ""
    expect possible(cast, cast.bo, bo_id, stage) == "record update"
    expect possible(cast, cast.chair, bo_id, stage) == "record update"
    expect possible(cast, cast.bo, none, stage) == ""
  })
}

test "someone who leaves gives up their open asks, keeps their pledges, and gets no more" {
  play(() => {
    Cast { chair, ann, bo, roof } = Cast()
    (ann_id, vera) = (id_of(ann), add_name(ann, roof, "Vera", 10_000, will_ask: true))
    answer(ann, add_name(ann, roof, "Walt", 5_000, will_ask: true), :pledged(5_000))
    _ = add_name(bo, roof, "Xena", 5_000, will_ask: true)
    _ = chair.send(Server.people.set_disabled(ann_id, true))
    expect bo.send(Server.prospects.list(roof)).map(it => it.asker else "nobody")
      == ["nobody", "Ann", "Bo"]
    expect chair.send(Server.asking.assign(seen_by(chair, vera), each(ann_id, "made-up"))) fails e
      and e.message == "That person is no longer on the board."
  })
}

test "withdrawing an invitation frees the prospects that were waiting for them" {
  play(() => {
    Cast { chair, roof, .. } = Cast()
    vera = add_name(chair, roof, "Vera", 10_000)
    _ = invite(chair, "Cy")
    cy_id = id_named(chair, "Cy")
    chair.send(Server.asking.assign(seen_by(chair, vera), cy_id))
    chair.send(Server.people.withdraw(cy_id))
    expect seen_by(chair, vera).value.asker_id is none
  })
}

test "a pledge that's sent again after a crash or a failed disk is saved, and outlives a restart" {
  play(() => {
    Cast { ann, roof, .. } = Cast()
    vera = add_name(ann, roof, "Vera", 10_000, will_ask: true)
    pledge = Server.asking.record(seen_by(ann, vera), :pledged(7_500))
    same_call = ann.with_header("idempotency-key", "veras-pledge")
    _ = simulate(() => same_call.post_call(pledge))
    same_call.send(pledge)
    kill()
    start([])
    expect seen_by(ann, vera).value.stage == :pledged(7_500)
  })
}

test "a refusal says why an asker can't be set, or a prospect handed back or removed" {
  play(() => {
    Cast { chair, ann, bo, roof } = Cast()
    vera = add_name(ann, roof, "Vera", 50_000, will_ask: true)
    expect attempt(:take_on, ann, vera) fails e and e.message == "You're already asking Vera."
    expect ann.send(Server.asking.assign(seen_by(ann, vera), id_of(bo))) fails e
      and e.message == "Only a chair can choose someone else to ask."

    answer(ann, vera, :declined)
    refusal = "Vera has already answered."
    expect attempt(:hand_back, ann, vera) fails e and e.message == refusal
    for person in [chair, bo] { expect remove(person, vera) fails e and e.message == refusal }
  })
}
