import server/backend
import server/saved_state
import server/scenarios { anonymous }
import ./asking
import ./helpers/campaign { Cast, add_name }
import ./helpers/tables { broken_rule, state_listing }
import ./main { play }
import ./pasting

test "a visitor gets no names, and a made-up campaign takes none" with scenarios {
  play(() => {
    Cast { ann, roof, .. } = Cast()
    expect anonymous().send(Server.prospects.list(roof)) fails e and e.kind is :signed_out
    expect add_name(anonymous(), roof, "Vera", 5) fails e and e.kind is :signed_out
    expect add_name(ann, "made-up", "Vera", 5) fails e and e.message == "There's no such campaign."
  })
}

// A test can't fake a chair, so this calls as Cy, who has no account.
test "an ask that an earlier build left with someone who has gone isn't freed by other changes" {
  var db = state_listing(["Walt"]), tx = saved_state.fake_tx("cy", Moment.epoch())
  db.names.put("cy", "Cy")
  _ = db.prospects.update("Walt", it => { (it.asker_id, it.stage) = ("cy", :asked) })

  (cy, stage) = (backend.fake_user("cy"), each(Stage.to_ask, Stage.asked, Stage.declined))
  asking.record(cy, edit db, edit tx, Seen.of(one(cy, db, "Walt").ask), stage)
  expect one(cy, db, "Walt").asker == "Cy"
}

test "a campaign that's already over the limit is listed and worked on, and takes no more" {
  // The earlier build let in a blank name and a pair too, which mustn't get in the way.
  (blank, guests) = (Text("\u{3164}"), List.filled_by(9_998, i => "Guest {i}"))
  var db = state_listing(guests + [blank, "Vera Lind", "Vera\u{3000}Lind"], asker_id: "ann")
  var tx = saved_state.fake_tx("ann", Moment.epoch())
  (ann, before) = (backend.fake_user("ann"), copy db)
  expect list(ann, db, "roof").size == 10_001
  asking.record(ann, edit db, edit tx, Seen.of(one(ann, db, blank).ask), :pledged(500))
  expect broken_rule(before, db, edit tx) == "" and one(ann, db, blank).ask.stage == :pledged(500)

  abe = Details { name: "Abe", hoped: 5 }
  expect add(ann, edit db, edit tx, "roof", abe, false) fails calls.CallError(e)
    and e.message.ends_with("no more fit.")
  expect pasting.add_all(ann, edit db, edit tx, "roof", "Abe $5") fails calls.CallError(e)
    and e.message.ends_with("no more fit.")
}
