import server/backend
import server/saved_state
import server/scenarios { anonymous }
import ./asking
import ./helpers/campaign { Cast, add_name, rename, seen_by, start_roof }
import ./helpers/tables { broken_rule, state_listing }
import ./main { play }
import ./pasting

test "nobody is on one campaign's list twice, though they may be on another's" with scenarios {
  play(() => {
    Cast { chair, ann, bo, roof } = Cast()
    vera = add_name(ann, roof, "Vera Lind", 10_000)
    refusal = "Ann has already added Vera Lind."
    expect add_name(bo, roof, " vera  LIND", 5_000) fails e and e.message == refusal
    expect rename(bo, add_name(bo, roof, "Walt", 5_000), "vera lind") fails e
      and e.message == refusal
    rename(ann, vera, "VERA LIND")
    _ = add_name(bo, start_roof(chair), "Vera Lind", 5_000)
    expect bo.send(Server.prospects.list(roof)).map(it => it.ask.name) == ["VERA LIND", "Walt"]
  })
}

test "a name is removed only by whoever added it or a chair, and can then be added again"
    with scenarios {
  play(() => {
    Cast { chair, ann, bo, roof } = Cast()
    for remover in [copy ann, chair] {
      seen = seen_by(bo, add_name(ann, roof, "Vera", 10_000, will_ask: true))
      expect bo.send(Server.prospects.remove(seen)) fails e
        and e.message == "Only a chair, or whoever added Vera, can remove them."
      remover.send(Server.prospects.remove(seen))
      expect remover.send(Server.prospects.remove(seen)) fails e
        and e.message == "That prospect is no longer on the list."
    }
  })
}

test "a visitor gets no names, and a made-up campaign takes none" with scenarios {
  play(() => {
    Cast { ann, roof, .. } = Cast()
    expect anonymous().send(Server.prospects.list(roof)) fails e and e.kind is :signed_out
    expect add_name(anonymous(), roof, "Vera", 5) fails e and e.kind is :signed_out
    expect add_name(ann, "made-up", "Vera", 5) fails e and e.message == "There's no such campaign."
  })
}

test "another kind of space doesn't make another name" with scenarios {
  play(() => {
    Cast { ann, bo, roof, .. } = Cast()
    _ = add_name(ann, roof, "Yamada Taro", 10_000)

    // A Japanese keyboard types the first of these, and the others come from typeset text.
    for space in ["\u{3000}", "\u{a0}", "\u{2003}", "\u{2009}", " \u{202f}"] {
      expect add_name(bo, roof, "Yamada{space}Taro", 5_000) fails e
        and e.message == "Ann has already added Yamada Taro."
    }
  })
}

fn save_details(edit db: State, id: Text, details: Details) {
  before = copy db
  later = Moment.epoch() + 1s * db.events.size()  // so that its line of history has a new id
  var tx = saved_state.fake_tx("ann", later)
  change = Edit.of(db.prospects.get(id)?.details else never, details)
  _ = update(backend.fake_user("ann"), edit db, edit tx, id, change)
  expect broken_rule(before, db, edit tx) == ""
}

test "a pair that an earlier build let in can be worked on and renamed, but not added to" {
  pair: List<Text> = ["Vera Lind", "Vera\u{3000}Lind"]
  var db = state_listing(pair + ["Walt"])
  for name in pair { save_details(edit db, name, Details { name, hoped: 7 }) }
  third = Details { name: "vera lind", hoped: 7 }
  expect save_details(edit db, "Walt", third) fails calls.CallError(e) and e.kind is :invalid
  save_details(edit db, "Vera Lind", Details { name: "Vera Lind Jr", hoped: 7 })
}

test "either of a pair that differ by a braille blank or an apostrophe can be given an answer" {
  pairs: List<List<Text>> = [["Vera Lee", "Vera Lee\u{2800}"], ["O'Brien", "O´Brien"]]
  names = pairs[each(0, 1)]
  var db = state_listing(names, asker_id: "ann"), tx = saved_state.fake_tx("ann", Moment.epoch())
  (ann, before, id) = (backend.fake_user("ann"), copy db, names[each(0, 1)])
  asking.record(ann, edit db, edit tx, Seen.of(one(ann, db, id).ask), :pledged(500))
  expect broken_rule(before, db, edit tx) == ""
  expect list(ann, db, "roof").map(it => it.ask.stage.raised())
    == names.map(name => if name == id { 500 } else { 0 })
}

test "both O'Briens that an earlier build let in can be edited, and a third is refused" {
  names: List<Text> = ["O'Brien", "O´Brien"]
  var db = state_listing(names + ["Walt"])
  for name in names { save_details(edit db, name, Details { name, hoped: 7 }) }
  third = Details { name: "O′Brien", hoped: 7 }
  expect save_details(edit db, "Walt", third) fails calls.CallError(e)
    and e.message == "Ann has already added O'Brien."
}

// A test can't fake a chair, so this calls as Cy, who has no account.
test "an ask that an earlier build left with someone who has gone isn't freed by other changes" {
  var db = state_listing(["Walt"]), tx = saved_state.fake_tx("cy", Moment.epoch())
  db.names.put("cy", "Cy")
  _ = db.prospects.update("Walt", it => { (it.asker_id, it.stage) = ("cy", :asked) })

  (cy, stage) = (backend.fake_user("cy"), each(Stage.to_ask, Stage.asked, Stage.declined))
  asking.record(cy, edit db, edit tx, Seen.of(one(cy, db, "Walt").ask), stage)
  expect one(cy, db, "Walt").asker == "Cy"
}

test "a blank name that an earlier build let in stays until it's changed to a real one" {
  blank: Text = "\u{3164}"
  var db = state_listing([blank, "Vera"])
  save_details(edit db, blank, Details { name: blank, hoped: 7 })
  another_blank = Details { name: "\u{ffa0}", hoped: 7 }
  expect save_details(edit db, each(copy blank, "Vera"), another_blank) fails calls.CallError(e)
    and e.message.starts_with("Enter a name")
  save_details(edit db, blank, Details { name: "Walt", hoped: 7 })
}

test "a campaign that's already over the limit is listed and worked on, and takes no more" {
  // The earlier build let in a blank name and a pair too, which mustn't get in the way.
  (blank, guests) = (Text("\u{3164}"), List.filled_by(9_998, i => "Guest {i}"))
  var db = state_listing(guests + [blank, "Vera Lind", "Vera\u{3000}Lind"], asker_id: "ann")
  var tx = saved_state.fake_tx("ann", Moment.epoch())
  (ann, before) = (backend.fake_user("ann"), copy db)
  expect list(ann, db, "roof").size == 10_001
  asking.record(ann, edit db, edit tx, Seen.of(one(ann, db, blank).ask), :pledged(500))
  expect broken_rule(before, db, edit tx) == "" and one(ann, db, blank).ask.stage == :pledged(500)

  abe = Details { name: "Abe", hoped: 5 }
  expect add(ann, edit db, edit tx, "roof", abe, false) fails calls.CallError(e)
    and e.message.ends_with("no more fit.")
  expect pasting.add_all(ann, edit db, edit tx, "roof", "Abe $5") fails calls.CallError(e)
    and e.message.ends_with("no more fit.")
}

test "a name that looks the same is the same, however it was typed or copied" with scenarios {
  play(() => {
    Cast { ann, bo, roof, .. } = Cast()
    _ = add_name(ann, roof, "Sofia O'Brien-Lee", 10_000)
    for name in [
      "Sofia O\u{2019}Brien-Lee",           // from an iPhone's keyboard
      "\u{202a}Sofia O'Brien-Lee\u{202c}",  // from an address book
      "Sofia\u{200b} O'Brien\u{2011}Lee",   // from a web page
      "So\u{fb01}a O'Brien-Lee",            // from a PDF
    ] {
      expect add_name(bo, roof, name, 5_000) fails e
        and e.message == "Ann has already added Sofia O'Brien-Lee."
    }
  })
}

test "the name that has the longest key is saved, and read back at a start" with scenarios {
  play(() => {
    Cast { ann, roof, .. } = Cast()
    name = "\u{fdfa}".repeat(100)  // This one ligature stands for 18 characters.
    _ = add_name(ann, roof, name, 500)
    scenarios.start([])
    expect add_name(ann, roof, name, 500) fails e and e.kind is :invalid
  })
}
