// These tests break each rule on purpose. The mutations never do, so nothing else would notice if
// one were weakened.
import server/members
import server/private_rows { Private }
import ../share/gift_table
import ../share/stage { Stage }
import ./helpers/tables { broken_rule }
import ./roles { Role }
import ./state { database, Details, Happening, Note }

// Bo has added every prospect. Nobody is asking "free", Ann is asking "taken", and "donor" has
// pledged to her. Bo has asked "own" himself, and "dropped" was asked and then handed back. "past"
// is in a campaign that's closed. Bo is also asking "noted", on whom the chair has a note, and two
// whose answers he took back.
fn sample_state() -> State {
  var sample = State {}
  roof = Campaign {
    name: "New roof",
    goal: 100_000,
    ends_on: none,
    levels: gift_table.roof_levels(),
  }

  sample.names.insert("bo", "Bo")
  for id in ["roof", "other"] { sample.campaigns.insert(id, roof) }
  sample.campaigns.insert("closed", Campaign { ..roof, is_closed: true })
  sample.prospects.insert("past", Prospect {
    ..bos("past"),
    campaign_id: "closed",
    asker_id: "ann",
  })

  sample.prospects.insert("free", bos("free"))
  sample.prospects.insert("taken", Prospect { ..bos("taken"), asker_id: "ann" })
  sample.prospects.insert("own", Prospect { ..bos("own"), asker_id: "bo", stage: :asked })
  sample.prospects.insert("dropped", Prospect { ..bos("dropped"), stage: :asked })
  sample.prospects.insert("donor", Prospect {
    ..bos("donor"),
    asker_id: "ann",
    stage: :pledged(5_000),
  })

  for id in ["noted", "once pledged", "once declined"] {
    sample.prospects.insert(id, Prospect { ..bos(id), asker_id: "bo" })
  }

  sample.events.insert(("free", "1"), edit_by("bo"))
  for (id, stage) in [
    ("once pledged", Stage.pledged(500)),
    ("once declined", Stage.declined),
    ("own", Stage.asked),
  ] {
    add_line(edit sample, id, "bo", bos(id), :recorded(stage))
  }

  sample.notes.insert(("noted", "1"), note_by("chair"))
  for id in ["free", "donor"] { sample.notes.insert((id, "1"), note_by("bo")) }
  sample
}

fn note_by(author_id: Str) -> Private<Note> {
  Private(author_id, Note { text: "Call after six", at: Moment.epoch() })
}

fn edit_by(actor_id: Str) -> Event {
  Event { campaign_id: "roof", name: "Someone", actor_id, at: Moment.epoch(), happening: :edited }
}

fn bos(name: Name) -> Prospect {
  Prospect { campaign_id: "roof", added_by: "bo", details: Details { name, hoped: 10_000 } }
}

// The rule that an edit of the sample breaks, or "" if it's allowed.
fn broken_by(user_id: Str, make_edit: fn(edit State)) -> Text {
  role = if user_id == "chair" { Role.chair } else { Role.member }
  before = sample_state()
  var after = copy before, tx = saved_state.fake_tx(user_id, Moment.epoch(), role.rank)
  make_edit(edit after)
  broken_rule(before, after, edit tx)
}

// The same for an edit of one prospect, which is given its line of history.
fn broken_on(id: Str, user_id: Str, make_edit: fn(edit Prospect)) -> Text {
  broken_by(user_id, current => {
    was = current.prospects.get(id)
    var prospect = was else bos(id)
    make_edit(edit prospect)
    current.prospects.put(id, prospect)
    add_line(edit current, id, user_id, prospect, what_happened(was, prospect))
  })
}

fn broken_by_removing(id: Str, user_id: Str) -> Text {
  broken_by(user_id, current => {
    add_line(edit current, id, user_id, current.prospects.get(id) else never, :removed)
    current.prospects.remove(id)
  })
}

fn add_line(edit current: State, id: Str, actor_id: Str, prospect: Prospect, happening: Happening) {
  Prospect { campaign_id, details, .. } = prospect
  line = Event { campaign_id, name: details.name, actor_id, at: Moment.epoch(), happening }
  current.events.insert((id, "{current.events.size() + 1}"), line)
}

fn what_happened(was: Prospect?, now: Prospect) -> Happening {
  previous = was else return :added(now.details.hoped)
  if now.stage != previous.stage { return :recorded(now.stage) }
  if now.asker_id == previous.asker_id { return :edited }
  if now.asker_id is some(asker_id) { :given_to(asker_id) } else { :freed }
}

type Standing = active | disabled | withdrawn
type Asker = nobody | ann | di

// A chair changes a prospect's stage and asker, and Di's account has this standing.
fn broken_with_di(standing: Standing, from: (Stage, Asker), to: (Stage, Asker)) -> Text {
  var before = sample_state(), tx = saved_state.fake_tx("chair", Moment.epoch(), Role.chair.rank)
  di = members.add_account(edit tx, "diana", members.no_password(), database)
  match standing {
    :active => {}
    :disabled => members.disable(edit tx, di.id, members.allowed_by_app(), database)
    :withdrawn => members.remove_account(edit tx, di.id, members.allowed_by_app(), database)
  }

  ids: List<Text?> = [none, "ann", di.id]
  was = Prospect { ..bos("new"), stage: from.0, asker_id: ids[Int(from.1)] }
  now = Prospect { ..was, stage: to.0, asker_id: ids[Int(to.1)] }
  before.prospects.insert("new", was)

  var after = copy before
  after.prospects.put("new", now)
  if now.stage != was.stage {
    add_line(edit after, "new", "chair", now, :recorded(now.stage))
  }

  if now.asker_id != was.asker_id {
    add_line(edit after, "new", "chair", now, what_happened(Prospect { ..was, stage: to.0 }, now))
  }

  broken_rule(before, after, edit tx)
}

// ## Names

test "only a chair can set someone else's name" {
  expect broken_by(each("ann", "chair"), current => current.names.put("ann", "Ann")) == ""
  expect broken_by("bo", current => current.names.put("ann", "Ann")).contains("else's name")
}

// Ann and Bo have accounts, and "Cy" is the name of an invitation that was withdrawn.
fn broken_by_naming_bo(old_name: Name, new_name: Name) -> Text {
  var before = State {}, tx = saved_state.fake_tx("chair", Moment.epoch(), Role.chair.rank)
  ann = members.add_account(edit tx, "ann", members.no_password(), database)
  bo = members.add_account(edit tx, "bob", members.no_password(), database)
  before.names.put(ann.id, "Ann")
  before.names.put(bo.id, old_name)
  before.names.put("cy", "Cy")

  var after = copy before
  after.names.put(bo.id, new_name)
  broken_rule(before, after, edit tx)
}

test "nobody is given a name that another account has" {
  expect broken_by_naming_bo("Bo", each("BO", "Cy")) == ""
  expect broken_by_naming_bo("Ann", "ANN") == ""
  expect broken_by_naming_bo("Bo", "ann ") == "nobody is given a name that another account has"
}

test "a new or changed name can be seen" {
  (blank, rule) = ("\u{3164}", "a new or changed name can be seen")
  nameless = Campaign { ..(sample_state().campaigns.get("roof") else never), name: blank }
  expect broken_by("chair", it => it.names.put(each("bo", "new"), blank)) == rule
  expect broken_by("chair", it => it.campaigns.put(each("roof", "new"), nameless)) == rule
  expect broken_on(each("free", "new"), "bo", it => { it.details.name = blank }) == rule
}

test "a person's name is never removed" {
  expect broken_by(each("bo", "chair"), it => it.names.remove("bo")).contains("never removed")
}

// ## Campaigns

test "only a chair changes a campaign" {
  smaller = Campaign { ..(sample_state().campaigns.get("roof") else never), goal: 5 }
  expect broken_by("chair", current => current.campaigns.put("roof", smaller)) == ""
  expect broken_by("ann", current => current.campaigns.put(each("roof", "new"), smaller))
    .contains("changes a campaign")
}

test "every prospect is in a campaign" {
  expect broken_by("chair", it => it.campaigns.remove("other")) == ""

  rule = "every prospect is in a campaign"
  expect broken_by("chair", it => it.campaigns.remove("roof")) == rule
  expect broken_on("new", "bo", it => { it.campaign_id = "made-up" }) == rule
}

test "a closed campaign doesn't change" {
  closed = sample_state().campaigns.get("closed") else never
  expect broken_by("chair", it => it.campaigns.put("closed", Campaign {
    ..closed,
    is_closed: false,
  })) == ""

  expect broken_on("past", "chair", it => { it.asker_id = none }) == ""

  rule = "a closed campaign doesn't change"
  expect broken_by("chair", it => it.campaigns.put("closed", Campaign { ..closed, goal: 5 }))
    == rule
  expect broken_by("chair", it => it.campaigns.put("closed", Campaign {
    ..closed,
    uses_spare: true,
  })) == rule

  expect broken_on("past", "chair", it => { it.stage = :declined }) == rule
  expect broken_on("new", "bo", it => { it.campaign_id = "closed" }) == rule
  expect broken_by_removing("past", "chair") == rule
}

// ## Adding and editing prospects

test "nobody is put on a campaign's list twice" {
  expect broken_on("free", "bo", it => { it.details.name = each("FREE", "past") }) == ""
  expect broken_on(each("free", "new"), "bo", it => { it.details.name = "Taken" })
    == "nobody is put on a campaign's list twice"
}

fn broken_by_adding_to(count: Size) -> Text {
  var before = sample_state(), tx = saved_state.fake_tx("bo", Moment.epoch())
  for i in 0..count {
    before.prospects.insert("{i}", Prospect { ..bos("{i}"), campaign_id: "other" })
  }

  var after = copy before
  newcomer = Prospect { ..bos("new"), campaign_id: "other" }
  after.prospects.insert("new", newcomer)
  add_line(edit after, "new", "bo", newcomer, :added(10_000))
  broken_rule(before, after, edit tx)
}

test "no addition takes a campaign past its limit" {
  expect broken_by_adding_to(9_999) == ""
  expect broken_by_adding_to(10_000) == "no addition takes a campaign past its limit"
}

test "a prospect is edited by their asker, a chair or, until they're asked, their adder" {
  expect broken_on("free", each("bo", "chair"), it => { it.details.hoped = 1 }) == ""
  expect broken_on("taken", "ann", it => { it.details.hoped = 1 }) == ""
  expect broken_on("dropped", "chair", it => { it.details.hoped = 1 }) == ""

  rule = "a prospect is edited by their asker, a chair or, until they're asked, their adder"
  expect broken_on("free", "ann", it => { it.details.hoped = 1 }) == rule
  expect broken_on(each("taken", "dropped"), "bo", it => { it.details.hoped = 1 }) == rule
}

test "a prospect keeps their campaign, and who really added them" {
  expect broken_on("new", "bo", _ => {}) == ""
  expect broken_on("new", "ann", _ => {}).contains("really added")
  expect broken_on("free", "ann", it => { it.added_by = "ann" }).contains("really added")
  expect broken_on("donor", "chair", it => { it.campaign_id = "other" })
    .contains("keeps their campaign")
}

// ## Notes

test "only the asker or a chair keeps notes, in their own name" {
  expect broken_by("ann", it => it.notes.put(("donor", "2"), note_by("ann"))) == ""
  expect broken_by("chair", it => it.notes.remove(("donor", "1"))) == ""

  rule = "only the asker or a chair keeps notes, in their own name"
  expect broken_by("bo", it => it.notes.put((each("donor", "free", "gone"), "2"), note_by("bo")))
    == rule
  expect broken_by("ann", it => it.notes.put(("donor", "2"), note_by("bo"))) == rule
  expect broken_by("ann", it => it.notes.remove(("donor", "1"))) == rule
}

// ## Removing prospects

test "a prospect is removed by a chair, or by their adder who is asking them" {
  expect broken_by_removing(each("taken", "dropped"), "chair") == ""
  expect broken_by_removing("own", "bo") == ""

  rule = "a prospect is removed by a chair, or by their adder who is asking them"
  expect broken_by_removing(each("free", "taken"), "ann") == rule
  expect broken_by_removing(each("free", "taken", "dropped"), "bo") == rule
}

test "a prospect who has answered stays, with their asker" {
  expect broken_on("donor", each("ann", "chair"), it => { it.asker_id = none })
    .contains("has answered")
  expect broken_by_removing("donor", "chair").contains("has answered")
}

test "an answer's asker is only lost as it's taken back, and after they've gone" {
  (gone, answered) =
    (each(Standing.disabled, Standing.withdrawn), each(Stage.declined, Stage.pledged(5)))
  expect broken_with_di(gone, (answered, :di), (each(Stage.to_ask, Stage.asked), :nobody)) == ""

  rule = "a prospect who has answered stays, with their asker"
  expect broken_with_di(:active, (answered, :di), (:asked, :nobody)) == rule
  expect broken_with_di(gone, (answered, :di), (:pledged(6), :nobody)) == rule
  expect broken_with_di(gone, (answered, :di), (:asked, :ann)) == rule
}

test "only a chair removes a prospect who has ever answered" {
  id = each("once pledged", "once declined")
  expect broken_by_removing(id, "chair") == ""
  expect broken_by_removing(id, "bo") == "only a chair removes a prospect who has ever answered"
}

fn broken_by_removing_with_note(id: Str, user_id: Str) -> Text {
  broken_by(user_id, current => {
    add_line(edit current, id, user_id, bos(id), :removed)
    current.prospects.remove(id)
    current.notes.remove((id, "1"))
  })
}

test "only a chair makes someone else's note go" {
  expect broken_by_removing_with_note("noted", "chair") == ""
  expect broken_by_removing_with_note("noted", "bo") == "only a chair makes someone else's note go"
}

test "a prospect's notes are removed with them" {
  expect broken_by_removing("free", "chair") == "a prospect's notes are removed with them"
}

// ## Asking

test "only a chair changes whom someone else is asking" {
  expect broken_on("free", "cy", it => { it.asker_id = "cy" }) == ""
  expect broken_on("taken", "ann", it => { it.asker_id = none }) == ""
  expect broken_on("taken", "chair", it => { it.asker_id = "chair" }) == ""
  expect broken_with_di(:active, (:to_ask, :ann), (:to_ask, :di)) == ""

  rule = "only a chair changes whom someone else is asking"
  expect broken_on("taken", each("ann", "cy"), it => { it.asker_id = "cy" }) == rule
  expect broken_on("taken", "bo", it => { it.asker_id = none }) == rule
  expect broken_on(each("free", "new"), "bo", it => { it.asker_id = "cy" }) == rule
}

test "only the asker or a chair records the answer" {
  expect broken_on(each("taken", "donor"), each("ann", "chair"), it => { it.stage = :pledged(1) })
    == ""
  expect broken_on(each("free", "taken", "donor", "new"), "bo", it => { it.stage = :pledged(1) })
    .contains("records the answer")
}

test "no ask is newly left with someone who has gone" {
  (gone, waiting) = (each(Standing.disabled, Standing.withdrawn), each(Stage.to_ask, Stage.asked))
  expect broken_with_di(:active, (:declined, :di), (waiting, :di)) == ""
  expect broken_with_di(gone, (:declined, :di), (:pledged(5), :di)) == ""
  expect broken_with_di(gone, (:asked, :di), (waiting, :di)) == ""

  rule = "no ask is newly left with someone who has gone"
  expect broken_with_di(gone, (each(Stage.declined, Stage.pledged(5)), :di), (waiting, :di)) == rule
  expect broken_with_di(gone, (waiting, each(Asker.nobody, Asker.ann)), (waiting, :di)) == rule
}

// ## History

test "every change to a prospect goes in the history" {
  expect broken_by("chair", current => current.prospects.remove("taken"))
    .contains("goes in the history")

  // Each of these makes two changes, and has a line for only one.
  expect broken_on("new", "bo", it => { it.asker_id = "bo" }).contains("goes in the history")
  expect broken_on("taken", "ann", it => { (it.stage, it.details.hoped) = (:asked, 1) })
    .contains("goes in the history")
}

test "the history is only added to, in one's own name" {
  rule = "the history is only added to, in one's own name"
  expect broken_by("chair", current => current.events.remove(("free", "1"))) == rule
  expect broken_by("chair", current => current.events.put(("free", "1"), edit_by("chair"))) == rule
  expect broken_by("chair", current => current.events.put(("free", "2"), edit_by("bo"))) == rule
}

// A chair saves a pledge of $500, with a line that says `happening` of `subject`.
fn broken_by_pledge(id: Str, subject: Prospect, happening: Happening) -> Text {
  broken_by("chair", current => {
    _ = current.prospects.update(id, it => { it.stage = :pledged(500) })
    add_line(edit current, id, "chair", subject, happening)
  })
}

test "the history says what really happened" {
  rule = "the history says what really happened"
  untrue: List<Happening> = [
    :added(10_000), :edited, :removed, :given_to("ann"), :given_to("bo"), :freed,
    :recorded(:to_ask), :recorded(:pledged(10_000)),
  ]

  for id in ["free", "taken"] {
    expect broken_by_pledge(id, bos(id), :recorded(:pledged(500))) == ""
    for happening in untrue { expect broken_by_pledge(id, bos(id), happening) == rule }
    for other in [bos("Someone else"), Prospect { ..bos(id), campaign_id: "closed" }] {
      expect broken_by_pledge(id, other, :recorded(:pledged(500))) == rule
    }
  }

  // Nothing has happened to these at all.
  for id in ["free", "gone"] {
    expect broken_by("chair", it => add_line(edit it, id, "chair", bos(id), :recorded(:to_ask)))
      == rule
  }
}

test "a line of history has the time of its change" {
  broken = broken_by("chair", current => {
    _ = current.prospects.update("free", it => { it.details.hoped = 7 })
    line = Event { ..edit_by("chair"), name: "free", at: Moment.epoch() + 1s }
    current.events.insert(("free", "2"), line)
  })

  expect broken == "a line of history has the time of its change"
}
