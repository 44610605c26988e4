// Plays generated steps on the server and on a plain model, and compares them after each one. The
// model is written from NOTES.md, and calls none of the app's rules or arithmetic.
import calls { Edit }
import time
import server/scenarios { TestClient, kill, move_clock, start }
import /share/gift_table { Level, roof_levels }
import /share/spare { ModelLevel, model_count }
import /share/stage { Stage }
import /src/activity
import /src/asking
import /src/board
import /src/campaigns
import /src/helpers/accounts { id_of, signed_in }
import /src/helpers/campaign { Cast, add_name, seen_by, set_levels, set_spare, start_roof }
import /src/main { play }
import /src/notes
import /src/people
import /src/prospects { Details }

// There are few of each thing, so that steps often meet.
type Person = chair | ann | bo
type Appeal = roof | organ
type Donor = vera | walt

table Gift | dollars: Int {
  tiny     | 4_999
  small    | 5_000
  middling | 49_999
  large    | 50_000
}

type Answer = to_ask | asked | pledged(Gift) | declined

type Act =
  | add(hoped: Gift, will_ask: Bool)
  | take_on
  | hand_back
  | assign(Person?)
  | record(Answer)
  | hope_for(Gift)
  | remove
  | write_note
  | delete_newest_note

type Step =
  | act(Person, Appeal, Donor, Act)
  | set_closed(Appeal, Bool)
  | replan(Appeal, Gift)
  | set_spare(Appeal, is_on: Bool, marked: Gift)
  | bo_leaves
  | bo_returns
  | crash

type Steps = List<Step> where it.size <= 24

fn Answer.stage(self) -> Stage {
  match self {
    :to_ask => :to_ask
    :asked => :asked
    :pledged(gift) => :pledged(gift.dollars)
    :declined => :declined
  }
}

// ## The model of one campaign

data Row {
  donor: Donor,
  adder: Person,
  hoped: Int,
  asker: Person?,
  answer: Answer = :to_ask,
  has_ever_answered: Bool = false,
  changed_in: Hour,
  notes: List<Note> = [],
}

data Note { author: Person, written_in: Hour }

// Each step has an hour to itself, counted from the start of the scene.
type Hour = Int

data Model {
  levels: List<Level>,
  is_closed: Bool = false,
  uses_spare: Bool = false,
  has_bo_gone: Bool = false,
  rows: List<Row> = [],
  now: Hour = 0,
}

fn Row.is_waiting(self) -> Bool { @answer is :to_ask | :asked }

fn Row.lose_bo(edit self, now: Hour) {
  if @asker == Person.bo and @is_waiting() { (@asker, @changed_in) = (none, now) }
}

fn Row.given(self) -> Int {
  if @answer is :pledged(gift) { gift.dollars } else { 0 }
}

fn Row.last_activity(self, reader: Person) -> Hour {
  has_notes_on_page = reader is :chair or @asker == reader
  ([@changed_in] + @notes.filter(_ => has_notes_on_page).map(it => it.written_in)).max() else never
}

fn Row.allows(self, person: Person, act: Act) -> Bool {
  (is_chair, is_asker, is_adder) = (person is :chair, @asker == person, @adder == person)
  may_edit = is_chair or is_asker or (is_adder and @asker is none and @answer is :to_ask)
  is_all_theirs =
    is_adder and is_asker and not @has_ever_answered and @notes.all(it => it.author == person)
  match act {
    :add(_, _) => false
    :take_on => @is_waiting() and @asker is none
    :hand_back => @is_waiting() and is_asker
    :assign(_) => @is_waiting() and is_chair
    :record(_) => is_chair or is_asker
    :hope_for(_) => may_edit
    :remove => @is_waiting() and (is_chair or is_all_theirs)
    :write_note => is_chair or is_asker
    :delete_newest_note => is_chair or (is_asker and (@notes.last()?.author else person) == person)
  }
}

// Returns false if the act is refused.
fn Model.apply(edit self, person: Person, donor: Donor, act: Act) -> Bool {
  if @has_bo_gone and act == :assign(:bo) { return false }
  if @is_closed and act is not :write_note | :delete_newest_note { return false }
  at = @rows.find_where(row => row.donor == donor) else {
    :add(hoped, will_ask) = act else return false
    asker = if will_ask { some(person) } else { none }
    @rows.push(Row { donor, adder: person, hoped: hoped.dollars, asker, changed_in: @now })
    return true
  }

  if not @rows[at].allows(person, act) { return false }
  was = copy @rows[at]
  match act {
    :add(_, _) => panic("nobody is listed twice")
    :take_on => @rows[at].asker = person
    :hand_back => @rows[at].asker = none
    :assign(asker) => @rows[at].asker = asker
    :record(answer) => {
      @rows[at].answer = answer
      if not @rows[at].is_waiting() { @rows[at].has_ever_answered = true }
      if @has_bo_gone { @rows[at].lose_bo(@now) }
    }
    :hope_for(gift) => @rows[at].hoped = gift.dollars
    :remove => _ = @rows.remove(at)
    :write_note => @rows[at].notes.push(Note { author: person, written_in: @now })
    :delete_newest_note => _ = @rows[at].notes.pop()
  }

  if act is not :remove | :write_note | :delete_newest_note and @rows[at] != was {
    @rows[at].changed_in = @now
  }

  true
}

// This is 0 under the lowest level.
fn Model.level_of(self, dollars: Int) -> Int {
  @levels.map(level => Int(level.amount)).filter(amount => amount <= dollars).max() else 0
}

// ## The server

// `user_ids` has each person's id.
fn send_act(client: TestClient, user_ids: [Text], campaign_id: Str, donor: Donor, act: Act) {
  if act is :add(hoped, will_ask) {
    _ = add_name(client, campaign_id, donor.name, hoped.dollars, will_ask: will_ask)
    return
  }

  listed = client.send(Server.prospects.list(campaign_id))
  id = listed.first_where(it => it.ask.name == donor.name)?.ask.id else "missing"
  seen = seen_by(client, id)
  match act {
    :add(_, _) => panic("that was sent above")
    :take_on => client.send(Server.asking.take_on(seen))
    :hand_back => client.send(Server.asking.hand_back(seen))
    :assign(asker) => client.send(Server.asking.assign(seen, asker.map(it => user_ids[Int(it)])))
    :record(answer) => client.send(Server.asking.record(seen, answer.stage()))
    :hope_for(gift) => {
      details = Details { name: donor.name, hoped: seen.value.hoped }
      _ = client.send(Server.prospects.update(id, Edit.of(details, Details {
        ..details,
        hoped: gift.dollars,
      })))
    }
    :remove => client.send(Server.prospects.remove(seen))
    :write_note => client.send(Server.notes.add(id, "Call after six"))
    :delete_newest_note => {
      shown = client.send(Server.notes.list(id)) else []
      client.send(Server.notes.delete(id, shown.first()?.id else "missing"))
    }
  }
}

// ## Comparing them

fn Model.check_list(self, ann: TestClient, campaign_id: Str) {
  listed = ann.send(Server.prospects.list(campaign_id))
  expect listed.size == @rows.size
  for i, row in @rows {
    shown = listed[i]
    expect shown.ask.name == row.donor.name and shown.added_by.lower_ascii() == row.adder.name
    expect (shown.asker else "nobody").lower_ascii() == (row.asker?.name else "nobody")
    expect shown.ask.hoped == row.hoped and shown.ask.stage == row.answer.stage()
    expect shown.allowed.has(:remove) == (not @is_closed and row.allows(:ann, :remove))
    expect (shown.level else 0) == @level_of(if row.given() > 0 { row.given() } else { row.hoped })
  }
}

fn Model.check_activity(self, board: [TestClient], campaign_id: Str) {
  began = time.parse("2027-03-01T09:00:00Z") else never
  for reader in Person.all.filter(it => it is not :bo or not @has_bo_gone) {
    client = board[Int(reader)]
    dated = client.send(Server.activity.list(campaign_id))
    expect dated.map(it => it.prospect) == client.send(Server.prospects.list(campaign_id))
    expect dated.map(it => it.last_activity.map(at => (at - began).ms() / 3_600_000))
      == @rows.map(row => some(row.last_activity(reader)))
  }
}

fn Model.check_pyramid(self, viewer: TestClient, campaign_id: Str) {
  shown = viewer.send(Server.campaigns.overview(campaign_id))
  expect shown.is_closed == @is_closed and shown.pyramid.levels() == @levels
  expect shown.pyramid.raised() == @rows.sum(row => row.given())
  expect shown.uses_spare == @uses_spare
  plain = @levels.map(level => ModelLevel {
    level,
    open: max(0, level.gifts - @rows.count(row => @level_of(row.given()) == level.amount)),
    names: @rows.count(row => row.is_waiting() and @level_of(row.hoped) == level.amount),
  })

  expect shown.pyramid.tiers.map(tier => tier.names_needed())
    == if @uses_spare {
      model_count(plain, 100_000, @rows.sum(row => row.given())).map(it => it.needs())
    } else {
      plain.map(it => max(0, it.open * it.level.prospects_per_gift - it.names))
    }
}

fn Model.check_board(self, viewer: TestClient, campaign_id: Str) {
  shares = viewer.send(Server.board.shares(campaign_id))
  is_bo_listed = not @has_bo_gone or @rows.any(row => row.adder is :bo or row.asker == Person.bo)
  expect shares.size == 2 + Int(is_bo_listed) + Int(@rows.any(row => row.asker is none))
  for share in shares {
    person = Person.from_name(share.name.lower_ascii())
    own = @rows.filter(row => row.asker == person)
    expect share.added == @rows.count(row => person == row.adder)
    expect share.to_ask == own.count(row => row.answer is :to_ask)
    expect share.asked == own.count(row => row.answer is :asked)
    expect share.declined == own.count(row => row.answer is :declined)
    expect share.pledges == own.count(row => row.given() > 0)
    expect share.raised == own.sum(row => row.given())
  }
}

// Most acts need a prospect, so every run begins with some, at different stages.
const opening: List<Step> = [
  :act(:ann, :roof, :vera, :add(:large, false)),
  :act(:bo, :roof, :walt, :add(:small, true)),
  :act(:bo, :organ, :vera, :add(:middling, true)),
  :act(:bo, :organ, :vera, :record(:pledged(:small))),
  :act(:bo, :organ, :walt, :add(:large, false)),
  :act(:chair, :organ, :walt, :record(:asked)),
  :act(:chair, :roof, :vera, :write_note),
  :act(:bo, :roof, :walt, :write_note),
  :set_spare(:organ, true, :tiny),
]

// Few runs would happen to change an answer while its asker is away, so each ends by trying that.
fn ending(answer: Answer) -> List<Step> {
  [:bo_leaves, :act(:chair, :organ, :vera, :record(answer))]
}

test "the server accepts, refuses and shows just what the model does" (steps: Steps, last: Answer)
    with scenarios {
  set_time_limit(5m)
  play(() => {
    Cast { chair, ann, bo, roof } = Cast()
    var board = [copy chair, copy ann, bo]
    (ids, user_ids) = ([roof, start_roof(chair)], board.map(id_of))
    var models = List.filled(2, Model { levels: roof_levels() })
    for step in opening + steps + ending(last) {
      move_clock(1h)
      for edit model in models { model.now += 1 }
      match step {
        :act(:bo, appeal, donor, act) if models[0].has_bo_gone => {
          expect send_act(board[Int(Person.bo)], user_ids, ids[Int(appeal)], donor, act) fails e
            and e.kind is :signed_out
        }
        :act(person, appeal, donor, act) => if models[Int(appeal)].apply(person, donor, act) {
          send_act(board[Int(person)], user_ids, ids[Int(appeal)], donor, act)
        } else {
          expect send_act(board[Int(person)], user_ids, ids[Int(appeal)], donor, act) fails e
            and e.kind is :forbidden | :invalid | :not_found
        }
        :set_closed(appeal, is_closed) => {
          chair.send(Server.campaigns.set_closed(ids[Int(appeal)], is_closed))
          models[Int(appeal)].is_closed = is_closed
        }
        :replan(appeal, gift) => if not models[Int(appeal)].is_closed {
          models[Int(appeal)].levels = [Level { id: 1, amount: gift.dollars, gifts: 2 }]
          set_levels(chair, ids[Int(appeal)], models[Int(appeal)].levels)
        }
        :set_spare(appeal, is_on, marked) => if not models[Int(appeal)].is_closed {
          set_spare(chair, ids[Int(appeal)], is_on, marked: [marked.dollars])
          models[Int(appeal)].uses_spare = is_on
          for edit level in models[Int(appeal)].levels {
            level.is_always_filled = level.amount == marked.dollars
          }
        }
        :bo_leaves => {
          _ = chair.send(Server.people.set_disabled(user_ids[Int(Person.bo)], true))
          for edit model in models {
            model.has_bo_gone = true
            for edit row in model.rows { row.lose_bo(model.now) }
          }
        }
        :bo_returns => {
          _ = chair.send(Server.people.set_disabled(user_ids[Int(Person.bo)], false))
          board[Int(Person.bo)] = signed_in("Bo")
          for edit model in models { model.has_bo_gone = false }
        }
        :crash => {
          kill()
          start([])
        }
      }

      for i, model in models {
        model.check_list(ann, ids[i])
        model.check_activity(board, ids[i])
        model.check_pyramid(ann, ids[i])
        model.check_board(ann, ids[i])
      }
    }
  })
}
