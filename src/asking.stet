// Taking responsibility for a prospect, and recording what they say.
import calls { Seen }
import server/backend { Tx, User }
import ../share/stage { Stage }
import ./history
import ./permissions { Change }
import ./prospects { Ask, decide, save }
import ./roles { Role }
import ./state { Happening, Prospect, State }

// A server that refused everything would keep every rule, so the claims below say when a request is
// accepted. It has to come from someone who may make it, and whose screen is up to date.
spec fn is_valid(action: Change, db: State, user: User, seen: Seen<Ask>) -> Bool {
  saved = db.prospects.row(seen.value.id) else return false
  db.campaigns.row(saved.campaign_id)?.is_closed == false
    and permissions.why_not_change(action, user.id, user.role >= Role.chair.rank, saved) is none
    and seen.value == Ask(seen.value.id, saved)
}

// Each of these says that the rest of the prospect is as it was. So a new asker never resets the
// answer, and an answer never changes what was hoped for.
spec fn has_set_asker(before: State, after: State, id: Text, asker_id: Text?) -> Bool {
  before.prospects.row(id) is some(was) and after.prospects.row(id) == Prospect { ..was, asker_id }
}

// The asker stays, unless an answer is taken back after they've gone.
spec fn has_set_stage(before: State, after: State, tx: Tx, id: Text, stage: Stage) -> Bool {
  was = before.prospects.row(id) else return false
  is_freed = was.stage is :pledged(_) | :declined
    and stage is :to_ask | :asked
    and was.asker_id is some(asker_id)
    and tx.members.get(asker_id)?.disabled != false
  after.prospects.row(id)
    == Prospect { ..was, stage, asker_id: if is_freed { none } else { was.asker_id } }
}

export mutation take_on(user: User, edit db: State, edit tx: Tx, seen: Seen<Ask>) {
  claim succeeds == is_valid(:take_on, old db, user, seen)
  claim if succeeds { has_set_asker(old db, db, seen.value.id, user.id) }
  claim db.prospects.differs_only_at(old db.prospects, seen.value.id)

  saved = decide(:take_on, db, user, seen)
  set_asker(edit db, edit tx, seen.value.id, saved, user.id)
}

export mutation hand_back(user: User, edit db: State, edit tx: Tx, seen: Seen<Ask>) {
  claim succeeds == is_valid(:hand_back, old db, user, seen)
  claim if succeeds { has_set_asker(old db, db, seen.value.id, none) }
  claim db.prospects.differs_only_at(old db.prospects, seen.value.id)

  saved = decide(:hand_back, db, user, seen)
  set_asker(edit db, edit tx, seen.value.id, saved, none)
}

export mutation assign(user: User, edit db: State, edit tx: Tx, seen: Seen<Ask>, asker_id: Text?) {
  spec is_on_board = asker_id is not some(chosen) or (old tx).members.get(chosen)?.disabled == false
  claim succeeds == (is_valid(:assign, old db, user, seen) and is_on_board)
  claim if succeeds { has_set_asker(old db, db, seen.value.id, asker_id) }
  claim db.prospects.differs_only_at(old db.prospects, seen.value.id)

  saved = decide(:assign, db, user, seen)
  if has_gone(tx, asker_id) { fail calls.invalid("That person is no longer on the board.") }
  set_asker(edit db, edit tx, seen.value.id, saved, asker_id)
}

// This also corrects an answer, or takes it back.
export mutation record(user: User, edit db: State, edit tx: Tx, seen: Seen<Ask>, stage: Stage) {
  claim succeeds == is_valid(:record, old db, user, seen)
  claim if succeeds { has_set_stage(old db, db, old tx, seen.value.id, stage) }
  claim db.prospects.differs_only_at(old db.prospects, seen.value.id)

  saved = decide(:record, db, user, seen)
  recorded = Prospect { ..saved, stage }
  is_freed = saved.stage.is_answered() and not stage.is_answered() and has_gone(tx, saved.asker_id)
  save(edit db, edit tx, seen.value.id, recorded, :recorded(stage))
  if is_freed { set_asker(edit db, edit tx, seen.value.id, recorded, none) }
}

// Someone whose invitation was withdrawn has no account.
fn has_gone(tx: Tx, asker_id: Text?) -> Bool {
  asker_id is some(id) and tx.members.get(id)?.disabled != false
}

// When someone leaves the board, whoever they were still asking is free for others to take on.
pub fn release_all(edit db: State, edit tx: Tx, asker_id: Text) {
  claim has_released(old db, db, [asker_id])

  ids = db.prospects.all_with_key(it => it.asker, asker_id).keys()
  for done, id in ids {
    invariant history.has_kept_up(old db, db)
    invariant every other: Text {
      if ids[..done].has(other)
          and (old db).prospects.row(other) is some(was)
          and not was.stage.is_answered() {
        identical(db.prospects.row(other), some(Prospect { ..was, asker_id: none }))
      } else {
        identical(db.prospects.row(other), (old db).prospects.row(other))
      }
    }

    if db.prospects.get(id) is some(saved) and not saved.stage.is_answered() {
      set_asker(edit db, edit tx, id, saved, none)
    }
  }
}

// All of the leavers' unanswered prospects have lost their asker, and nothing else about anyone has
// changed.
pub spec fn has_released(before: State, after: State, leaver_ids: [Text]) -> Bool {
  every id: Text {
    if before.prospects.row(id) is some(was)
        and was.asker_id is some(asker_id)
        and leaver_ids.has(asker_id)
        and was.stage is :to_ask | :asked {
      after.prospects.row(id) == Prospect { ..was, asker_id: none }
    } else {
      after.prospects.row(id) == before.prospects.row(id)
    }
  }
}

fn set_asker(edit db: State, edit tx: Tx, id: Text, saved: Prospect, asker_id: Text?) {
  happening: Happening = if asker_id is some(chosen) { :given_to(chosen) } else { :freed }
  save(edit db, edit tx, id, Prospect { ..saved, asker_id }, happening)
}
