// Taking responsibility for a prospect, and recording what they say.
import calls { Seen }
import server/backend { Tx, User }
import ../share/stage { Stage }
import ./prospects { Ask, decide }
import ./state { Prospect, State }

export mutation take_on(user: User, edit db: State, seen: Seen<Ask>) {
  saved = decide(:take_on, db, user, seen)
  db.prospects.put(seen.value.id, Prospect { ..saved, asker_id: user.id })
}

export mutation hand_back(user: User, edit db: State, seen: Seen<Ask>) {
  saved = decide(:hand_back, db, user, seen)
  db.prospects.put(seen.value.id, Prospect { ..saved, asker_id: none })
}

export mutation assign(user: User, edit db: State, edit tx: Tx, seen: Seen<Ask>, asker_id: Text?) {
  saved = decide(:assign, db, user, seen)
  if asker_id is some(id) and tx.members.get(id)?.disabled != false {
    fail calls.invalid("That person is no longer on the board.")
  }

  db.prospects.put(seen.value.id, Prospect { ..saved, asker_id })
}

// This also corrects an answer, or takes it back.
export mutation record(user: User, edit db: State, seen: Seen<Ask>, stage: Stage) {
  saved = decide(:record, db, user, seen)
  db.prospects.put(seen.value.id, Prospect { ..saved, stage })
}

// When someone leaves the board, whoever they were still asking is free for others to take on.
pub fn release_all(edit db: State, asker_id: Text) {
  for id in db.prospects.all_with_key(it => it.asker, asker_id).keys() {
    if db.prospects.get(id) is some(saved) and not saved.stage.is_answered() {
      db.prospects.put(id, Prospect { ..saved, asker_id: none })
    }
  }
}
