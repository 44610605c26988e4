// When a prospect last had any activity. That depends on who is looking, since a note's time would
// give it away to someone who may not read it.
import server/backend { User }
import ./access
import ./state { State }

// Returns the time of the newest entry that `user` has on the prospect's page. Entries go by their
// ids, which stay in order even if the clock is set back.
pub fn last(db: State, user: User, id: Text) -> Moment? {
  (line_id, line) = try access.newest_event(db, user, id)
  notes = access.notes(db, user, id, only_newest: true) else []
  if notes.first() is some(newest) and newest.id > line_id { newest.note.at } else { line.at }
}
