// When a prospect last had any activity. That depends on who is looking, since a note's time would
// give it away to someone who may not read it.
import server/backend { User }
import ./access
import ./prospects { Listed }
import ./state { State }

pub data Dated { prospect: Listed, last_activity: Moment? }

// The dates take about as long to find as the rest, so screens that have none use `prospects.list`.
export query list(user: User, db: State, campaign_id: Text) -> List<Dated> {
  prospects.list(user, db, campaign_id)
    .map(prospect => Dated { prospect, last_activity: last(db, user, prospect.ask.id) })
}

// Returns the time of the newest entry that `user` has on the prospect's page. Entries go by their
// ids, which stay in order even if the clock is set back.
fn last(db: State, user: User, id: Text) -> Moment? {
  (line_id, line) = try access.newest_event(db, user, id)
  notes = access.notes(db, user, id, only_newest: true) else []
  if notes.first() is some(newest) and newest.id > line_id { newest.note.at } else { line.at }
}
