// When a prospect last had any activity. That depends on who is looking, since a note's time would
// give it away to someone who may not read it.
import server/backend { User }
import server/private_rows
import ./access
import ./prospects { Listed }
import ./roles { Role }
import ./state { State }

pub data Dated { prospect: Listed, last_activity: Moment? }

// The dates take about as long to find as the rest, so screens that have none use `prospects.list`.
export query list(user: User, db: State, campaign_id: Text) -> List<Dated> {
  claim succeeds == (db.campaigns.row(campaign_id) is not none)
  claim if succeeds {
    every it in result { is_last(it.last_activity, db, user, it.prospect.ask.id) }
  }

  prospects.list(user, db, campaign_id)
    .map(prospect => Dated { prospect, last_activity: last(db, user, prospect.ask.id) })
}

// Returns the time of the newest entry that `user` has on the prospect's page. Entries go by their
// ids, which stay in order even if the clock is set back.
fn last(db: State, user: User, id: Text) -> Moment? {
  claim if db.prospects.row(id) is not none { succeeds }
  claim if succeeds { is_last(result, db, user, id) }

  (line_id, line) = try access.newest_event(db, user, id)
  notes = access.notes(db, user, id, only_newest: true) else []
  if notes.first() is some(newest) and newest.id > line_id { newest.note.at } else { line.at }
}

// Only a prospect who has no history would get none, and `State.rules` proves that there's no such
// prospect.
spec fn is_last(shown: Moment?, db: State, user: User, id: Text) -> Bool {
  at = shown else return every line_id: Text { db.events.row((id, line_id)) is none }
  any newest: Text {
    time_on_page(db, user, id, newest) == at
      and every other: Text { time_on_page(db, user, id, other) is none or other <= newest }
  }
}

// The time of a line of history or a note, if `user` has it on this prospect's page.
spec fn time_on_page(db: State, user: User, id: Text, entry_id: Text) -> Moment? {
  if db.events.row((id, entry_id)) is some(line) { return line.at }
  if user.role < Role.chair.rank and db.prospects.row(id)?.asker_id != user.id { return none }
  note = try db.notes.row((id, entry_id))
  note.read(private_rows.read_as(note.owner))?.at
}
