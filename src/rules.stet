// What each of the rules in `State.rules` means for one changed row. `was` is none for a row that's
// being added, and `now` for one that's being removed.
//
// access.stet gives the refusals that people see. These are written apart from it on purpose, so
// that a slip in either is caught by the other.
import server/saved_state { Tx }
import ./naming { name_key }
import ./state { Campaign, Event, Name, Prospect, State }

// Whoever is making a change.
pub data Actor { id: Text, is_chair: Bool }

// Two people whom an earlier build gave one name may keep it.
pub fn keeps_names_apart(was: Name?, now: Name?, others: [Name]) -> Bool {
  key = name_key(now else return true)
  was.map(it => name_key(it)) == key or others.all(other => name_key(other) != key)
}

pub fn keeps_closed_plan(was: Campaign?, now: Campaign?) -> Bool {
  previous = was else return true
  not previous.is_closed or (now is some(kept) and Campaign { ..kept, is_closed: true } == previous)
}

// A prospect may still lose their asker, since people go on leaving the board.
pub fn keeps_closed_list(before: State, was: Prospect?, now: Prospect?) -> Bool {
  prospect = was else now else return true
  before.campaigns.get(prospect.campaign_id)?.is_closed != true
    or (was is some(previous) and now == Prospect { ..previous, asker_id: none })
}

pub fn may_change_asker(actor: Actor, was: Prospect?, now: Prospect?) -> Bool {
  (old_asker, new_asker) = (was?.asker_id, now?.asker_id)
  old_asker == new_asker
    or actor.is_chair
    or (old_asker is none and new_asker == actor.id)
    or (old_asker == actor.id and new_asker is none)
}

pub fn may_change_stage(actor: Actor, was: Prospect?, now: Prospect?) -> Bool {
  (was?.stage else :to_ask) == (now?.stage else :to_ask)
    or actor.is_chair
    or was?.asker_id == actor.id
}

pub fn keeps_answered(was: Prospect?, now: Prospect?) -> Bool {
  previous = was else return true
  not previous.stage.is_answered() or (now is some(kept) and kept.asker_id == previous.asker_id)
}

// They're disabled, or their invitation was withdrawn.
fn has_gone(tx: Tx, user_id: Str) -> Bool {
  tx.members.get(user_id) is not some(member) or member.disabled
}

fn waiting_on(row: Prospect?) -> Text? {
  if row?.stage is some(:to_ask | :asked) { row?.asker_id } else { none }
}

// This is the one exception to `keeps_answered`. The answer is taken back, so it no longer stands.
pub fn frees_from_leaver(tx: Tx, was: Prospect?, now: Prospect?) -> Bool {
  asker_id = was?.asker_id else return false
  kept = now else return false
  kept.stage is :to_ask | :asked and kept.asker_id is none and has_gone(tx, asker_id)
}

// An ask that an earlier build left with someone who has gone may stay there. Whoever is making the
// change is signed in, so they haven't gone.
pub fn strands_no_ask(tx: Tx, was: Prospect?, now: Prospect?) -> Bool {
  asker_id = waiting_on(now) else return true
  waiting_on(was) == asker_id or asker_id == tx.user_id or not has_gone(tx, asker_id)
}

// The history has every answer, even one that was taken back.
pub fn has_never_answered(db: State, prospect_id: Text) -> Bool {
  db.events.all()
    .under(prospect_id)
    .values()
    .all(event => event.happening is not :recorded(:pledged(_) | :declined))
}

pub fn may_change_details(actor: Actor, was: Prospect?, now: Prospect?) -> Bool {
  previous = was else return true
  current = now else return true
  current.details == previous.details or may_edit(actor, previous)
}

pub fn may_remove(actor: Actor, was: Prospect?, now: Prospect?) -> Bool {
  previous = was else return true
  now is not none
    or actor.is_chair
    or (previous.added_by == actor.id and previous.asker_id == actor.id)
}

fn may_edit(actor: Actor, prospect: Prospect) -> Bool {
  actor.is_chair
    or prospect.asker_id == actor.id
    or (prospect.added_by == actor.id and prospect.asker_id is none and prospect.stage is :to_ask)
}

pub fn keeps_origin(actor: Actor, was: Prospect?, now: Prospect?) -> Bool {
  current = now else return true
  previous = was else return current.added_by == actor.id
  current.added_by == previous.added_by and current.campaign_id == previous.campaign_id
}

// A change takes a line of history for each of the details, the asker and the answer that it sets.
pub fn lines_owed(was: Prospect?, now: Prospect?) -> Int {
  current = now else return 1
  for_details = if current.details == was?.details { 0 } else { 1 }
  for_asker = if current.asker_id == was?.asker_id { 0 } else { 1 }
  for_answer = if current.stage == (was?.stage else :to_ask) { 0 } else { 1 }
  max(1, for_details + for_asker + for_answer)
}

// Whether a new line of history says what has just happened to its prospect.
pub fn is_true_line(event: Event, was: Prospect?, now: Prospect?) -> Bool {
  prospect = now else was else return false
  has_happened = match event.happening {
    :added(hoped) => was is none and prospect.details.hoped == hoped
    :edited => was is some(previous) and prospect.details != previous.details
    :removed => now is none
    :given_to(asker_id) => was?.asker_id != asker_id and prospect.asker_id == asker_id
    :freed => was?.asker_id is not none and prospect.asker_id is none
    :recorded(stage) => (was?.stage else :to_ask) != stage and prospect.stage == stage
  }

  has_happened and event.campaign_id == prospect.campaign_id and event.name == prospect.details.name
}

pub fn may_change_note(
  actor: Actor,
  subject: Prospect?,
  old_author: Text?,
  new_author: Text?,
) -> Bool {
  prospect = subject else return new_author is none
  is_keeper = actor.is_chair or prospect.asker_id == actor.id
  is_keeper
    and (new_author else actor.id) == actor.id
    and (actor.is_chair or (old_author else actor.id) == actor.id)
}
