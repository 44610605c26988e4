// The rules that every change has to follow, by subject. A change that breaks one saves nothing.
// Each `keeps_rule` is also proved of every mutation.
//
// After each subject's rules come the functions that judge one changed row. There `was` is none for
// a row that's being added, and `now` for one that's being removed.
//
// permissions.stet gives the refusals that people see. These are written apart from it on purpose,
// so that a slip in either is caught by the other.
import server/saved_state { Tx }
import ./naming { is_visible, name_key }
import ./state { Campaign, Event, Name, Prospect, State, max_prospects }

// Whoever is making a change.
pub data Actor { id: Text, is_chair: Bool }

// ## Names

pub fn check_names(actor: Actor, before: State, after: State, edit tx: Tx) {
  only_own_name = tx.keeps_rule(
    "only a chair can set someone else's name",
    actor.is_chair or after.names.all_changes(before.names, (id, _, _) => id == actor.id),
  )
  proved require only_own_name

  names_differ = after.names.all_changes(before.names, (id, was, now) => {
    others =
      tx.members.list().items.filter(it => it.id != id).filter_map(it => after.names.get(it.id))
    keeps_names_apart(was, now, others)
  })

  tx.guard_rule("nobody is given a name that another account has", names_differ)

  tx.guard_rule(
    "a new or changed name can be seen",
    after.names.all_new_values(before.names, name => name, name => is_visible(name))
      and after.campaigns.all_new_values(before.campaigns, it => it.name, name => is_visible(name))
      and after.prospects.all_new_values(
        before.prospects,
        it => it.details.name,
        name => is_visible(name),
      ),
  )

  // Prospects, notes and the history go on showing someone who has left.
  names_stay = tx.keeps_rule(
    "a person's name is never removed",
    after.names.all_changes(before.names, (_, _, now) => now is not none),
  )
  proved require names_stay
}

// Two people whom an earlier build gave one name may keep it.
fn keeps_names_apart(was: Name?, now: Name?, others: [Name]) -> Bool {
  key = name_key(now else return true)
  was.map(it => name_key(it)) == key or others.all(other => name_key(other) != key)
}

// ## Campaigns

pub fn check_campaigns(actor: Actor, before: State, after: State, edit tx: Tx) {
  only_chair_plans = tx.keeps_rule(
    "only a chair changes a campaign",
    after.campaigns.all_changes(before.campaigns, (_, _, _) => actor.is_chair),
  )
  proved require only_chair_plans

  all_in_a_campaign = tx.keeps_rule(
    "every prospect is in a campaign",
    after.campaigns.all_changes(
      before.campaigns,
      (id, _, now) => now is not none or after.prospects.count_by(it => it.campaign, id) == 0,
    )
      and after.prospects.all_new_values(
        before.prospects,
        it => it.campaign_id,
        id => after.campaigns.has(id),
      ),
  )
  proved require all_in_a_campaign

  closed_stays = tx.keeps_rule(
    "a closed campaign doesn't change",
    after.campaigns.all_changes(before.campaigns, (_, was, now) => keeps_closed_plan(was, now))
      and after.prospects.all_changes(
        before.prospects,
        (_, was, now) => keeps_closed_list(before, was, now),
      ),
  )
  proved require closed_stays
}

fn keeps_closed_plan(was: Campaign?, now: Campaign?) -> Bool {
  previous = was else return true
  not previous.is_closed or (now is some(kept) and Campaign { ..kept, is_closed: true } == previous)
}

// A prospect may still lose their asker, since people go on leaving the board.
fn keeps_closed_list(before: State, was: Prospect?, now: Prospect?) -> Bool {
  prospect = was else now else return true
  before.campaigns.get(prospect.campaign_id)?.is_closed != true
    or (was is some(previous) and now == Prospect { ..previous, asker_id: none })
}

// ## Adding and editing prospects

pub fn check_list(actor: Actor, before: State, after: State, edit tx: Tx) {
  // Someone who was listed twice could be asked by two people.
  tx.guard_rule(
    "nobody is put on a campaign's list twice",
    after.prospects.all_new_values(
      before.prospects,
      it => (it.campaign_id, name_key(it.details.name)),
      key => after.prospects.count_by(it => it.name, key) == 1,
    ),
  )

  // This tests only additions, so a campaign that's already over the limit can still be worked on.
  within_limit = tx.keeps_rule(
    "no addition takes a campaign past its limit",
    after.prospects.all_new_values(
      before.prospects,
      it => it.campaign_id,
      id => after.prospects.count_by(it => it.campaign, id) <= max_prospects,
    ),
  )
  proved require within_limit

  only_own_edits = tx.keeps_rule(
    "a prospect is edited by their asker, a chair or, until they're asked, their adder",
    after.prospects.all_changes(
      before.prospects,
      (_, was, now) => may_change_details(actor, was, now),
    ),
  )
  proved require only_own_edits

  true_origins = tx.keeps_rule(
    "a prospect keeps their campaign, and who really added them",
    after.prospects.all_changes(before.prospects, (_, was, now) => keeps_origin(actor, was, now)),
  )
  proved require true_origins
}

pub fn may_change_details(actor: Actor, was: Prospect?, now: Prospect?) -> Bool {
  previous = was else return true
  current = now else return true
  current.details == previous.details or may_edit(actor, previous)
}

fn may_edit(actor: Actor, prospect: Prospect) -> Bool {
  actor.is_chair
    or prospect.asker_id == actor.id
    or (prospect.added_by == actor.id and prospect.asker_id is none and prospect.stage is :to_ask)
}

fn keeps_origin(actor: Actor, was: Prospect?, now: Prospect?) -> Bool {
  current = now else return true
  previous = was else return current.added_by == actor.id
  current.added_by == previous.added_by and current.campaign_id == previous.campaign_id
}

// ## Notes

pub fn check_notes(actor: Actor, before: State, after: State, edit tx: Tx) {
  only_own_notes = tx.keeps_rule(
    "only the asker or a chair keeps notes, in their own name",
    after.notes.all_changes(
      before.notes,
      (key, was, now) => may_change_note(actor, after.prospects.get(key.0), was?.owner, now?.owner),
    ),
  )
  proved require only_own_notes
}

fn may_change_note(actor: Actor, subject: Prospect?, old_author: Text?, new_author: Text?) -> Bool {
  prospect = subject else return new_author is none
  is_keeper = actor.is_chair or prospect.asker_id == actor.id
  is_keeper
    and (new_author else actor.id) == actor.id
    and (actor.is_chair or (old_author else actor.id) == actor.id)
}

// ## Removing prospects

pub fn check_removals(actor: Actor, before: State, after: State, edit tx: Tx) {
  only_own_removals = tx.keeps_rule(
    "a prospect is removed by a chair, or by their adder who is asking them",
    after.prospects.all_changes(before.prospects, (_, was, now) => may_remove(actor, was, now)),
  )
  proved require only_own_removals

  standing_answers_stay = tx.keeps_rule(
    "a prospect who has answered stays, with their asker",
    after.prospects.all_changes(before.prospects, (_, was, now) => keeps_answered(tx, was, now)),
  )
  proved require standing_answers_stay

  past_answers_need_chair = tx.keeps_rule(
    "only a chair removes a prospect who has ever answered",
    actor.is_chair
      or after.prospects.all_changes(
        before.prospects,
        (id, _, now) => now is not none or has_never_answered(before, id),
      ),
  )
  proved require past_answers_need_chair

  others_notes_need_chair = tx.keeps_rule(
    "only a chair makes someone else's note go",
    actor.is_chair or after.notes.all_old_rows(before.notes, note => note.owner == actor.id),
  )
  proved require others_notes_need_chair

  no_notes_left = tx.keeps_rule(
    "a prospect's notes are removed with them",
    after.prospects.all_changes(
      before.prospects,
      (id, _, now) => now is not none or after.notes.count_under(id) == 0,
    ),
  )
  proved require no_notes_left
}

pub fn may_remove(actor: Actor, was: Prospect?, now: Prospect?) -> Bool {
  previous = was else return true
  now is not none
    or actor.is_chair
    or (previous.added_by == actor.id and previous.asker_id == actor.id)
}

// They lose their asker only if the answer is taken back after that person has gone.
pub fn keeps_answered(tx: Tx, was: Prospect?, now: Prospect?) -> Bool {
  previous = was else return true
  if not previous.stage.is_answered() { return true }
  kept = now else return false
  is_taken_back_and_freed = kept.stage is :to_ask | :asked and kept.asker_id is none
  kept.asker_id == previous.asker_id
    or (is_taken_back_and_freed and previous.asker_id is some(asker_id) and has_gone(tx, asker_id))
}

// The history has every answer, even one that was taken back.
pub fn has_never_answered(db: State, prospect_id: Text) -> Bool {
  db.events.all()
    .under(prospect_id)
    .values()
    .all(event => event.happening is not :recorded(:pledged(_) | :declined))
}

// ## Asking

pub fn check_asking(actor: Actor, before: State, after: State, edit tx: Tx) {
  only_own_asks = tx.keeps_rule(
    "only a chair changes whom someone else is asking",
    after.prospects.all_changes(
      before.prospects,
      (_, was, now) => may_change_asker(actor, was, now),
    ),
  )
  proved require only_own_asks

  only_asker_records = tx.keeps_rule(
    "only the asker or a chair records the answer",
    after.prospects.all_changes(
      before.prospects,
      (_, was, now) => may_change_stage(actor, was, now),
    ),
  )
  proved require only_asker_records

  none_left_with_leaver = tx.keeps_rule(
    "no ask is newly left with someone who has gone",
    after.prospects.all_changes(before.prospects, (_, was, now) => strands_no_ask(tx, was, now)),
  )
  proved require none_left_with_leaver
}

pub fn may_change_asker(actor: Actor, was: Prospect?, now: Prospect?) -> Bool {
  (old_asker, new_asker) = (was?.asker_id, now?.asker_id)
  old_asker == new_asker
    or actor.is_chair
    or (old_asker is none and new_asker == actor.id)
    or (old_asker == actor.id and new_asker is none)
}

pub fn may_change_stage(actor: Actor, was: Prospect?, now: Prospect?) -> Bool {
  (was?.stage else :to_ask) == (now?.stage else :to_ask)
    or actor.is_chair
    or was?.asker_id == actor.id
}

// An ask that an earlier build left with someone who has gone may stay there. Whoever is making the
// change is signed in, so they haven't gone.
fn strands_no_ask(tx: Tx, was: Prospect?, now: Prospect?) -> Bool {
  asker_id = waiting_on(now) else return true
  waiting_on(was) == asker_id or asker_id == tx.user_id or not has_gone(tx, asker_id)
}

fn waiting_on(row: Prospect?) -> Text? {
  if row?.stage is some(:to_ask | :asked) { row?.asker_id } else { none }
}

// They're disabled, or their invitation was withdrawn.
fn has_gone(tx: Tx, user_id: Str) -> Bool {
  tx.members.get(user_id) is not some(member) or member.disabled
}

// ## History

pub fn check_history(actor: Actor, before: State, after: State, edit tx: Tx) {
  all_logged = tx.keeps_rule(
    "every change to a prospect goes in the history",
    after.prospects.all_changes(
      before.prospects,
      (id, was, now) => after.events.count_under(id) - before.events.count_under(id)
        >= lines_owed(was, now),
    ),
  )
  proved require all_logged

  only_added_to = tx.keeps_rule(
    "the history is only added to, in one's own name",
    after.events.all_changes(
      before.events,
      (_, was, now) => was is none and now?.actor_id == actor.id,
    ),
  )
  proved require only_added_to

  true_lines = tx.keeps_rule(
    "the history says what really happened",
    after.events.all_changes(
      before.events,
      (key, _, now) => now is not some(event)
        or is_true_line(event, before.prospects.get(key.0), after.prospects.get(key.0)),
    ),
  )
  proved require true_lines

  true_times = tx.keeps_rule(
    "a line of history has the time of its change",
    after.events.all_changes(before.events, (_, _, now) => now?.at == tx.now),
  )
  proved require true_times
}

// A change takes a line of history for each of the details, the asker and the answer that it sets.
fn lines_owed(was: Prospect?, now: Prospect?) -> Int {
  current = now else return 1
  for_details = if current.details == was?.details { 0 } else { 1 }
  for_asker = if current.asker_id == was?.asker_id { 0 } else { 1 }
  for_answer = if current.stage == (was?.stage else :to_ask) { 0 } else { 1 }
  max(1, for_details + for_asker + for_answer)
}

// Whether a new line of history says what has just happened to its prospect.
fn is_true_line(event: Event, was: Prospect?, now: Prospect?) -> Bool {
  prospect = now else was else return false
  has_happened = match event.happening {
    :added(hoped) => was is none and prospect.details.hoped == hoped
    :edited => was is some(previous) and prospect.details != previous.details
    :removed => now is none
    :given_to(asker_id) => was?.asker_id != asker_id and prospect.asker_id == asker_id
    :freed => was?.asker_id is not none and prospect.asker_id is none
    :recorded(stage) => (was?.stage else :to_ask) != stage and prospect.stage == stage
  }

  has_happened and event.campaign_id == prospect.campaign_id and event.name == prospect.details.name
}
