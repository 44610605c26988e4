// What the server saves, and the rules that every change has to follow. Rows are held in memory,
// and each change is synced to a log on disk before the reply is sent.
import time
import server/members
import server/private_rows { Private }
import server/saved_state
import server/store
import ../share/gift_table { GiftTable }
import ../share/money { Amount }
import ../share/stage { Stage }
import ./naming { is_visible, name_key }
import ./roles { Role }
import ./rules { Actor }

// A form shows the message that follows each `where`.
pub type Name = Text
  where not it.is_blank() and it.char_count() <= 100, "Enter a name of up to 100 characters."

pub type Connection = Text where it.char_count() <= 300, "Keep this to 300 characters."

pub type NoteText = Text
  where not it.is_blank() and it.char_count() <= 2_000, "Write a note of up to 2,000 characters."

// In one campaign, answered or not.
pub const max_prospects = 10_000

pub data Campaign {
  name: Name,
  goal: Amount,
  ends_on: time.Date?,
  levels: GiftTable,
  is_closed: Bool = false,
  uses_spare: Bool = false,  // whether spare names and money count toward the goal
}

// The part of a prospect that a form edits.
pub data Details {
  name: Name,
  hoped: Amount,
  connection: Connection = "",
  due_on: time.Date? = none,
}

// A prospect has no level of its own. That's worked out from its amounts whenever it's needed.
pub data Prospect {
  campaign_id: Text,
  added_by: Text,
  details: Details,
  asker_id: Text? = none,
  stage: Stage = :to_ask,
}

pub data ProspectIndexes {
  campaign: store.Index<Text>,
  asker: store.Index<Text>,
  name: store.Index<(Text, Text)>,
}

pub ProspectIndexes is store.Indexes<Text, Prospect> {
  fn add_keys(edit self, _id: Text, prospect: Prospect) {
    @campaign.add(prospect.campaign_id)
    if prospect.asker_id is some(asker_id) { @asker.add(asker_id) }

    // A rule keeps these apart. With a unique index, a better `name_key` could stop the server from
    // starting on the rows that it has.
    @name.add((prospect.campaign_id, name_key(prospect.details.name)))
  }
}

pub type Happening =
  | added(hoped: Amount)
  | edited
  | removed
  | given_to(asker_id: Text)
  | freed
  | recorded(stage: Stage)

// This keeps the prospect's name as it was, so it still makes sense if they're renamed or removed.
pub data Event { campaign_id: Text, name: Text, actor_id: Text, at: Moment, happening: Happening }

pub data EventIndexes { campaign: store.Index<(Text, Text)> }

pub EventIndexes is store.Indexes<(Text, Text), Event> {
  fn add_keys(edit self, key: (Text, Text), event: Event) {
    @campaign.add((event.campaign_id, key.1))
  }
}

pub data Note { text: NoteText, at: Moment }

pub type State {
  // By user id. Show these to others, and not email addresses.
  pub names: store.Table<Text, Name> = store.Table(),

  // Who last sent each person's invitation, both by user id. Earlier builds didn't record this.
  pub inviters: store.Table<Text, Text> = store.Table(),

  pub campaigns: store.Table<Text, Campaign> = store.Table(),
  pub prospects: store.Table<Text, Prospect, store.InMemory, ProspectIndexes> = store.Table(),

  // These two go by the prospect's id, and then their own. A note's owner is its author.
  pub events: store.Table<(Text, Text), Event, store.InMemory, EventIndexes> = store.Table(),
  pub notes: store.Table<(Text, Text), Private<Note>> = store.Table(),
}

pub State is store.Tables

// This is why every prospect has a last activity.
pub spec fn all_have_history(db: State) -> Bool {
  every id: Text {
    db.prospects.row(id) is none or db.events.count_in(:under(id)) > 0
  }
}

pub proof fn new_state_has_history() { claim all_have_history(State {}) }

pub const database = saved_state.Database<State>.new()

// Users sign in with an email address that they've shown is theirs. Their session is in a cookie.
pub const store_options: saved_state.Options = saved_state.Options {
  members: members.Options {
    token_transport: :cookie,
    names: :confirmed_emails,
    // So that a chair who leaves can be removed by another.
    top_role: Role.chair.rank,
  },
}

pub State is saved_state.Stored {
  keeps_members = true
  keeps_jobs = true
  staff_role = Role.chair.rank  // The lowest rank for an export that takes `Staff`.

  // These run after every change, including any that's added later. Each `keeps_rule` is also
  // proved.
  fn rules(before: State, after: State, edit tx: saved_state.Tx) {
    State { names, inviters: _, campaigns, prospects, events, notes } = after
    actor = Actor { id: tx.user_id, is_chair: tx.role >= Role.chair.rank }

    own_name = actor.is_chair or names.all_changes(before.names, (id, _, _) => id == actor.id)
    kept_names = tx.keeps_rule("only a chair can set someone else's name", own_name)
    proved require kept_names

    names_differ = names.all_changes(before.names, (id, was, now) => {
      others = tx.members.list().items.filter(it => it.id != id).filter_map(it => names.get(it.id))
      rules.keeps_names_apart(was, now, others)
    })

    tx.guard_rule("nobody is given a name that another account has", names_differ)

    names_show = names.all_new_values(before.names, name => name, name => is_visible(name))
      and campaigns.all_new_values(before.campaigns, it => it.name, name => is_visible(name))
      and prospects.all_new_values(
        before.prospects,
        it => it.details.name,
        name => is_visible(name),
      )
    tx.guard_rule("a new or changed name can be seen", names_show)

    // Prospects, notes and the history go on showing someone who has left.
    names_stay = names.all_changes(before.names, (_, _, now) => now is not none)
    kept_people = tx.keeps_rule("a person's name is never removed", names_stay)
    proved require kept_people

    chair_plans = campaigns.all_changes(before.campaigns, (_, _, _) => actor.is_chair)
    kept_plans = tx.keeps_rule("only a chair changes a campaign", chair_plans)
    proved require kept_plans

    none_stranded = campaigns.all_changes(
      before.campaigns,
      (id, _, now) => now is not none or prospects.count_by(it => it.campaign, id) == 0,
    ) and prospects.all_new_values(before.prospects, it => it.campaign_id, id => campaigns.has(id))
    kept_campaigns = tx.keeps_rule("every prospect is in a campaign", none_stranded)
    proved require kept_campaigns

    closed_stay = campaigns.all_changes(
      before.campaigns,
      (_, was, now) => rules.keeps_closed_plan(was, now),
    )
      and prospects.all_changes(
        before.prospects,
        (_, was, now) => rules.keeps_closed_list(before, was, now),
      )
    kept_closed = tx.keeps_rule("a closed campaign doesn't change", closed_stay)
    proved require kept_closed

    // Someone who was listed twice could be asked by two people.
    listed_once = prospects.all_new_values(
      before.prospects,
      it => (it.campaign_id, name_key(it.details.name)),
      key => prospects.count_by(it => it.name, key) == 1,
    )
    tx.guard_rule("nobody is put on a campaign's list twice", listed_once)

    // This tests only additions, so a campaign that's already over the limit can still be worked
    // on.
    all_fit = prospects.all_new_values(
      before.prospects,
      it => it.campaign_id,
      id => prospects.count_by(it => it.campaign, id) <= max_prospects,
    )
    kept_limit = tx.keeps_rule("no addition takes a campaign past its limit", all_fit)
    proved require kept_limit

    own_removals =
      prospects.all_changes(before.prospects, (_, was, now) => rules.may_remove(actor, was, now))
    kept_removals = tx.keeps_rule(
      "a prospect is removed by a chair, or by their adder who is asking them",
      own_removals,
    )
    proved require kept_removals

    own_asks = prospects.all_changes(
      before.prospects,
      (_, was, now) => rules.may_change_asker(actor, was, now),
    )
    kept_askers = tx.keeps_rule("only a chair changes whom someone else is asking", own_asks)
    proved require kept_askers

    own_answers = prospects.all_changes(
      before.prospects,
      (_, was, now) => rules.may_change_stage(actor, was, now),
    )
    kept_answers = tx.keeps_rule("only the asker or a chair records the answer", own_answers)
    proved require kept_answers

    answered_stay = prospects.all_changes(
      before.prospects,
      (_, was, now) => rules.keeps_answered(was, now) or rules.frees_from_leaver(tx, was, now),
    )
    kept_answered =
      tx.keeps_rule("a prospect who has answered stays, with their asker", answered_stay)
    proved require kept_answered

    asks_held =
      prospects.all_changes(before.prospects, (_, was, now) => rules.strands_no_ask(tx, was, now))
    kept_asks = tx.keeps_rule("no ask is newly left with someone who has gone", asks_held)
    proved require kept_asks

    answerers_stay = actor.is_chair
      or prospects.all_changes(
        before.prospects,
        (id, _, now) => now is not none or rules.has_never_answered(before, id),
      )
    kept_answerers =
      tx.keeps_rule("only a chair removes a prospect who has ever answered", answerers_stay)
    proved require kept_answerers

    own_edits = prospects.all_changes(
      before.prospects,
      (_, was, now) => rules.may_change_details(actor, was, now),
    )
    kept_edits = tx.keeps_rule(
      "a prospect is edited by their asker, a chair or, until they're asked, their adder",
      own_edits,
    )
    proved require kept_edits

    true_origins =
      prospects.all_changes(before.prospects, (_, was, now) => rules.keeps_origin(actor, was, now))
    kept_origins =
      tx.keeps_rule("a prospect keeps their campaign, and who really added them", true_origins)
    proved require kept_origins

    all_logged = prospects.all_changes(
      before.prospects,
      (id, was, now) => events.count_under(id) - before.events.count_under(id)
        >= rules.lines_owed(was, now),
    )
    kept_logged = tx.keeps_rule("every change to a prospect goes in the history", all_logged)
    proved require kept_logged

    true_history =
      events.all_changes(before.events, (_, was, now) => was is none and now?.actor_id == actor.id)
    kept_history = tx.keeps_rule("the history is only added to, in one's own name", true_history)
    proved require kept_history

    true_lines = events.all_changes(before.events, (key, _, now) => {
      now is not some(event)
        or rules.is_true_line(event, before.prospects.get(key.0), prospects.get(key.0))
    })

    kept_lines = tx.keeps_rule("the history says what really happened", true_lines)
    proved require kept_lines

    true_times = events.all_changes(before.events, (_, _, now) => now?.at == tx.now)
    kept_times = tx.keeps_rule("a line of history has the time of its change", true_times)
    proved require kept_times

    if not tx.skips_proof {
      proved require if all_have_history(before) { all_have_history(after) }
    }

    own_notes = notes.all_changes(before.notes, (key, was, now) => {
      rules.may_change_note(actor, prospects.get(key.0), was?.owner, now?.owner)
    })

    kept_notes =
      tx.keeps_rule("only the asker or a chair keeps notes, in their own name", own_notes)
    proved require kept_notes

    others_notes_stay =
      actor.is_chair or notes.all_old_rows(before.notes, note => note.owner == actor.id)
    kept_others = tx.keeps_rule("only a chair makes someone else's note go", others_notes_stay)
    proved require kept_others

    no_notes_left = prospects.all_changes(
      before.prospects,
      (id, _, now) => now is not none or notes.count_under(id) == 0,
    )
    kept_tidy = tx.keeps_rule("a prospect's notes are removed with them", no_notes_left)
    proved require kept_tidy
  }
}
