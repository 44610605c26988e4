// What the server saves. Rows are held in memory, and each change is checked by rules.stet and
// synced to a log on disk before the reply is sent.
import time
import server/members
import server/private_rows { Private }
import server/saved_state
import server/store
import ../share/gift_table { GiftTable }
import ../share/money { Amount }
import ../share/stage { Stage }
import ./naming { name_key }
import ./roles { Role }
import ./rules { Actor }

// A form shows the message that follows each `where`.
pub type Name = Text
  where not it.is_blank() and it.char_count() <= 100, "Enter a name of up to 100 characters."

pub type Connection = Text where it.char_count() <= 300, "Keep this to 300 characters."

pub type NoteText = Text
  where not it.is_blank() and it.char_count() <= 2_000, "Write a note of up to 2,000 characters."

// In one campaign, answered or not.
pub const max_prospects = 10_000

pub data Campaign {
  name: Name,
  goal: Amount,
  ends_on: time.Date?,
  levels: GiftTable,
  is_closed: Bool = false,
  uses_spare: Bool = false,  // whether spare names and money count toward the goal
}

// The part of a prospect that a form edits.
pub data Details {
  name: Name,
  hoped: Amount,
  connection: Connection = "",
  due_on: time.Date? = none,
}

// A prospect has no level of its own. That's worked out from its amounts whenever it's needed.
pub data Prospect {
  campaign_id: Text,
  added_by: Text,
  details: Details,
  asker_id: Text? = none,
  stage: Stage = :to_ask,
}

pub data ProspectIndexes {
  campaign: store.Index<Text>,
  asker: store.Index<Text>,
  name: store.Index<(Text, Text)>,
}

pub ProspectIndexes is store.Indexes<Text, Prospect> {
  fn add_keys(edit self, _id: Text, prospect: Prospect) {
    @campaign.add(prospect.campaign_id)
    if prospect.asker_id is some(asker_id) { @asker.add(asker_id) }

    // A rule keeps these apart. With a unique index, a better `name_key` could stop the server from
    // starting on the rows that it has.
    @name.add((prospect.campaign_id, name_key(prospect.details.name)))
  }
}

pub type Happening =
  | added(hoped: Amount)
  | edited
  | removed
  | given_to(asker_id: Text)
  | freed
  | recorded(stage: Stage)

// This keeps the prospect's name as it was, so it still makes sense if they're renamed or removed.
pub data Event { campaign_id: Text, name: Text, actor_id: Text, at: Moment, happening: Happening }

pub data EventIndexes { campaign: store.Index<(Text, Text)> }

pub EventIndexes is store.Indexes<(Text, Text), Event> {
  fn add_keys(edit self, key: (Text, Text), event: Event) {
    @campaign.add((event.campaign_id, key.1))
  }
}

pub data Note { text: NoteText, at: Moment }

pub type State {
  // By user id. Show these to others, and not email addresses.
  pub names: store.Table<Text, Name> = store.Table(),

  // Who last sent each person's invitation, both by user id. Earlier builds didn't record this.
  pub inviters: store.Table<Text, Text> = store.Table(),

  pub campaigns: store.Table<Text, Campaign> = store.Table(),
  pub prospects: store.Table<Text, Prospect, store.InMemory, ProspectIndexes> = store.Table(),

  // These two go by the prospect's id, and then their own. A note's owner is its author.
  pub events: store.Table<(Text, Text), Event, store.InMemory, EventIndexes> = store.Table(),
  pub notes: store.Table<(Text, Text), Private<Note>> = store.Table(),
}

pub State is store.Tables

// This is why every prospect has a last activity.
pub spec fn all_have_history(db: State) -> Bool {
  every id: Text {
    db.prospects.row(id) is none or db.events.count_in(:under(id)) > 0
  }
}

pub proof fn new_state_has_history() { claim all_have_history(State {}) }

pub const database = saved_state.Database<State>.new()

// Users sign in with an email address that they've shown is theirs. Their session is in a cookie.
pub const store_options: saved_state.Options = saved_state.Options {
  members: members.Options {
    token_transport: :cookie,
    names: :confirmed_emails,
    // So that a chair who leaves can be removed by another.
    top_role: Role.chair.rank,
  },
}

pub State is saved_state.Stored {
  keeps_members = true
  keeps_jobs = true
  staff_role = Role.chair.rank  // The lowest rank for an export that takes `Staff`.

  // This runs after every change, including any that's added later.
  fn rules(before: State, after: State, edit tx: saved_state.Tx) {
    // A new table won't compile until it's listed here, as a reminder to give it rules.
    State { names: _, inviters: _, campaigns: _, prospects: _, events: _, notes: _ } = after

    actor = Actor { id: tx.user_id, is_chair: tx.role >= Role.chair.rank }
    rules.check_names(actor, before, after, edit tx)
    rules.check_campaigns(actor, before, after, edit tx)
    rules.check_list(actor, before, after, edit tx)
    rules.check_notes(actor, before, after, edit tx)
    rules.check_removals(actor, before, after, edit tx)
    rules.check_asking(actor, before, after, edit tx)
    rules.check_history(actor, before, after, edit tx)

    if not tx.skips_proof {
      proved require if all_have_history(before) { all_have_history(after) }
    }
  }
}
