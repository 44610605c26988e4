// A campaign's list of names.
import calls { Edit, Seen }
import server/backend { Tx, User }
import ../share/gift_table
import ../share/money { Amount }
import ../share/stage { Stage }
import ./access
import ./account { name_of }
import ./history
import ./naming { name_key }
import ./permissions { Action, Refusal }
import ./roles { Role }
import ./rules
import ./state { Campaign, Happening, Prospect, State, max_prospects }

pub type Details = state.Details

// All that a decision about a prospect depends on. The page sends this back in place of an id, so
// nobody acts on a screen that's out of date.
pub data Ask { key id: Text, name: Text, hoped: Amount, asker_id: Text?, stage: Stage }

pub fn Ask.new(id: Str, saved: Prospect) -> Ask {
  Ask {
    id,
    name: saved.details.name,
    hoped: saved.details.hoped,
    asker_id: saved.asker_id,
    stage: saved.stage,
  }
}

// `level` is the one that their pledge reaches, or until they pledge, the one that's hoped for.
pub data Listed {
  ask: Ask,
  details: Details,
  level: Amount?,
  asker: Text?,
  added_by: Text,
  allowed: List<Action>,
}

fn listed(db: State, user: User, campaign: Campaign, id: Text, saved: Prospect) -> Listed {
  Listed {
    ask: Ask(id, saved),
    details: saved.details,
    level: gift_table.amount_reached(
      campaign.levels,
      saved.stage.pledge() else saved.details.hoped,
    ),
    asker: saved.asker_id.map(asker_id => name_of(db, asker_id)),
    added_by: name_of(db, saved.added_by),
    allowed: access.allowed(db, user, campaign, id, saved),
  }
}

export query list(user: User, db: State, campaign_id: Text) -> List<Listed> {
  campaign = access.campaign(db, user, campaign_id)
  access.prospects(db, user, campaign_id)
    .map(((id, saved)) => listed(db, user, campaign, id, saved))
}

export query one(user: User, db: State, id: Text) -> Listed {
  saved = access.prospect(db, user, id)
  listed(db, user, access.campaign(db, user, saved.campaign_id), id, saved)
}

export mutation add(
  user: User,
  edit db: State,
  edit tx: Tx,
  campaign_id: Text,
  details: Details,
  will_ask: Bool,
) -> Text {
  _ = access.open_campaign(db, user, campaign_id)
  naming.check_visible(details.name)
  check_not_listed(db, user, campaign_id, details.name)
  if is_full(db, campaign_id) { fail too_many(room: 0) }
  id = tx.new_id()
  prospect = Prospect { campaign_id, added_by: user.id, details }
  insert(edit db, edit tx, id, prospect)
  if will_ask {
    save(edit db, edit tx, id, Prospect { ..prospect, asker_id: user.id }, :given_to(user.id))
  }

  id
}

export mutation update(
  user: User,
  edit db: State,
  edit tx: Tx,
  id: Text,
  change: Edit<Details>,
) -> Details {
  saved = access.prospect_to(:update, db, user, id)
  details = change.over(saved.details)
  naming.check_visible(details.name, was: saved.details.name)
  if name_key(details.name) != name_key(saved.details.name) {
    check_not_listed(db, user, saved.campaign_id, details.name)
  }

  save(edit db, edit tx, id, Prospect { ..saved, details }, :edited)
  details
}

// The reason that the page can give for having no Remove button.
export query removal_refusal(user: User, db: State, id: Text) -> Refusal? {
  saved = access.prospect(db, user, id)
  campaign = access.campaign(db, user, saved.campaign_id)
  permissions.verdict(:remove, db, user, campaign, id, saved).reason()
}

spec fn may_remove(db: State, user: User, id: Text) -> Bool {
  saved = db.prospects.row(id) else return false
  is_all_their_own = saved.added_by == user.id
    and saved.asker_id == user.id
    and rules.has_never_answered(db, id)
    and every note_id: Text {
      if db.notes.row((id, note_id)) is some(note) { note.owner == user.id }
    }

  db.campaigns.row(saved.campaign_id)?.is_closed == false
    and saved.stage is :to_ask | :asked
    and (user.role >= Role.chair.rank or is_all_their_own)
}

export mutation remove(user: User, edit db: State, edit tx: Tx, seen: Seen<Ask>) {
  spec is_up_to_date =
    (old db).prospects.row(seen.value.id) is some(was) and seen.value == Ask(seen.value.id, was)
  claim succeeds == (may_remove(old db, user, seen.value.id) and is_up_to_date)

  (id, saved) = (seen.value.id, decide(:remove, db, user, seen))
  db.prospects.remove(id)
  _ = db.notes.remove_range(:under(id))
  history.log(edit db, edit tx, id, saved, :removed)
}

pub fn insert(edit db: State, edit tx: Tx, id: Text, prospect: Prospect) {
  db.prospects.insert(id, prospect)
  history.log(edit db, edit tx, id, prospect, :added(prospect.details.hoped))
}

// Saves a prospect with a line of history, unless nothing has changed.
pub fn save(edit db: State, edit tx: Tx, id: Text, prospect: Prospect, happening: Happening) {
  if db.prospects.get(id) == prospect { return }
  db.prospects.put(id, prospect)
  history.log(edit db, edit tx, id, prospect, happening)
}

// Returns the prospect, if the user may do `action` to them and has seen them as they are now.
pub fn decide(action: Action, db: State, user: User, seen: Seen<Ask>) -> Prospect {
  saved = access.prospect_to(action, db, user, seen.value.id)
  seen.check_unchanged(Ask(seen.value.id, saved))
  saved
}

// An earlier build may have let the campaign go over the limit.
pub fn is_full(db: State, campaign_id: Text) -> Bool {
  db.prospects.count_by(it => it.campaign, campaign_id) >= max_prospects
}

pub fn too_many(room: Int) -> calls.CallError {
  rest: Text = match room {
    0 => "no more fit"
    1 => "only 1 more fits"
    else => "only {room} more fit"
  }

  calls.invalid("A campaign holds up to {max_prospects.with_commas()} prospects, and {rest}.")
}

fn check_not_listed(db: State, user: User, campaign_id: Text, name: Str) {
  other = access.prospect_named(db, user, campaign_id, name) else return
  fail calls.invalid(
    "{name_of(db, other.added_by)} has already added {other.details.name}.",
    field: "name",
  )
}
