// Proves that no query gives away anything about a note. Nothing calls this code.
import server/backend { User }
import server/members { Member }
import server/private_rows { Private }
import ./access
import ./account
import ./activity
import ./board
import ./campaigns
import ./history
import ./notes
import ./permissions { Refusal }
import ./prospects
import ./roles { Role }
import ./state { Campaign, Note, State }

// Every query that a board member can call, apart from `notes.list`. Add a case for each new one.
pub type Query =
  | me
  | shares(campaign_id: Text, board: List<Member>)
  | all_campaigns
  | campaign(id: Text)
  | campaign_of(prospect_id: Text)
  | all_prospects(campaign_id: Text)
  | all_activity(campaign_id: Text)
  | prospect(id: Text)
  | removal_refusal(prospect_id: Text)
  | history_of(prospect_id: Text)
  | latest_history(campaign_id: Text)

type Reply =
  | me(account.Me)
  | shares(List<board.Share>)
  | campaigns(List<campaigns.Overview>)
  | prospects(List<prospects.Listed>)
  | activity(List<activity.Dated>)
  | refusal(Refusal?)
  | news(List<history.News>)

fn reply_to(query: Query, db: State, user: User) -> Reply {
  match query {
    :me => :me(account.me(user, db))
    :shares(id, members) => :shares(board.shares_of(db, user, id, members))
    :all_campaigns => :campaigns(campaigns.list(user, db))
    :campaign(id) => :campaigns([campaigns.overview(user, db, id)])
    :campaign_of(id) => :campaigns([campaigns.of_prospect(user, db, id)])
    :all_prospects(id) => :prospects(prospects.list(user, db, id))
    :all_activity(id) => :activity(activity.list(user, db, id))
    :prospect(id) => :prospects([prospects.one(user, db, id)])
    :removal_refusal(id) => :refusal(prospects.removal_refusal(user, db, id))
    :history_of(id) => :news(history.of_prospect(user, db, id))
    :latest_history(id) => :news(history.latest(user, db, id))
  }
}

type Outcome<T, E> = replied(T) | refused(E)

fn outcome<T, E>(call: fn() -> T fails E) -> Outcome<T, E> {
  :replied(call() catch refusal { return :refused(refusal) })
}

// This adds, replaces or deletes one note.
pub data NoteChange { prospect_id: Text, id: Text, note: Private<Note>? }

fn NoteChange.apply(self, edit db: State) {
  if @note is some(note) {
    db.notes.put((@prospect_id, @id), note)
  } else {
    db.notes.remove((@prospect_id, @id))
  }
}

// This doesn't ask access.stet, or a mistake there would change the rule along with the code.
fn may_read_notes(db: State, user: User, prospect_id: Str) -> Bool {
  user.role >= Role.chair.rank or db.prospects.get(prospect_id)?.asker_id == user.id
}

// A note makes no difference to any of those replies or refusals, for someone who may not read it.
pub fn hidden_note_changes_no_reply(
  edit db: State,
  user: User,
  query: Query,
  change: NoteChange,
) -> ProofOnly<Bool> fails nothing {
  claim result

  if may_read_notes(db, user, change.prospect_id) { return proof_only(true) }
  before = outcome(() => reply_to(query, db, user))
  change.apply(edit db)

  // Whether a member may remove a prospect depends on the notes, but only on those they may read.
  prove every id: Text {
    if db.prospects.row(id) is some(saved) {
      permissions.why_not_remove(db, user.id, roles.is_chair(user), id, saved)
        == permissions.why_not_remove(old db, user.id, roles.is_chair(user), id, saved)
    }
  }

  prove every id: Text {
    every campaign: Campaign {
      if db.prospects.row(id) is some(saved) {
        identical(
          access.allowed(db, user, campaign, id, saved),
          access.allowed(old db, user, campaign, id, saved),
        )
      }
    }
  }

  after = outcome(() => reply_to(query, db, user))
  proof_only(identical(before, after))
}

// Nor does it when they ask for notes that they may not read. For those that they may, `notes.list`
// claims that it lists none on anyone else.
pub fn asking_for_hidden_notes_tells_nothing(
  edit db: State,
  user: User,
  prospect_id: Text,
  change: NoteChange,
) -> ProofOnly<Bool> fails nothing {
  claim result

  if may_read_notes(db, user, prospect_id) { return proof_only(true) }
  before = outcome(() => notes.list(user, db, prospect_id))
  change.apply(edit db)
  after = outcome(() => notes.list(user, db, prospect_id))
  proof_only(identical(before, after))
}
