// Who may see and do what. Queries and mutations get their rows from these functions, and don't
// test the user themselves. Everyone who has an account is on the board, so a `User` is all that it
// takes to read most rows, and a `Staff` is a chair. What each may do to a prospect is decided in
// permissions.stet.
import calls
import server/backend { Staff, User }
import server/private_rows
import ../share/no_asker { nobody }
import ./account
import ./naming { name_key }
import ./permissions { Action, Refusal }
import ./roles { is_chair }
import ./state { Campaign, Event, Note, Prospect, State }

// ## Campaigns

// The newest comes first.
pub fn campaigns(db: State, _: User) -> List<(Text, Campaign)> {
  db.campaigns.all().reversed().to_list()
}

pub fn campaign(db: State, _: User, id: Str) -> Campaign {
  db.campaigns.get(id) else fail calls.not_found("There's no such campaign.")
}

pub fn open_campaign(db: State, user: User, id: Str) -> Campaign {
  saved = campaign(db, user, id)
  if saved.is_closed { fail campaign_is_closed() }
  saved
}

fn campaign_is_closed() -> calls.CallError {
  calls.forbidden("This campaign is closed. A chair can reopen it.")
}

// ## Prospects

pub fn prospects(db: State, _: User, campaign_id: Text) -> List<(Text, Prospect)> {
  // Every figure is counted from this. It has each of the campaign's prospects once, and no others.
  claim every found in result {
    db.prospects.row(found.0) == found.1 and found.1.campaign_id == campaign_id
  }

  claim every id: Text {
    if db.prospects.row(id)?.campaign_id == campaign_id { result.any(found => found.0 == id) }
  }

  claim every i in 0..result.size {
    every j in 0..i { result[i].0 != result[j].0 }
  }

  db.prospects.all_with_key(it => it.campaign, campaign_id).to_list()
}

pub fn prospect(db: State, _: User, id: Str) -> Prospect {
  db.prospects.get(id) else fail calls.not_found("That prospect is no longer on the list.")
}

pub fn prospect_named(db: State, _: User, campaign_id: Text, name: Str) -> Prospect? {
  db.prospects.all_with_key(it => it.name, (campaign_id, name_key(name))).values().first()
}

pub fn allowed(
  db: State,
  user: User,
  of_campaign: Campaign,
  id: Text,
  saved: Prospect,
) -> List<Action> {
  Action.all.filter(
    action => permissions.verdict(action, db, user, of_campaign, id, saved) is :allowed
  )
}

// Returns the prospect if `user` may do `action` to them, and otherwise tells them why not.
pub fn prospect_to(action: Action, db: State, user: User, id: Str) -> Prospect {
  saved = prospect(db, user, id)
  match permissions.verdict(action, db, user, campaign(db, user, saved.campaign_id), id, saved) {
    :allowed => saved
    :closed => fail campaign_is_closed()
    :refused(reason) => {
      asker = saved.asker_id.map(it => account.name_of(db, it)) else nobody
      fail explain(reason, saved.details.name, asker)
    }
  }
}

fn explain(reason: Refusal, name: Str, asker: Str) -> calls.CallError {
  match reason {
    :answered => calls.forbidden("{name} has already answered.")
    :not_taken => calls.forbidden("You aren't asking {name}. Take them on first.")
    :already_yours => calls.forbidden("You're already asking {name}.")
    :anothers => calls.forbidden("{asker} is the one asking {name}.")
    :only_chair => calls.forbidden("Only a chair can choose someone else to ask.")
    :not_your_addition => calls.forbidden("Only a chair, or whoever added {name}, can remove them.")
    :chair_must_remove => calls.forbidden(
      "A chair must remove {name}, since they once answered or have someone else's note."
    )
  }
}

// ## History
// The newest comes first.

pub fn events_of_prospect(db: State, _: User, id: Text) -> List<((Text, Text), Event)> {
  db.events.all().under(id).reversed().to_list()
}

pub fn newest_event(db: State, _: User, id: Text) -> (Text, Event)? {
  claim if result is some((line_id, line)) { db.events.row((id, line_id)) == line }
  claim every other: Text {
    if db.events.row((id, other)) is not none { result is some((newest, _)) and other <= newest }
  }

  for row in db.events.all().under(id).reversed() { return (row.key().1, row.value()) }
  none
}

pub fn latest_events(
  db: State,
  _: User,
  campaign_id: Text,
  count: Size,
) -> List<((Text, Text), Event)> {
  db.events.all_by(it => it.campaign).under(campaign_id).reversed().limit(count).to_list()
}

// ## Notes

fn keeps_notes(user: User, saved: Prospect) -> Bool { is_chair(user) or saved.asker_id == user.id }

pub fn check_keeps_notes(db: State, user: User, prospect_id: Str) {
  if not keeps_notes(user, prospect(db, user, prospect_id)) {
    fail calls.forbidden("Only a prospect's asker or a chair can keep notes on them.")
  }
}

pub fn may_delete_note(user: User, author_id: Str) -> Bool {
  is_chair(user) or author_id == user.id
}

pub data OpenedNote { id: Text, author_id: Text, note: Note }

// This is the only function that can look inside a note, as main.stet claims. The newest comes
// first.
pub fn notes(
  db: State,
  user: User,
  prospect_id: Text,
  only_newest: Bool = false,
) -> List<OpenedNote>? {
  claim if succeeds {
    (result is not none)
      == (user.role >= roles.Role.chair.rank or db.prospects.row(prospect_id)?.asker_id == user.id)
  }

  // An asker is never given a note on someone else.
  claim if succeeds and result is some(given) {
    every it in given {
      db.notes.row((prospect_id, it.id)) is some(stored)
        and stored.read(private_rows.read_as(it.author_id)) == it.note
    }
  }

  claim succeeds == (db.prospects.row(prospect_id) is not none)
  claim if succeeds and result is some(given) {
    every other: Text {
      if db.notes.row((prospect_id, other)) is not none { given.size > 0 and other <= given[0].id }
    }
  }

  if not keeps_notes(user, prospect(db, user, prospect_id)) { return none }
  var opened = List<OpenedNote>()
  for row in db.notes.all().under(prospect_id).reversed() {
    invariant every other: Text {
      if db.notes.row((prospect_id, other)) is not none {
        if opened.size > 0 {
          other <= opened[0].id
        } else {
          _rest.rows_left().has((prospect_id, other))
        }
      }
    }

    stored = row.value()
    note = stored.read(private_rows.read_as(stored.owner)) else never
    opened.push(OpenedNote { id: row.key().1, author_id: stored.owner, note })
    if only_newest { break }
  }

  opened
}
