// Confidential notes on a prospect, which only their asker and a chair can read.
import calls
import server/backend { Tx, User }
import server/private_rows { Private }
import ./access
import ./account { name_of }
import ./state { State }

pub type NoteText = state.NoteText

pub data Note { key id: Text, author: Text, at: Moment, text: Text, may_delete: Bool }

// The newest comes first. Anyone else gets none, whether or not there are any.
export query list(user: User, db: State, prospect_id: Text) -> List<Note>? {
  claim if succeeds and result is some(given) {
    every note in given { db.notes.row((prospect_id, note.id)) is not none }
  }

  readable = try access.notes(db, user, prospect_id)
  readable.map(it => Note {
    id: it.id,
    author: name_of(db, it.author_id),
    at: it.note.at,
    text: it.note.text,
    may_delete: access.may_delete_note(user, it.author_id),
  })
}

export mutation add(user: User, edit db: State, edit tx: Tx, prospect_id: Text, text: NoteText) {
  access.check_keeps_notes(db, user, prospect_id)
  db.notes.insert((prospect_id, tx.new_id()), Private(user.id, state.Note { text, at: tx.now }))
}

// A note is never edited, so its id says all that the person saw.
export mutation delete(user: User, edit db: State, prospect_id: Text, id: Text) {
  access.check_keeps_notes(db, user, prospect_id)
  stored = db.notes.get((prospect_id, id)) else return
  if not access.may_delete_note(user, stored.owner) {
    fail calls.forbidden("Only its author or a chair can delete a note.")
  }

  db.notes.remove((prospect_id, id))
}
