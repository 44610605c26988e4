// The confidential notes on one prospect.
import form_state
import icons { Icon }
import router
import widgets/dialog
import widgets/relative_time { RelativeTime }
import ../../src/notes { Note }

// `readable` is none for someone who may not see them.
pub view NotesSection(prospect_id: Text, readable: List<Note>?, is_free: Bool) {
  // A note is kept off the device, so a reload wouldn't bring it back.
  task guard_typing {
    run while form_state.is_dirty("new-note")

    await router.ask_before_leaving("Leave without adding your note?")
  }

  <section>
    <h2>"Notes"</h2>
    <p class="muted">
      <Icon name={icons.lock}/> " Only a chair, and whoever is asking at the time, can read these."
    </p>
    if is_free {
      <p class="muted">"Anyone on the board who takes them on can read these."</p>
    }
    if readable is some(shown) {
      <form
        id="new-note"
        data-never-store=""
        on.submit={
          await Server.notes.add(prospect_id, form)
          form.reset()
        }
      >
        <div>
          <textarea
            name="text"
            aria-label="New note"
            rows="2"
            placeholder="How to reach them, what they care about, what was said…"
            required
          ></textarea>
        </div>
        <div><button>"Add note"</button></div>
      </form>
      <ul class="list notes">
        for note in shown { <NoteRow prospect_id={prospect_id} note={note}/> }
      </ul>
    }
  </section>
}

view NoteRow(prospect_id: Text, note: Note) {
  fn delete() {
    if await dialog.confirm("Delete this note?", accept: "Delete", is_destructive: true) {
      await Server.notes.delete(prospect_id, note.id)
    }
  }

  <li>
    <div>
      <p>{note.text}</p>
      <small>"{note.author} · " <RelativeTime at={note.at} is_past={true}/></small>
    </div>
    if note.may_delete {
      <button class="ghost icon small" aria-label="Delete note" on.click={await delete()}>
        <Icon name={icons.trash_2}/>
      </button>
    }
  </li>
}
