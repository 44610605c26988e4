// A dialog that holds a form.
import form_state
import widgets/dialog

// `children` are the form's heading and fields, and any other attribute or handler is the form's
// too. `has_other_entry` is for a control that the form's draft doesn't hold, which `is_dirty`
// can't see.
pub view FormDialog(
  id: Literal,
  label: Str,
  submit_label: Str,
  has_other_entry: Bool = false,
  on.close,
  children: view(),
  ...form,
) {
  live has_entry = form_state.is_dirty(id) or has_other_entry

  // Escape or a click outside may be a slip, so this asks first if the form has anything to lose.
  fn dismiss() {
    if not @has_entry
        or await dialog.confirm(
          "Discard what you've entered?",
          accept: "Discard",
          decline: "Keep editing",
          is_destructive: true,
        ) {
      await on.close()
    }
  }

  <dialog.Dialog aria-label={label} on.close={await dismiss()}>
    <form id={id} ...>
      children()
      <footer>
        <button type="button" on.click={on.close()}>"Cancel"</button>
        <button class="primary">{submit_label}</button>
      </footer>
    </form>
  </dialog.Dialog>
}
