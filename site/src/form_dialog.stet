// A dialog around a form.
import widgets/dialog

// Escape or a click outside may be a slip, so this asks first if the form has anything to lose.
pub view FormDialog(has_entry: Bool, on.close, children: view(), ...dialog) {
  fn dismiss() {
    if not has_entry
        or await dialog.confirm(
          "Discard what you've entered?",
          accept: "Discard",
          decline: "Keep editing",
          is_destructive: true,
        ) {
      await on.close()
    }
  }

  <dialog.Dialog on.close={await dismiss()} ...>children()</dialog.Dialog>
}
