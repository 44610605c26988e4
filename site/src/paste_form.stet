// The dialog that adds many prospects at once.
import widgets/toasts
import ../../src/pasting { Outcome }
import ./form_dialog { FormDialog }

pub view PasteDialog(campaign_id: Text, on.close) {
  <FormDialog
    id="many-prospects"
    label="Many prospects"
    submit_label="Add them"
    on.submit={
      outcome = await Server.pasting.add_all(campaign_id, form)
      report(outcome)
      on.close()
    }
    on.close={on.close()}
  >
    <h2>"Many prospects at once"</h2>
    <p class="muted">
      "Type a name and the amount you hope for on each line. Or copy them from a spreadsheet, with a third column for how you know them if you like."
    </p>
    <div>
      <textarea
        name="lines"
        aria-label="Names and amounts"
        style.min-height="12rem"
        style.max-height="40vh"
        placeholder="Eleanor Ashworth $25,000\nMillbrook Hardware $2,500"
        required
      ></textarea>
    </div>
  </FormDialog>
}

const max_names_quoted = 10

fn report(outcome: Outcome) {
  Outcome { added, skipped, has_left_out } = outcome
  toasts.show("Added {added.with_noun("prospect", "prospects")}.", kind: :success)
  if has_left_out {
    toasts.show("Columns after the third were left out.", kind: :warning, duration: 0s)
  }

  if skipped.is_empty() { return }

  quoted = skipped[..min(skipped.size, max_names_quoted)]
  rest = if skipped.size > quoted.size { ", and {skipped.size - quoted.size} more" } else { "" }
  toasts.show("Already on the list: {quoted.join(", ")}{rest}.", kind: :warning, duration: 0s)
}
