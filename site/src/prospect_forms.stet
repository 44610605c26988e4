// The dialogs that add a prospect and edit one.
import editing { Draft }
import widgets/toasts
import ../../share/gift_table
import ../../share/money { Amount, dollars }
import ../../src/campaigns { Overview }
import ../../src/prospects { Details, Listed }
import ./form_dialog { FormDialog }
import ./layout { Field, MoneyField }

pub view AddProspectDialog(campaign: Overview, hoped: Amount? = none, on.close) {
  var draft =
    Draft<Details>.blank().preset((edit new) => if hoped is some(amount) { new.hoped.set(amount) })
  var will_ask = false

  <FormDialog
    id="new-prospect"
    label="New prospect"
    submit_label="Add"
    has_other_entry={@will_ask}
    edits={edit @draft}
    key={campaign.id}
    on.submit={
      _ = await Server.prospects.add(campaign.id, form)
      toasts.show("{@draft.name.text()} is on the list.", kind: :success)
      on.close()
    }
    on.close={on.close()}
  >
    <h2>"New prospect"</h2>
    <DetailsFields campaign={campaign} details={edit @draft}/>
    <label>
      <input type="checkbox" name="will_ask" checked={edit @will_ask}/> "I'll ask them myself"
    </label>
  </FormDialog>
}

pub view EditProspectDialog(campaign: Overview, prospect: Listed, on.close) {
  var draft = Draft.of(prospect.details)

  <FormDialog
    id="edit-prospect"
    label="Edit prospect"
    submit_label="Save"
    edits={edit @draft}
    key={prospect.ask.id}
    on.submit={
      await Server.prospects.update(prospect.ask.id, form)
      on.close()
    }
    on.close={on.close()}
  >
    <h2>"Edit prospect"</h2>
    <DetailsFields campaign={campaign} details={edit @draft}/>
  </FormDialog>
}

view DetailsFields(campaign: Overview, edit details: Draft<Details>) {
  <Field
    label="Name"
    value={edit @details.name}
    placeholder="A person, family, business or foundation"
    required
    autocomplete="off"
  />
  <div class="fields">
    <div>
      <MoneyField label="Hoping for" value={edit @details.hoped}/>
      <small class="muted hint">
        if @details.hoped.value() is some(hoped) {
          match gift_table.amount_reached(campaign.pyramid.levels(), hoped) {
            some(level) => "Counts at the {dollars(level)} level."
            none => "That's under the lowest level."
          }
        }
      </small>
    </div>
    <Field label="Follow up by (optional)" type="date" value={edit @details.due_on}/>
  </div>
  <div>
    <label>
      "How we know them (optional)"
      <textarea
        rows="2"
        placeholder="The whole board can read this."
        value={edit @details.connection}
      ></textarea>
    </label>
  </div>
}
