// Recording what a prospect said.
import calls
import editing { Draft }
import widgets/toasts
import ../../share/gift_table { GiftTable, amount_reached }
import ../../share/money { Amount, dollars }
import ../../share/stage { Stage, Status }
import ../../src/asking
import ../../src/prospects { Ask, Listed }
import ./form_dialog { FormDialog }
import ./layout { MoneyField }

// This draws nothing for someone who may not record the answer.
pub view AnswerButton(prospect: Listed, levels: GiftTable, ...button) {
  live decision = calls.deciding_on(prospect.ask)
  live words = if prospect.ask.stage.is_answered() { "Correct answer" } else { "Record answer" }
  var is_open = false

  fn record(stage: Stage) {
    await Server.asking.record(@decision.seen, stage)
    toasts.show(
      if stage is :pledged(amount) {
        "{dollars(amount)} pledged. Well done!"
      } else {
        "That's recorded."
      },
      kind: :success,
    )
    @is_open = false
  }

  if prospect.allowed.has(:record) {
    <button aria-label="{@words} from {prospect.ask.name}" on.click={@is_open = true} ...>
      {@words}
    </button>
  }
  if @is_open {
    <AnswerDialog
      key={prospect.ask.id}
      ask={prospect.ask}
      levels={levels}
      on.save={await record(value)}
      on.close={@is_open = false}
    />
  }
}

const choices: [Status] = [:pledged, :declined, :asked, :to_ask]

table wording(status: Status) -> Str {
  :pledged  => "They pledged"
  :declined => "They declined"
  :asked    => "They're thinking it over"
  :to_ask   => "They haven't been asked yet"
}

fn first_choice(stage: Stage) -> Status {
  if stage is :declined { :declined } else { :pledged }
}

view AnswerDialog(ask: Ask, levels: GiftTable, on.save: Stage, on.close) {
  // This stays as it was, even if someone else records an answer meanwhile.
  var opened_on = ask.stage
  var status = first_choice(ask.stage)
  var amount = Draft<Amount>.blank()
    .preset((edit new) => if @opened_on is :pledged(pledge) { new.set(pledge) })

  fn save(pledge: Amount?) {
    if @status.stage(pledge) is some(stage) { await on.save(stage) }
  }

  <FormDialog
    id="answer"
    label="Answer"
    submit_label="Save"
    has_other_entry={@status != first_choice(@opened_on)}
    edits={edit @amount}
    key={ask.id}
    on.submit={if @status is :pledged { await save(form) } else { await save(none) }}
    on.close={on.close()}
  >
    <hgroup>
      <h2>"What did {ask.name} say?"</h2> <p>
        "We hoped for {dollars(ask.hoped)}. {on_record(ask.stage)}"
      </p>
    </hgroup>
    <fieldset aria-label="Their answer">
      for choice in choices key choice {
        <label>
          <input
            type="radio"
            name="status"
            checked={@status == choice}
            on.change={@status = choice}
          />
          {wording(choice)}
        </label>
      }
    </fieldset>
    if @status is :pledged {
      <div>
        <MoneyField label="Amount pledged" value={edit @amount} autofocus/>
        <small class="muted hint" role="status">
          {@amount.value().map(it => effect_of(it, ask, levels)) else ""}
        </small>
      </div>
    }
  </FormDialog>
}

// Someone else may record an answer while the dialog hides the screen.
fn on_record(stage: Stage) -> Text {
  match stage {
    :pledged(amount) => "A pledge of {dollars(amount)} is on record."
    :declined => "A refusal is on record."
    :to_ask | :asked => ""
  }
}

fn effect_of(pledge: Amount, ask: Ask, levels: GiftTable) -> Text {
  level = amount_reached(levels, pledge)
    else return "{dollars(pledge)} counts toward the goal, but is too small to fill a place."
  if not ask.stage.is_answered()
      and amount_reached(levels, ask.hoped) is some(hoped_level)
      and hoped_level != level {
    "{dollars(pledge)} fills a place at {dollars(level)}, and the {dollars(hoped_level)} level loses a name."
  } else {
    "{dollars(pledge)} fills a place at {dollars(level)}."
  }
}
