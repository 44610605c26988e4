// Where a chair sets the goal, and the gifts that are needed at each size.
import editing { Draft }
import form_state
import icons { Icon }
import router
import widgets/dialog
import widgets/toasts
import ../../share/gift_table { Level, max_levels }
import ../../share/money { Amount, dollars }
import ../../src/campaigns { Overview, Plan }
import ./frame { CampaignLayout }
import ./layout { Field, MoneyInput }

view PlanScreen(campaign_id: Text) at "/campaigns/{campaign_id}/plan" in CampaignLayout {
  live campaign = await Server.campaigns.overview(campaign_id)
  live plan = await Server.campaigns.plan(campaign_id)

  <title>"Plan"</title>
  <header>
    <hgroup>
      <h1>"Plan"</h1>
      <p>"How many gifts you need at each size, and how many prospects it takes to get one."</p>
    </hgroup>
    <ClosingButton campaign={@campaign}/>
  </header>
  if @campaign.is_closed {
    <p class="empty">
      "{@campaign.name} is closed. Reopen it to change its plan, names or answers."
    </p>
  } else {
    <PlanForm campaign_id={campaign_id} plan={@plan}/>
  }
}

view ClosingButton(campaign: Overview) {
  fn close() {
    var detail =
      "The board can still read it, but can't add names or record answers until it's reopened."
    if form_state.is_dirty("plan") {
      detail.add(" Your unsaved changes to the plan will be lost.")
    }

    if await dialog.confirm("Close {campaign.name}?", detail, accept: "Close it") {
      await Server.campaigns.set_closed(campaign.id, true)
    }
  }

  if campaign.is_closed {
    <button on.click={await Server.campaigns.set_closed(campaign.id, false)}>
      "Reopen the campaign"
    </button>
  } else {
    <button class="ghost" on.click={await close()}>
      <Icon name={icons.archive}/> "Close the campaign"
    </button>
  }
}

view PlanForm(campaign_id: Text, plan: Plan) {
  var draft = Draft.of(plan).preset((edit opened) => show_all_commas(edit opened))
  live finished_levels = @draft.levels.filter_map(level => level.value())

  task guard_changes {
    run while form_state.is_dirty("plan")

    await router.ask_before_leaving("Leave without saving the plan?")
  }

  fn suggest() {
    goal = @draft.goal.value() else return
    @draft.levels.set(gift_table.suggested(goal)
      .map(level => Level { ..level, id: new_level_id() }))
  }

  <form
    id="plan"
    edits={edit @draft}
    key={campaign_id}
    on.submit={
      await Server.campaigns.replan(campaign_id, form)
      show_all_commas(edit @draft)
      toasts.show("The plan is saved.", kind: :success)
    }
  >
    <div class="fields">
      <Field label="Campaign name" value={edit @draft.name} required/>
      <div><label>"Goal" <AmountInput aria-label="Goal" amount={edit @draft.goal}/></label></div>
      <Field label="Ends on (optional)" type="date" value={edit @draft.ends_on}/>
    </div>
    <div>
      <label>
        <input type="checkbox" aria-describedby="spare-hint" checked={edit @draft.uses_spare}/>
        "Use spare names and money"
      </label>
      <small id="spare-hint" class="muted hint">
        "Spare names count at lower levels, and a level keeps only the places that the goal needs, unless it's marked “Always fill”."
      </small>
    </div>
    <div class="card levels">
      <div class="level headings" aria-hidden="true">
        <span>"Gift of at least"</span>
        <span>"Gifts needed"</span>
        <span>"Prospects per gift"</span>
        <span class="figure">"Names"</span>
        <span class="figure">"Raises"</span>
      </div>
      for i, _level in @draft.levels {
        <LevelRow
          number={i + 1}
          level={edit @draft.levels[i]}
          is_only={@draft.levels.size == 1}
          may_mark={@draft.uses_spare.value() == true}
          on.remove={_ = @draft.levels.remove(i)}
        />
      }
      <div class="row">
        <button
          type="button"
          disabled={@draft.levels.size >= max_levels}
          on.click={@draft.levels.add().id.set(new_level_id())}
        >
          <Icon name={icons.plus}/> "Add a level"
        </button>
        <button type="button" disabled={@draft.goal.value() is none} on.click={suggest()}>
          "Suggest levels for this goal"
        </button>
      </div>
    </div>
    if @draft.goal.value() is some(goal) { <Verdict levels={@finished_levels} goal={goal}/> }
    <footer><button class="primary">"Save the plan"</button></footer>
  </form>
}

fn new_level_id() -> Int { Random.below(1 << 50) }

view LevelRow(number: Int, edit level: Draft<Level>, is_only: Bool, may_mark: Bool, on.remove) {
  <div class="level">
    <div>
      <AmountInput aria-label="Level {number}: gift of at least" amount={edit @level.amount}/>
    </div>
    <div>
      <input
        aria-label="Level {number}: gifts needed"
        inputmode="numeric"
        required
        value={edit @level.gifts}
      />
    </div>
    <div>
      <input
        aria-label="Level {number}: prospects per gift"
        inputmode="numeric"
        required
        value={edit @level.prospects_per_gift}
      />
    </div>
    <span class="figure names">
      {@level.value().map(it => it.names_wanted().with_commas()) else ""}
    </span>
    <span class="figure raises">{@level.value().map(it => dollars(it.total())) else ""}</span>
    <button
      type="button"
      class="ghost icon"
      aria-label="Remove level {number}"
      disabled={is_only}
      on.click={on.remove()}
    >
      <Icon name={icons.x}/>
    </button>
    if may_mark {
      <label class="mark">
        <input
          type="checkbox"
          aria-label="Level {number}: always fill"
          checked={edit @level.is_always_filled}
        />
        "Always fill"
      </label>
    }
  </div>
}

view Verdict(levels: List<Level>, goal: Int) {
  live total = gift_table.planned_total(levels)
  live gifts = levels.sum(level => level.gifts).with_noun("gift", "gifts")
  live names = levels.sum(level => level.names_wanted()).with_noun("name", "names")

  <p
    class="alert verdict"
    class.warning={@total < goal}
    class.success={@total >= goal}
    role="status"
  >
    "{@gifts} from {@names} would raise {dollars(@total)}, "
    if @total < goal {
      "which is {dollars(goal - @total)} short of the goal."
    } else if @total > goal {
      "which is {dollars(@total - goal)} over the goal."
    } else {
      "which is just the goal."
    }
  </p>
}

// ## Commas
// It takes two things to add them. `AmountInput` acts when its text changes, unless that was typed.
// `show_all_commas` covers the two times with no such change. One is when the form opens, and
// starts its draft from the preset. The other is after a save, when an amount still reads as it was
// typed.

// Adds commas to an amount that wasn't typed here, such as a suggested one or another chair's.
view AmountInput(edit amount: Draft<Amount>, ...input) {
  var typed: Text = ""

  task add_commas {
    restart on @amount.text()

    if @amount.text() == @typed { return }
    @typed = ""
    show_commas(edit @amount)
  }

  <MoneyInput value={edit @amount} on.input={@typed = @amount.text()} .../>
}

fn show_all_commas(edit draft: Draft<Plan>) {
  show_commas(edit draft.goal)
  for edit level in draft.levels { show_commas(edit level.amount) }
}

// This keeps the field's value, so it's no unsaved change.
fn show_commas(edit field: Draft<Amount>) {
  amount = field.value() else return
  editing.enter(edit field, "{amount}", shown: amount.with_commas())
}
