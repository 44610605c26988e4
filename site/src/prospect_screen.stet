// One prospect: who is asking them, and what they've said.
import calls
import icons { Icon }
import router
import widgets/dialog
import widgets/menus
import ../../share/money { Amount, dollars }
import ../../share/no_asker { nobody }
import ../../share/pyramid { Pyramid }
import ../../src/asking
import ../../src/campaigns
import ../../src/people
import ../../src/prospects { Listed }
import ./answer_form { AnswerButton }
import ./dates { DueDate }
import ./frame { CampaignLayout }
import ./news { NewsList }
import ./notes_section { NotesSection }
import ./prospect_forms { EditProspectDialog }
import ./prospect_parts { StatusBadge, TakeOnButton }
import ../../src/history
import ../../src/notes

view ProspectScreen(
  campaign_id: Text,
  id: Text,
) at "/campaigns/{campaign_id}/prospects/{id}" in CampaignLayout {
  live campaign = await Server.campaigns.of_prospect(id)
  live prospect = await Server.prospects.one(id)
  live news = await Server.history.of_prospect(id)
  live readable_notes = await Server.notes.list(id)
  live removal_refusal = await Server.prospects.removal_refusal(id)
  var is_editing = false

  <title>{@prospect.ask.name}</title>
  <header>
    <hgroup>
      <h1>{@prospect.ask.name}</h1>
      <p>
        "Added to "
        <a href="/campaigns/{@campaign.id}">{@campaign.name}</a>
        " by {@prospect.added_by}"
      </p>
      if @removal_refusal is some(:not_taken) {
        <p>"To remove them, take them on first."</p>
      } else if @removal_refusal is some(:chair_must_remove) {
        <p>"If they don't belong on the list, a chair must remove them."</p>
      }
    </hgroup>
    if @prospect.allowed.has(:update) {
      <button class="ghost" on.click={@is_editing = true}>
        <Icon name={icons.pencil}/> "Edit"
      </button>
    }
    if @prospect.allowed.has(:remove) {
      <RemoveButton campaign_id={campaign_id} prospect={@prospect}/>
    }
  </header>
  <div class="columns facts">
    <HopeCard prospect={@prospect}/>
    <AskerCard prospect={@prospect}/>
    <AnswerCard prospect={@prospect} pyramid={@campaign.pyramid}/>
  </div>
  <div class="columns">
    <NotesSection
      prospect_id={id}
      readable={@readable_notes}
      is_free={@prospect.allowed.has(:take_on)}
    />
    <NewsList title="History" news={@news}/>
  </div>
  if @is_editing {
    <EditProspectDialog campaign={@campaign} prospect={@prospect} on.close={@is_editing = false}/>
  }
}

view HopeCard(prospect: Listed) {
  <div class="card">
    <h2>"Hoped for"</h2>
    <strong>{dollars(prospect.ask.hoped)}</strong>
    <p>{prospect.details.connection}</p>
  </div>
}

view AskerCard(prospect: Listed) {
  live decision = calls.deciding_on(prospect.ask)

  <div class="card">
    <h2>"Asker"</h2>
    <strong>{prospect.asker else nobody}</strong>
    if prospect.details.due_on is some(day) and not prospect.ask.stage.is_answered() {
      <p><DueDate day={day}/></p>
    }
    <div class="row">
      <TakeOnButton prospect={prospect} class.primary={not prospect.allowed.has(:record)}/>
      if prospect.allowed.has(:hand_back) {
        <button on.click={await Server.asking.hand_back(@decision.seen)}>"Hand back"</button>
      }
      if prospect.allowed.has(:assign) {
        <AskerMenu
          asker_id={prospect.ask.asker_id}
          on.choose={await Server.asking.assign(@decision.seen, value)}
        />
      }
    </div>
  </div>
}

view AskerMenu(asker_id: Text?, on.choose: Text?) {
  live everyone = Server.people.list()
  live on_board =
    (@everyone else []).filter(it => it.standing is not :disabled).sorted_by(it => it.name)

  <menus.Menu>
    view label() { "Choose asker" <Icon name={icons.chevron_down}/> }
    for person in @on_board {
      <menus.RadioItem checked={asker_id == person.id} on.click={await on.choose(person.id)}>
        {person.name}
      </menus.RadioItem>
    }
    <menus.RadioItem checked={asker_id is none} on.click={await on.choose(none)}>
      {nobody}
    </menus.RadioItem>
  </menus.Menu>
}

view AnswerCard(prospect: Listed, pyramid: Pyramid) {
  live stage = prospect.ask.stage

  <div class="card">
    <h2>"Answer" <StatusBadge status={@stage.status()}/></h2>
    match @stage {
      :pledged(amount) => {
        <strong>{dollars(amount)}</strong>
        <p>
          {
            prospect.level.map(it => "Fills a place at the {dollars(it)} level.")
              else "Too small to fill a place."
          }
        </p>
      }
      :declined => {
        <strong>"Not this time"</strong>
        <p>"No longer counts as a prospect."</p>
      }
      else => {
        <strong>"None yet"</strong>
        <p>{prospect.level.map(it => how_counted(it, pyramid)) else "Under the lowest level."}</p>
      }
    }
    <div class="row">
      <AnswerButton
        prospect={prospect}
        levels={pyramid.levels()}
        class.primary={not @stage.is_answered()}
      />
    </div>
  </div>
}

// No particular prospect is the spare one, so all of a level's unanswered prospects say the same.
fn how_counted(level: Amount, pyramid: Pyramid) -> Text {
  lent = pyramid.tiers.filter(tier => tier.level.amount == level).sum(tier => tier.lent())
  if lent == 0 { return "Counts as a name at the {dollars(level)} level." }
  spare_names = lent.with_noun("spare name counts", "spare names count")
  "Listed at the {dollars(level)} level, where {spare_names} lower."
}

view RemoveButton(campaign_id: Text, prospect: Listed) {
  live decision = calls.deciding_on(prospect.ask)

  fn remove() {
    detail = "This is for a name that was added by mistake. If they said no, record that instead."
    if await dialog.confirm(
      "Remove {prospect.ask.name}?",
      detail,
      accept: "Remove them",
      is_destructive: true,
    ) {
      await Server.prospects.remove(@decision.seen)
      router.replace("/campaigns/{campaign_id}/prospects")
    }
  }

  <button class="ghost" on.click={await remove()}><Icon name={icons.trash_2}/> "Remove"</button>
}
