// A campaign's main screen, which shows where it will run out of people to ask.
import icons { Icon }
import ../../share/money { Amount, dollars }
import ../../share/pyramid { Tally }
import ../../src/campaigns { Overview }
import ./dates { EndDate }
import ./frame { CampaignLayout }
import ./news { NewsList }
import ./progress { Figures, ProgressBar }
import ./prospect_forms { AddProspectDialog }
import ./pyramid_drawing { PyramidDrawing }
import ../../src/history

view PyramidScreen(campaign_id: Text) at "/campaigns/{campaign_id}" in CampaignLayout {
  live campaign = await Server.campaigns.overview(campaign_id)
  live news = await Server.history.latest(campaign_id)
  var is_adding = false
  var suggested_amount: Amount? = none

  fn begin_adding(amount: Amount?) {
    @suggested_amount = amount
    @is_adding = true
  }

  <title>{@campaign.name}</title>
  <header>
    <hgroup><h1>{@campaign.name}</h1> <GoalLine campaign={@campaign}/></hgroup>
    if not @campaign.is_closed {
      <button class="primary" on.click={begin_adding(none)}>
        <Icon name={icons.plus}/> "Add a prospect"
      </button>
    }
  </header>
  <div class="stack"><Figures campaign={@campaign}/> <ProgressBar campaign={@campaign}/></div>
  <div class="card stack">
    <hgroup>
      <h2 class="outlook">{progress.headline(@campaign)}</h2>
      if progress.spare_line(@campaign) is some(line) { <p class="spare-line">{line}</p> }
    </hgroup>
    <PyramidDrawing
      campaign_id={campaign_id}
      pyramid={@campaign.pyramid}
      shows_marks={@campaign.uses_spare}
      may_add={not @campaign.is_closed}
      on.add={begin_adding(value)}
    />
    <BelowTheTable below={@campaign.pyramid.below}/>
  </div>
  <NewsList title="Lately" news={@news}/>
  if @is_adding {
    <AddProspectDialog
      campaign={@campaign}
      hoped={@suggested_amount}
      on.close={@is_adding = false}
    />
  }
}

pub view GoalLine(campaign: Overview) {
  <p class="muted goal-line">
    "Goal of {dollars(campaign.goal)}"
    if campaign.is_closed {
      " · Closed"
    } else if campaign.ends_on is some(day) {
      " · " <EndDate day={day}/>
    }
  </p>
}

view BelowTheTable(below: Tally) {
  if below.pledges > 0 {
    <small class="muted below">
      "Under the lowest level: {below.pledges.with_noun("pledge", "pledges")} worth {dollars(below.raised)}, counted toward the goal."
    </small>
  }
  if below.prospects > 0 {
    <small class="muted below">
      "Under the lowest level: {below.prospects.with_noun("prospect", "prospects")}, not counted above."
    </small>
  }
}
