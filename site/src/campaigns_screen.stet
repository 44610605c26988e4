// The first screen, which lists the board's campaigns.
import icons { Icon }
import router
import ../../share/money { dollars }
import ../../src/account
import ../../src/campaigns { Overview }
import ./form_dialog { FormDialog }
import ./frame { BoardLayout }
import ./layout { Field, MoneyField }
import ./progress { ProgressBar }
import ./pyramid_drawing { PyramidSketch }
import ./pyramid_screen { GoalLine }

view CampaignsScreen() at "/" in BoardLayout {
  live me = await Server.account.me()
  live overviews = await Server.campaigns.list()
  var is_starting = false

  <title>"Campaigns"</title>
  <header>
    <h1>"Campaigns"</h1>
    if @me.is_chair {
      <button class="primary" on.click={@is_starting = true}>
        <Icon name={icons.plus}/> "Start a campaign"
      </button>
    }
  </header>
  if @overviews.is_empty() {
    <p class="empty">
      if @me.is_chair {
        "Start a campaign by naming its goal, and you'll get a gift table to work from."
      } else {
        "Your chair hasn't started a campaign yet."
      }
    </p>
  }
  for campaign in @overviews.sorted_by(it => it.is_closed) { <CampaignCard campaign={campaign}/> }
  if @is_starting { <StartDialog on.close={@is_starting = false}/> }
}

view CampaignCard(campaign: Overview) {
  live needed = campaign.pyramid.names_needed()

  <a class="card campaign" href="/campaigns/{campaign.id}" aria-label={campaign.name}>
    <PyramidSketch pyramid={campaign.pyramid}/>
    <div class="stack">
      <hgroup><h2>{campaign.name}</h2> <GoalLine campaign={campaign}/></hgroup>
      <ProgressBar campaign={campaign}/>
      <div class="row">
        <strong>"{dollars(campaign.pyramid.raised())} pledged"</strong>
        if @needed > 0 and not campaign.is_closed {
          <span class="badge danger end">
            "{@needed.with_noun("more name", "more names")} needed"
          </span>
        }
      </div>
    </div>
  </a>
}

view StartDialog(on.close) {
  <FormDialog
    id="new-campaign"
    label="New campaign"
    submit_label="Start"
    on.submit={
      id = await Server.campaigns.start(form)
      router.push("/campaigns/{id}/plan")
    }
    on.close={on.close()}
  >
    <h2>"New campaign"</h2>
    <Field label="Campaign name" name="name" required autocomplete="off"/>
    <div class="fields">
      <MoneyField label="Goal" name="goal"/>
      <Field label="Ends on (optional)" name="ends_on" type="date"/>
    </div>
    <p class="muted">"We'll suggest a gift table for that goal, which you can change next."</p>
  </FormDialog>
}
