// The first screen, which lists the board's campaigns.
import ../../share/money { dollars }
import ../../src/campaigns
import ./frame { BoardLayout }
import ./layout { Field }

view CampaignsScreen() at "/" in BoardLayout {
  live overviews = await Server.campaigns.list()

  <header>
    <h1>"Campaigns"</h1>
  </header>
  <ul class="list">
    for campaign in @overviews { <li>"{campaign.name}: {dollars(campaign.goal)}"</li> }
  </ul>
  <form
    on.submit={
      _ = await Server.campaigns.start(form)
      form.reset()
    }
  >
    <Field label="Campaign name" name="name" required/>
    <Field label="Goal" name="goal" inputmode="numeric" required/>
    <button class="primary">"Start"</button>
  </form>
}
