// The first screen, which lists the board's campaigns.
import ../../share/money { dollars }
import ../../src/campaigns
import ./layout { Field, Layout }

view CampaignsScreen() at "/" in Layout {
  live overviews = await Server.campaigns.list()

  <header>
    <h1>"Campaigns"</h1>
    <button on.click={Server.sign_out("/")}>"Sign out"</button>
  </header>
  <ul class="list">
    for campaign in @overviews { <li>"{campaign.name}: {dollars(campaign.goal)}"</li> }
  </ul>
  <form
    on.submit={
      _ = await Server.campaigns.start(form)
      form.reset()
    }
  >
    <Field label="Campaign name" name="name" required/>
    <Field label="Goal" name="goal" inputmode="numeric" required/>
    <button class="primary">"Start"</button>
  </form>
}
