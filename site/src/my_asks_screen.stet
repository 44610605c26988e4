// A board member's own list: whom they have to ask, what they've heard, and who is free to take on.
import time
import ../../share/gift_table { GiftTable }
import ../../share/money { dollars }
import ../../share/no_asker { nobody }
import ../../src/account
import ../../src/campaigns { Overview }
import ../../src/prospects { Listed }
import ./answer_form { AnswerButton }
import ./dates { DueDate }
import ./frame { CampaignLayout }
import ./prospect_parts { StatusBadge, TakeOnButton }

const free_shown = 8

view MyAsksScreen(campaign_id: Text) at "/campaigns/{campaign_id}/my-asks" in CampaignLayout {
  live me = await Server.account.me()
  live campaign = await Server.campaigns.overview(campaign_id)
  live listed = await Server.prospects.list(campaign_id)
  live largest_first = @listed.sorted_by(it => -it.ask.hoped)
  live mine = @largest_first.filter(it => it.ask.asker_id == @me.id)
  live waiting = soonest_first(@mine.filter(it => not it.ask.stage.is_answered()))
  live answered = @mine.filter(it => it.ask.stage.is_answered())
  live free = @largest_first.filter(it => it.allowed.has(:take_on))
  live raised = @answered.sum(it => it.ask.stage.raised())

  <title>"My asks"</title>
  <header>
    <hgroup>
      <h1>"My asks"</h1> <p>"You've raised {dollars(@raised)} for {@campaign.name}."</p>
    </hgroup>
  </header>
  <div class="lists">
    <div class="stack own">
      <AskList
        class="waiting"
        title="Yet to answer"
        campaign={@campaign}
        prospects={@waiting}
        empty="You aren't waiting on anyone. Add a prospect, or take one on."
      />
      <AskList
        class="answered"
        title="Answered"
        campaign={@campaign}
        prospects={@answered}
        empty="The answers that you get will be listed here."
      />
    </div>
    <div class="card stack">
      <AskList
        class="free"
        title="Looking for an asker"
        campaign={@campaign}
        prospects={@free[..min(@free.size, free_shown)]}
        empty="Nobody is waiting for an asker."
      />
      if @free.size > free_shown {
        <a href="/campaigns/{campaign_id}/prospects?filter=asker:{nobody},status:to_ask,status:asked">
          "See all {@free.size}"
        </a>
      }
    </div>
  </div>
}

// Those who have no date go last.
fn soonest_first(prospects: [Listed]) -> List<Listed> {
  prospects.sorted_by(
    it => (it.details.due_on is none, it.details.due_on else time.date(Moment.epoch()))
  )
}

view AskList(title: Str, campaign: Overview, prospects: List<Listed>, empty: Str, ...section) {
  <section ...>
    <h2>{title}</h2>
    if prospects.is_empty() { <p class="empty">{empty}</p> }
    <ul class="list">
      for prospect in prospects key prospect.ask.id {
        <AskRow campaign_id={campaign.id} levels={campaign.pyramid.levels()} prospect={prospect}/>
      }
    </ul>
  </section>
}

view AskRow(campaign_id: Text, levels: GiftTable, prospect: Listed) {
  live ask = prospect.ask

  <li>
    <div class="titled">
      <a href="/campaigns/{campaign_id}/prospects/{@ask.id}">{@ask.name}</a>
      <small>
        match @ask.stage {
          :pledged(amount) => "Pledged {dollars(amount)}, of {dollars(@ask.hoped)} hoped for"
          :declined => "We hoped for {dollars(@ask.hoped)}"
          else => {
            "Hoping for {dollars(@ask.hoped)}"
            if prospect.details.due_on is some(day) { " · " <DueDate day={day}/> }
          }
        }
      </small>
    </div>
    if @ask.stage is not :to_ask { <StatusBadge status={@ask.stage.status()}/> }
    <TakeOnButton prospect={prospect} class="small"/>
    if @ask.asker_id is not none and not @ask.stage.is_answered() {
      <AnswerButton prospect={prospect} levels={levels} class="small"/>
    }
  </li>
}
