// How far a campaign has got toward its goal, and how far its names can take it.
import ../../share/money { dollars }
import ../../share/outlook { Outlook, percent }
import ../../share/spare
import ../../src/campaigns { Overview }

pub view ProgressBar(campaign: Overview) {
  <div class="progress" aria-hidden="true">
    <span
      class="within-reach"
      style.width="{percent(campaign.pyramid.within_reach(), campaign.goal)}%"
    ></span>
    <span class="raised" style.width="{percent(campaign.pyramid.raised(), campaign.goal)}%"></span>
  </div>
}

pub view Figures(campaign: Overview) {
  live pyramid = campaign.pyramid
  live short_levels = @pyramid.tiers.count(tier => tier.names_needed() > 0)

  <dl class="stats">
    <div>
      <dt class="key pledged">"Pledged"</dt>
      <dd>{dollars(@pyramid.raised())}</dd>
      <dd>
        "{percent(@pyramid.raised(), campaign.goal)}% of the goal, in {@pyramid.pledge_count().with_noun("pledge", "pledges")}"
      </dd>
    </div>
    <div>
      <dt class="key likely">"Likely from our names"</dt>
      <dd>{dollars(@pyramid.within_reach() - @pyramid.raised())}</dd>
      <dd>"{@pyramid.prospect_count().with_noun("prospect", "prospects")} yet to answer"</dd>
    </div>
    <div>
      <dt class="key">"Out of reach so far"</dt>
      <dd>{dollars(max(0, campaign.goal - @pyramid.within_reach()))}</dd>
      <dd>"of the {dollars(campaign.goal)} goal"</dd>
    </div>
    <div>
      <dt>"More names needed"</dt>
      <dd class.lacking={@short_levels > 0}>{@pyramid.names_needed().with_commas()}</dd>
      <dd>"at {@short_levels} of {@pyramid.tiers.size.with_noun("level", "levels")}"</dd>
    </div>
  </dl>
}

// The one sentence to take to a board meeting.
pub fn headline(campaign: Overview) -> Text {
  if campaign.is_closed {
    return "This campaign closed with {dollars(campaign.pyramid.raised())} pledged."
  }

  match Outlook(campaign.pyramid, campaign.goal) {
    :goal_reached => "The goal has been reached."
    :enough_names => "There are enough names to reach the goal."
    :plan_too_small(reach) =>
      "Every level has its names, but the plan only comes to {dollars(reach)}. It needs more gifts."
    :names_run_out(reach, level) => "At the usual odds, the names run out at {dollars(reach)}. The widest gap is at the {dollars(level)} level."
  }
}

// Says that spare names and money are in use, or else what using them would save.
pub fn spare_line(campaign: Overview) -> Text? {
  if campaign.uses_spare { return "Using spare names and money." }
  if campaign.is_closed { return none }
  needed = spare.recount(campaign.pyramid, campaign.goal).names_needed()
  if needed >= campaign.pyramid.names_needed() { return none }
  names: Text = if needed == 0 {
    "no more names"
  } else {
    needed.with_noun("more name", "more names")
  }

  "Using spare names and money, it would need {names}."
}
