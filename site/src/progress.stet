// How far a campaign has got toward its goal, and how far its names can take it.
import ../../share/money { dollars }
import ../../src/campaigns { Overview }

pub view ProgressBar(campaign: Overview) {
  <div class="progress" aria-hidden="true">
    <span
      class="within-reach"
      style.width="{percent(campaign.pyramid.within_reach(), campaign.goal)}%"
    ></span>
    <span class="raised" style.width="{percent(campaign.pyramid.raised(), campaign.goal)}%"></span>
  </div>
}

pub view Figures(campaign: Overview) {
  live pyramid = campaign.pyramid
  live short_levels = @pyramid.tiers.count(tier => tier.names_needed() > 0)

  <dl class="stats">
    <div>
      <dt class="key pledged">"Pledged"</dt>
      <dd>{dollars(@pyramid.raised())}</dd>
      <dd>
        "{percent(@pyramid.raised(), campaign.goal)}% of the goal, in {@pyramid.pledges().with_noun("pledge", "pledges")}"
      </dd>
    </div>
    <div>
      <dt class="key likely">"Likely from our names"</dt>
      <dd>{dollars(@pyramid.within_reach() - @pyramid.raised())}</dd>
      <dd>"{@pyramid.prospects().with_noun("prospect", "prospects")} yet to answer"</dd>
    </div>
    <div>
      <dt class="key">"Out of reach so far"</dt>
      <dd>{dollars(max(0, campaign.goal - @pyramid.within_reach()))}</dd>
      <dd>"of the {dollars(campaign.goal)} goal"</dd>
    </div>
    <div>
      <dt>"More names needed"</dt>
      <dd class.lacking={@short_levels > 0}>{@pyramid.names_needed().with_commas()}</dd>
      <dd>"at {@short_levels} of {@pyramid.tiers.size.with_noun("level", "levels")}"</dd>
    </div>
  </dl>
}

// This rounds down, so that it never says 100% too soon.
fn percent(part: Int, whole: Int) -> Int { 100 * part / whole }

// The one sentence to take to a board meeting.
pub fn outlook(campaign: Overview) -> Text {
  Overview { pyramid, goal, .. } = campaign
  if campaign.is_closed {
    return "This campaign closed with {dollars(pyramid.raised())} pledged."
  }

  if pyramid.raised() >= goal { return "The goal has been reached." }
  if pyramid.within_reach() >= goal { return "There are enough names to reach the goal." }

  reach = dollars(pyramid.within_reach())
  worst = pyramid.widest_gap()
    else return "Every level has its names, but the plan only comes to {reach}. It needs more gifts."
  "At the usual odds, the names run out at {reach}. The widest gap is at the {dollars(worst.level.amount)} level."
}
