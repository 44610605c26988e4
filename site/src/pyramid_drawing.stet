// The campaign as a pyramid, with a course of stones for each level and a stone for each gift.
import icons { Icon }
import ../../share/money { Amount, dollars }
import ../../share/pyramid { Pyramid, Tier }
import ../../share/stones { Kind, Stone }

// `on.add` is given the amount of the level that someone wants to add a name to.
pub view PyramidDrawing(
  campaign_id: Str,
  pyramid: Pyramid,
  shows_marks: Bool,
  may_add: Bool,
  on.add: Amount,
) {
  <ol class="pyramid" aria-label="Gift levels">
    for i, tier in pyramid.tiers key tier.level.amount {
      amount = tier.level.amount
      <li class="tier">
        <div class="size">
          <a
            href="/campaigns/{campaign_id}/prospects?filter=level:{amount}"
            aria-label="See the {dollars(amount)} level"
          >
            <strong>{dollars(amount)}</strong>
          </a>
          <small>
            "{tier.tally.pledges.with_commas()} of {tier.level.gifts.with_commas()} pledged"
          </small>
          if shows_marks and tier.level.is_always_filled {
            <small class="mark">"Always fill"</small>
          }
        </div>
        <Course tier={tier} width={course_width(i, pyramid.tiers.size)}/>
        <Need tier={tier}/>
        if may_add {
          <button
            class="icon add"
            aria-label="Add a prospect at {dollars(amount)}"
            data-tip="Add a name here"
            on.click={on.add(amount)}
          >
            <Icon name={icons.user_round_plus}/>
          </button>
        }
      </li>
    }
  </ol>
  <Legend laid={pyramid.tiers.flat_map(tier => stones.lay_out(tier))}/>
}

// The stones alone.
pub view PyramidSketch(pyramid: Pyramid) {
  <div class="sketch">
    for i, tier in pyramid.tiers key i {
      <Course tier={tier} width={course_width(i, pyramid.tiers.size)}/>
    }
  </div>
}

// As a percentage of the base.
fn course_width(position: Int, count: Int) -> Int { 10 + 90 * (position + 1) / count }

view Need(tier: Tier) {
  live needed = tier.names_needed()

  <div class="need">
    if tier.open_places() == 0 {
      <strong class="filled">"Filled"</strong>
      if tier.names > 0 {
        <small>"{tier.names.with_noun("name", "names")} to spare"</small>
      }
    } else {
      <strong class.lacking={@needed > 0}>
        if @needed > 0 {
          {@needed.with_noun("more name", "more names")}
        } else if tier.not_needed > 0 {
          "No more needed"
        } else {
          "Enough names"
        }
      </strong>
      <small>
        "Has {tier.names.with_commas()}, takes {tier.names_wanted().with_commas()} "
        <span class="odds">"({tier.level.prospects_per_gift} per gift)"</span>
      </small>
    }
    if tier.borrowed() > 0 { <small>"{tier.borrowed().with_commas()} from above"</small> }
    if tier.lent() > 0 { <small>"{tier.lent().with_commas()} counted lower"</small> }
  </div>
}

const max_stones_in_row = 20

view Course(tier: Tier, width: Int) {
  live laid = stones.lay_out(tier)
  live per_row = @laid.size.ceil_div(@laid.size.ceil_div(max_stones_in_row))
  live odds = tier.level.prospects_per_gift

  // Each of a stone's figures takes 2.5% of the base.
  live is_roomy =
    @laid.sum(stone => stone.places) * @odds * 5 <= width * 2 and @laid.size == @per_row

  <div class="course" style.width="{width}%" aria-hidden="true">
    for i, stone in @laid key i {
      <span
        class="stone {stone.kind.name}"
        style.flex-grow="{stone.places}"
        style.flex-basis="{if @laid.all(it => it.places == 1) { 99.9 / F64(@per_row) } else { 0.0 }}%"
        style.background-size="{100 * stone.names / @odds}% 100%"
      >
        if @is_roomy { <Carving stone={stone} odds={@odds}/> }
      </span>
    }
  </div>
}

// A tick for a pledge, or a figure for each name that the place takes.
view Carving(stone: Stone, odds: Int) {
  match stone.kind {
    :pledged => <Icon name={icons.check}/>
    :extra => <Icon name={icons.plus}/>
    :not_needed => {}
    else => for i in 0..odds {
      <span class="figure" class.present={i < stone.names}><Icon name={icons.user_round}/></span>
    }
  }
}

table meaning(kind: Kind) -> Str {
  :pledged    => "Pledged"
  :extra      => "Pledged beyond the plan"
  :covered    => "Enough names for a gift"
  :short      => "Too few names"
  :bare       => "Nobody to ask"
  :not_needed => "Not needed"
}

view Legend(laid: List<Stone>) {
  <ul class="legend" aria-hidden="true">
    if laid.all(stone => stone.places == 1) { <li>"Each block is one gift."</li> }
    for kind in Kind.all
        if kind is not :extra | :not_needed or laid.any(stone => stone.kind == kind) {
      <li><span class="stone {kind.name}"></span> {meaning(kind)}</li>
    }
  </ul>
}
