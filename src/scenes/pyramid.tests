// What the pyramid and its figures show. Each answer here was worked out by hand.
import test_tabs { css }
import time
import server/scenarios { becomes_true, wait }
import /share/gift_table { Level }
import /src/campaigns
import /src/helpers/accounts { as_chair }
import /src/helpers/campaign { Cast, add_name, answer, midway, set_levels }
import /src/helpers/screens { figures, needs, stones_on, style_of }
import /src/main { play }

with scenarios

test "a campaign with no names needs them all" with test_tabs {
  play(() => {
    Cast { ann, roof, .. } = Cast()
    tab = ann.open_tab("/campaigns/{roof}")
    expect needs(tab) == ["4 more names", "9 more names", "8 more names"]
    expect figures(tab) == ["$0", "$0", "$100,000", "21"]
    expect stones_on(tab, 2) == "bare bare bare"
  })
}

test "a campaign that's under way shows each level's gap, and where the names run out"
    with test_tabs {
  play(() => {
    tab = midway().bo.open_tab("/")
    expect tab.is_visible("$12,750 pledged") and tab.is_visible("12 more names needed")
    tab.click("New roof")
    expect tab.texts(css(".size strong")) == ["$50,000", "$10,000", "$5,000"]
    expect tab.texts(css(".size small")) == ["0 of 1 pledged", "1 of 3 pledged", "0 of 4 pledged"]
    expect needs(tab) == ["3 more names", "2 more names", "7 more names"]
    expect tab.texts(css(".need small")) == [
      "Has 1, takes 4 (4 per gift)",
      "Has 4, takes 6 (3 per gift)",
      "Has 1, takes 8 (2 per gift)",
    ]
    expect [1, 2, 3].map(level => stones_on(tab, level))
      == ["short", "pledged covered short", "short bare bare bare"]
    expect tab.count(css(".figure.present")) == 6 and tab.count(css(".figure")) == 18
    expect style_of(tab, ".tier:first-child .short").contains("25%")
    expect style_of(tab, ".tier .covered").contains("100% 100%")
    expect style_of(tab, ".tier:first-child .course").contains("40%")
    expect style_of(tab, ".tier:last-child .course").contains("100%")

    expect figures(tab) == ["$12,750", "$10,000", "$77,250", "12"]
    expect tab.texts(css(".stats dd + dd")) == [
      "12% of the goal, in 2 pledges",
      "6 prospects yet to answer",
      "of the $100,000 goal",
      "at 3 of 3 levels",
    ]
    expect style_of(tab, ".raised").contains("12%")
    expect style_of(tab, ".within-reach").contains("22%")
    expect tab.is_visible(
      "At the usual odds, the names run out at $22,750. The widest gap is at the $50,000 level."
    )
    expect tab.texts(css(".below"))
      == ["Under the lowest level: 1 pledge worth $750, counted toward the goal."]
  })
}

test "an open pyramid follows other people's pledges, past the plan and the goal" with test_tabs {
  play(() => {
    Cast { chair, bo, roof, .. } = midway()
    tab = bo.open_tab("/campaigns/{roof}")
    answer(chair, add_name(chair, roof, "Lead", 5_000), :pledged(50_000))
    expect becomes_true(15s, () => needs(tab) == ["Filled", "2 more names", "7 more names"])
    expect tab.is_visible("1 name to spare")
    expect tab.has_text(
      css(".outlook"),
      "run out at $72,750. The widest gap is at the $5,000 level.",
    )

    answer(chair, add_name(chair, roof, "Second lead", 50_000), :pledged(50_000))
    expect becomes_true(15s, () => stones_on(tab, 1) == "pledged extra")
    expect tab.is_visible("The goal has been reached.")
    expect figures(tab) == ["$112,750", "$10,000", "$0", "9"]
    expect tab.is_visible("at 2 of 3 levels")
  })
}

test "a new plan moves every name and pledge to the level that it now reaches" with test_tabs {
  play(() => {
    Cast { chair, roof, .. } = midway()
    set_levels(chair, roof, [Level { id: 1, amount: 12_000, gifts: 3, prospects_per_gift: 2 }])
    tab = chair.open_tab("/campaigns/{roof}")
    expect needs(tab) == ["Enough names"] and stones_on(tab, 1) == "pledged covered covered"
    expect tab.is_visible("Under the lowest level: 2 prospects, not counted above.")
    expect tab.has_text(css(".outlook"), "the plan only comes to $36,750")

    answer(chair, add_name(chair, roof, "Lead", 5_000), :pledged(75_250))
    expect becomes_true(15s, () => tab.is_visible("There are enough names to reach the goal."))
  })
}

test "a very wide level is drawn in runs, each as wide as its places" with test_tabs {
  play(() => {
    Cast { chair, roof, .. } = midway()
    set_levels(chair, roof, [Level { id: 1, amount: 100, gifts: 1_000, prospects_per_gift: 4 }])
    tab = chair.open_tab("/campaigns/{roof}")
    expect needs(tab) == ["3,986 more names"] and stones_on(tab, 1) == "pledged covered short bare"
    expect style_of(tab, ".tier .bare").contains("996")
    expect not tab.is_visible("Each block is one gift.")
  })
}

test "the end date counts down and passes, and the campaign goes on" with test_tabs {
  play(() => {
    chair = as_chair()
    roof = chair.send(Server.campaigns.start("New roof", 100_000, time.Date.of(2027, 3, 2)))
    wait(14h + 55m)  // until just before midnight
    tab = chair.open_tab("/campaigns/{roof}")
    expect tab.is_visible("Goal of $100,000 · 1 day left, until Mar 2, 2027")
    wait(7m)
    expect tab.is_visible("Goal of $100,000 · Ends today")
    tab.close()

    wait(24h)
    expect chair.open_tab("/").is_visible("Goal of $100,000 · Was due to end on Mar 2, 2027")
    answer(chair, add_name(chair, roof, "Late", 5_000), :pledged(5_000))
  })
}
