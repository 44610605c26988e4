// A chair starts a campaign and plans it, through the page.
import test_tabs { BrowserTab, css }
import server/scenarios
import /share/gift_table { Level, roof_levels }
import /src/campaigns
import /src/helpers/accounts { as_chair, joined }
import /src/helpers/campaign { Cast, add_name, set_levels, set_spare, start_roof }
import /src/main { play }

with scenarios

const choice = "Use spare names and money"

test "a new campaign comes with a suggested table, which can follow a new goal" with test_tabs {
  play(() => {
    tab = as_chair().open_tab("/")
    tab.click("Start a campaign")
    tab.type("Campaign name", "New roof")
    tab.type("Goal", "500,000")
    tab.click("Start")
    expect tab.texts(css(".raises"))
      == ["$100,000", "$100,000", "$75,000", "$80,000", "$75,000", "$70,000"]
    expect tab.texts(css(".names")) == ["5", "8", "12", "24", "45", "84"]
    expect tab.is_visible("57 gifts from 178 names would raise $500,000, which is just the goal.")

    tab.type("Goal", "1000000")
    expect tab.has_text(css(".verdict"), "$500,000 short of the goal")
    tab.click("Suggest levels for this goal")
    expect tab.is_visible("52 gifts from 163 names would raise $1,000,000, which is just the goal.")
  })
}

test "a chair changes the levels, and is told of one that's there twice" with test_tabs {
  play(() => {
    chair = as_chair()
    roof = start_roof(chair)
    tab = chair.open_tab("/campaigns/{roof}/plan")
    tab.click("Remove level 3")
    tab.click("Add a level")
    tab.type("Level 3: gift of at least", "10000")
    tab.type("Level 3: gifts needed", "2")
    tab.click("Save the plan")
    expect tab.is_visible("There's already a level at $10,000.")

    tab.type("Level 3: gift of at least", "25000")
    expect tab.has_text(css(".verdict"), "$130,000, which is $30,000 over the goal")
    tab.click("Save the plan")
    saved = chair.send(Server.campaigns.plan(roof)).levels
    expect saved.map(level => "{level.gifts} x {level.amount}")
      == ["1 x 50000", "2 x 25000", "3 x 10000"]
  })
}

test "Plan keeps from 1 to 15 levels, and has no form once the campaign is closed" with test_tabs {
  play(() => {
    Cast { chair, ann, roof, .. } = Cast()
    _ = add_name(ann, roof, "Vera", 50_000, will_ask: true)
    tab = chair.open_tab("/campaigns/{roof}/plan")
    for number in [3, 2] { tab.click("Remove level {number}") }
    expect tab.is_disabled("Remove level 1")
    for _ in 0..14 { tab.click("Add a level") }
    expect tab.count(css(".raises")) == 15 and tab.is_disabled("Add a level")

    tab.click("Close the campaign")
    tab.click("Close it")
    expect tab.is_visible("New roof is closed. Reopen it to change its plan, names or answers.")
    expect not tab.is_visible("Save the plan")
  })
}

test "one chair's save doesn't undo another's" with test_tabs {
  play(() => {
    (chair, co_chair) = (as_chair(), joined("Ann", :chair))
    roof = start_roof(chair)
    (first, second) =
      (chair.open_tab("/campaigns/{roof}/plan"), co_chair.open_tab("/campaigns/{roof}/plan"))
    first.type("Goal", "120000")
    second.type("Goal", "90000")
    first.click("Save the plan")
    second.click("Save the plan")
    expect second.has_text(css("main"), "while you were editing")
    expect chair.send(Server.campaigns.plan(roof)).goal == 120_000
  })
}

test "a board member isn't offered the chair's screens" with test_tabs {
  play(() => {
    tab = joined("Ann").open_tab("/")
    expect tab.is_visible("Your chair hasn't started a campaign yet.")
    expect not tab.is_visible("Start a campaign")
    tab.visit("/campaigns/{start_roof(as_chair())}/plan")
    expect tab.texts(css("h1")) == ["You don't have permission to do that."]
  })
}

test "an unsaved plan isn't left without asking, and a saved one is" with test_tabs {
  play(() => {
    chair = as_chair()
    roof = start_roof(chair)
    tab = chair.open_tab("/campaigns/{roof}/plan")
    tab.click("Add a level")
    tab.type("Level 1: gifts needed", "3")
    tab.click("Pyramid")  // A test's tab says no when it's asked whether to follow a link.
    expect tab.address() == "/campaigns/{roof}/plan"
    expect tab.browser_messages() == ["Leave without saving the plan?"]
    expect tab.count(css(".raises")) == 4 and tab.value("Level 1: gifts needed") == "3"

    tab.type("Level 4: gift of at least", each("1000", "25,000"))
    tab.type("Level 4: gifts needed", "2")
    tab.click("Save the plan")
    tab.click("Pyramid")
    expect tab.address() == "/campaigns/{roof}"
    expect chair.send(Server.campaigns.plan(roof)).levels.size == 4
  })
}

type Change =
  | name
  | goal
  | end
  | amount
  | gifts
  | odds
  | unreadable
  | add
  | remove
  | suggest
  | choice

type Exit = link | menu | back | reload

fn make(tab: BrowserTab, change: Change) {
  match change {
    :name => tab.type("Campaign name", "Organ")
    :goal => tab.type("Goal", "7")
    :end => tab.type("Ends on (optional)", "2027-12-31")
    :amount => tab.type("Level 2: gift of at least", "7")
    :gifts => tab.type("Level 2: gifts needed", "7")
    :odds => tab.type("Level 2: prospects per gift", "7")
    :unreadable => tab.type("Level 2: gifts needed", "a few")
    :add => tab.click("Add a level")
    :remove => tab.click("Remove level 3")
    :suggest => tab.click("Suggest levels for this goal")
    :choice => tab.click(choice)
  }
}

fn is_asked_at(tab: BrowserTab, exit: Exit) -> Bool {
  match exit {
    :link => tab.click("Pyramid")
    :menu => {
      tab.click("Menu")
      tab.click("All campaigns")
    }
    :back => tab.back()
    :reload => tab.reload()
  }

  not tab.browser_messages().is_empty()
}

// This comes from another screen, so that Back has somewhere to go.
fn open_plan(campaign_id: Str) -> BrowserTab {
  tab = as_chair().open_tab("/campaigns/{campaign_id}/my-asks")
  tab.click("Plan")
  tab
}

fn entries(tab: BrowserTab) -> List<Text> {
  var labels: List<Text> = ["Campaign name", "Goal", "Ends on (optional)"]
  for number in 1..=tab.count(css(".raises")) {
    for column in ["gift of at least", "gifts needed", "prospects per gift"] {
      labels.push("Level {number}: {column}")
    }
  }

  labels.map(label => tab.value(label)) + ["{tab.is_checked(choice)}"]
}

test "every way out of Plan asks after every kind of change, and staying keeps it" with test_tabs {
  set_time_limit(5m)
  play(() => {
    (tab, exit) = (open_plan(start_roof(as_chair())), Exit.all[each(0..Exit.all.size)])
    make(tab, Change.all[each(0..Change.all.size)])
    entered = entries(tab)
    expect is_asked_at(tab, exit)
    expect exit is :reload or entries(tab) == entered  // A test's tab always agrees to a reload.
  })
}

test "no way out asks if the plan is untouched, just saved, or changed only by someone else"
    with test_tabs {
  set_time_limit(5m)
  play(() => {
    roof = start_roof(as_chair())
    tab = open_plan(roof)
    if each(none, some(Change.goal), some(Change.remove), some(Change.suggest)) is some(change) {
      make(tab, change)
      tab.click("Save the plan")
    } else if each(false, true) {
      set_levels(joined("Di", :chair), roof, roof_levels()[..2])
      expect scenarios.becomes_true(15s, () => tab.count(css(".raises")) == 2)
    }

    expect not is_asked_at(tab, Exit.all[each(0..Exit.all.size)])
  })
}

test "closing the campaign warns of an unsaved plan, since that takes the form away"
    with test_tabs {
  play(() => {
    tab = open_plan(start_roof(as_chair()))
    is_changed = each(false, true)
    if is_changed { make(tab, :add) }
    tab.click("Close the campaign")
    expect tab.has_text(css("dialog"), "Your unsaved changes to the plan will be lost.")
      == is_changed
  })
}

fn marks(tab: BrowserTab) -> List<Bool> {
  List.filled_by(tab.count(css(".mark")), i => tab.is_checked("Level {i + 1}: always fill"))
}

test "levels can be marked while the choice is on, and are remembered while it's off"
    with test_tabs {
  play(() => {
    roof = start_roof(as_chair())
    tab = open_plan(roof)
    expect not tab.is_checked(choice) and marks(tab).is_empty()
    tab.click(choice)
    expect marks(tab) == [false, false, false]
    tab.click("Level 3: always fill")
    tab.click(choice)
    tab.click("Save the plan")
    tab.reload()
    expect not tab.is_checked(choice) and marks(tab).is_empty()
    tab.click(choice)
    expect marks(tab) == [false, false, true]
  })
}

test "a mark stays with its level, and added and suggested levels have none" with test_tabs {
  play(() => {
    chair = as_chair()
    roof = start_roof(chair)
    set_spare(chair, roof, true, marked: [10_000])
    tab = open_plan(roof)
    tab.click("Add a level")
    expect marks(tab) == [false, true, false, false]
    tab.type("Level 4: gift of at least", "25000")
    tab.type("Level 4: gifts needed", "1")
    tab.click("Save the plan")
    expect marks(tab) == [false, false, true, false]
    tab.click("Suggest levels for this goal")
    expect tab.is_checked(choice) and marks(tab) == List.filled(6, false)
  })
}

test "every way out of Plan asks after a level is marked, even if the mark is hidden again"
    with test_tabs {
  set_time_limit(5m)
  play(() => {
    chair = as_chair()
    (roof, is_on, exit) = (start_roof(chair), each(true, false), Exit.all[each(0..Exit.all.size)])
    set_spare(chair, roof, is_on)
    tab = open_plan(roof)
    if not is_on { tab.click(choice) }
    tab.click("Level 2: always fill")
    if not is_on { tab.click(choice) }
    expect is_asked_at(tab, exit)
    expect exit is :reload or not is_on or marks(tab) == [false, true, false]
  })
}

// The goal, and then each level's amount.
fn amounts(tab: BrowserTab) -> Text {
  levels =
    List.filled_by(tab.count(css(".raises")), i => tab.value("Level {i + 1}: gift of at least"))
  ([tab.value("Goal")] + levels).join(" ")
}

test "amounts have commas when Plan opens and after saving, and leaving asks nothing"
    with test_tabs {
  play(() => {
    chair = as_chair()
    wing = chair.send(Server.campaigns.start("New wing", 500_000, none))
    tab = open_plan(wing)
    expect amounts(tab) == "500,000 100,000 50,000 25,000 10,000 5,000 2,500"
    if each(false, true) {
      // The second save changes nothing.
      for _ in 0..2 {
        tab.type("Goal", "1250000")
        tab.type("Level 6: gift of at least", "1000")
        expect amounts(tab) == "1250000 100,000 50,000 25,000 10,000 5,000 1000"
        tab.click("Save the plan")
        expect amounts(tab) == "1,250,000 100,000 50,000 25,000 10,000 5,000 1,000"
      }

      expect chair.send(Server.campaigns.plan(wing)).goal == 1_250_000
    }

    expect not is_asked_at(tab, Exit.all[each(0..Exit.all.size)])
  })
}

test "commas alone are no unsaved change" with test_tabs {
  play(() => {
    tab = open_plan(start_roof(as_chair()))
    tab.type("Goal", "100000")
    tab.type("Level 1: gift of at least", "50000")
    if each(false, true) { tab.type("Goal", "100,000") }
    expect not is_asked_at(tab, :link)
  })
}

test "suggested levels have commas, and are saved as they read" with test_tabs {
  play(() => {
    chair = as_chair()
    roof = start_roof(chair)
    tab = open_plan(roof)
    tab.type("Goal", "500,000")
    tab.click("Suggest levels for this goal")
    expect amounts(tab) == "500,000 100,000 50,000 25,000 10,000 5,000 2,500"
    tab.click("Save the plan")
    expect chair.send(Server.campaigns.plan(roof)).levels.map(level => Int(level.amount))
      == [100_000, 50_000, 25_000, 10_000, 5_000, 2_500]
  })
}

test "another chair's save comes in with commas, and leaves alone what's being typed"
    with test_tabs {
  play(() => {
    roof = start_roof(as_chair())
    tab = open_plan(roof)
    is_typing = each(false, true)
    if is_typing { tab.type("Goal", "1000") }
    set_levels(joined("Di", :chair), roof, [Level { id: 99, amount: 70_000, gifts: 2 }])
    expected = if is_typing { "1000 70,000" } else { "100,000 70,000" }
    expect scenarios.becomes_true(15s, () => amounts(tab) == expected)
    expect is_asked_at(tab, :link) == is_typing
  })
}
