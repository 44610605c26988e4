// What the page shows of spare names and money. The answers are the owner's, or worked out by hand.
import test_tabs { BrowserTab, css }
import server/scenarios { TestClient, becomes_true }
import /share/gift_table { Level }
import /share/money { Amount }
import /src/campaigns
import /src/helpers/campaign { Cast, add_name, answer, set_levels, set_spare }
import /src/helpers/screens { figures, needs, open_prospect, stones_on, style_of }
import /src/history
import /src/main { play }
import /src/pasting
import /src/prospects

with scenarios

// `counts` has a number for each level, from the top down.
fn add_names(chair: TestClient, id: Str, counts: [Int]) {
  var lines = ""
  for i, level in chair.send(Server.campaigns.plan(id)).levels {
    for n in 0..counts[i] { lines.add("Guest {i}.{n} ${level.amount}\n") }
  }

  _ = chair.send(Server.pasting.add_all(id, lines))
}

fn pledge(chair: TestClient, id: Str, amount: Amount) -> Text {
  donor = add_name(chair, id, "Lead", amount)
  answer(chair, donor, :pledged(amount))
  donor
}

fn first_prospect(chair: TestClient, id: Str) -> Text {
  chair.send(Server.prospects.list(id)).first_where(it => it.ask.name == "Guest 0.0")?.ask.id
    else never
}

// The table that's suggested has 1, 2, 3, 8, 15 and 28 gifts, from $100,000 down to $2,500.
fn start_wing(chair: TestClient) -> Text {
  wing = chair.send(Server.campaigns.start("Wing", 500_000, none))
  _ = pledge(chair, wing, 300_000)
  add_names(chair, wing, [4, 4, 8, 12, 12, 16])
  wing
}

fn spare_line(tab: BrowserTab) -> Text { tab.texts(css(".spare-line")).join("") }

fn details_on(tab: BrowserTab, level: Int) -> List<Text> {
  tab.texts(css(".tier:nth-child({level}) .need small"))
}

fn faint_stones(tab: BrowserTab) -> List<Int> {
  List.filled_by(
    tab.count(css(".tier")),
    i => tab.count(css(".tier:nth-child({i + 1}) .not_needed")),
  )
}

const no_more: Text = "No more needed"

test "a lead gift's spare names close the gap, on a pyramid that's already open" with test_tabs {
  set_time_limit(2m)
  play(() => {
    Cast { chair, ann, .. } = Cast()
    wing = start_wing(chair)
    (listed, news) = (ann.send(Server.prospects.list(wing)), ann.send(Server.history.latest(wing)))
    tab = ann.open_tab("/campaigns/{wing}")
    expect figures(tab) == ["$300,000", "$172,500", "$27,500", "121"]
    expect spare_line(tab) == "Using spare names and money, it would need no more names."
    expect details_on(tab, 1) == ["4 names to spare"]
      and not tab.has_text(css(".legend"), "Not needed")

    office = chair.open_tab("/campaigns/{wing}/plan")
    office.click("Use spare names and money")
    office.click("Save the plan")
    expect becomes_true(15s, () => spare_line(tab) == "Using spare names and money.")
    expect needs(tab) == ["Filled", "Enough names", no_more, no_more, no_more, no_more]
    expect details_on(tab, 1) == ["4 counted lower"]
    expect details_on(tab, 2) == ["Has 8, takes 8 (4 per gift)", "4 from above"]
    expect details_on(tab, 6) == ["Has 16, takes 15 (3 per gift)"]
    expect figures(tab) == ["$300,000", "$222,500", "$0", "0"]
      and tab.is_visible("at 0 of 6 levels")
    expect tab.is_visible("56 prospects yet to answer")
    expect tab.is_visible("There are enough names to reach the goal.")
    expect style_of(tab, ".within-reach").contains("104%")
    expect faint_stones(tab) == [0, 0, 1, 4, 11, 23] and tab.has_text(css(".legend"), "Not needed")
    expect stones_on(tab, 3) == "covered covered not_needed"

    expect listed.count(it => it.level == 100_000 and not it.ask.stage.is_answered()) == 4
    expect ann.send(Server.prospects.list(wing)) == listed
    expect ann.send(Server.history.latest(wing)) == news
  })
}

test "a refusal reopens the gap, and a mark moves it" with test_tabs {
  set_time_limit(2m)
  play(() => {
    Cast { chair, ann, .. } = Cast()
    wing = start_wing(chair)
    answer(chair, first_prospect(chair, wing), :declined)
    tab = ann.open_tab("/campaigns/{wing}")
    expect spare_line(tab) == "Using spare names and money, it would need 1 more name."

    set_spare(chair, wing, true)
    tab.visit("/")
    expect tab.is_visible("1 more name needed") and tab.count(css(".sketch .not_needed")) == 39
    tab.click("Wing")
    expect needs(tab) == ["Filled", "1 more name", no_more, no_more, no_more, no_more]
    expect details_on(tab, 2) == ["Has 7, takes 8 (4 per gift)", "3 from above"]
    expect stones_on(tab, 2) == "covered short" and figures(tab)[3] == "1"
    expect tab.has_text(
      css(".outlook"),
      "run out at $472,500. The widest gap is at the $50,000 level.",
    )

    set_spare(chair, wing, true, marked: [2_500])
    expect becomes_true(
      15s,
      () => needs(tab) == ["Filled", no_more, no_more, no_more, no_more, "68 more names"],
    )
    expect tab.has_text(css(".outlook"), "The widest gap is at the $2,500 level.")
    expect tab.count(css(".tier .mark")) == 1
      and tab.has_text(css(".tier:last-child"), "Always fill")

    set_spare(chair, wing, true, marked: [25_000])
    expect becomes_true(
      15s,
      () => needs(tab) == ["Filled", "1 more name", "4 more names", no_more, no_more, no_more],
    )
  })
}

test "a level borrows from the nearest first, and what's left over is still spare" with test_tabs {
  play(() => {
    Cast { chair, roof, .. } = Cast()
    add_names(chair, roof, [6, 11, 5])
    set_spare(chair, roof, true)
    tab = chair.open_tab("/campaigns/{roof}")
    expect details_on(tab, 1) == ["Has 5, takes 4 (4 per gift)", "1 counted lower"]
    expect details_on(tab, 2) == ["Has 9, takes 9 (3 per gift)", "2 counted lower"]
    expect details_on(tab, 3) == ["Has 8, takes 8 (2 per gift)", "3 from above"]
    expect figures(tab)[1] == "$100,000"

    _ = pledge(chair, roof, 50_000)
    expect becomes_true(15s, () => details_on(tab, 1) == ["5 names to spare", "1 counted lower"])
  })
}

// What a prospect's page says of how they count.
fn standing(tab: BrowserTab) -> Text { tab.texts(css(".facts .card:last-child > p")).join("") }

test "while a level lends names, its prospects' pages say how many" with test_tabs {
  set_time_limit(2m)
  play(() => {
    Cast { chair, ann, .. } = Cast()
    wing = chair.send(Server.campaigns.start("Wing", 500_000, none))
    set_spare(chair, wing, true)
    lead = pledge(chair, wing, 300_000)
    pat = open_prospect(ann, wing, add_name(ann, wing, "Pat", 100_000))
    expect standing(pat) == "Listed at the $100,000 level, where 1 spare name counts lower."

    (quin, rae) = (add_name(ann, wing, "Quin", 100_000), add_name(ann, wing, "Rae", 50_000))
    two = "Listed at the $100,000 level, where 2 spare names count lower."
    expect becomes_true(15s, () => standing(pat) == two)
    expect [quin, rae, lead].map(id => standing(open_prospect(ann, wing, id)))
      == [two, "Counts as a name at the $50,000 level.", "Fills a place at the $100,000 level."]

    set_spare(chair, wing, false)
    expect becomes_true(15s, () => standing(pat) == "Counts as a name at the $100,000 level.")
  })
}

// The roof's levels take 4, 9 and 8 names.
type NameCount = Int where 0 <= it <= 12

test "a prospect's page agrees with what the pyramid says of their level" (
  counts: (NameCount, NameCount, NameCount),
  is_top_filled: Bool,
  is_on: Bool,
) with test_tabs {
  set_time_limit(5m)
  play(() => {
    Cast { chair, roof, .. } = Cast()
    add_names(chair, roof, [counts.0, counts.1, counts.2])
    if is_top_filled { _ = pledge(chair, roof, 50_000) }
    set_spare(chair, roof, is_on)
    (tab, listed) = (chair.open_tab("/campaigns/{roof}"), chair.send(Server.prospects.list(roof)))
    for i, level in tab.texts(css(".tier .size strong")) {
      guest = listed.first_where(it => it.ask.name == "Guest {i}.0") else continue
      lent = details_on(tab, i + 1).filter_map(it => it.strip_suffix(" counted lower")?.to_int())
      expect standing(open_prospect(chair, roof, guest.ask.id)) == match lent.sum() {
        0 => "Counts as a name at the {level} level."
        1 => "Listed at the {level} level, where 1 spare name counts lower."
        count => "Listed at the {level} level, where {count} spare names count lower."
      }
    }
  })
}

test "the choice isn't mentioned where it would save no names" with test_tabs {
  play(() => {
    Cast { chair, roof, .. } = Cast()
    add_names(chair, roof, [0, 0, 20])
    tab = chair.open_tab("/campaigns/{roof}")
    expect spare_line(tab) == ""
    set_spare(chair, roof, true)
    expect becomes_true(15s, () => spare_line(tab) == "Using spare names and money.")
    expect needs(tab) == ["4 more names", "9 more names", "Enough names"]
    expect details_on(tab, 3) == ["Has 20, takes 8 (2 per gift)"]
  })
}

test "the last dollars are found where they take the fewest new names" with test_tabs {
  play(() => {
    Cast { chair, roof, .. } = Cast()
    lead = pledge(chair, roof, 88_000)
    tab = chair.open_tab("/campaigns/{roof}")
    expect figures(tab)[3] == "17"
    expect spare_line(tab) == "Using spare names and money, it would need 5 more names."

    set_spare(chair, roof, true)
    expect becomes_true(15s, () => needs(tab) == ["Filled", "3 more names", "2 more names"])
    expect faint_stones(tab) == [0, 2, 3]
    answer(chair, lead, :pledged(82_000))
    expect becomes_true(15s, () => needs(tab) == ["Filled", "6 more names", no_more])
    add_names(chair, roof, [0, 0, 1])
    expect becomes_true(15s, () => needs(tab) == ["Filled", "3 more names", "3 more names"])
  })
}

test "past the goal only a marked level needs names, and its mark is hidden while the choice is off"
    with test_tabs {
  play(() => {
    Cast { chair, roof, .. } = Cast()
    _ = pledge(chair, roof, 100_000)
    set_spare(chair, roof, true)
    tab = chair.open_tab("/campaigns/{roof}")
    expect tab.is_visible("The goal has been reached.") and figures(tab)[3] == "0"
    set_spare(chair, roof, true, marked: [5_000])
    expect becomes_true(15s, () => figures(tab)[3] == "8") and tab.is_visible("Always fill")
    set_spare(chair, roof, false, marked: [5_000])
    expect becomes_true(15s, () => figures(tab)[3] == "17") and not tab.is_visible("Always fill")
    expect spare_line(tab) == "Using spare names and money, it would need 8 more names."
  })
}

test "a closed campaign keeps its count, and isn't told what it could save" with test_tabs {
  play(() => {
    (Cast { chair, roof, .. }, is_on) = (Cast(), each(false, true))
    _ = pledge(chair, roof, 88_000)
    set_spare(chair, roof, is_on)
    chair.send(Server.campaigns.set_closed(roof, true))
    tab = chair.open_tab("/campaigns/{roof}")
    expect spare_line(tab) == if is_on { "Using spare names and money." } else { "" }
    expect figures(tab)[3] == if is_on { "5" } else { "17" }
  })
}

test "a prospect who gives less than hoped reopens a gap that lower names can't fill"
    with test_tabs {
  play(() => {
    Cast { chair, roof, .. } = Cast()
    add_names(chair, roof, [4, 9, 8])
    set_spare(chair, roof, true)
    tab = chair.open_tab("/campaigns/{roof}")
    expect figures(tab)[3] == "0"
    answer(chair, first_prospect(chair, roof), :pledged(10_000))
    expect becomes_true(15s, () => needs(tab) == ["1 more name", "Enough names", "Enough names"])
    expect tab.has_text(css(".outlook"), "The widest gap is at the $50,000 level.")
    expect figures(tab)[1] == "$40,000"
  })
}

test "the page can count the largest plan, which comes to over 2^53 dollars" with test_tabs {
  play(() => {
    Cast { chair, roof, .. } = Cast()
    levels = List.filled_by(15, i => Level {
      id: i,
      amount: 10_000_000_000 - i,
      gifts: 100_000,
      prospects_per_gift: 100,
      is_always_filled: i > 0,
    })

    set_levels(chair, roof, levels)
    tab = chair.open_tab("/campaigns/{roof}")
    expect figures(tab)[3] == "150,000,000"
    expect spare_line(tab) == "Using spare names and money, it would need 140,000,000 more names."
  })
}
