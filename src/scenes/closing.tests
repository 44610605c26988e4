// A chair closes a campaign, and reopens it.
import test_tabs { css }
import server/scenarios
import /share/gift_table { roof_levels }
import /src/campaigns
import /src/helpers/accounts { id_of }
import /src/helpers/campaign { Cast, add_name, answer, seen_by, set_levels }
import /src/main { play }
import /src/people
import /src/prospects

with scenarios

test "a closed campaign can be read but not changed, until it's reopened" with test_tabs {
  play(() => {
    Cast { chair, ann, roof, .. } = Cast()
    vera = add_name(ann, roof, "Vera", 50_000, will_ask: true)
    answer(ann, vera, :pledged(40_000))
    expect ann.send(Server.campaigns.set_closed(roof, true)) fails e and e.kind is :forbidden
    office = chair.open_tab("/campaigns/{roof}/plan")
    office.click("Close the campaign")
    office.click("Close it")

    tab = ann.open_tab("/campaigns/{roof}")
    expect tab.is_visible("This campaign closed with $40,000 pledged.")
    expect tab.count(css("main button")) == 0
    expect chair.send(Server.prospects.one(vera)).allowed.is_empty()

    refusal = "This campaign is closed. A chair can reopen it."
    expect answer(chair, vera, :declined) fails e and e.message == refusal
    expect add_name(ann, roof, "Walt", 5_000) fails e and e.message == refusal
    expect set_levels(chair, roof, roof_levels()) fails e and e.message == refusal

    office.click("Reopen the campaign")
    answer(ann, vera, :pledged(45_000))
  })
}

test "the newest campaigns are listed first, and closed ones last" with test_tabs {
  play(() => {
    chair = Cast().chair
    gala = chair.send(Server.campaigns.start("Gala", 5_000, none))
    _ = chair.send(Server.campaigns.start("Organ", 5_000, none))
    chair.send(Server.campaigns.set_closed(gala, true))
    expect chair.open_tab("/").texts(css(".campaign h2")) == ["Organ", "New roof", "Gala"]
  })
}

test "someone can leave the board while they have asks in a closed campaign" {
  play(() => {
    Cast { chair, ann, roof, .. } = Cast()
    vera = add_name(ann, roof, "Vera", 50_000, will_ask: true)
    chair.send(Server.campaigns.set_closed(roof, true))
    _ = chair.send(Server.people.set_disabled(id_of(ann), true))
    expect seen_by(chair, vera).value.asker_id is none
  })
}
