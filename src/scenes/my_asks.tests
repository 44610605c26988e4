// A board member works through their own list.
import test_tabs { css }
import time
import server/scenarios
import /src/helpers/campaign { Cast, add_name, midway }
import /src/helpers/screens { names_listed }
import /src/main { play }
import /src/prospects { Details }

with scenarios

test "an asker sees their own prospects, soonest first, and records an answer from the list"
    with test_tabs {
  play(() => {
    Cast { ann, roof, .. } = midway()
    for (name, due_on) in [
      ("Later", "2099-01-01"), ("Late", "2027-02-28"), ("Today", "2027-03-01"),
    ] {
      _ = ann.send(
        Server.prospects.add(
          roof,
          Details { name, hoped: 500, due_on: time.Date.parse(due_on) },
          true,
        )
      )
    }

    tab = ann.open_tab("/campaigns/{roof}/my-asks")
    expect tab.is_visible("You've raised $12,750 for New roof.")
    expect tab.texts(css(".waiting a")) == ["Late", "Today", "Later", "Vera"]
    expect tab.texts(css(".due"))
      == ["Overdue since Feb 28, 2027", "Follow up today", "Follow up by Jan 1, 2099"]
    expect tab.texts(css(".answered small"))
      == ["Pledged $12,000, of $10,000 hoped for", "Pledged $750, of $5,000 hoped for"]

    tab.click("Record answer from Vera")
    tab.type("Amount pledged", "30000")
    tab.click("Save")
    expect tab.texts(css(".answered a")) == ["Vera", "Walt", "Xena"]
    expect tab.is_visible("You've raised $42,750 for New roof.")
      and tab.is_visible("$30,000 pledged. Well done!")
  })
}

test "the largest free prospects are offered, with a link to the rest" with test_tabs {
  play(() => {
    Cast { chair, bo, roof, .. } = midway()
    for i in 1..=6 { _ = add_name(bo, roof, "Small {i}", i) }
    tab = chair.open_tab("/campaigns/{roof}/my-asks")
    expect tab.is_visible("You aren't waiting on anyone. Add a prospect, or take one on.")
    tab.click("I'll ask Quin")
    expect tab.texts(css(".waiting a")) == ["Quin"]
    expect tab.texts(css(".free a")).join(", ")
      == "Pia, Rex, Sam, Small 6, Small 5, Small 4, Small 3, Small 2"
    tab.click("See all 9")
    expect names_listed(tab).size == 9
  })
}
