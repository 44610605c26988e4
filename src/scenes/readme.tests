// The example in README.md, step by step.
import test_tabs { css, open_tab }
import server/scenarios
import /src/helpers/accounts { sign_in_by_form }
import /src/helpers/screens { figures, needs }
import /src/main { play }

test "the example gives the figures that README.md says" with scenarios, test_tabs {
  set_time_limit(2m)
  play(() => {
    tab = open_tab("/")
    sign_in_by_form(tab, "chair", "a-password")
    tab.click("Start a campaign")
    tab.type("Campaign name", "New roof")
    tab.type("Goal", "100,000")
    tab.click("Start")

    expect tab.count(css(".raises")) == 6
    for number in [6, 5, 4] { tab.click("Remove level {number}") }
    for i, (amount, gifts, odds) in [("50,000", 1, 4), ("10,000", 3, 3), ("5,000", 4, 2)] {
      tab.type("Level {i + 1}: gift of at least", amount)
      tab.type("Level {i + 1}: gifts needed", "{gifts}")
      tab.type("Level {i + 1}: prospects per gift", "{odds}")
    }

    tab.click("Save the plan")
    tab.click("Pyramid")
    expect needs(tab) == ["4 more names", "9 more names", "8 more names"]
      and figures(tab)[3] == "21"

    tab.click("Add a prospect")
    tab.type("Name", "Vera")
    tab.type("Hoping for", "50,000")
    tab.click("I'll ask them myself")
    tab.click("Add")
    tab.click("Prospects")
    tab.click("Add many")
    tab.type("Names and amounts", "Abe $10,000\nBea $10,000\nCy $10,000")
    tab.click("Add them")
    tab.click("Pyramid")
    expect needs(tab) == ["3 more names", "6 more names", "8 more names"]
      and figures(tab)[3] == "17"

    tab.click("My asks")
    tab.click("Record answer from Vera")
    tab.type("Amount pledged", "12,000")
    tab.click("Save")
    tab.click("Pyramid")
    expect tab.texts(css(".size small")) == ["0 of 1 pledged", "1 of 3 pledged", "0 of 4 pledged"]
    expect tab.texts(css(".need small")) == [
      "Has 0, takes 4 (4 per gift)",
      "Has 3, takes 6 (3 per gift)",
      "Has 0, takes 8 (2 per gift)",
    ]
    expect needs(tab) == ["4 more names", "3 more names", "8 more names"]
    expect figures(tab) == ["$12,000", "$10,000", "$78,000", "15"]
  })
}
