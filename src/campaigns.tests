import test_tabs { css }
import server/scenarios
import ./account { as_chair }
import ./people { invited }
import ./main { play }

test "a chair starts a campaign, and the board sees it" with scenarios, test_tabs {
  play(() => {
    tab = as_chair().open_tab("/")
    tab.type("Campaign name", "New roof")
    tab.type("Goal", "100,000")
    tab.click("Start")
    expect invited("Ann").open_tab("/").texts(css("li")) == ["New roof: $100,000"]
  })
}
