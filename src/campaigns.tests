import test_tabs { css }
import server/scenarios
import ./account { joined, signed_in }
import ./main { play }

test "a chair starts a campaign, and the board sees it" with scenarios, test_tabs {
  play(() => {
    tab = signed_in("admin").open_tab("/")
    tab.type("Campaign name", "New roof")
    tab.type("Goal", "100,000")
    tab.click("Start")
    expect joined("ann").open_tab("/").texts(css("li")) == ["New roof: $100,000"]
  })
}
