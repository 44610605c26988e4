import test_tabs { css, open_tab }
import server/scenarios
import ./helpers/accounts { as_chair, joined, sign_in_by_form }
import ./main { play }

test "signing in takes the right password, which its owner can change" with scenarios, test_tabs {
  play(() => {
    (_, tab) = (joined("ann"), open_tab("/"))
    sign_in_by_form(tab, "ann", "a-wrong-one")
    expect tab.is_visible("Those details don't match an account.")
    sign_in_by_form(tab, "ann", "a-password")
    tab.visit("/account")
    tab.type("Current password", "a-password")
    tab.type("New password", "another-password")
    tab.click("Change password")
    expect tab.is_visible("Your password has been changed.")
  })
}

test "the first chair gives their real name, and signs out" with scenarios, test_tabs {
  play(() => {
    tab = as_chair().open_tab("/account")
    tab.type("What the board calls you", "Ruth Okafor")
    tab.click("Change name")
    expect tab.has_text(css(".shell > header"), "Ruth Okafor")
    tab.click("Menu")
    tab.click("Sign out")
    expect tab.is_visible("Sign in")
  })
}
