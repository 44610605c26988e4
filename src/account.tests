// Scenes get their users from `as_chair`, and from `invited` in people.tests.
import test_tabs { BrowserTab, css, open_tab }
import server/scenarios {
  Checkpoint, TestClient, anonymous, as_user, becomes_true, checkpoint, last_as_reply,
}
import ./main { play }
import ./people { invited }

// "Ann Lee" is ann@example.com.
pub fn email_of(name: Str) -> Text { "{name.cut(' ').0.lower_ascii()}@example.com" }

// Returns the code in the newest mail to them, which starts with a link that ends in it.
pub fn mailed_code(name: Str, since: Checkpoint) -> Text {
  to_them: Text = "MAIL {email_of(name)}"
  expect becomes_true(20s, () => not since.outgoing_calls(to_them).is_empty())
  line = copy last_as_reply(since.outgoing_calls(to_them)).body.lines()[0]
  Text(line.cut('#').1 else line)
}

pub fn signed_in(name: Str) -> TestClient {
  signing_in = Server.account.sign_in(email_of(name), "a-password")
  as_user(name).with_login(anonymous().post_call(signing_in))
}

// The settings in `play` add this chair.
pub fn as_chair() -> TestClient { signed_in("Chair") }

pub fn sign_in_by_form(tab: BrowserTab, name: Str, password: Str) {
  tab.type("Email", "{name}@example.com")
  tab.type("Password", password)
  tab.click("Sign in")
}

test "signing in takes the right password, which its owner can change" with scenarios, test_tabs {
  play(() => {
    (_, tab) = (invited("ann"), open_tab("/"))
    sign_in_by_form(tab, "ann", "a-wrong-one")
    expect tab.is_visible("Those details don't match an account.")
    sign_in_by_form(tab, "ann", "a-password")
    tab.visit("/account")
    tab.type("Current password", "a-password")
    tab.type("New password", "another-password")
    tab.click("Change password")
    expect tab.is_visible("Your password has been changed.")
  })
}

test "the first chair gives their real name, and signs out" with scenarios, test_tabs {
  play(() => {
    tab = as_chair().open_tab("/account")
    tab.type("What the board calls you", "Ruth Okafor")
    tab.click("Change name")
    expect tab.has_text(css(".shell > header"), "Ruth Okafor")
    tab.click("Menu")
    tab.click("Sign out")
    expect tab.is_visible("Sign in")
  })
}

test "nobody can take another person's name" with scenarios {
  play(() => {
    ann = invited("Ann")
    expect ann.send(Server.account.rename(Edit.of("Ann", "chair "))) fails e
      and e.message.starts_with("Someone else has that name.")
    expect ann.send(Server.account.rename(Edit.of("Ann", "ANN"))) == "ANN"
  })
}
