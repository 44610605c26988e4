// Gets a scene its people. The first chair is there from the start, and everyone else is invited.
import test_tabs { BrowserTab }
import server/scenarios {
  Checkpoint, TestClient, anonymous, as_user, becomes_true, checkpoint, last_as_reply,
}
import /src/account
import /src/people
import /src/reset
import /src/roles { Role }

// "Ann Lee" is ann@example.com.
pub fn email_of(name: Str) -> Text { "{name.cut(' ').0.lower_ascii()}@example.com" }

pub fn signed_in(name: Str) -> TestClient {
  signing_in = Server.account.sign_in(email_of(name), "a-password")
  as_user(name).with_login(anonymous().post_call(signing_in))
}

// The settings in `play` add this chair.
pub fn as_chair() -> TestClient { signed_in("Chair") }

pub fn sign_in_by_form(tab: BrowserTab, name: Str, password: Str) {
  tab.type("Email", "{name}@example.com")
  tab.type("Password", password)
  tab.click("Sign in")
}

pub fn id_of(person: TestClient) -> Text { person.send(Server.account.me()).id }

// This finds someone even if they have yet to join.
pub fn id_named(chair: TestClient, name: Str) -> Text {
  chair.send(Server.people.list()).first_where(it => it.name == name)?.id else never
}

// ## Invitations

// Returns the code in the newest mail to them, which starts with a link that ends in it.
pub fn mailed_code(name: Str, since: Checkpoint) -> Text {
  to_them: Text = "MAIL {email_of(name)}"
  expect becomes_true(20s, () => not since.outgoing_calls(to_them).is_empty())
  line = copy last_as_reply(since.outgoing_calls(to_them)).body.lines()[0]
  Text(line.cut('#').1 else line)
}

// Returns the code in the link that they're mailed.
pub fn invite(sender: TestClient, name: Str, role: Role = :member) -> Text {
  since = checkpoint()
  sender.send(Server.people.invite(name, email_of(name), role))
  mailed_code(name, since)
}

pub fn join(code: Str) {
  anonymous().send(Server.reset.set_password(code, "a-password"))
}

pub const dead_link = "This link has been used or has expired."

// Has the first chair invite someone, who joins and signs in.
pub fn joined(name: Str, role: Role = :member) -> TestClient {
  join(invite(as_chair(), name, role))
  signed_in(name)
}
