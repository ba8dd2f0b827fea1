// Scenes get their users from `signed_in`, and from people.tests.
import test_tabs { BrowserTab, open_tab }
import server/scenarios {
  Checkpoint, TestClient, anonymous, as_user, becomes_true, last_as_reply, wait,
}
import ./main { play }
import ./people { manager }

// Returns the code at the end of the link in the newest mail to them.
pub fn mailed_code(name: Str, since: Checkpoint) -> Text {
  to_them: Text = "MAIL {name.lower_ascii()}@example.com"
  expect becomes_true(20s, () => not since.outgoing_calls(to_them).is_empty())
  line = copy last_as_reply(since.outgoing_calls(to_them)).body.lines()[0]
  Text(line.cut('#').1 else line)
}

pub fn signed_in(name: Str) -> TestClient {
  signing_in = Server.account.sign_in("{name}@example.com", "a-password")
  as_user(name).with_login(anonymous().post_call(signing_in))
}

pub fn sign_in_by_form(tab: BrowserTab, name: Str, password: Str) {
  tab.type("Email", "{name}@example.com")
  tab.type("Password", password)
  tab.click("Sign in")
}

// Ends this person's other sessions, as when they change their password on another device.
pub fn end_session(name: Str) {
  signed_in(name).send(Server.account.change_password("a-password", "another-password"))
  wait(3s)
}

// This goes through the dialog, so the screen keeps what it had.
pub fn sign_in_again(tab: BrowserTab, name: Str) {
  sign_in_by_form(tab, name, "another-password")
  wait(3s)
}

test "signing in takes the right password, which its owner can change" with scenarios, test_tabs {
  play(() => {
    (_, tab) = (manager("ann"), open_tab("/"))
    sign_in_by_form(tab, "ann", "a-wrong-one")
    expect tab.is_visible("Those details don't match an account.")
    sign_in_by_form(tab, "ann", "a-password")
    tab.visit("/account")
    tab.type("Current password", "a-password")
    tab.type("New password", "another-password")
    tab.click("Change password")
    expect tab.is_visible("Your password has been changed.")
  })
}

test "someone changes their own name" with scenarios, test_tabs {
  play(() => {
    tab = manager("leo").open_tab("/account")
    tab.type("Your name", "Leo Marsh")
    tab.click("Change name")
    expect tab.has_text("Account menu", "Leo Marsh")
  })
}
