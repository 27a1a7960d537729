// Helpers for inviting people and signing them in. Everyone's password is "a-password", and unless
// a test gives another address, Ann's is ann@example.com.
//
// `Server.FILE.NAME(…)` makes the call that the page would. A client's `send` sends it and returns
// the result, or fails as it would on the page. `post_call` returns the whole reply.
import test_tabs { BrowserTab }
import server/scenarios {
  Checkpoint, TestClient, anonymous, as_user, becomes_true, checkpoint, last_as_reply,
}
import ./account
import ./helpers { is_saved }
import ./people
import ./reset
import ./roles { Role }

fn email_of(name: Str) -> Text { "{name.lower_ascii()}@example.com" }

// The settings in `play` add an admin, who is `signed_in("admin")`.
pub fn signed_in(name: Str, email: Text? = none) -> TestClient {
  signing_in = Server.account.sign_in(email else email_of(name), "a-password")
  as_user(name).with_login(anonymous().post_call(signing_in))
}

pub fn sign_in_by_form(tab: BrowserTab, name: Str, password: Str) {
  tab.type("Email", email_of(name))
  tab.type("Password", password)
  tab.click("Sign in")
}

// Returns the code that ends the link in the newest mail to this address.
pub fn mailed_code(email: Str, since: Checkpoint) -> Text {
  to_them: Text = "MAIL {email}"
  expect becomes_true(20s, () => not since.outgoing_calls(to_them).is_empty())
  link = copy last_as_reply(since.outgoing_calls(to_them)).body.lines()[0]
  Text(link.cut('#').1 else panic("the mail begins with a link"))
}

// The id of someone who hasn't accepted yet, and the code in their link.
pub data Invitee { id: Text, code: Text }

pub fn invite(staff: TestClient, name: Str, role: Role, email: Text? = none) -> Invitee {
  (address, since) = (email else email_of(name), checkpoint())
  id = staff.send(Server.people.invite(name, address, role))
  Invitee { id, code: mailed_code(address, since) }
}

// Chooses a password by a mailed link, and returns whether that worked.
pub fn accept(code: Str) -> Bool {
  is_saved(anonymous().post_call(Server.reset.set_password(code, "a-password")))
}

// Returns someone who has accepted the admin's invitation and signed in, and their account's id.
pub fn invited(name: Str, role: Role = :grower, email: Text? = none) -> (TestClient, Text) {
  invitee = invite(signed_in("admin"), name, role, email: email)
  expect accept(invitee.code)
  (signed_in(name, email: email), invitee.id)
}

pub fn id_of(staff: TestClient, name: Str) -> Text {
  everyone = staff.send(Server.people.list())
  copy (everyone.first_where(it => it.email == email_of(name)) else panic("not listed")).id
}
