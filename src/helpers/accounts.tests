// The people in a scene. `Server.FILE.NAME(…)` makes the call that the page would. A client's
// `send` sends it and returns the result, or fails as it would on the page. `post_call` returns the
// whole reply.
import test_tabs { BrowserTab, open_blank_tab }
import server/scenarios {
  Checkpoint, TestClient, anonymous, as_user, becomes_true, checkpoint, last_as_reply,
}
import ../account
import ../people
import ../reset
import ../roles { Role }

pub fn dentist(name: Str = "lee") -> TestClient { invited(name, :dentist).0 }
pub fn receptionist(name: Str = "ann") -> TestClient { invited(name, :receptionist).0 }

// Returns someone whom the admin has invited, and their account's id.
pub fn invited(name: Str, role: Role = :receptionist) -> (TestClient, Text) {
  (admin, since) = (signed_in("admin"), checkpoint())
  admin.send(Server.people.invite(name, "{name}@example.com", role))
  anonymous().send(Server.reset.set_password(mailed_code(name, since), "a-password"))
  (signed_in(name), account_id(admin, name))
}

pub fn account_id(staff: TestClient, name: Str) -> Text {
  everyone = staff.send(Server.people.list())
  copy (everyone.first_where(it => it.email == "{name}@example.com") else panic("not listed")).id
}

// The settings in `play` add an admin, who is `signed_in("admin")`.
pub fn signed_in(name: Str) -> TestClient {
  signing_in = Server.account.sign_in("{name}@example.com", "a-password")
  as_user(name).with_login(anonymous().post_call(signing_in))
}

pub fn can_sign_in(name: Str) -> Bool {
  signing_in = Server.account.sign_in("{name}@example.com", "a-password")
  anonymous().post_call(signing_in).status() < 400
}

// The newest mail to them starts with a link, which ends in this code.
pub fn mailed_code(name: Str, since: Checkpoint) -> Text {
  to_them: Text = "MAIL {name.lower_ascii()}@example.com"
  expect becomes_true(20s, () => not since.outgoing_calls(to_them).is_empty())
  line = copy last_as_reply(since.outgoing_calls(to_them)).body.lines()[0]
  Text(line.cut('#').1 else panic("the link has a code"))
}

pub fn sign_in_by_form(tab: BrowserTab, name: Str, password: Str) {
  tab.type("Email", "{name}@example.com")
  tab.type("Password", password)
  tab.click("Sign in")
}

// Lee has to have been invited already.
pub fn desk_in_new_york() -> BrowserTab {
  tab = open_blank_tab()
  tab.set_time_zone("America/New_York")
  tab.visit("/")
  sign_in_by_form(tab, "lee", "a-password")
  tab
}
