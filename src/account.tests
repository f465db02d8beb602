// Signing in, and a user's own account. Scenes get their users from `hire`, in office.tests.
import test_tabs { BrowserTab, open_tab }
import server/scenarios {
  Checkpoint, TestClient, anonymous, as_user, becomes_true, checkpoint, last_as_reply, stored_rows,
  wait,
}
import ./main { play }
import ./office { hire }
import ./people

// Returns the code that ends the link in the newest mail to them.
pub fn mailed_code(name: Str, since: Checkpoint) -> Text {
  to_them: Text = "MAIL {name.lower_ascii()}@example.com"
  expect becomes_true(20s, () => not since.outgoing_calls(to_them).is_empty())
  line = copy last_as_reply(since.outgoing_calls(to_them)).body.lines()[0]
  Text(line.cut('#').1 else panic("a mail starts with its link"))
}

// The settings in `play` add an admin, who is `signed_in("admin")`.
pub fn signed_in(name: Str) -> TestClient {
  signing_in = Server.account.sign_in("{name}@example.com", "a-password")
  as_user(name).with_login(anonymous().post_call(signing_in))
}

pub fn sign_in_by_form(tab: BrowserTab, name: Str, password: Str) {
  tab.type("Email", "{name}@example.com")
  tab.type("Password", password)
  tab.click("Sign in")
}

test "signing in takes the right password, which its owner can change" with scenarios, test_tabs {
  play(() => {
    (_, tab) = (hire("ann"), open_tab("/"))
    sign_in_by_form(tab, "ann", "a-wrong-one")
    expect tab.is_visible("Those details don't match an account.")
    sign_in_by_form(tab, "ann", "a-password")
    tab.visit("/account")
    tab.type("Current password", "a-password")
    tab.type("New password", "another-password")
    tab.click("Change password")
    expect tab.is_visible("Your password has been changed.")
  })
}

test "a new password takes the old one, is only the caller's, and signs out their other browsers"
    with scenarios {
  play(() => {
    (ann, bo) = (hire("ann").client, hire("bo").client)
    phone = signed_in("ann")
    expect ann.send(Server.account.change_password("a-wrong-one", "another-password")) fails _
    changing = Server.account.change_password("a-password", "another-password")
    expect anonymous().send(changing) fails e and e.kind is :signed_out
    expect working_passwords("ann") == ["a-password"]

    laptop = ann.with_login(ann.post_call(changing))
    expect working_passwords("ann") == ["another-password"]
      and working_passwords("bo") == ["a-password"]
    expect phone.send(Server.account.me()) fails e and e.kind is :signed_out
    expect laptop.send(Server.account.me()).name == "ann"
      and bo.send(Server.account.me()).name == "bo"
  })
}

fn working_passwords(name: Str) -> List<Str> {
  ["a-password", "another-password"].filter(password => {
    anonymous().post_call(Server.account.sign_in("{name}@example.com", password)).status() == 200
  })
}

test "nobody joins without an invitation, whether or not they bring a code" with scenarios {
  code = each("null", `""`, `"k7qm-2x9d-ht4b"`)
  play(() => {
    (since, people) = (checkpoint(), stored_rows("people"))
    reply = anonymous().post(
      "/_calls/account/join",
      `{"name":"Bo","email":"bo@example.com","password":"a-password","code":` + code + "}",
    )
    expect reply.status() == 403 and reply.contains("You need an invitation to join.")
    wait(1m)
    expect since.outgoing_calls("MAIL").is_empty() and stored_rows("people") == people
    expect anonymous().send(Server.account.sign_in("bo@example.com", "a-password")) fails _
  })
}

test "someone changes the name that the team sees" with scenarios, test_tabs {
  play(() => {
    admin = signed_in("admin")
    tab = admin.open_tab("/account")
    tab.type("Your name", "Maya Okafor")
    tab.click("Save name")
    expect admin.send(Server.people.list())[0].name == "Maya Okafor"
  })
}
