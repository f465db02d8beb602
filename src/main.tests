// Scenes run the real main on a simulated network, disk and clock.
import test_tabs { css, open_tab }
import server/scenarios { checkpoint, wait }
import ./account { mailed_code, sign_in_by_form }
import ./office { hire }  // so that stet eval has it

// Starts the server and runs a scene.
pub fn play(scene: fn()) {
  settings: [Str] = [
    "ADMIN_EMAIL=admin@example.com",
    "ADMIN_PASSWORD=a-password",
    "SMTP={scenarios.mail_relay_address("smtp")}",
    "MAIL_FROM=app@example.com",
    "SITE_URL=https://app.example",
  ]

  scenarios.run(main, settings: settings, scene)
}

test "with no settings and no data, the page says how to add an admin" with scenarios, test_tabs {
  scenarios.run(main, settings: [], () => {
    expect open_tab("/").has_text(css(".alert"), "ADMIN_EMAIL")
  })
}

test "README.md's example lends a task, and brings it back with a note" with scenarios, test_tabs {
  play(() => {
    ann = open_tab("/")
    sign_in_by_form(ann, "admin", "a-password")
    ann.click("Your account")
    ann.type("Your name", "Ann")
    ann.click("Save name")

    since = checkpoint()
    ann.click("People")
    ann.click("Invite someone")
    ann.type("Their name", "Bo")
    ann.type("Their email", "bo@example.com")
    ann.click("Invite")
    bo = open_tab("/reset#{mailed_code("bo", since)}", browser: "private")
    bo.type("Password", "another-long-password")
    bo.click("Set password")
    bo.click("Sign in with it")
    sign_in_by_form(bo, "bo", "another-long-password")

    ann.click("Today")
    ann.click("New task")
    ann.type("Title", "Payroll")
    ann.type("Due", "2027-03-08")
    ann.click("Add task")

    ann.click("Time away")
    ann.click("Plan time away")
    ann.type("First day", "2027-03-01")
    ann.type("Last day", "2027-03-02")
    ann.type("Deputy", "Bo")
    ann.click("Save")

    wait(5s)
    expect bo.texts(css(".covering h2")) == ["Covering for Ann"]
    bo.click("Payroll")
    bo.type("Your note", "The bank file is ready")
    bo.click("Add note")

    ann.click("Today")
    ann.click("I'm back")
    ann.click("End it")
    expect ann.texts(css("#own h2, #own .task-title")) == ["Your own tasks", "Payroll"]
    expect ann.texts(css(".news h2, .news .note p"))
      == ["News about your tasks", "The bank file is ready"]
  })
}
