import calls { Edit, Seen }
import test_tabs { css }
import server/access_test { Customer }
import server/scenarios { Reply, TestClient, anonymous, wait }
import server/two_worlds { Worlds }
import ./absences
import ./account { signed_in }
import ./cards
import ./last_time
import ./main { play }
import ./news
import ./notes
import ./office { Worker, days, due_on, hire }
import ./people { invited }
import ./team
import ./work { Details }

// This fails if a user can see or change what's another's, or use what's only for managers. It
// finds each export by itself, so only what the team is meant to share is listed here.
test "each route keeps users apart" with scenarios {
  set_time_limit(5m)
  access_test.run(play, set_up_users, [
    :shared("/_calls/account/join"),
    :shared("/_calls/reset/*"),
    :shared_input("/_calls/absences/*", "deputy_id"),
    :shared_reply("/_calls/team/current"),
  ])
}

// The test above lets a `:shared` route send anything. This one plays a scene twice, changing only
// a secret, and fails if any route then sends an outsider something different.
test "only a manager can tell what a colleague's email address is" with scenarios {
  set_time_limit(5m)
  two_worlds.run(play, worlds => {
    (admin, (bo, bo_id)) = (signed_in("admin"), invited("bo"))
    _ = worlds.secretly_either(
      owner: admin,
      outsiders: [bo, anonymous()],
      () => admin.post_call(Server.people.invite("Ann", "ann@example.com", :colleague)),
      () => admin.post_call(Server.people.invite("Ann", "amy@example.com", :colleague)),
    )
    _ = bo.post_call(Server.work.add(bo_id, due_on("Mine", 3)))
    for outsider in [bo, anonymous()] { try_other_writes(outsider) }
  })
}

test "a deputy who is away throughout sees nothing, unless they come back" with scenarios {
  play(() => {
    (ann, bo) = (hire("Ann"), hire("Bo"))
    payroll = ann.adds("Payroll", 3)
    ann.goes_away(1, 5, bo)
    bo.goes_away(1, 5, none)
    expect bo.card(payroll) fails e and e.kind is :not_found
    bo.comes_back()
    expect bo.card(payroll).today.holder == bo.id
  })
}

// Whatever the outsider asks of the task, they get the reply that a deleted task would give.
fn expect_hidden(task_id: Str, owner: Worker, outsider: Worker) {
  deleted_id = owner.adds("Deleted", 1)
  owner.deletes(deleted_id)
  (client, seen, details) = (outsider.client, owner.seen(task_id), owner.card(task_id).details)
  missing = client.post_call(Server.cards.one(deleted_id))
  replies = [
    client.post_call(Server.cards.one(task_id)),
    client.post_call(Server.last_time.one(task_id)),
    client.post_call(Server.notes.list(task_id)),
    client.post_call(Server.notes.add(task_id, "Hello")),
    client.post_call(Server.work.reopen(seen)),
    client.post_call(Server.work.finish(seen)),
    client.post_call(Server.work.finish(seen, "Hello")),
    client.post_call(Server.work.change(task_id, Edit.of(details, due_on("Mine", 3)))),
    client.post_call(Server.work.reassign(seen, outsider.id)),
    client.post_call(owner.deleting(task_id)),
  ]
  for reply in replies { expect reply.status() == 404 and reply.body == missing.body }
}

test "what was finished before a loan isn't lent" with scenarios {
  play(() => {
    (ann, bo) = (hire("Ann"), hire("Bo"))
    (grievance, _) = (ann.adds("Grievance", 3), ann.adds("Payroll", 3))
    ann.finishes(grievance)
    ann.goes_away(2, 5, bo)
    wait(each(0h, 24h))
    expect bo.search_results(:open) == ["Payroll"] and bo.search_results(:finished).is_empty()
    expect_hidden(grievance, owner: ann, outsider: bo)
    expect ann.card(grievance).finished?.name == "Ann"
  })
}

test "a deputy's finish is hidden from the next deputy, and is news to its owner" with scenarios {
  play(() => {
    (ann, bo, cy) = (hire("Ann"), hire("Bo"), hire("Cy"))
    payroll = ann.adds("Payroll", 9)
    ann.goes_away(2, 5, bo)
    ann.goes_away(6, 12, cy)
    wait(48h)
    bo.finishes(payroll)
    expect_hidden(payroll, owner: ann, outsider: cy)
    bo.reopens(payroll)
    expect cy.search_results(:open) == ["Payroll"]
    bo.finishes(payroll)
    bo.adds_note(payroll, "Sent")

    wait(72h)
    for deputy in [bo, cy] {
      expect deputy.search_results(:finished).is_empty()
      expect_hidden(payroll, owner: ann, outsider: deputy)
    }

    wait(24h * 7)
    [report] = (ann.client.send(Server.news.unread()) else never).reports else never
    expect report.finished?.name == "Bo" and report.notes.map(it => it.text) == ["Sent"]
  })
}

test "a deputy sees what they finished themselves, but only during a loan"
    with scenarios, test_tabs {
  play(() => {
    (ann, bo, maya) = (hire("Ann"), hire("Bo"), hire("Maya", :manager))
    (payroll, rent) = (ann.adds("Payroll", 4), ann.adds("Rent", 4))
    ann.goes_away(2, 5, bo)
    ann.goes_away(15, 19, bo)
    wait(48h)
    bo.finishes(payroll)
    maya.finishes(rent)
    expect bo.search_results(:finished) == ["Payroll"]

    wait(24h * 5)
    maya.adds_note(payroll, "Bo got this wrong")
    expect bo.search_results(:finished).is_empty()
    expect_hidden(payroll, owner: ann, outsider: bo)

    wait(24h * 7)
    expect_hidden(rent, owner: ann, outsider: bo)
    tab = bo.client.open_tab("/tasks")
    tab.click("Finished")
    expect tab.texts(css(".task-title")) == ["Payroll"]
    tab.click("Payroll")
    expect tab.texts(css("main button")) == ["Reopen", "Add note"]
  })
}

// Bo is the deputy of Ann's deputy, but on other days, so her work never reaches him.
test "someone who never holds a task can't tell what it or its notes say" with scenarios {
  set_time_limit(5m)
  two_worlds.run(play, worlds => {
    (ann, bo, cy) = (hire("Ann"), hire("Bo"), hire("Cy"))
    ann.goes_away(1, 5, cy)
    cy.goes_away(6, 9, bo)
    _ = worlds.secretly_either(
      owner: ann.client,
      outsiders: [bo.client, anonymous()],
      () => ann.client.post_call(Server.notes.add(ann.adds("Merger", 3), "Buy")),
      () => ann.client.post_call(Server.notes.add(ann.adds("Layoff", 9), "Cut")),
    )
    for outsider in [bo.client, anonymous()] { try_other_writes(outsider) }
  })
}

type Loss = midnight | early_return | new_deputy | own_absence

test "a deputy whose loan has ended can't tell what a task or its notes say" with scenarios {
  set_time_limit(5m)
  loss = each(Loss.all)

  // He's still the deputy, so if he moves or ends his own absence, he rightly gets the work back.
  ways_back: List<Str> = [
    "POST /_calls/absences/change",
    "POST /_calls/absences/end",
    "POST /_calls/absences/come_back",
  ]
  two_worlds.run(play, except: if loss is :own_absence { ways_back } else { [] }, worlds => {
    (ann, bo, cy) = (hire("Ann"), hire("Bo"), hire("Cy"))
    (task_id, finished_id) = (ann.adds("Payroll", 3), ann.adds("Audit", 3))
    ann.goes_away(1, 1, bo)

    // Neither writing on this task nor finishing another lets him keep it.
    bo.adds_note(task_id, "Half done")
    bo.finishes(finished_id)
    lent = ann.absences()[0]
    match loss {
      :midnight => wait(15h)
      :early_return => ann.comes_back()
      :new_deputy => ann.changes_absence(lent, days(1, 1, cy))
      :own_absence => bo.goes_away(1, 1, cy)
    }

    change_in_secret(edit worlds, task_id, owner: ann, outsider: bo)
  })
}

// Bo finished it yesterday and will hold her work again tomorrow. Cy holds it today.
test "neither a former finisher nor today's deputy can tell what's written on a finished task"
    with scenarios {
  set_time_limit(5m)
  two_worlds.run(play, worlds => {
    (ann, bo, cy) = (hire("Ann"), hire("Bo"), hire("Cy"))
    task_id = ann.adds("Payroll", 3)
    for (day, deputy) in [(1, bo), (2, cy), (3, bo)] { ann.goes_away(day, day, deputy) }
    bo.finishes(task_id)
    wait(24h)
    _ = worlds.secretly(
      owner: ann.client,
      outsiders: [bo.client, cy.client],
      () => ann.client.post_call(Server.notes.add(task_id, "Bo got this wrong")),
    )
    for outsider in [bo, cy] { try_other_writes(outsider.client) }
  })
}

// Bo has the task that Ann's finish made, as her deputy or as its new owner.
test "whoever has the next task can't tell what became of one that's hidden from them"
    with scenarios {
  set_time_limit(5m)
  is_deputy = each(false, true)
  two_worlds.run(play, worlds => {
    (ann, bo, maya) = (hire("Ann"), hire("Bo"), hire("Maya", :manager))
    first = ann.adds_payroll()
    ann.adds_note(first, "Bo gets no bonus")
    ann.finishes(first)
    second = ann.only_task()
    if is_deputy { ann.goes_away(1, 12, bo) } else { maya.reassigns(second, to: bo) }

    _ = worlds.secretly(
      owner: ann.client,
      outsiders: [bo.client],
      () => ann.client.post_call(ann.deleting(first)),
    )
    _ = bo.client.post_call(Server.last_time.one(second))
    try_other_writes(bo.client)
  })
}

test "a former owner, or their deputy, can't tell what a reassigned task says" with scenarios {
  set_time_limit(5m)
  is_deputy = each(false, true)
  two_worlds.run(play, worlds => {
    (ann, bo, cy, maya) = (hire("Ann"), hire("Bo"), hire("Cy"), hire("Maya", :manager))
    task_id = bo.adds("Payroll", 3)
    bo.adds_note(task_id, "Half done")
    maya.adds_note(task_id, "This was news for Bo")
    bo.goes_away(2, 9, cy)
    maya.reassigns(task_id, to: ann)
    change_in_secret(edit worlds, task_id, owner: ann, outsider: if is_deputy { cy } else { bo })
  })
}

// The outsider knows the task's id, so they also try each write with a guess at what it now says.
fn change_in_secret(edit worlds: Worlds, task_id: Str, owner: Worker, outsider: Worker) {
  _ = worlds.secretly_either(
    owner: owner.client,
    outsiders: [outsider.client],
    () => rewrite(owner, task_id, due_on("Merger", 3), "Buy"),
    () => rewrite(owner, task_id, due_on("Layoff", 9), "Cut"),
  )

  (client, seen) = (outsider.client, owner.seen(task_id))
  _ = client.post_call(Server.work.change(task_id, Edit.of(due_on("Merger", 3), due_on("Mine", 3))))
  _ = client.post_call(Server.work.finish(seen))
  _ = client.post_call(Server.work.reopen(seen))
  _ = client.post_call(Server.work.reassign(seen, outsider.id))
  _ = client.post_call(owner.deleting(task_id))
  try_other_writes(client)
}

fn rewrite(owner: Worker, task_id: Str, details: Details, note: Str) -> Reply {
  owner.edits(task_id, it => { it = details })
  owner.client.post_call(Server.notes.add(task_id, note))
}

// two_worlds can't make up arguments for these.
fn try_other_writes(outsider: TestClient) {
  _ = outsider.post_call(Server.news.catch_up(Seen.of(news.Contents {})))
  _ = outsider.post_call(Server.team.set_time_zone(Edit.of("UTC", "Asia/Tokyo")))

  // Only someone who is away can come back, so a colleague first takes the day off.
  shown = outsider.send(Server.team.current()) catch _ { return }
  day_off = Server.absences.add(shown.me, days(shown.today.day, shown.today.day, none))
  colleague = Worker { client: outsider, id: shown.me }
  if colleague.refusal(day_off) == "" { colleague.comes_back() }
}

// What a manager may use follows `except`, so a route that's added later has to be refused too.
const only_for_admins = """
  /_calls/people/* except /_calls/people/list /_calls/people/invite /_calls/people/withdraw
  /_calls/people/set_disabled
  """

// This is called for each of two users, on one server. If the test can't make an export work, it
// prints a line to add here, and a release waits for that.
fn set_up_users(name: Str) -> Customer {
  (user, signed_out, admin) = (hire(name), hire("old-{name}").client, signed_in("admin"))
  expect signed_out.post("/_calls/sign_out", "").status() == 204
  (manager, leaver) = (hire("manager-{name}", :manager), hire("left-{name}", :manager))
  use_everything(name, user, manager)
  Customer {
    people: [with_password_changed(user.client)],
    staff: [copy admin, copy manager.client],  // They may see every user's data.
    staff_only: [
      "/_calls/gaps/*",
      "/_calls/people/*",
      "/_calls/work/reassign",
      "/_calls/team/* except /_calls/team/current",
    ],
    refused: [(signed_out, "/_calls/account/me"), (manager.client, only_for_admins)],
    leavers: [(leaver.client, admin.new_call(Server.people.set_disabled(leaver.id, true)))],
  }
}

// The test can't make up these calls, since their arguments have to match what's saved.
fn use_everything(name: Str, user: Worker, manager: Worker) {
  user.goes_away(10, 12, manager)
  user.goes_away(20, 22, none)
  (kept, dropped) = (user.absences()[0], user.absences()[1])
  user.changes_absence(kept, days(10, 13, manager))
  user.removes_absence(dropped)
  user.goes_away(1, 2, none)
  user.comes_back()

  id = manager.adds("Task for {name}", 11)
  manager.reassigns(id, to: user)
  manager.adds_note(id, "Note for {name}")
  _ = user.client.send(Server.work.finish(user.seen(id), "Finishing note for {name}"))
  user.reopens(id)

  payroll = user.adds_payroll()
  user.adds_note(payroll, "Last time for {name}")
  user.finishes(payroll)
}

// The password stays the same, so that the test can send this again. The session is a new one.
fn with_password_changed(client: TestClient) -> TestClient {
  client.with_login(client.post_call(Server.account.change_password("a-password", "a-password")))
}
