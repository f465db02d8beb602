import tasks
import test_tabs { css }
import server/scenarios { wait }
import ./main { play }
import ./notes
import ./office { Worker, due_on, hire }

with scenarios

const not_holder = "Only today's holder or a manager can mark this finished."
const not_theirs = "That task has been deleted, or isn't with you now."

test "only today's holder or a manager can finish a task" {
  play(() => {
    (ann, bo, cy, di) = (hire("Ann"), hire("Bo"), hire("Cy"), hire("Di"))
    (payroll, audit) = (ann.adds("Payroll", 9), ann.adds("Audit", 9))
    ann.goes_away(1, 9, bo)
    bo.goes_away(1, 2, cy)
    finishing = Server.work.finish(ann.seen(payroll))
    expect ann.refusal(finishing) == not_holder and bo.refusal(finishing) == not_holder
    expect di.refusal(finishing) == not_theirs

    cy.finishes(payroll)
    hire("Maya", :manager).finishes(audit)
    expect ann.card(payroll).finished?.name == "Cy" and ann.card(audit).finished?.name == "Maya"
  })
}

test "a deputy loses the work at midnight, along with what they finished" {
  play(() => {
    (ann, bo) = (hire("Ann"), hire("Bo"))
    (payroll, audit) = (ann.adds("Payroll", 9), ann.adds("Audit", 9))
    ann.goes_away(1, 1, bo)
    wait(14h + 55m)
    bo.finishes(audit)
    finishing = Server.work.finish(bo.seen(payroll))
    wait(5m)
    expect bo.refusal(finishing) == not_theirs and ann.refusal(finishing) == ""
    expect bo.refusal(Server.work.reopen(ann.seen(audit))) == not_theirs
  })
}

test "a holder can't edit, delete or give away what's lent, or add to it" {
  play(() => {
    (ann, bo) = (hire("Ann"), hire("Bo"))
    payroll = ann.adds("Payroll", 2)
    ann.goes_away(1, 9, bo)
    postponing = Server.work.change(payroll, Edit.of(due_on("Payroll", 2), due_on("Payroll", 20)))
    expect bo.refusal(postponing) == "Only its owner or a manager can do that."
    expect bo.refusal(bo.deleting(payroll)) == "Only its owner or a manager can do that."
    expect bo.refusal(Server.work.add(ann.id, due_on("More", 3)))
      == "Only a manager can do that for someone else."
    giving = ann.reassigning(payroll, to: bo)
    for worker in [ann, bo] {
      expect worker.refusal(giving) == "Only a manager can give a task a new owner."
    }
  })
}

test "a task that has changed can't be finished or deleted from a screen that's behind" {
  play(() => {
    ann = hire("Ann")
    payroll = ann.adds("Payroll", 2)
    (stale, deleting) = (ann.seen(payroll), ann.deleting(payroll))
    ann.finishes(payroll)
    ann.reopens(payroll)
    expect ann.refusal(Server.work.finish(stale)).contains("changed since you saw it")
    expect ann.refusal(deleting).contains("changed since you saw it")
  })
}

test "an edit makes every decision from an earlier screen out of date" {
  play(() => {
    (ann, maya) = (hire("Ann"), hire("Maya", :manager))
    payroll = ann.adds("Payroll", 2)
    stale = maya.seen(payroll)
    ann.edits(payroll, it => { it.title = "Bonuses" })
    expect maya.refusal(Server.work.finish(stale)).contains("changed since you saw it")
    expect maya.refusal(Server.work.reassign(stale, maya.id)).contains("changed since you saw it")
    ann.finishes(payroll)
    expect maya.refusal(Server.work.reopen(stale)).contains("changed since you saw it")
  })
}

type Deed = note | rename | finish_or_reopen | reassign

// Returns whether it was accepted.
fn tries(manager: Worker, deed: Deed, id: Str) -> Bool {
  (card, seen) = (manager.card(id), manager.seen(id))
  renaming = Edit.of(card.details, due_on("{card.details.title}!", 2))
  told = match deed {
    :note => manager.refusal(Server.notes.add(id, "Half done"))
    :rename => manager.refusal(Server.work.change(id, renaming))
    :finish_or_reopen if card.finished is none => manager.refusal(Server.work.finish(seen))
    :finish_or_reopen => manager.refusal(Server.work.reopen(seen))
    :reassign => manager.refusal(Server.work.reassign(seen, manager.id))
  }

  told == ""
}

test "a task is deleted just if nothing has happened to it since it was shown" {
  (earlier, later, is_same_task) = (each(Deed.all), each(Deed.all), each(true, false))
  play(() => {
    (ann, maya) = (hire("Ann"), hire("Maya", :manager))
    (payroll, audit) = (ann.adds("Payroll", 2), ann.adds("Audit", 2))
    expect tries(maya, earlier, payroll)
    deleting = maya.deleting(payroll)
    has_changed = tries(maya, later, if is_same_task { payroll } else { audit }) and is_same_task
    expect maya.refusal(deleting).contains("changed since you saw it") == has_changed
    expect (maya.refusal(Server.notes.list(payroll)) == "") == has_changed
  })
}

test "work can't be given to someone who has left" {
  play(() => {
    (ann, maya) = (hire("Ann"), hire("Maya", :manager))
    maya.disables(ann)
    giving = maya.reassigning(maya.adds("Payroll", 2), to: ann)
    expect maya.refusal(giving) == "That person isn't on the team."
    expect maya.refusal(Server.work.add(ann.id, due_on("More", 3)))
      == "That person isn't on the team."
  })
}

test "if two people finish a task at once, the second is told" {
  play(() => {
    workers = [hire("Ann"), hire("Maya", :manager)]
    finishing = Server.work.finish(workers[0].seen(workers[0].adds("Payroll", 2)))
    simulate(only: [], () => {
      told = tasks.map_index(2, i => workers[i].refusal(finishing))
      expect told.sorted() == ["", "That task has already been finished."]
    })
  })
}

test "of several finishes at once, only the one that's accepted leaves its note" {
  play(() => {
    names = ["Ann", "Maya", "Mo"]
    workers = names.map(name => hire(name, if name == "Ann" { :colleague } else { :manager }))
    payroll = workers[0].adds_payroll()
    seen = workers[0].seen(payroll)
    simulate(only: [], () => {
      told = tasks.map_index(3, i => workers[i].refusal(Server.work.finish(seen, "From {i}")))
      expect told.count(it => it == "") == 1
      accepted = told.find("") else never
      expect workers[0].notes_on(payroll) == ["{names[accepted]}: From {accepted}"]
    })
  })
}

test "a task is added once, even if the server crashes or its disk fails" {
  play(() => {
    ann = hire("Ann")
    same_call = ann.client.with_header("idempotency-key", "first-task")
    adding = Server.work.add(ann.id, due_on("Payroll", 2))
    _ = simulate(() => same_call.post_call(adding))
    _ = same_call.send(adding)
    expect ann.open_tasks().size == 1
  })
}

// ## Through the page

test "an owner adds a task, edits it, finishes it, reopens it and deletes it" with test_tabs {
  play(() => {
    tab = hire("Ann").client.open_tab("/")
    tab.click("New task")
    tab.type("Title", "Payroll")
    tab.type("Due", "2027-02-26")
    expect tab.is_visible("That day has passed, so the task will be overdue.")
    tab.click("Add task")
    tab.click("Payroll")
    expect tab.is_visible("3 days overdue")

    tab.click("Edit")
    tab.type("Title", " ")
    tab.click("Save")
    expect tab.is_visible("Enter a title of up to 200 characters.")
    tab.type("Title", "Run payroll")
    tab.type("Due", "2027-03-05")
    tab.click("Save")
    expect tab.texts(css("h1")) == ["Run payroll"] and tab.is_visible("Due Fri, Mar 5")

    tab.click("Mark finished")
    expect tab.is_visible("Finished by Ann on Mar 1")
    tab.click("Reopen")
    tab.click("Delete")
    tab.click("Delete it")
    expect tab.address() == "/" and tab.count(css(".task-title")) == 0
  })
}

test "a task shows who will hold it, and offers each person what they may do" with test_tabs {
  play(() => {
    (ann, bo, cy) = (hire("Ann"), hire("Bo"), hire("Cy"))
    address = "/tasks/{ann.adds("Payroll", 8)}"
    ann.goes_away(1, 5, bo)
    bo.goes_away(4, 9, cy)
    buttons = [ann, bo, cy, hire("Maya", :manager)].map(
      it => it.client.open_tab(address).texts(css("main button")).join(", ")
    )
    expect buttons == [
      "Delete, Edit, Add note",
      "Mark finished, Add note",
      "",
      "Delete, Reassign, Edit, Mark finished, Add note",
    ]
    expect cy.client.open_tab(address).texts(css(".journey li"))
      == ["Mar 1 – Mar 3 Ann → Bo", "Mar 4 – Mar 5 Ann → Bo → Cy", "Mar 6 – Mar 8 Ann"]
    expect hire("Di").client.open_tab(address).is_visible(not_theirs)
  })
}

test "a note is added once, whatever the network does" with test_tabs {
  play(() => {
    ann = hire("Ann")
    tab = ann.client.open_tab("/tasks/{ann.adds("Payroll", 8)}")
    tab.type("Your note", "Ask Finance")
    tab.set_network(each(:lost_request(1), :lost_reply(1), :repeat(5s)))
    tab.click("Add note")
    wait(45s)
    expect tab.texts(css(".note p")) == ["Ask Finance"] and tab.value("Your note") == ""
  })
}

test "a manager adds a task for one colleague, and gives it to another" with test_tabs {
  play(() => {
    (ann, bo) = (hire("Ann"), hire("Bo"))
    ann.goes_away(5, 5, bo)
    tab = hire("Maya", :manager).client.open_tab("/")
    tab.click("New task")
    tab.type("Title", "Payroll")
    tab.type("Due", "2027-03-05")
    tab.type("Owner", "Ann")
    expect tab.texts(css(".on-that-day")) == ["On that day: Ann → Bo"]
    tab.click("Add task")

    tab.visit("/tasks/{ann.only_task()}")
    tab.click("Reassign")
    tab.type("New owner", "Bo")
    tab.click("Give it to them")
    expect tab.is_visible("Owned by Bo") and not tab.is_visible("New owner")
  })
}
