import test_tabs { css }
import server/scenarios { becomes_true, wait }
import ./desk
import ./main { play }
import ./office { Worker, hire }
import ./work

with scenarios

test "a later deputy can read a task's notes, but can't write one until they hold it" {
  play(() => {
    (ann, bo, cy, di) = (hire("Ann"), hire("Bo"), hire("Cy"), hire("Di"))
    payroll = ann.adds("Payroll", 9)
    ann.goes_away(1, 2, bo)
    ann.goes_away(3, 9, cy)
    ann.notes(payroll, "Ask Finance")
    bo.notes(payroll, "I've asked")
    ann.notes(ann.adds("Audit", 9), "This is on another task")
    expect cy.client.send(Server.notes.list(payroll)).map(it => "{it.author}: {it.text}")
      == ["Ann: Ask Finance", "Bo: I've asked"]
    expect cy.refusal(Server.notes.add(payroll, "Hello"))
      == "Only its owner, today's holder or a manager can do that."
    expect di.client.send(Server.notes.list(payroll)) fails e and e.kind is :not_found
  })
}

test "notes go with a task to its new owner, and are deleted with it" {
  play(() => {
    (ann, bo, maya) = (hire("Ann"), hire("Bo"), hire("Maya", :manager))
    payroll = ann.adds("Payroll", 9)
    ann.notes(payroll, "Ask Finance")
    maya.client.send(Server.work.reassign(maya.sees(payroll), bo.id))
    expect bo.client.send(Server.notes.list(payroll)).size == 1
    expect ann.client.send(Server.notes.list(payroll)) fails e and e.kind is :not_found
    bo.client.send(bo.deleting(payroll))
    expect bo.client.send(Server.notes.list(payroll)) fails e and e.kind is :not_found
  })
}

test "a note that's written while Delete is being confirmed isn't lost" with test_tabs {
  play(() => {
    (ann, bo) = (hire("Ann"), hire("Bo"))
    payroll = ann.adds("Payroll", 9)
    ann.goes_away(1, 2, bo)
    tab = ann.client.open_tab("/tasks/{payroll}")
    tab.click("Delete")
    bo.notes(payroll, "Keep this, the bank needs it")
    wait(each(0s, 5s))
    tab.click("Delete it")
    expect tab.texts(css(".note p")) == ["Keep this, the bank needs it"]

    tab.click("Delete")
    tab.click("Delete it")
    expect ann.card(payroll) fails e and e.kind is :not_found
  })
}

// ## Finishing with a note in the box

fn notes_on(reader: Worker, task_id: Str) -> List<Text> {
  reader.client.send(Server.notes.list(task_id)).map(it => "{it.author}: {it.text}")
}

fn open_tasks(owner: Worker) -> List<Text> {
  owner.client.send(Server.desk.today()).own.map(it => "{it.details.title} {it.details.due}")
}

test "Mark finished adds the deputy's note, and the owner comes back to it" with test_tabs {
  play(() => {
    (ann, bo) = (hire("Ann"), hire("Bo"))
    payroll = ann.adds_payroll()
    ann.goes_away(1, 2, bo)
    tab = bo.client.open_tab("/tasks/{payroll}")
    tab.type("Your note", "Bank file sent")
    tab.click("Mark finished")
    expect tab.is_visible("Finished by Bo on Mar 1")
    expect notes_on(ann, payroll) == ["Bo: Bank file sent"] and tab.value("Your note") == ""
    tab.reload()
    expect tab.texts(css(".note p")) == ["Bank file sent"] and tab.value("Your note") == ""
    tab.close()
    expect notes_on(ann, ann.client.send(Server.desk.today()).own[0].id).is_empty()

    wait(48h)
    back = ann.client.open_tab("/")
    expect back.texts(css(".news .badge")) == ["Finished by Bo on Mar 1"]
    expect back.texts(css(".news .note p")) == ["Bank file sent"]
    expect back.texts(css("#own .due")) == ["Due Fri, Mar 12"]
    expect back.texts(css("#own .latest-note")) == ["Last time · Bo: Bank file sent"]
  })
}

test "a note that's too long stops the finish, and a blank one adds nothing" with test_tabs {
  play(() => {
    ann = hire("Ann")
    payroll = ann.adds_payroll()
    tab = ann.client.open_tab("/tasks/{payroll}")
    tab.paste("Your note", "a".repeat(2_001))
    tab.click("Mark finished")
    expect tab.is_visible("Write a note of up to 2,000 characters.")
    expect open_tasks(ann) == ["Payroll 2027-03-05"] and notes_on(ann, payroll).is_empty()
    expect tab.value("Your note") == "a".repeat(2_001)

    tab.type("Your note", "   ")
    tab.click("Mark finished")
    expect open_tasks(ann) == ["Payroll 2027-03-12"] and notes_on(ann, payroll).is_empty()
    expect tab.value("Your note") == ""
  })
}

test "a finish that's refused keeps the text, and pressing again adds it once" with test_tabs {
  play(() => {
    (ann, bo, maya) = (hire("Ann"), hire("Bo"), hire("Maya", :manager))
    payroll = ann.adds_payroll()
    ann.goes_away(1, 2, bo)
    tab = bo.client.open_tab("/tasks/{payroll}")
    tab.type("Your note", "Bank file sent")
    maya.edits(payroll, it => { it.title = "Wages" })
    expect tab.texts(css("h1")) == ["Payroll"]
    tab.click("Mark finished")
    expect tab.has_text(css("body"), "changed since you saw it")
    expect open_tasks(ann) == ["Wages 2027-03-05"] and tab.value("Your note") == "Bank file sent"

    expect becomes_true(5s, () => tab.texts(css("h1")) == ["Wages"])
    tab.click("Mark finished")
    expect open_tasks(ann) == ["Wages 2027-03-12"]
    expect notes_on(ann, payroll) == ["Bo: Bank file sent"]
  })
}
