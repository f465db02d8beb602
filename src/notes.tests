import test_tabs { css }
import server/scenarios { wait }
import ./main { play }
import ./office { hire }
import ./work

with scenarios

test "a later deputy can read a task's notes, but can't write one until they hold it" {
  play(() => {
    (ann, bo, cy, di) = (hire("Ann"), hire("Bo"), hire("Cy"), hire("Di"))
    payroll = ann.adds("Payroll", 9)
    ann.goes_away(1, 2, bo)
    ann.goes_away(3, 9, cy)
    ann.notes(payroll, "Ask Finance")
    bo.notes(payroll, "I've asked")
    ann.notes(ann.adds("Audit", 9), "This is on another task")
    expect cy.client.send(Server.notes.list(payroll)).map(it => "{it.author}: {it.text}")
      == ["Ann: Ask Finance", "Bo: I've asked"]
    expect cy.refusal(Server.notes.add(payroll, "Hello"))
      == "Only its owner, today's holder or a manager can do that."
    expect di.client.send(Server.notes.list(payroll)) fails e and e.kind is :not_found
  })
}

test "notes go with a task to its new owner, and are deleted with it" {
  play(() => {
    (ann, bo, maya) = (hire("Ann"), hire("Bo"), hire("Maya", :manager))
    payroll = ann.adds("Payroll", 9)
    ann.notes(payroll, "Ask Finance")
    maya.client.send(Server.work.reassign(maya.sees(payroll), bo.id))
    expect bo.client.send(Server.notes.list(payroll)).size == 1
    expect ann.client.send(Server.notes.list(payroll)) fails e and e.kind is :not_found
    bo.client.send(bo.deleting(payroll))
    expect bo.client.send(Server.notes.list(payroll)) fails e and e.kind is :not_found
  })
}

test "a note that's written while Delete is being confirmed isn't lost" with test_tabs {
  play(() => {
    (ann, bo) = (hire("Ann"), hire("Bo"))
    payroll = ann.adds("Payroll", 9)
    ann.goes_away(1, 2, bo)
    tab = ann.client.open_tab("/tasks/{payroll}")
    tab.click("Delete")
    bo.notes(payroll, "Keep this, the bank needs it")
    wait(each(0s, 5s))
    tab.click("Delete it")
    expect tab.texts(css(".note p")) == ["Keep this, the bank needs it"]

    tab.click("Delete")
    tab.click("Delete it")
    expect ann.card(payroll) fails e and e.kind is :not_found
  })
}
