import test_tabs { css }
import server/scenarios { wait }
import ./main { play }
import ./office { hire }
import ./people

with scenarios, test_tabs

test "the manager sees what falls due in a loop or a dead end, and closes a gap" {
  play(() => {
    (ann, bo, cy) = (hire("Ann"), hire("Bo"), hire("Cy"))
    ann.goes_away(3, 9, bo)
    bo.goes_away(5, 6, ann)
    cy.goes_away(1, 2, none)
    _ = (ann.adds("Bo has it", 4), ann.adds("In the loop", 6), ann.adds("Bo is back", 7))
    _ = (cy.adds("No deputy", 2), cy.adds("Can wait", 3))
    ann.finishes(ann.adds("Done early", 5))

    tab = hire("Maya", :manager).client.open_tab("/uncovered")
    expect tab.texts(css("nav .badge")) == ["2"]
    expect tab.texts(css("#when-due .task-title")) == ["No deputy", "In the loop"]
    expect tab.texts(css("#when-due .chain"))
      == ["Cy → Uncovered: dead end", "Ann → Bo → Uncovered: loop"]
    expect tab.texts(css("#for-now .task-title")) == ["Can wait"]

    tab.click("Find cover for In the loop")
    tab.click("Change the deputy of Bo")
    tab.type("Deputy", "Cy")
    tab.click("Save")
    expect tab.texts(css("#when-due .task-title")) == ["No deputy"]
    expect tab.texts(css("nav .badge")) == ["1"]
  })
}

test "an overdue task is uncovered only while nobody holds it" {
  play(() => {
    (ann, maya) = (hire("Ann"), hire("Maya", :manager))
    _ = (ann.adds("Due before", 1), ann.adds("Due during", 2))
    ann.goes_away(2, 2, none)
    for expected in [1, 2, 0] {
      expect maya.client.send(Server.gaps.count()) == expected
      wait(24h)
    }

    expect maya.client.open_tab("/uncovered")
      .is_visible("Every task has someone to hold it when it's due.")
  })
}

test "when someone leaves, their own work and what they'd have held are uncovered" {
  play(() => {
    (ann, bo, maya) = (hire("Ann"), hire("Bo"), hire("Maya", :manager))
    _ = (ann.adds("Payroll", 2), bo.adds("Backups", 9))
    ann.goes_away(2, 2, bo)
    maya.client.send(Server.people.set_disabled(bo.id, true))
    expect maya.client.open_tab("/uncovered").texts(css(".chain"))
      == ["Ann → Bo (has left) → Uncovered: dead end", "Bo (has left) → Uncovered: dead end"]
    maya.client.send(Server.people.set_disabled(bo.id, false))
    expect maya.client.send(Server.gaps.count()) == 0
  })
}

test "a colleague can't see the uncovered tasks, or how many there are" {
  play(() => {
    ann = hire("Ann").client
    expect not ann.open_tab("/").is_visible("Uncovered")
    expect ann.send(Server.gaps.list()) fails e and e.kind is :forbidden
    expect ann.send(Server.gaps.count()) fails e and e.kind is :forbidden
  })
}
