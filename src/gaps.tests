import test_tabs { css }
import server/scenarios { wait }
import ../share/roster { Leave, march }
import ../share/schedules { date }
import ./absences
import ./main { play }
import ./office { Worker, hire, repeating }

with scenarios, test_tabs

test "the manager sees what falls due in a loop or a dead end, and closes a gap" {
  play(() => {
    (ann, bo, cy) = (hire("Ann"), hire("Bo"), hire("Cy"))
    ann.goes_away(3, 9, bo)
    bo.goes_away(5, 6, ann)
    cy.goes_away(1, 2, none)
    _ = (ann.adds("Bo has it", 4), ann.adds("In the loop", 6), ann.adds("Bo is back", 7))
    _ = (cy.adds("No deputy", 2), cy.adds("Can wait", 3))
    ann.finishes(ann.adds("Done early", 5))

    tab = hire("Maya", :manager).client.open_tab("/uncovered")
    expect tab.texts(css("nav .badge")) == ["2"]
    expect tab.texts(css("#when-due .task-title")) == ["No deputy", "In the loop"]
    expect tab.texts(css("#when-due .chain"))
      == ["Cy → Uncovered: dead end", "Ann → Bo → Uncovered: loop"]
    expect tab.texts(css("#for-now .task-title")) == ["Can wait"]

    tab.click("Find cover for In the loop")
    tab.click("Change the deputy of Bo")
    tab.type("Deputy", "Cy")
    tab.click("Save")
    expect tab.texts(css("#when-due .task-title")) == ["No deputy"]
    expect tab.texts(css("nav .badge")) == ["1"]
  })
}

test "an overdue task is uncovered only while nobody holds it" {
  play(() => {
    (ann, maya) = (hire("Ann"), hire("Maya", :manager))
    _ = (ann.adds("Due before", 1), ann.adds("Due during", 2))
    ann.goes_away(2, 2, none)
    for expected in [1, 2, 0] {
      expect maya.client.send(Server.gaps.count()) == expected
      wait(24h)
    }

    expect maya.client.open_tab("/uncovered")
      .is_visible("Every task has someone to hold it when it's due.")
  })
}

test "when someone leaves, their own work and what they'd have held are uncovered" {
  play(() => {
    (ann, bo, maya) = (hire("Ann"), hire("Bo"), hire("Maya", :manager))
    _ = (ann.adds("Payroll", 2), bo.adds("Backups", 9))
    ann.goes_away(2, 2, bo)
    maya.disables(bo)
    expect maya.client.open_tab("/uncovered").texts(css(".chain"))
      == ["Ann → Bo (has left) → Uncovered: dead end", "Bo (has left) → Uncovered: dead end"]
    maya.enables(bo)
    expect maya.client.send(Server.gaps.count()) == 0
  })
}

test "a deputy who has left passes work on during their absence, and is a dead end after it" {
  play(() => {
    (ann, bo, cy, maya) = (hire("Ann"), hire("Bo"), hire("Cy"), hire("Maya", :manager))
    payroll = ann.adds_payroll()
    ann.goes_away(1, 5, bo)
    bo.goes_away(1, 2, cy)
    maya.disables(bo)
    expect ann.client.open_tab("/tasks/{payroll}").texts(css("aside:not(#later-dates) li")) == [
      "Mar 1 – Mar 2 Ann → Bo (has left) → Cy",
      "Mar 3 – Mar 5 Ann → Bo (has left) → Uncovered: dead end",
    ]
    expect cy.client.open_tab("/").texts(css(".covering h2"))
      == ["Covering for Ann", "Covering for Bo"]

    tab = maya.client.open_tab("/uncovered")
    expect tab.texts(css("#when-due h2")) == ["Falling due with nobody present"]
    expect tab.texts(css("#when-due .task-title")) == ["Payroll"]
  })
}

test "a colleague can't see the uncovered tasks, or how many there are" {
  play(() => {
    ann = hire("Ann").client
    expect not ann.open_tab("/").is_visible("Uncovered")
    expect ann.send(Server.gaps.list()) fails e and e.kind is :forbidden
    expect ann.send(Server.gaps.count()) fails e and e.kind is :forbidden
  })
}

// ## Later dates

const all_is_covered = "Every task has someone to hold it when it's due."

// Each list, with its rows.
fn lists(manager: Worker) -> List<Text> {
  found = manager.client.send(Server.gaps.list())
  [
    found.when_due.map(it => "{it.details.title} {it.details.due}").join(", "),
    found.for_now.map(it => "{it.details.title} {it.details.due}").join(", "),
    found.later.map(it => "{it.title} {it.day} +{it.more_count}").join(", "),
  ]
}

test "the manager sees a later date that nobody will hold, and closes that gap" {
  play(() => {
    (ann, bo, cy, maya) = (hire("Ann"), hire("Bo"), hire("Cy"), hire("Maya", :manager))
    payroll = ann.adds_payroll()
    ann.goes_away(8, 26, bo)
    bo.goes_away(15, 28, none)
    expect lists(maya) == ["", "", "Payroll 2027-03-19 +1"]
    expect cy.card(payroll) fails e and e.kind is :not_found

    tab = maya.client.open_tab("/uncovered")
    expect tab.texts(css("nav .badge")) == ["1"] and not tab.is_visible(all_is_covered)
    expect tab.texts(css("#later .task-title")) == ["Payroll"]
    expect tab.texts(css("#later .chain")) == ["Ann → Bo → Uncovered: dead end"]
    expect tab.texts(css("#later .when")) == ["Fri, Mar 19 and 1 more"]

    tab.click("Find cover for Payroll")
    tab.click("Change the deputy of Bo")
    tab.type("Deputy", "Cy")
    tab.click("Save")
    expect lists(maya) == ["", "", ""] and tab.is_visible(all_is_covered)
    expect tab.count(css("#later")) == 0 and tab.count(css("nav .badge")) == 0
  })
}

test "the list of later dates looks 366 days ahead, soonest first" {
  play(() => {
    (ann, maya) = (hire("Ann"), hire("Maya", :manager))
    audit = ann.adds_task(repeating("Audit", march(2), :months(12)))
    permit = ann.adds_task(repeating("Permit", march(1), :months(12)))
    leave = Leave { first_day: date("2028-03-01"), last_day: date("2028-03-02"), deputy_id: none }
    ann.client.send(Server.absences.add(ann.id, leave))
    expect lists(maya) == ["", "", "Permit 2028-03-01 +0"]
    wait(24h)
    expect lists(maya) == ["", "", "Permit 2028-03-01 +0, Audit 2028-03-02 +0"]

    // The order is that of the later dates, and not of the open tasks.
    ann.edits(permit, it => { it.due = march(9) })
    tab = maya.client.open_tab("/uncovered")
    expect tab.texts(css("#later .when")) == ["Wed, Mar 1, 2028", "Thu, Mar 2, 2028"]
    ann.finishes(audit)
    expect lists(maya) == ["Audit 2028-03-02", "", "Permit 2028-03-01 +0"]
    expect maya.client.send(Server.gaps.count()) == 2
  })
}

test "a schedule outlasts an owner who has left, and goes with the task to a new one" {
  play(() => {
    (ann, bo, maya) = (hire("Ann"), hire("Bo"), hire("Maya", :manager))
    first = ann.adds_payroll()
    maya.disables(ann)
    expect lists(maya) == ["Payroll 2027-03-05", "", "Payroll 2027-03-12 +50"]
    expect maya.client.send(Server.gaps.count()) == 1

    maya.finishes(first)
    [second] = maya.client.send(Server.gaps.list()).when_due else never
    expect second.owner_id == ann.id and second.details.due == march(12)
    maya.reassigns(second.id, to: bo)
    expect lists(maya) == ["", "", ""]

    bo.finishes(second.id)
    tab = bo.client.open_tab("/")
    expect tab.texts(css("#own .due")) == ["Due Fri, Mar 19"]
    tab.click("Payroll")
    tab.click("Delete")
    expect tab.is_visible(
      "This ends its schedule, and its notes are deleted too. Finished ones stay."
    )
    tab.click("Delete it")

    table = maya.client.open_tab("/tasks")
    expect table.is_visible("There are no open tasks.")
    table.click("Finished")
    expect table.texts(css("tbody td:nth-child(2)")).sorted() == ["Ann", "Bo"]
  })
}
