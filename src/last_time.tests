// What's shown of the task before one that was made by finishing it.
import test_tabs { css }
import server/scenarios { move_clock, wait }
import ../share/roster { march }
import ./main { play }
import ./news
import ./office { Worker, hire, repeating }

with scenarios, test_tabs

// The lines of the panel on that task's screen. There are none if it has no panel.
fn panel(worker: Worker, task_id: Str) -> List<Text> {
  tab = worker.client.open_tab("/tasks/{task_id}")
  expect tab.is_visible("Notes")
  lines = tab.texts(css("#last-time a, #last-time .badge, #last-time small, #last-time p"))
  expect tab.texts(css("#last-time h2")) == if lines.is_empty() { [] } else { ["Last time"] }
  tab.close()
  lines
}

// The notes in the rows of their Today screen, from the top.
fn row_notes(worker: Worker) -> List<Text> {
  tab = worker.client.open_tab("/")
  expect tab.count(css(".task-rows li")) > 0
  lines = tab.texts(css(".latest-note"))
  tab.close()
  lines
}

const anns_finish: List<Text> = ["Due Mar 5", "Finished by Ann on Mar 1"]

fn by_ann(note: Str) -> List<Text> { ["Ann · Mon, Mar 1", note] }

test "the next task's panel has the last one's finish and latest note, and links to it" {
  play(() => {
    (ann, maya) = (hire("Ann"), hire("Maya", :manager))
    (first, toner) = (ann.adds_payroll(), ann.adds("Order toner", 5))
    expect panel(ann, first).is_empty() and panel(ann, toner).is_empty()
    for text in ["Started", "Two new starters"] { ann.adds_note(first, text) }
    ann.finishes(first)

    second = ann.only_task(due: 12)
    for worker in [ann, maya] {
      expect panel(worker, second) == anns_finish + by_ann("Two new starters")
    }

    tab = ann.client.open_tab("/tasks/{second}")
    expect tab.texts(css("main section h2")) == ["Last time", "Notes"]
    expect tab.is_visible("Nobody has left a note yet.")
    tab.click("Due Mar 5")
    expect tab.address() == "/tasks/{first}" and tab.count(css("#last-time")) == 0
    expect tab.texts(css(".note p")) == ["Started", "Two new starters"]
  })
}

test "a task's own note replaces last time's in its row, but not in the panel" {
  play(() => {
    ann = hire("Ann")
    first = ann.adds_payroll()
    ann.adds_note(first, "Two new starters")
    ann.finishes(first)
    second = ann.only_task(due: 12)
    expect row_notes(ann) == ["Last time · Ann: Two new starters"]
    ann.adds_note(second, "Waiting for timesheets")
    expect row_notes(ann) == ["Ann: Waiting for timesheets"]
    expect panel(ann, second) == anns_finish + by_ann("Two new starters")
  })
}

test "a deputy sees how their own finish went, and so does the owner, whose news has it once" {
  play(() => {
    (ann, bo) = (hire("Ann"), hire("Bo"))
    first = ann.adds_payroll()
    ann.goes_away(2, 12, bo)
    wait(48h)
    bo.adds_note(first, "Bank file sent")
    bo.finishes(first)

    second = ann.only_task(due: 12)
    for (worker, days_later) in [(bo, 1), (ann, 9)] {
      wait(24h * days_later)
      expect row_notes(worker) == ["Last time · Bo: Bank file sent"]
      expect panel(worker, second)
        == ["Due Mar 5", "Finished by Bo on Mar 3", "Bo · Wed, Mar 3", "Bank file sent"]
    }

    [report] = (ann.client.send(Server.news.unread()) else never).reports else never
    expect report.id == first and report.notes.map(it => it.text) == ["Bank file sent"]
  })
}

test "an older note isn't carried forward, and a finished task keeps its panel" {
  play(() => {
    ann = hire("Ann")
    first = ann.adds_payroll()
    ann.adds_note(first, "First")
    ann.finishes(first)
    second = ann.only_task(due: 12)
    ann.finishes(second)
    expect panel(ann, ann.only_task(due: 19))
      == ["Due Mar 12", "Finished by Ann on Mar 1", "No note was left."]
    expect row_notes(ann).is_empty()
    expect panel(ann, second) == anns_finish + by_ann("First")
  })
}

test "the panel follows the earlier task as it's reopened, moved and finished again" {
  play(() => {
    (ann, maya) = (hire("Ann"), hire("Maya", :manager))
    first = ann.adds_payroll()
    tab = ann.client.open_tab("/")
    tab.click("Finish Payroll")
    tab.click("Undo")
    tab.close()
    second = ann.only_task(due: 12)
    expect panel(ann, second) == ["Due Mar 5", "Still open", "No note was left."]

    ann.edits(first, it => { it.due = march(8) })
    ann.adds_note(first, "Redo overtime")
    expect row_notes(ann) == ["Ann: Redo overtime", "Last time · Ann: Redo overtime"]
    wait(24h)
    maya.finishes(first)
    expect panel(ann, second)
      == ["Due Mar 8", "Finished by Maya on Mar 2"] + by_ann("Redo overtime")
  })
}

test "a task that's reopened and given a new schedule is last time for both that it made" {
  play(() => {
    ann = hire("Ann")
    first = ann.adds_payroll()
    tab = ann.client.open_tab("/tasks/{first}")
    tab.click("Mark finished")
    tab.click("Reopen")
    tab.click("Edit")
    tab.type("Repeats", "By the month")
    tab.click("Save")
    tab.type("Your note", "Redone")
    tab.click("Mark finished")

    tab.click("Today")
    expect tab.texts(css(".due")) == ["Due Fri, Mar 12", "Due Mon, Apr 5"]
    expect tab.texts(css(".repeats")) == ["Repeats every week", "Repeats every month"]
    expect tab.texts(css(".latest-note")) == ["Last time · Ann: Redone", "Last time · Ann: Redone"]
  })
}

test "no older task takes the place of one that's deleted" {
  play(() => {
    ann = hire("Ann")
    first = ann.adds_payroll()
    ann.adds_note(first, "First")
    ann.finishes(first)
    second = ann.only_task(due: 12)
    ann.adds_note(second, "Second")
    ann.finishes(second)
    ann.deletes(second)
    expect panel(ann, ann.only_task(due: 19)).is_empty() and row_notes(ann).is_empty()
  })
}

test "two schedules with one title are kept apart, and edits leave the panel as it was" {
  play(() => {
    ann = hire("Ann")
    (staff, others) = (ann.adds_payroll(), ann.adds_task(repeating("Payroll", march(4), :weeks(1))))
    ann.adds_note(staff, "Staff")
    ann.adds_note(others, "Contractors")
    for id in [staff, others] { ann.finishes(id) }
    second = ann.only_task(due: 12)
    expect panel(ann, second) == anns_finish + by_ann("Staff")
    expect panel(ann, ann.only_task(due: 11))
      == ["Due Mar 4", "Finished by Ann on Mar 1"] + by_ann("Contractors")
    expect row_notes(ann) == ["Last time · Ann: Contractors", "Last time · Ann: Staff"]

    ann.edits(second, moves_later_dates: true, it => { it.due = march(15) })
    ann.edits(second, it => {
      it.title = "Wages"
      it.repeat = none
    })

    expect panel(ann, second) == anns_finish + by_ann("Staff")
  })
}

test "open screens follow a note that's added to the earlier task, and its deletion" {
  play(() => {
    (ann, maya) = (hire("Ann"), hire("Maya", :manager))
    first = ann.adds_payroll()
    ann.adds_note(first, "Sent")
    ann.finishes(first)
    (today, task) =
      (ann.client.open_tab("/"), ann.client.open_tab("/tasks/{ann.only_task(due: 12)}"))

    // It's the latest even though the clock has been set back.
    move_clock(-2h)
    maya.adds_note(first, "It bounced")
    wait(5s)
    expect today.texts(css(".latest-note")) == ["Last time · Maya: It bounced"]
    expect task.texts(css("#last-time p")) == ["It bounced"]

    maya.deletes(first)
    wait(5s)
    expect today.count(css(".latest-note")) == 0
    expect task.count(css("#last-time")) == 0 and task.is_visible("Nobody has left a note yet.")
  })
}

// ## Who is shown it

test "a deputy is shown the earlier task only while they may see it" {
  play(() => {
    (ann, bo, cy) = (hire("Ann"), hire("Bo"), hire("Cy"))
    first = ann.adds_payroll()
    ann.adds_note(first, "Two new starters")
    for (day, deputy) in [(1, bo), (2, cy), (3, bo)] { ann.goes_away(day, day, deputy) }
    bo.finishes(first)
    second = ann.only_task(due: 12)
    shown = ["Due Mar 5", "Finished by Bo on Mar 1"] + by_ann("Two new starters")
    expect panel(bo, second) == shown and panel(cy, second).is_empty()

    wait(24h)
    expect panel(bo, second).is_empty() and panel(cy, second).is_empty()
    expect row_notes(cy).is_empty()

    wait(24h)
    expect panel(bo, second) == shown and row_notes(bo) == ["Last time · Ann: Two new starters"]
  })
}

test "a deputy isn't shown what the owner finished, until it's reopened" {
  play(() => {
    (ann, bo) = (hire("Ann"), hire("Bo"))
    first = ann.adds_payroll()
    ann.adds_note(first, "Two new starters")
    ann.finishes(first)
    ann.goes_away(1, 12, bo)
    second = ann.only_task(due: 12)
    expect panel(bo, second).is_empty() and row_notes(bo).is_empty()
    ann.reopens(first)
    expect panel(bo, second) == ["Due Mar 5", "Still open"] + by_ann("Two new starters")
  })
}

test "a new owner isn't shown the former owner's task, though a manager is" {
  play(() => {
    (ann, bo, maya) = (hire("Ann"), hire("Bo"), hire("Maya", :manager))
    first = ann.adds_payroll()
    ann.adds_note(first, "Two new starters")
    ann.finishes(first)
    second = ann.only_task(due: 12)
    maya.reassigns(second, to: bo)
    expect panel(bo, second).is_empty() and row_notes(bo).is_empty()
    expect panel(maya, second) == anns_finish + by_ann("Two new starters")
  })
}
