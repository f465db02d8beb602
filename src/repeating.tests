// Tasks that repeat.
import tasks
import test_tabs { css }
import server/scenarios { becomes_true, wait }
import ../share/roster { march }
import ../share/schedules { Repeat, date }
import ./main { play }
import ./office { Worker, due_on, hire, repeating }
import ./work { Sequel }

with scenarios

fn later_in_march(worker: Worker, task_id: Str) -> List<Int> {
  worker.card(task_id).later_dates.filter(it => it <= march(31)).map(it => Int(it.day))
}

test "a schedule that's out of range, or ends before it starts, is refused" {
  play(() => {
    ann = hire("Ann")
    (interval, status) = each(
      (`{"weeks":0}`, 400),
      (`{"weeks":53}`, 400),
      (`{"months":0}`, 400),
      (`{"months":13}`, 400),
      (`{"weeks":52}`, 200),
      (`{"months":12}`, 200),
    )
    details = `{"title":"Rent","due":"2027-03-31","repeat":{"interval":` + interval + "}}"
    expect ann.client.post(
      "/_calls/work/add",
      `{"owner_id":"` + ann.id + `","details":` + details + "}",
    ).status() == status

    rent = repeating("Rent", march(31), :months(1), until: march(30))
    expect ann.refusal(Server.work.add(ann.id, rent))
      == "“Until” can't be before the schedule starts, on 2027-03-31."
    expect ann.open_tasks().size == if status == 200 { 1 } else { 0 }
  })
}

test "a new due date moves that task alone, unless later dates are moved too" {
  play(() => {
    ann = hire("Ann")
    payroll = ann.adds_payroll()
    ann.edits(payroll, it => { it.due = march(15) })
    expect later_in_march(ann, payroll) == [12, 19, 26]

    stale = ann.seen(payroll)
    ann.edits(payroll, moves_later_dates: true, _ => {})
    expect later_in_march(ann, payroll) == [22, 29]
    expect ann.refusal(Server.work.finish(stale)).contains("changed since you saw it")
  })
}

test "a new interval starts the schedule afresh, and a new Until doesn't" {
  play(() => {
    ann = hire("Ann")
    payroll = ann.adds_payroll()
    ann.edits(payroll, it => {
      it = repeating("Payroll", march(20), :weeks(1), until: march(19))
    })

    expect ann.card(payroll).later_dates == [march(12), march(19)]

    too_early =
      ann.editing(payroll, it => { it.repeat = Repeat { interval: :weeks(1), until: march(4) } })
    expect ann.refusal(too_early).ends_with("starts, on 2027-03-05.")
    expect ann.refusal(ann.editing(payroll, moves_later_dates: true, _ => {}))
      .ends_with("starts, on 2027-03-20.")

    ann.edits(payroll, it => { it = repeating("Payroll", march(2), :weeks(2)) })
    expect later_in_march(ann, payroll) == [16, 30]
    ann.edits(payroll, it => { it.repeat = none })
    expect ann.card(payroll).later_dates.is_empty()
  })
}

// ## Finishing

// Finishes the owner's one open task, and returns what they're told.
fn finish_only(owner: Worker) -> Sequel {
  owner.client.send(Server.work.finish(owner.seen(owner.only_task()))).sequel
}

test "finishing each in turn gives the schedule's dates, and then says that it was the last" {
  play(() => {
    ann = hire("Ann")
    _ = ann.adds_task(repeating("Rent", march(31), :months(1), until: date("2027-06-30")))
    for due in ["2027-04-30", "2027-05-31", "2027-06-30"] {
      expect finish_only(ann) == :next_due(date(due)) and ann.open_tasks() == ["Rent {due}"]
    }

    expect finish_only(ann) is :was_last and ann.open_tasks().is_empty()

    _ = ann.adds_task(repeating("VAT", date("2027-11-30"), :months(3)))
    for due in ["2028-02-29", "2028-05-30"] {
      expect finish_only(ann) == :next_due(date(due)) and ann.open_tasks() == ["VAT {due}"]
    }
  })
}

test "edits carry on to later tasks, and leave finished ones alone" {
  play(() => {
    ann = hire("Ann")
    first = ann.adds_payroll()
    ann.edits(first, it => { it.due = march(15) })
    expect finish_only(ann) == :next_due(march(12))

    ann.edits(ann.only_task(), moves_later_dates: true, it => {
      it = repeating("Wages", march(11), :weeks(1))
    })

    _ = finish_only(ann)
    expect ann.open_tasks() == ["Wages 2027-03-18"]
      and ann.card(first).details == due_on("Payroll", 15)

    ann.edits(ann.only_task(), it => { it.repeat = Repeat { interval: :weeks(2) } })
    expect finish_only(ann) == :next_due(date("2027-04-01"))
    ann.edits(ann.only_task(), it => { it.repeat = none })
    expect finish_only(ann) is :never_repeated and ann.open_tasks().is_empty()
  })
}

test "a reopened task no longer repeats, and the next stays where it is" {
  play(() => {
    ann = hire("Ann")
    first = ann.adds_payroll()
    ann.finishes(first)
    ann.reopens(first)
    expect ann.open_tasks() == ["Payroll 2027-03-05", "Payroll 2027-03-12"]
    expect ann.open_cards().map(it => it.details.repeat is not none) == [false, true]
    ann.finishes(first)
    expect ann.open_tasks() == ["Payroll 2027-03-12"]
  })
}

test "if two people finish a repeating task at once, there's one next task" {
  play(() => {
    workers = [hire("Ann"), hire("Maya", :manager)]
    workers[0].finishes(workers[0].adds_payroll())
    finishing = Server.work.finish(workers[0].seen(workers[0].only_task()))
    simulate(only: [], () => {
      told = tasks.map_index(2, i => workers[i].refusal(finishing))
      expect told.sorted() == ["", "That task has already been finished."]
    })

    expect workers[0].open_tasks() == ["Payroll 2027-03-19"]
  })
}

test "if a schedule is stopped as its task is finished, just one of those happens" {
  play(() => {
    (ann, maya) = (hire("Ann"), hire("Maya", :manager))
    payroll = ann.adds_payroll()
    finishing = Server.work.finish(ann.seen(payroll))
    stopping = maya.editing(payroll, it => { it.repeat = none })
    simulate(only: [], () => {
      told = tasks.map_index(2, i => if i == 0 {
        ann.refusal(finishing)
      } else {
        maya.refusal(stopping)
      })

      expect told.count(it => it == "") == 1
      expect ann.open_tasks()
        == if told[0] == "" { ["Payroll 2027-03-12"] } else { ["Payroll 2027-03-05"] }
    })
  })
}

test "the next task is made once, even if the server crashes or its disk fails" {
  play(() => {
    ann = hire("Ann")
    finishing = Server.work.finish(ann.seen(ann.adds_payroll()))
    same_call = ann.client.with_header("idempotency-key", "first-finish")
    _ = simulate(() => same_call.post_call(finishing))
    expect same_call.send(finishing).sequel == :next_due(march(12))
    expect ann.refusal(finishing) == "That task has already been finished."
    expect ann.open_tasks() == ["Payroll 2027-03-12"]
  })
}

// ## Through the page

test "an owner adds a task that repeats, once its schedule makes sense" with test_tabs {
  play(() => {
    ann = hire("Ann")
    tab = ann.client.open_tab("/")
    tab.click("New task")
    tab.type("Title", "Rent")
    tab.type("Due", "2027-03-31")
    expect tab.value("Repeats") == "" and not tab.is_visible("Until")
    for (choice, unit, count, most) in [
      ("week", "weeks", 0, 52), ("week", "weeks", 53, 52), ("month", "months", 13, 12),
    ] {
      tab.type("Repeats", "By the {choice}")
      tab.type(if choice == "week" { "Weeks apart" } else { "Months apart" }, "{count}")
      tab.click("Add task")
      expect tab.is_visible("Enter from 1 to {most} {unit}.")
    }

    tab.type("Months apart", "1")
    tab.type("Until", "2027-03-30")
    tab.click("Add task")
    expect tab.is_visible("“Until” can't be before the schedule starts, on 2027-03-31.")
    expect ann.open_tasks().is_empty()

    tab.type("Until", "2027-06-30")
    tab.click("Add task")
    expect tab.texts(css("#own .repeats")) == ["Repeats every month until Jun 30"]
    tab.click("Rent")
    expect tab.texts(css(".repeats")) == ["Repeats every month until Jun 30"]
  })
}

test "an owner starts a schedule, moves it, changes it and stops it" with test_tabs {
  play(() => {
    ann = hire("Ann")
    payroll = ann.adds("Payroll", 5)
    tab = ann.client.open_tab("/tasks/{payroll}")
    tab.click("Edit")
    tab.type("Repeats", "By the week")
    expect not tab.is_visible("Move later dates too")
    tab.click("Save")
    expect tab.texts(css(".repeats")) == ["Repeats every week"]

    tab.click("Edit")
    tab.type("Due", "2027-03-08")
    tab.click("Save")
    expect later_in_march(ann, payroll) == [12, 19, 26]
    tab.click("Edit")
    tab.click("Move later dates too")
    tab.click("Cancel")
    tab.click("Edit")
    expect not tab.is_checked("Move later dates too")
    tab.click("Move later dates too")
    tab.click("Save")
    expect later_in_march(ann, payroll) == [15, 22, 29]

    tab.click("Edit")
    expect not tab.is_checked("Move later dates too")
    tab.type("Weeks apart", "2")
    tab.click("Save")
    expect tab.texts(css(".repeats")) == ["Repeats every 2 weeks"]

    tab.click("Edit")
    tab.type("Weeks apart", "0")
    tab.type("Repeats", "Never")
    tab.click("Save")
    expect tab.count(css(".repeats")) == 0 and ann.card(payroll).details.repeat is none
  })
}

test "a deputy finishes each in turn, has no say in them, and the owner hears of both"
    with test_tabs {
  play(() => {
    (ann, bo) = (hire("Ann"), hire("Bo"))
    first = ann.adds_payroll()
    ann.edits(first, it => { it.instructions = "Use the blue file" })
    ann.goes_away(2, 12, bo)
    wait(48h)
    bo.adds_note(first, "Sent early")
    deputy = bo.client.open_tab("/")
    deputy.click("Finish Payroll")
    expect deputy.is_visible("Finished “Payroll”. The next is due Fri, Mar 12.")
    expect deputy.texts(css(".covering .due")) == ["Due Fri, Mar 12"]
    deputy.click("Payroll")
    expect deputy.is_visible("Use the blue file")
      and deputy.is_visible("Nobody has left a note yet.")
    deputy.close()

    second = ann.only_task()
    for refusal in [
      bo.refusal(bo.editing(second, it => { it.title = "Bonus" })),
      bo.refusal(bo.editing(second, it => { it.repeat = none })),
      bo.refusal(bo.editing(second, moves_later_dates: true, _ => {})),
      bo.refusal(bo.deleting(second)),
    ] {
      expect refusal == "Only its owner or a manager can do that."
    }

    wait(24h * 9)
    bo.finishes(second)
    wait(24h)
    expect ann.open_tasks() == ["Payroll 2027-03-19"]
    owner = ann.client.open_tab("/")
    expect owner.texts(css(".news .was-due")) == ["Was due Mar 5", "Was due Mar 12"]
    expect owner.texts(css(".news .badge"))
      == ["Finished by Bo on Mar 3", "Finished by Bo on Mar 12"]
    expect owner.texts(css(".news .note p")) == ["Sent early"]
    expect owner.texts(css(".news article:first-of-type .note p")) == ["Sent early"]
  })
}

test "dates that pass untouched still become tasks, one at a time" with test_tabs {
  play(() => {
    ann = hire("Ann")
    payroll = ann.adds_payroll()
    wait(24h * 21)
    expect ann.open_tasks() == ["Payroll 2027-03-05"]
    tab = ann.client.open_tab("/tasks/{payroll}")
    expect tab.texts(css("#later-dates li"))
      == ["Mar 26", "Apr 2", "Apr 9", "Apr 16", "Apr 23", "Apr 30"].map(it => "Fri, {it} Ann")

    tab.visit("/")
    expect tab.is_visible("Monday, March 22, 2027 · You hold 1 task")
    for badge in ["10 days overdue", "3 days overdue", "Due Fri, Mar 26"] {
      tab.click("Finish Payroll")
      expect tab.texts(css(".due")) == [badge]
    }
  })
}

test "a task's screen gives each later date's holder, and says when it was the last"
    with test_tabs {
  play(() => {
    (ann, bo) = (hire("Ann"), hire("Bo"))
    payroll = ann.adds_task(repeating("Payroll", march(5), :weeks(1), until: march(26)))
    ann.goes_away(8, 19, bo)
    bo.goes_away(15, 28, none)
    tab = ann.client.open_tab("/tasks/{payroll}")
    expect tab.texts(css("#later-dates li"))
      == ["Fri, Mar 12 Ann → Bo", "Fri, Mar 19 Ann → Bo → Uncovered: dead end", "Fri, Mar 26 Ann"]

    tab.click("Mark finished")
    expect tab.is_visible("Finished “Payroll”. The next is due Fri, Mar 12.")
    expect tab.count(css(".repeats")) == 0 and tab.count(css("#later-dates")) == 0

    for _ in 0..2 { _ = finish_only(ann) }
    tab.visit("/tasks/{ann.only_task()}")
    expect tab.is_visible("There are none in the year ahead.")
    tab.click("Mark finished")
    expect tab.is_visible("Finished “Payroll”. That was the last one.")
  })
}

test "Undo leaves the next task, and only that one repeats" with test_tabs {
  play(() => {
    ann = hire("Ann")
    _ = ann.adds_payroll()
    tab = ann.client.open_tab("/")
    tab.click("Finish Payroll")
    tab.click("Undo")
    expect tab.texts(css(".due")) == ["Due Fri, Mar 5", "Due Fri, Mar 12"]
    expect tab.count(css(".repeats")) == 1 and tab.count(css("li:last-child .repeats")) == 1
  })
}

test "Undo says so if the finished task has been deleted, and leaves the next" with test_tabs {
  play(() => {
    (ann, maya) = (hire("Ann"), hire("Maya", :manager))
    payroll = ann.adds_payroll()
    tab = ann.client.open_tab("/")
    tab.click("Finish Payroll")
    maya.deletes(payroll)
    wait(2s)
    tab.click("Undo")
    expect tab.has_text(css("body"), "That task has been deleted, or isn't with you now.")
    expect tab.texts(css("#own .task-title")) == ["Payroll"]
    expect tab.texts(css("#own .due")) == ["Due Fri, Mar 12"]
  })
}

test "a tick makes one next task, whatever the network does" with test_tabs {
  play(() => {
    ann = hire("Ann")
    _ = ann.adds_task(repeating("Payroll", march(19), :weeks(1)))
    tab = ann.client.open_tab("/")
    tab.set_network(each(:lost_request(1), :lost_reply(1), :repeat(5s)))
    tab.click("Finish Payroll")
    expect becomes_true(
      45s,
      () => tab.is_visible("Finished “Payroll”. The next is due Fri, Mar 26."),
    )
    wait(45s)
    expect ann.open_tasks() == ["Payroll 2027-03-26"]
  })
}

test "a double click finishes one task, and not the next as well" with test_tabs {
  play(() => {
    ann = hire("Ann")
    _ = ann.adds_payroll()
    ann.client.open_tab("/").double_click("Finish Payroll")
    expect ann.open_tasks() == ["Payroll 2027-03-12"]
  })
}
