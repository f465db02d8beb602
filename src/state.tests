// These tests break each rule in rules.stet on purpose. The mutations never do, so nothing else
// would notice if a rule were weakened or removed.
import ../share/roster { march }

const time_of_edit = march(3).start_of_day()

fn away(person_id: Str, first: Int, last: Int, deputy_id: Text?) -> SavedAbsence {
  leave = Leave { first_day: march(first), last_day: march(last), deputy_id }
  SavedAbsence { person_id, leave, entered_by: person_id }
}

fn payroll(
  owner_id: Str,
  due: Int = 4,
  finished_by: Text? = none,
  at: Moment = time_of_edit,
) -> Private<Task> {
  finish = finished_by.map(person_id => Finish { person_id, at })
  Private(owner_id, Task { details: Details { title: "Payroll", due: march(due) }, finish })
}

fn note_by(author_id: Str, at: Moment = time_of_edit) -> Private<Note> {
  Private("open", Note { author_id, at, text: "Half done" })
}

// On March 3, Ann's work has gone by way of Bo to Cy. Di has nothing to do with it.
fn sample() -> State {
  var db = State {}
  for id in ["ann", "bo", "cy", "di", "maya"] {
    db.people.put(id, Person { name: "Someone", has_joined: true })
  }

  db.absences.put("anns", away("ann", 1, 5, "bo"))
  db.absences.put("bos", away("bo", 3, 3, "cy"))
  db.tasks.put("open", payroll("ann"))
  db.tasks.put("done", payroll("ann", finished_by: "cy"))
  db.tasks.put("bos", payroll("ann", finished_by: "bo"))
  db.notes.put(("open", "old"), note_by("bo"))
  db
}

// Returns everyone whom the rules let make this edit on March 3. Maya is the manager.
fn who_may(make_edit: fn(edit State)) -> Text {
  ["ann", "bo", "cy", "di", "maya"].filter(id => is_allowed(sample(), id, make_edit)).join(" ")
}

fn is_allowed(before: State, user_id: Str, make_edit: fn(edit State)) -> Bool {
  role: Role = if user_id == "maya" { :manager } else { :colleague }
  var after = copy before, tx = saved_state.fake_tx(user_id, time_of_edit, role.rank())
  make_edit(edit after)
  saved_state.run_rules(before, after, edit tx)
  tx.broken_rule is none
}

test "only a manager can change someone else, or set the time zone" {
  expect who_may(db => db.people.put("ann", Person { name: "Ann", has_joined: true })) == "ann maya"
  expect who_may(db => { db.time_zone = "Asia/Tokyo" }) == "maya"
}

fn give_name(edit db: State, id: Str, name: UserName) {
  db.people.put(id, Person { name, has_joined: true })
}

// Everyone in the sample is already called "Someone".
test "nobody is given a name that someone else has" {
  expect who_may(db => give_name(edit db, "new", " SOMEONE")) == ""
  expect who_may(db => give_name(edit db, "ann", " SOMEONE")) == "ann maya"
  expect who_may(db => {
    for id in ["ann", "bo"] { give_name(edit db, id, "Twin") }
  }) == ""
}

test "an admin is let off that rule only as the server's settings add them" {
  (user_id, id, expected) =
    each(("new", "new", true), ("maya", "new", false), ("maya", "maya", false))
  var before = sample()
  give_name(edit before, "ann", "Admin")
  var after = copy before, tx = saved_state.fake_tx(user_id, time_of_edit, Role.admin.rank())
  give_name(edit after, id, "Admin")
  saved_state.run_rules(before, after, edit tx)
  expect (tx.broken_rule is none) == expected
}

test "only a manager can change someone else's absences" {
  expect who_may(db => db.absences.put(each("anns", "new"), away("ann", 6, 9, "di"))) == "ann maya"
  expect who_may(db => db.absences.remove("anns")) == "ann maya"
  expect who_may(db => db.absences.put("anns", away("di", 1, 5, "bo"))) == "maya"
}

test "nobody has two absences on one day" {
  expect who_may(db => db.absences.put("new", away("ann", 5, 9, "di"))) == ""
}

test "nobody plans too many absences" {
  (count, expected) = each((366, true), (367, false))
  is_kept = is_allowed(sample(), "di", db => {
    for number in 0..count {
      day = march(3).plus_days(number) else never
      leave = Leave { first_day: day, last_day: day, deputy_id: none }
      db.absences.put("{number}", SavedAbsence { person_id: "di", leave, entered_by: "di" })
    }
  })

  expect is_kept == expected
}

test "only its owner or a manager can add, edit or delete a task" {
  expect who_may(db => db.tasks.put(each("new", "open"), payroll("ann", due: 9))) == "ann maya"
  expect who_may(db => db.tasks.remove("done")) == "ann maya"
}

// Ann's Payroll repeats every week from the 4th, and has reached this day.
fn weekly(reached: Int) -> Task {
  Task {
    details: Details {
      title: "Payroll",
      due: march(reached),
      repeat: Repeat { interval: :weeks(1) },
    },
    progress: Progress { start: march(4), reached: march(reached) },
  }
}

fn who_may_with(saved: Task, make_edit: fn(edit State)) -> Text {
  var before = sample()
  before.tasks.put("open", Private("ann", saved))
  ["ann", "bo", "cy", "di", "maya"].filter(id => is_allowed(before, id, make_edit)).join(" ")
}

test "only its owner or a manager can start, change or stop a schedule" {
  expect who_may(db => db.tasks.put("open", Private("ann", weekly(4)))) == "ann maya"
  expect who_may_with(weekly(4), db => db.tasks.put("open", payroll("ann"))) == "ann maya"

  skipped = Task { ..weekly(4), progress: weekly(11).progress }
  expect who_may_with(weekly(4), db => db.tasks.put("open", Private("ann", skipped))) == "ann maya"
}

const second_payroll = Task { ..weekly(11), previous_id: "open" }

// Someone finishes the first, and saves these rows with it. The finish names the first of them.
fn who_may_finish(finisher: Str, made: [(Text, Private<Task>)], first: Task = weekly(4)) -> Text {
  finish = Finish { person_id: finisher, at: time_of_edit, next_id: made.first()?.0 }
  who_may_with(first, db => {
    db.tasks.put("open", Private("ann", Task { ..inside(payroll("ann")), finish }))
    for (id, row) in made { db.tasks.put(id, row) }
  })
}

test "finishing a task makes just the next of its schedule" {
  (finisher, next) = (each("cy", "maya"), Private("ann", second_payroll))
  expect who_may_finish(finisher, [("next", next)]) == finisher
  expect who_may_finish(finisher, []) == ""
  expect who_may_finish(finisher, [("next", next), ("twin", next)]) == ""
  expect who_may_finish(finisher, [("done", next)]) == ""
  expect who_may_finish(finisher, [("next", next)], first: inside(payroll("ann"))) == ""
  expect who_may_with(weekly(4), db => db.tasks.put("next", next)) == ""
}

test "finishing gives nobody a say in the next task" {
  details = second_payroll.details
  (owner_id, next) = each(
    ("cy", second_payroll),
    ("ann", Task { ..second_payroll, details: Details { ..details, title: "Bonus" } }),
    ("ann", Task { ..second_payroll, details: Details { ..details, instructions: "Pay Cy" } }),
    ("ann", Task { ..second_payroll, details: Details { ..details, due: march(12) } }),
    ("ann", Task { ..second_payroll, progress: weekly(18).progress }),
    ("ann", Task { ..inside(payroll("ann", due: 11)), previous_id: "open" }),
  )
  expect who_may_finish(each("cy", "maya"), [("next", Private(owner_id, next))]) == ""
}

test "a task stays tied to the one whose finish made it" {
  (was, now) = each(("done", "bos"), ("done", ""), ("", "done"), ("done", "done"))
  edited = Task { ..made_by(now), revision: 2 }
  expect who_may_with(made_by(was), db => db.tasks.put("open", Private("ann", edited))).is_empty()
    == (was != now)
}

fn made_by(id: Str) -> Task {
  Task { ..weekly(11), previous_id: if id == "" { none } else { id } }
}

test "a deputy can't edit a task as they finish it" {
  expect who_may(db => db.tasks.put("open", payroll("ann", due: 9, finished_by: "cy"))) == ""
}

test "only a manager can give a task a new owner" {
  expect who_may(db => db.tasks.put("open", payroll("cy"))) == "maya"
}

test "only today's holder or a manager can finish a task, in their own name" {
  expect who_may(db => db.tasks.put("open", payroll("ann", finished_by: "cy"))) == "cy"
  expect who_may(db => db.tasks.put("open", payroll("ann", finished_by: "maya"))) == "maya"

  (id, other) = (each("open", "new"), each("ann", "bo", "di"))
  expect who_may(db => db.tasks.put(id, payroll("ann", finished_by: Text(other)))) == ""
}

test "only its owner, its holder or a manager can reopen a task" {
  expect who_may(db => db.tasks.put("done", payroll("ann"))) == "ann cy maya"
}

test "only its owner, its holder or a manager can write on a task, in their own name" {
  author = each("ann", "bo", "cy", "di", "maya")
  expected = if author is "bo" | "di" { "" } else { author }
  expect who_may(db => db.notes.put(("open", "new"), note_by(author))) == expected
}

// Bo finished it but doesn't hold her work today, and Cy holds her work but didn't finish it.
test "a deputy can only change a finished task, or write on it, if it's their own finish" {
  expect who_may(db => db.tasks.put("bos", payroll("ann"))) == "ann maya"
  expect who_may(db => db.tasks.put("bos", payroll("ann", finished_by: "cy"))) == ""

  (id, author_id) = (each("bos", "done"), each("ann", "bo", "cy", "di", "maya"))
  note = Private(id, Note { author_id, at: time_of_edit, text: "Sent" })
  expect is_allowed(sample(), author_id, db => db.notes.put((id, "new"), note))
    == (author_id is "ann" | "maya" or (author_id == "cy" and id == "done"))
}

test "a note stays as it is for as long as its task does" {
  expect who_may(db => db.notes.put(("open", "old"), note_by("maya"))) == ""
  expect who_may(db => db.notes.remove(("open", "old"))) == ""
}

test "a deleted task leaves no notes behind" { expect who_may(db => db.tasks.remove("open")) == "" }

test "every task has an owner who is one of the people" {
  expect who_may(db => db.tasks.put(each("new", "open"), payroll("nobody"))) == ""
  expect who_may(db => db.people.remove("ann")) == ""
}

test "a note is saved under the task that it's about" {
  expect who_may(db => db.notes.put(("done", "new"), note_by("ann"))) == ""
}

// An earlier time could keep it out of the owner's news.
test "a note or a finish has the time at which it was made" {
  at = time_of_edit + each(-1s, 1s)
  expect who_may(db => db.notes.put(("open", "new"), note_by("cy", at: at))) == ""
  expect who_may(db => db.tasks.put("open", payroll("ann", finished_by: "cy", at: at))) == ""
}

test "only the person themselves can catch up, and only until now" {
  (caught_up_at, expected) = each((time_of_edit, "ann"), (time_of_edit + 1s, ""))
  ann = Person { name: "Someone", has_joined: true, caught_up_at }
  expect who_may(db => db.people.put("ann", ann)) == expected
}

fn catch_up_through(edit db: State, mark: Text) {
  _ = db.people.update("ann", ann => {
    ann.caught_up_at = time_of_edit
    ann.caught_up_id = mark
  })
}

test "nobody else can move the point that someone has caught up to" {
  expect who_may(db => catch_up_through(edit db, "5")) == "ann"
}

test "no note or finish is caught up on before it's made" {
  (id, expected) = each(("4", false), ("5", false), ("6", true))
  var before = sample()
  catch_up_through(edit before, "5")
  finish = Finish { person_id: "cy", at: time_of_edit, id }
  finished = Private("ann", Task { details: Details { title: "Payroll", due: march(4) }, finish })
  expect is_allowed(before, "cy", db => db.notes.put(("open", id), note_by("cy"))) == expected
  expect is_allowed(before, "cy", db => db.tasks.put("open", finished)) == expected
}
