// Who may see and do what. Queries and mutations get their rows from these functions, and don't
// test the user themselves.
import calls
import time { Date }
import zone { Zone }
import server/backend { Staff, Tx, User }
import server/private_rows { Private }
import ../share/roster { Roster }
import ../share/stretches { Stretch }
import ./roles
import ./state { Note, SavedAbsence, State, Task }

// Someone who is asking, and how the team stands as they ask. Only this module can make one.
pub type Viewer {
  pub readonly id: Text,
  pub readonly is_manager: Bool,
  zone: Zone,
  pub readonly today: Date,
  pub readonly roster: Roster,
  pub readonly loans: List<Stretch>,  // When they hold other people's work, from today on.
}
  claim stretches.are_lent_to(@loans, @roster, @id, @today)

// It's that person's view, of what's saved, on the team's date.
pub spec fn Viewer.is_for(self, db: State, id: Str, rank: Int, now: Moment) -> Bool {
  @id == id
    and @is_manager == roles.is_manager(rank)
    and @today == db.today(now)
    and identical(@roster, db.roster_from(@today))
    and db.has_roster(@today, @roster)
}

// The user of a query.
pub fn viewer(db: State, user: User, now: Moment) -> Viewer {
  claim result.is_for(db, user.id, user.role, now)

  Viewer(db, user.id, user.role, now)
}

// The user of a query that only managers may call.
pub fn manager(db: State, staff: Staff, now: Moment) -> Viewer {
  claim result.is_for(db, staff.id, staff.role, now)

  Viewer(db, staff.id, staff.role, now)
}

// The user of a mutation.
pub fn author(db: State, tx: Tx) -> Viewer {
  claim result.is_for(db, tx.user_id, tx.role, tx.now)

  Viewer(db, tx.user_id, tx.role, tx.now)
}

fn Viewer.new(db: State, id: Str, rank: Int, now: Moment) -> Viewer {
  today = db.today(now)
  roster = db.roster_from(today)
  loans = stretches.lent_to(roster, id, today)
  Viewer { id, is_manager: roles.is_manager(rank), zone: db.zone(), today, roster, loans }
}

pub fn Viewer.day_of(self, moment: Moment) -> Date { @zone.to_local(moment).date }

pub fn check_acts_for(viewer: Viewer, person_id: Str) {
  if viewer.id != person_id and not viewer.is_manager {
    fail calls.forbidden("Only a manager can do that for someone else.")
  }
}

pub fn absence_to_change(db: State, viewer: Viewer, id: Str) -> SavedAbsence {
  saved = db.absences.get(id) else fail calls.not_found("That absence has been canceled.")
  check_acts_for(viewer, saved.person_id)
  if saved.leave.last_day < viewer.today { fail calls.invalid("That absence is already over.") }
  saved
}

// ## Seeing tasks

// A task that the viewer may see. Only this module can make one.
pub type VisibleTask { pub readonly id: Text, pub readonly owner_id: Text, pub readonly task: Task }

pub type Status = open | finished

pub spec fn status_of(row: Private<Task>) -> Status {
  if state.inside(row).finish is none { :open } else { :finished }
}

// This doesn't mention `loans`, so that a mistake in those can't change the rule too.
pub spec fn Viewer.may_see(self, row: Private<Task>) -> Bool {
  opaque

  @is_manager or @id == row.owner or match state.inside(row).finish {
    none => any day: Date {
      day >= @today and @roster.first_present(row.owner, day) == @id
    }
    some(finish) => finish.person_id == @id and @roster.first_present(row.owner, @today) == @id
  }
}

pub spec fn VisibleTask.is_from(self, id: Str, row: Private<Task>) -> Bool {
  @id == id and @owner_id == row.owner and identical(@task, state.inside(row))
}

pub fn visible(viewer: Viewer, id: Str, row: Private<Task>) -> VisibleTask? {
  claim (result is not none) == viewer.may_see(row)
  claim if result is some(found) { found.is_from(id, row) }

  saved = try row.read(private_rows.read_as(row.owner))
  is_lent = match saved.finish {
    none => viewer.loans.any(loan => loan.owner_id == row.owner)
    some(finish) => finish.person_id == viewer.id
      and viewer.loans.any(loan => loan.owner_id == row.owner and loan.includes(viewer.today))
  }

  if not is_lent and viewer.id != row.owner and not viewer.is_manager { return none }
  VisibleTask { id, owner_id: row.owner, task: saved }
}

// Someone who may not see a task can't tell whether it exists.
pub fn find_task(db: State, viewer: Viewer, id: Str) -> VisibleTask? {
  claim (result is not none) == (db.tasks.row(id) is some(row) and viewer.may_see(row))
  claim if result is some(found) { db.tasks.row(id) is some(row) and found.is_from(id, row) }

  visible(viewer, id, try db.tasks.get(id))
}

pub fn task(db: State, viewer: Viewer, id: Str) -> VisibleTask {
  claim succeeds == (db.tasks.row(id) is some(row) and viewer.may_see(row))
  claim if succeeds { db.tasks.row(id) is some(row) and result.is_from(id, row) }

  if find_task(db, viewer, id) is some(found) { return found }
  fail calls.not_found("That task has been deleted, or isn't with you now.")
}

// Those of someone's tasks that the viewer may see, soonest due first.
pub fn tasks_of(db: State, viewer: Viewer, owner_id: Str, status: Status) -> List<VisibleTask> {
  claim every found in result {
    db.tasks.row(found.id) is some(row)
      and found.is_from(found.id, row)
      and row.owner == owner_id
      and status_of(row) == status
      and viewer.may_see(row)
  }

  claim every id: Text {
    if db.tasks.row(id) is some(row)
        and row.owner == owner_id
        and status_of(row) == status
        and viewer.may_see(row) {
      any found in result { found.id == id }
    }
  }

  rows = match status {
    :open => db.tasks.all_with_key(it => it.open, owner_id).to_list()
    :finished => db.tasks.all_with_key(it => it.finished, owner_id).to_list()
  }

  prove every (id, row) in rows { identical(db.tasks.row(id), some(row)) }
  prove every (_, row) in rows { row.owner == owner_id and status_of(row) == status }
  prove every id: Text {
    if db.tasks.row(id) is some(row) and row.owner == owner_id and status_of(row) == status {
      any (key, _) in rows { key == id }
    }
  }

  shown = rows.filter_map(((id, row)) => visible(viewer, id, row))
  prove every found in shown {
    any (id, row) in rows { found.is_from(id, row) and viewer.may_see(row) }
  }

  prove every (id, row) in rows {
    if viewer.may_see(row) {
      any found in shown { found.id == id }
    }
  }

  shown.sorted_by(it => it.task.details.due)
}

// The notes on a task, with their ids.
pub fn notes(db: State, found: VisibleTask) -> List<(Text, Note)> {
  claim every (id, note) in result { db.note_on(found.id, id) == note }
  claim every id: Text {
    if db.note_on(found.id, id) is not none {
      any (key, _) in result { key == id }
    }
  }

  claim every i in 0..result.size { result[i].0 <= result[result.size - 1].0 }

  reader = private_rows.read_as(found.id)
  rows = db.notes.all().under(found.id).to_list()
  prove every (key, row) in rows {
    key.0 == found.id and identical(db.notes.row((found.id, key.1)), some(row))
  }

  prove every id: Text {
    if db.notes.row((found.id, id)) is not none {
      any (key, _) in rows { key.1 == id }
    }
  }

  prove every j in 0..rows.size {
    every i in 0..j { rows[i].0 < rows[j].0 }
  }

  prove every j in 0..rows.size {
    every i in 0..j { rows[i].0.1 < rows[j].0.1 }
  }

  rows.filter_map(((key, row)) => (key.1, copy try row.read(reader)))
}

// ## Changing tasks

pub type TaskAction = finish | reopen | note | change | delete | reassign

// Returns the task if the user may do `action` to it. Otherwise the page shows why they may not.
pub fn task_for(db: State, tx: Tx, id: Str, action: TaskAction) -> VisibleTask {
  claim if succeeds {
    db.tasks.row(id) is some(row)
      and result.id == id
      and result.owner_id == row.owner
      and identical(result.task, state.inside(row))
      and is_entitled(db, tx, row, action)
  }

  // The rules would hold if everyone were refused, so this says who never is.
  claim if db.tasks.row(id) is some(row) and is_entitled(db, tx, row, action) {
    succeeds == suits(action, state.inside(row))
  }

  asker = author(db, tx)
  found = task(db, asker, id)
  if task_refusal(asker, found, action) is some(reason) { fail calls.forbidden(reason) }
  found
}

spec fn is_entitled(db: State, tx: Tx, row: Private<Task>, action: TaskAction) -> Bool {
  finish = state.inside(row).finish
  is_with_them = db.is_held_by(row.owner, tx.user_id, tx.now)
    and (finish is none or finish?.person_id == tx.user_id)
  roles.is_manager(tx.role)
    or (action is :finish | :reopen | :note and is_with_them)
    or (action is :reopen | :note | :change | :delete and row.owner == tx.user_id)
}

spec fn suits(action: TaskAction, saved: Task) -> Bool {
  match action {
    :finish | :change | :reassign => saved.finish is none
    :reopen => saved.finish is not none
    :note | :delete => true
  }
}

// The screens ask this too, so they offer only what the server would allow.
pub fn task_refusal(viewer: Viewer, found: VisibleTask, action: TaskAction) -> Str? {
  // The rules would hold if nobody could finish anything, so this says just who can.
  claim if action is :finish and found.task.finish is none {
    (result is none)
      == (viewer.is_manager or viewer.roster.holder(found.owner_id, viewer.today) == viewer.id)
  }

  if status_refusal(action, is_finished: found.task.finish is not none) is some(reason) {
    return reason
  }

  if viewer.is_manager { return none }
  is_holder = viewer.roster.holder(found.owner_id, viewer.today) == viewer.id
  colleague_refusal(action, is_owner: found.owner_id == viewer.id, is_holder: is_holder)
}

table status_refusal(action: TaskAction, is_finished: Bool) -> Str? {
  :finish or :change or :reassign | true  => "That task has already been finished."
  :reopen                         | false => "That task is already open."
  _                               | _     => none
}

table colleague_refusal(action: TaskAction, is_owner: Bool, is_holder: Bool) -> Str? {
  :finish            | _     | false => "Only today's holder or a manager can mark this finished."
  :finish            | _     | true  => none
  :reopen or :note   | false | false => "Only its owner, today's holder or a manager can do that."
  :reopen or :note   | _     | _     => none
  :change or :delete | false | _     => "Only its owner or a manager can do that."
  :change or :delete | true  | _     => none
  :reassign          | _     | _     => "Only a manager can give a task a new owner."
}
