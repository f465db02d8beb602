// The rules that run after every change, whichever mutation made it. If one is broken, nothing is
// saved. Each is a function that works out whether it `holds`, and ends with the sentence that the
// log would show. A `proved require` shows that each mutation refuses first, with a message of its
// own.
part of state

pub State is saved_state.Stored {
  keeps_members = true
  keeps_jobs = true
  staff_role = Role.manager.rank()  // The lowest rank for an export that takes `Staff`.

  fn rules(before: State, after: State, edit tx: Tx) {
    // A new table won't compile until it's listed here, so give it a rule too.
    State { people: _, time_zone: _, absences: _, tasks: _, notes: _ } = after

    // This one is written out here, since `rules` needs a `proved require` of its own to pass the
    // others on to the mutations.
    holds = after.time_zone == before.time_zone or roles.is_manager(tx.role)
    kept = tx.keeps_rule("only a manager can set the time zone", holds)
    proved require kept

    // People
    people_change_themselves(before, after, edit tx)
    names.stay_apart(before, after, edit tx)

    // Absences
    absences_are_own(before, after, edit tx)
    absences_are_few(before, after, edit tx)

    // Who may change a task
    owners_edit(before, after, edit tx)
    managers_reassign(before, after, edit tx)
    holders_finish(before, after, edit tx)
    finished_work_isnt_lent(before, after, edit tx)

    // Tasks that repeat
    schedules_go_on(before, after, edit tx)
    origins_stay(before, after, edit tx)

    // Notes and news
    insiders_write(before, after, edit tx)
    notes_stay(before, after, edit tx)
    people_catch_up_themselves(before, after, edit tx)
    news_is_new(before, after, edit tx)
  }

  // These are about how the rows agree with one another, so a new release tests its data by them
  // too.
  fn invariants(before: State, after: State, edit checks: saved_state.Checks) {
    are_apart = after.absences.all_changes(before.absences, (id, _, changed) => {
      absence = changed else return true
      after.clash(id, absence.person_id, absence.leave) is none
    })

    kept_apart = checks.keeps_rule("nobody has two absences on one day", are_apart)
    proved require kept_apart

    no_notes_left = after.tasks.all_changes(
      before.tasks,
      (id, _, row) => row is not none or after.notes.count_under(id) == 0,
    )
    checks.guard_rule("a deleted task leaves no notes behind", no_notes_left)

    // The managers' lists go person by person, so they'd miss a task whose owner isn't saved.
    are_owners_known =
      after.tasks.all_new_values(before.tasks, row => row.owner, id => after.people.has(id))
    kept_known = checks.keeps_rule("a task's owner is one of the people", are_owners_known)
    proved require kept_known

    no_tasks_left = after.people.all_changes(before.people, (id, _, person) => {
      person is not none
        or after.tasks.count_by(it => it.open, id) + after.tasks.count_by(it => it.finished, id)
          == 0
    })

    checks.guard_rule("someone who owns a task isn't removed", no_tasks_left)
  }
}

// ## What the rules share

fn acts_for(tx: Tx, person_id: Str) -> Bool { person_id == tx.user_id or roles.is_manager(tx.role) }

fn holds_today(db: State, tx: Tx, owner_id: Str) -> Bool {
  claim result == db.is_held_by(owner_id, tx.user_id, tx.now)

  today = db.today(tx.now)
  db.roster_from(today).holder(owner_id, today) == tx.user_id
}

// Tests the id, the old row and the new row of each task that was edited, and not added or deleted.
fn all_task_edits(
  before: State,
  after: State,
  is_allowed: fn(Text, Private<Task>, Private<Task>) -> Bool,
) -> Bool {
  after.tasks.all_changes(before.tasks, (id, old_row, new_row) => {
    (some(was), some(now)) = (old_row, new_row) else return true
    is_allowed(id, was, now)
  })
}

// ## People

fn people_change_themselves(before: State, after: State, edit tx: Tx) {
  holds = after.people.all_changes(before.people, (id, _, _) => acts_for(tx, id))
  kept = tx.keeps_rule("only a manager can change someone else", holds)
  proved require kept
}

// ## Absences

fn absences_are_own(before: State, after: State, edit tx: Tx) {
  holds = after.absences.all_old_rows(before.absences, row => acts_for(tx, row.person_id))
    and after.absences.all_new_values(before.absences, row => row.person_id, id => acts_for(tx, id))
  kept = tx.keeps_rule("only a manager can change someone else's absences", holds)
  proved require kept
}

fn absences_are_few(before: State, after: State, edit tx: Tx) {
  holds = after.absences.all_new_values(
    before.absences,
    row => row.person_id,
    id => not after.has_too_many_absences(id, before.today(tx.now)),
  )
  kept = tx.keeps_rule("nobody plans too many absences", holds)
  proved require kept
}

// ## Who may change a task

fn owners_edit(before: State, after: State, edit tx: Tx) {
  holds = after.tasks.all_changes(before.tasks, (id, old_row, new_row) => match (old_row, new_row) {
    (some(was), some(now)) => is_unedited(inside(was), inside(now)) or acts_for(tx, was.owner)
    (some(row), none) => acts_for(tx, row.owner)
    (none, some(row)) => match inside(row).previous_id {
      none => acts_for(tx, row.owner)
      some(previous_id) => is_made_by_finishing(before, after, id, previous_id)
    }
    (none, none) => true
  })

  kept = tx.keeps_rule("only its owner or a manager can add, edit or delete a task", holds)
  proved require kept
}

// A finish takes the schedule off a task, and `schedules_go_on` says where that has to go.
fn is_unedited(was: Task, now: Task) -> Bool {
  if now.finish is not none {
    return now.details == Details { ..was.details, repeat: none }
  }

  now.details == was.details and now.progress == was.progress
}

fn is_made_by_finishing(before: State, after: State, id: Str, previous_id: Str) -> Bool {
  (some(was), some(now)) =
    (before.tasks.get(previous_id), after.tasks.get(previous_id)) else return false
  inside(was).finish is none and inside(now).finish?.next_id == id
}

fn managers_reassign(before: State, after: State, edit tx: Tx) {
  holds = all_task_edits(before, after, (_, was, now) => {
    was.owner == now.owner or roles.is_manager(tx.role)
  })

  kept = tx.keeps_rule("only a manager can give a task a new owner", holds)
  proved require kept
}

// The holder is taken from before the change, so a change can't make its own author the holder.
fn holders_finish(before: State, after: State, edit tx: Tx) {
  holds = after.tasks.all_changes(before.tasks, (_, old_row, new_row) => {
    now = new_row else return true
    finish = inside(now).finish else return true
    was = old_row else return false
    if inside(was).finish == finish { return true }
    finish.person_id == tx.user_id
      and finish.at == tx.now
      and (roles.is_manager(tx.role) or holds_today(before, tx, was.owner))
  })

  kept = tx.keeps_rule("only today's holder or a manager can finish a task", holds)
  proved require kept
}

// Reopening changes a finished task, so this is also the rule on who may do that.
fn finished_work_isnt_lent(before: State, after: State, edit tx: Tx) {
  holds = after.tasks.all_old_rows(before.tasks, row => not is_closed_to(before, tx, row))
    and after.notes.all_changes(before.notes, (key, _, _) => {
      row = before.tasks.get(key.0) else return true
      not is_closed_to(before, tx, row)
    })

  kept = tx.keeps_rule(
    "a deputy can only change a finished task, or write on it, if it's their own finish",
    holds,
  )
  proved require kept
}

fn is_closed_to(db: State, tx: Tx, row: Private<Task>) -> Bool {
  finish = inside(row).finish else return false
  if acts_for(tx, row.owner) { return false }
  finish.person_id != tx.user_id or not holds_today(db, tx, row.owner)
}

// ## Tasks that repeat

// This holds for the owner and the managers too. The next task comes from the row as it was before.
fn schedules_go_on(before: State, after: State, edit tx: Tx) {
  holds = all_task_edits(before, after, (id, was, now) => {
    (none, some(finish)) = (inside(was).finish, inside(now).finish) else return true
    expected = inside(was).next(id) else return finish.next_id is none
    next_id = finish.next_id else return false
    made = after.tasks.get(next_id) else return false
    not before.tasks.has(next_id) and made.owner == was.owner and inside(made) == expected
  })

  kept = tx.keeps_rule("finishing a task makes just the next of its schedule", holds)
  proved require kept
}

// `owners_edit` and `schedules_go_on` see that a new task names the right one.
fn origins_stay(before: State, after: State, edit tx: Tx) {
  holds = all_task_edits(before, after, (_, was, now) => {
    inside(was).previous_id == inside(now).previous_id
  })

  kept = tx.keeps_rule("a task stays tied to the one whose finish made it", holds)
  proved require kept
}

// ## Notes and news

fn insiders_write(before: State, after: State, edit tx: Tx) {
  holds = after.notes.all_changes(before.notes, (key, _, new_row) => {
    note = new_row else return true
    task = before.tasks.get(note.owner) else return false
    note.owner == key.0
      and inside(note).author_id == tx.user_id
      and inside(note).at == tx.now
      and (acts_for(tx, task.owner) or holds_today(before, tx, task.owner))
  })

  kept = tx.keeps_rule("only its owner, its holder or a manager can write on a task", holds)
  proved require kept
}

fn notes_stay(before: State, after: State, edit tx: Tx) {
  holds = after.notes.all_changes(before.notes, (key, old_row, new_row) => {
    old_row is none or (new_row is none and not after.tasks.has(key.0))
  })

  kept = tx.keeps_rule("a note stays as it is for as long as its task does", holds)
  proved require kept
}

fn people_catch_up_themselves(before: State, after: State, edit tx: Tx) {
  holds = after.people.all_changes(before.people, (id, old_person, new_person) => {
    person = new_person else return true
    (at, mark) = (person.caught_up_at, person.caught_up_id)
    has_never = at == Moment.epoch() and mark is none
    is_same = old_person is some(was) and was.caught_up_at == at and was.caught_up_id == mark
    has_never or is_same or (id == tx.user_id and at == tx.now)
  })

  kept = tx.keeps_rule("only the person themselves can catch up, and only until now", holds)
  proved require kept
}

// This rests on the order of the store's ids, so it's checked on each change and isn't proved.
fn news_is_new(before: State, after: State, edit tx: Tx) {
  are_notes_new = after.notes.all_changes(before.notes, (key, _, new_row) => {
    (some(_), some(task)) = (new_row, after.tasks.get(key.0)) else return true
    is_after_catching_up(after, task.owner, key.1)
  })

  holds = are_notes_new and all_task_edits(before, after, (_, was, now) => {
    finish = inside(now).finish else return true
    inside(was).finish == finish or is_after_catching_up(after, now.owner, finish.id)
  })

  tx.guard_rule("no note or finish is caught up on before it's made", holds)
}

fn is_after_catching_up(db: State, owner_id: Str, id: Str) -> Bool {
  mark = db.people.get(owner_id)?.caught_up_id else return true
  id > mark
}
