// The rules that run after every change, whichever mutation made it. If one is broken, nothing is
// saved. A `proved require` shows that each mutation refuses first, with a message of its own.
part of state

pub State is saved_state.Stored {
  keeps_members = true
  keeps_jobs = true
  staff_role = Role.manager.rank()  // The lowest rank for an export that takes `Staff`.

  fn rules(before: State, after: State, edit tx: Tx) {
    // A new table won't compile until it's listed here, so give it a rule too.
    State { people: _, time_zone: _, absences: _, tasks: _, notes: _ } = after

    kept_people = tx.keeps_rule(
      "only a manager can change someone else",
      people_change_themselves(before, after, tx),
    )
    proved require kept_people

    kept_names = tx.keeps_rule(
      "nobody is given a name that someone else has",
      names.stay_apart(before, after, tx),
    )
    proved require kept_names

    kept_news = tx.keeps_rule(
      "only the person themselves can catch up, and only until now",
      people_catch_up_themselves(before, after, tx),
    )
    proved require kept_news

    kept_zone =
      tx.keeps_rule("only a manager can set the time zone", managers_set_zone(before, after, tx))
    proved require kept_zone

    kept_absences = tx.keeps_rule(
      "only a manager can change someone else's absences",
      absences_are_own(before, after, tx),
    )
    proved require kept_absences

    kept_limit =
      tx.keeps_rule("nobody plans too many absences", absences_are_few(before, after, tx))
    proved require kept_limit

    kept_edits = tx.keeps_rule(
      "only its owner or a manager can add, edit or delete a task",
      owners_edit(before, after, tx),
    )
    proved require kept_edits

    kept_owners = tx.keeps_rule(
      "only a manager can give a task a new owner",
      managers_reassign(before, after, tx),
    )
    proved require kept_owners

    kept_finishing = tx.keeps_rule(
      "only today's holder or a manager can finish a task",
      holders_finish(before, after, tx),
    )
    proved require kept_finishing

    kept_schedules = tx.keeps_rule(
      "finishing a task makes just the next of its schedule",
      schedules_go_on(before, after),
    )
    proved require kept_schedules

    kept_origins = tx.keeps_rule(
      "a task stays tied to the one whose finish made it",
      origins_stay(before, after),
    )
    proved require kept_origins

    kept_reopening = tx.keeps_rule(
      "only its owner, its holder or a manager can reopen a task",
      insiders_reopen(before, after, tx),
    )
    proved require kept_reopening

    kept_writers = tx.keeps_rule(
      "only its owner, its holder or a manager can write on a task",
      insiders_write(before, after, tx),
    )
    proved require kept_writers

    kept_finished = tx.keeps_rule(
      "a deputy can only change a finished task, or write on it, if it's their own finish",
      finished_work_isnt_lent(before, after, tx),
    )
    proved require kept_finished

    kept_notes =
      tx.keeps_rule("a note stays as it is for as long as its task does", notes_stay(before, after))
    proved require kept_notes

    tx.guard_rule("no note or finish is caught up on before it's made", news_is_new(before, after))
  }

  fn invariants(before: State, after: State, edit checks: saved_state.Checks) {
    are_apart = after.absences.all_changes(before.absences, (id, _, changed) => {
      absence = changed else return true
      after.clash(id, absence.person_id, absence.leave) is none
    })

    kept_apart = checks.keeps_rule("nobody has two absences on one day", are_apart)
    proved require kept_apart

    no_notes_left = after.tasks.all_changes(
      before.tasks,
      (id, _, row) => row is not none or after.notes.count_under(id) == 0,
    )
    checks.guard_rule("a deleted task leaves no notes behind", no_notes_left)

    // The managers' lists go person by person, so they'd miss a task whose owner isn't saved.
    are_owners_known =
      after.tasks.all_new_values(before.tasks, row => row.owner, id => after.people.has(id))
    kept_known = checks.keeps_rule("a task's owner is one of the people", are_owners_known)
    proved require kept_known

    no_tasks_left = after.people.all_changes(before.people, (id, _, person) => {
      person is not none
        or after.tasks.count_by(it => it.open, id) + after.tasks.count_by(it => it.finished, id)
          == 0
    })

    checks.guard_rule("someone who owns a task isn't removed", no_tasks_left)
  }
}

fn acts_for(tx: Tx, person_id: Str) -> Bool { person_id == tx.user_id or roles.is_manager(tx.role) }

fn holds_today(db: State, tx: Tx, owner_id: Str) -> Bool {
  claim result == db.is_held_by(owner_id, tx.user_id, tx.now)

  today = db.today(tx.now)
  db.roster_from(today).holder(owner_id, today) == tx.user_id
}

fn people_change_themselves(before: State, after: State, tx: Tx) -> Bool {
  after.people.all_changes(before.people, (id, _, _) => acts_for(tx, id))
}

fn people_catch_up_themselves(before: State, after: State, tx: Tx) -> Bool {
  after.people.all_changes(before.people, (id, old_person, new_person) => {
    person = new_person else return true
    (at, mark) = (person.caught_up_at, person.caught_up_id)
    has_never = at == Moment.epoch() and mark is none
    is_same = old_person is some(was) and was.caught_up_at == at and was.caught_up_id == mark
    has_never or is_same or (id == tx.user_id and at == tx.now)
  })
}

fn managers_set_zone(before: State, after: State, tx: Tx) -> Bool {
  after.time_zone == before.time_zone or roles.is_manager(tx.role)
}

fn absences_are_own(before: State, after: State, tx: Tx) -> Bool {
  after.absences.all_old_rows(before.absences, row => acts_for(tx, row.person_id))
    and after.absences.all_new_values(before.absences, row => row.person_id, id => acts_for(tx, id))
}

fn absences_are_few(before: State, after: State, tx: Tx) -> Bool {
  after.absences.all_new_values(
    before.absences,
    row => row.person_id,
    id => not after.has_too_many_absences(id, before.today(tx.now)),
  )
}

fn owners_edit(before: State, after: State, tx: Tx) -> Bool {
  after.tasks.all_changes(before.tasks, (id, old_row, new_row) => match (old_row, new_row) {
    (some(was), some(now)) => is_unedited(inside(was), inside(now)) or acts_for(tx, was.owner)
    (some(row), none) => acts_for(tx, row.owner)
    (none, some(row)) => match inside(row).previous_id {
      none => acts_for(tx, row.owner)
      some(previous_id) => is_made_by_finishing(before, after, id, previous_id)
    }
    (none, none) => true
  })
}

// A finish takes the schedule off a task, and `schedules_go_on` says where that has to go.
fn is_unedited(was: Task, now: Task) -> Bool {
  if now.finish is not none {
    return now.details == Details { ..was.details, repeat: none }
  }

  now.details == was.details and now.progress == was.progress
}

fn is_made_by_finishing(before: State, after: State, id: Str, previous_id: Str) -> Bool {
  (some(was), some(now)) =
    (before.tasks.get(previous_id), after.tasks.get(previous_id)) else return false
  inside(was).finish is none and inside(now).finish?.next_id == id
}

// This holds for the owner and the managers too. The next task comes from the row as it was before.
fn schedules_go_on(before: State, after: State) -> Bool {
  after.tasks.all_changes(before.tasks, (id, old_row, new_row) => {
    (some(was), some(now)) = (old_row, new_row) else return true
    (none, some(finish)) = (inside(was).finish, inside(now).finish) else return true
    expected = inside(was).next(id) else return finish.next_id is none
    next_id = finish.next_id else return false
    made = after.tasks.get(next_id) else return false
    not before.tasks.has(next_id) and made.owner == was.owner and inside(made) == expected
  })
}

// `owners_edit` and `schedules_go_on` see that a new task names the right one.
fn origins_stay(before: State, after: State) -> Bool {
  after.tasks.all_changes(before.tasks, (_, old_row, new_row) => {
    (some(was), some(now)) = (old_row, new_row) else return true
    inside(was).previous_id == inside(now).previous_id
  })
}

fn managers_reassign(before: State, after: State, tx: Tx) -> Bool {
  after.tasks.all_changes(before.tasks, (_, old_row, new_row) => {
    (some(was), some(now)) = (old_row, new_row) else return true
    was.owner == now.owner or roles.is_manager(tx.role)
  })
}

// The holder is taken from before the change, so a change can't make its own author the holder.
fn holders_finish(before: State, after: State, tx: Tx) -> Bool {
  after.tasks.all_changes(before.tasks, (_, old_row, new_row) => {
    now = new_row else return true
    finish = inside(now).finish else return true
    was = old_row else return false
    if inside(was).finish == finish { return true }
    finish.person_id == tx.user_id
      and finish.at == tx.now
      and (roles.is_manager(tx.role) or holds_today(before, tx, was.owner))
  })
}

fn insiders_reopen(before: State, after: State, tx: Tx) -> Bool {
  after.tasks.all_changes(before.tasks, (_, old_row, new_row) => {
    (some(was), some(now)) = (old_row, new_row) else return true
    is_reopened = inside(was).finish is not none and inside(now).finish is none
    not is_reopened or acts_for(tx, was.owner) or holds_today(before, tx, was.owner)
  })
}

fn insiders_write(before: State, after: State, tx: Tx) -> Bool {
  after.notes.all_changes(before.notes, (key, _, new_row) => {
    note = new_row else return true
    task = before.tasks.get(note.owner) else return false
    note.owner == key.0
      and inside(note).author_id == tx.user_id
      and inside(note).at == tx.now
      and (acts_for(tx, task.owner) or holds_today(before, tx, task.owner))
  })
}

fn finished_work_isnt_lent(before: State, after: State, tx: Tx) -> Bool {
  after.tasks.all_old_rows(before.tasks, row => not is_closed_to(before, tx, row))
    and after.notes.all_changes(before.notes, (key, _, _) => {
      row = before.tasks.get(key.0) else return true
      not is_closed_to(before, tx, row)
    })
}

fn is_closed_to(db: State, tx: Tx, row: Private<Task>) -> Bool {
  finish = inside(row).finish else return false
  if acts_for(tx, row.owner) { return false }
  finish.person_id != tx.user_id or not holds_today(db, tx, row.owner)
}

fn notes_stay(before: State, after: State) -> Bool {
  after.notes.all_changes(before.notes, (key, old_row, new_row) => {
    old_row is none or (new_row is none and not after.tasks.has(key.0))
  })
}

fn news_is_new(before: State, after: State) -> Bool {
  are_notes_new = after.notes.all_changes(before.notes, (key, _, new_row) => {
    (some(_), some(task)) = (new_row, after.tasks.get(key.0)) else return true
    is_after_catching_up(after, task.owner, key.1)
  })

  are_notes_new and after.tasks.all_changes(before.tasks, (_, old_row, new_row) => {
    (some(was), some(now)) = (old_row, new_row) else return true
    finish = inside(now).finish else return true
    inside(was).finish == finish or is_after_catching_up(after, now.owner, finish.id)
  })
}

fn is_after_catching_up(db: State, owner_id: Str, id: Str) -> Bool {
  mark = db.people.get(owner_id)?.caught_up_id else return true
  id > mark
}
