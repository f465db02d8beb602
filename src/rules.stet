// The rules that run after every change, whichever mutation made it. If one is broken, nothing is
// saved. access.stet refuses the same things first, in words that are meant for the user.
part of state

pub State is saved_state.Stored {
  keeps_members = true
  keeps_jobs = true
  staff_role = Role.manager.rank()  // The lowest rank for an export that takes `Staff`.

  fn rules(before: State, after: State, edit tx: Tx) {
    // A new table won't compile until it's listed here, so give it a rule too.
    State { people: _, time_zone: _, absences: _, tasks: _, notes: _ } = after
    team_rules(before, after, edit tx)
    absence_rules(before, after, edit tx)
    task_rules(before, after, edit tx)
    finishing_rules(before, after, edit tx)
    note_rules(before, after, edit tx)
  }

  fn invariants(before: State, after: State, edit checks: saved_state.Checks) {
    are_apart = after.absences.all_changes(before.absences, (id, _, changed) => {
      absence = changed else return true
      after.clash(id, absence.person_id, absence.leave) is none
    })

    checks.guard_rule("nobody has two absences on one day", are_apart)
  }
}

fn acts_for(tx: Tx, person_id: Str) -> Bool { person_id == tx.user_id or roles.is_manager(tx.role) }

fn team_rules(before: State, after: State, edit tx: Tx) {
  only_themselves = after.people.all_changes(before.people, (id, _, _) => acts_for(tx, id))
  tx.guard_rule("only a manager can change someone else", only_themselves)

  zone_by_manager = after.time_zone == before.time_zone or roles.is_manager(tx.role)
  tx.guard_rule("only a manager can set the time zone", zone_by_manager)
}

fn absence_rules(before: State, after: State, edit tx: Tx) {
  only_their_own = after.absences.all_old_rows(before.absences, row => acts_for(tx, row.person_id))
    and after.absences.all_new_values(before.absences, row => row.person_id, id => acts_for(tx, id))
  tx.guard_rule("only a manager can change someone else's absences", only_their_own)
}

fn holds_today(db: State, tx: Tx, owner_id: Str) -> Bool {
  today = db.today(tx.now)
  db.roster_from(today).holder(owner_id, today) == tx.user_id
}

fn inside<T>(row: Private<T>) -> read T {
  row.read(private_rows.read_as(row.owner)) else panic("a row's owner can read it")
}

fn task_rules(before: State, after: State, edit tx: Tx) {
  edited_by_owner = after.tasks.all_changes(
    before.tasks,
    (_, old_row, new_row) => match (old_row, new_row) {
      (some(was), some(now)) =>
        inside(was).details == inside(now).details or acts_for(tx, was.owner)
      (some(row), none) | (none, some(row)) => acts_for(tx, row.owner)
      (none, none) => true
    },
  )
  tx.guard_rule("only its owner or a manager can add, edit or delete a task", edited_by_owner)

  owners_stay = after.tasks.all_changes(before.tasks, (_, old_row, new_row) => {
    old_row is none or new_row is none or old_row?.owner == new_row?.owner
  })

  tx.guard_rule(
    "only a manager can give a task a new owner",
    owners_stay or roles.is_manager(tx.role),
  )
}

// The holder is taken from before the change, so a change can't make its own author the holder.
fn finishing_rules(before: State, after: State, edit tx: Tx) {
  finished_by_holder = after.tasks.all_changes(before.tasks, (_, old_row, new_row) => {
    now = new_row else return true
    finish = inside(now).finish else return true
    was = old_row else return false
    if inside(was).finish == finish { return true }
    finish.person_id == tx.user_id
      and (roles.is_manager(tx.role) or holds_today(before, tx, was.owner))
  })

  tx.guard_rule("only today's holder or a manager can finish a task", finished_by_holder)

  reopened_by_insider = after.tasks.all_changes(before.tasks, (_, old_row, new_row) => {
    (some(was), some(now)) = (old_row, new_row) else return true
    is_reopened = inside(was).finish is not none and inside(now).finish is none
    not is_reopened or acts_for(tx, was.owner) or holds_today(before, tx, was.owner)
  })

  tx.guard_rule("only its owner, its holder or a manager can reopen a task", reopened_by_insider)
}

fn note_rules(before: State, after: State, edit tx: Tx) {
  written_by_insider = after.notes.all_changes(before.notes, (key, _, new_row) => {
    note = new_row else return true
    task = before.tasks.get(key.0) else return false
    note.owner == key.0
      and inside(note).author_id == tx.user_id
      and (acts_for(tx, task.owner) or holds_today(before, tx, task.owner))
  })

  tx.guard_rule("only its owner, its holder or a manager can write on a task", written_by_insider)

  notes_stay = after.notes.all_changes(before.notes, (key, old_row, new_row) => {
    old_row is none or (new_row is none and not after.tasks.has(key.0))
  })

  tx.guard_rule("a note stays as it is for as long as its task does", notes_stay)
}
