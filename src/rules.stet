// The rules that run after every change, whichever mutation made it. If one is broken, nothing is
// saved. access.stet refuses the same things first, in words that are meant for the user.
part of state

pub State is saved_state.Stored {
  keeps_members = true
  keeps_jobs = true
  staff_role = Role.manager.rank()  // The lowest rank for an export that takes `Staff`.

  fn rules(before: State, after: State, edit tx: Tx) {
    // A new table won't compile until it's listed here, so give it a rule too.
    State { people: _, time_zone: _, absences: _, tasks: _ } = after
    team_rules(before, after, edit tx)
    absence_rules(before, after, edit tx)
    task_rules(before, after, edit tx)
  }

  fn invariants(before: State, after: State, edit checks: saved_state.Checks) {
    are_apart = after.absences.all_changes(before.absences, (id, _, changed) => {
      absence = changed else return true
      after.clash(id, absence.person_id, absence.leave) is none
    })

    checks.guard_rule("nobody has two absences on one day", are_apart)
  }
}

fn acts_for(tx: Tx, person_id: Str) -> Bool { person_id == tx.user_id or roles.is_manager(tx.role) }

fn team_rules(before: State, after: State, edit tx: Tx) {
  only_themselves = after.people.all_changes(before.people, (id, _, _) => acts_for(tx, id))
  tx.guard_rule("only a manager can change someone else", only_themselves)

  zone_by_manager = after.time_zone == before.time_zone or roles.is_manager(tx.role)
  tx.guard_rule("only a manager can set the time zone", zone_by_manager)
}

fn absence_rules(before: State, after: State, edit tx: Tx) {
  only_their_own = after.absences.all_old_rows(before.absences, row => acts_for(tx, row.person_id))
    and after.absences.all_new_values(before.absences, row => row.person_id, id => acts_for(tx, id))
  tx.guard_rule("only a manager can change someone else's absences", only_their_own)
}

fn task_rules(before: State, after: State, edit tx: Tx) {
  only_their_own =
    after.tasks.all_new_values(before.tasks, row => row.owner, id => id == tx.user_id)
  tx.guard_rule("only its owner can add a task", only_their_own)
}
