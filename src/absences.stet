// Entering an absence, changing it, and coming back early.
import calls { Edit, Seen }
import server/backend { Tx }
import ../share/roster { Absence, Leave }
import ./access { Viewer }
import ./state { SavedAbsence, State }

export mutation add(edit db: State, edit tx: Tx, person_id: Text, leave: Leave) {
  viewer = access.author(db, tx)
  access.check_acts_for(viewer, person_id)
  if db.people.get(person_id)?.has_joined != true {
    fail calls.invalid("That person isn't on the team.")
  }

  check_leave(viewer, person_id, leave)
  id = tx.new_id()
  check_no_clash(db, id, person_id, leave)
  db.absences.insert(id, SavedAbsence { person_id, leave, entered_by: viewer.id })
  if db.has_too_many_absences(person_id, viewer.today) {
    fail calls.invalid("Nobody can have more than {state.max_planned_absences} absences planned.")
  }
}

export mutation change(edit db: State, edit tx: Tx, id: Text, edited: Edit<Leave>) -> Leave {
  viewer = access.author(db, tx)
  saved = access.absence_to_change(db, viewer, id)
  leave = edited.over(saved.leave)
  check_leave(viewer, saved.person_id, leave)
  if leave != saved.leave { replace_leave(edit db, viewer, id, saved.person_id, leave) }
  leave
}

// Gives up the days from today on. That cancels an absence that hasn't begun, and brings the person
// back from one that has.
export mutation end(edit db: State, edit tx: Tx, seen: Seen<Absence>) {
  (viewer, id) = (access.author(db, tx), seen.value.id)
  saved = access.absence_to_change(db, viewer, id)
  seen.check_unchanged(saved.shown(id))
  if viewer.today.plus_days(-1) is some(yesterday) and saved.leave.includes(yesterday) {
    leave = Leave { ..saved.leave, last_day: yesterday }
    replace_leave(edit db, viewer, id, saved.person_id, leave)
  } else {
    db.absences.remove(id)
  }
}

fn check_leave(viewer: Viewer, person_id: Str, leave: Leave) {
  if leave.last_day < viewer.today { fail calls.invalid("Those days have already passed.") }
  deputy_id = leave.deputy_id else return
  if deputy_id == person_id { fail calls.invalid("Nobody can be their own deputy.") }
  if not viewer.roster.is_active(deputy_id) {
    fail calls.invalid("That deputy isn't on the team. Choose someone else.")
  }
}

fn check_no_clash(db: State, id: Str, person_id: Str, leave: Leave) {
  if db.clash(id, person_id, leave) is some(other) {
    fail calls.invalid("That overlaps the absence from {other.first_day} to {other.last_day}.")
  }
}

fn replace_leave(edit db: State, viewer: Viewer, id: Str, person_id: Str, leave: Leave) {
  check_no_clash(db, id, person_id, leave)
  db.absences.put(id, SavedAbsence { person_id, leave, entered_by: viewer.id })
}
