// Entering an absence, changing it, and coming back early.
part proofs/absences

import calls { Edit, Seen }
import time { Date }
import server/backend { Tx }
import ../share/roster { Absence, Leave, Roster }
import ../share/stretches { TimeAway }
import ./access { Viewer }
import ./roles
import ./state { SavedAbsence, State }

export mutation add(edit db: State, edit tx: Tx, person_id: Text, leave: Leave) {
  viewer = access.author(db, tx)
  access.check_acts_for(viewer, person_id)
  if db.people.get(person_id)?.has_joined != true {
    fail calls.invalid("That person isn't on the team.")
  }

  check_leave(viewer, person_id, leave)
  id = tx.new_id()
  check_no_clash(db, id, person_id, leave)
  db.absences.insert(id, SavedAbsence { person_id, leave, entered_by: viewer.id })
  if db.has_too_many_absences(person_id, viewer.today) {
    fail calls.invalid("Nobody can have more than {state.max_planned_absences} absences planned.")
  }
}

export mutation change(edit db: State, edit tx: Tx, id: Text, edited: Edit<Leave>) -> Leave {
  viewer = access.author(db, tx)
  saved = access.absence_to_change(db, viewer, id)
  leave = edited.over(saved.leave)
  check_leave(viewer, saved.person_id, leave)
  if leave != saved.leave { replace_leave(edit db, viewer, id, saved.person_id, leave) }
  leave
}

// Removes one absence alone, apart from any of its days that are past.
export mutation end(edit db: State, edit tx: Tx, seen: Seen<Absence>) {
  (viewer, id) = (access.author(db, tx), seen.value.id)
  saved = access.absence_to_change(db, viewer, id)
  seen.check_unchanged(saved.shown(id))
  give_up(edit db, viewer, saved.shown(id))
}

// Ends today's absence, and removes each that follows on without a free day.
export mutation come_back(edit db: State, edit tx: Tx, person_id: Text, seen: Seen<TimeAway>) {
  claim if succeeds { has_come_back(old db, db, person_id, (old db).today(tx.now)) }

  // The proofs of the rules can't see into the loop, so they go by these.
  claim if succeeds { person_id == tx.user_id or roles.is_manager(tx.role) }
  claim every id: Text {
    if succeeds {
      identical(db.absences.row(id), (old db).absences.row(id)) or is_apart(db, id)
    }
  }

  viewer = access.author(db, tx)
  access.check_acts_for(viewer, person_id)
  current = TimeAway(viewer.roster, person_id, viewer.today)
  seen.check_unchanged(current)
  time_away = current.absences
  if time_away.is_empty() { fail calls.invalid("That person isn't away today.") }
  proof roster_has_time_away(db, viewer.roster, person_id, viewer.today, time_away)
  for done, absence in time_away {
    invariant are_given_up(old db, db, person_id, viewer.today, time_away[..done])

    give_up(edit db, viewer, absence)
  }
}

// Of their unbroken time away, only the past is left, and no other absence has changed.
spec fn has_come_back(before: State, after: State, person_id: Text, today: Date) -> Bool {
  every id: Text {
    if is_in_time_away(before, person_id, today, id) {
      before.absences.row(id) is some(was)
        and is_past_of(after.absences.row(id), person_id, was.leave, today)
    } else {
      identical(after.absences.row(id), before.absences.row(id))
    }
  }
}

// It has just those days of `leave` that are before today, with the same deputy.
spec fn is_past_of(kept: SavedAbsence?, person_id: Text, leave: Leave, today: Date) -> Bool {
  row = kept else return today <= leave.first_day
  row.person_id == person_id and row.leave.deputy_id == leave.deputy_id and every day: Date {
    row.leave.includes(day) == (leave.includes(day) and day < today)
  }
}

spec fn is_away(db: State, person_id: Text, day: Date) -> Bool {
  any id: Text {
    db.absences.row(id) is some(row) and row.person_id == person_id and row.leave.includes(day)
  }
}

spec fn is_in_time_away(db: State, person_id: Text, today: Date, id: Text) -> Bool {
  db.absences.row(id) is some(row)
    and row.person_id == person_id
    and is_away_until(db, person_id, today, row.leave.last_day)
}

// They have no free day from today through `last_day`.
spec fn is_away_until(db: State, person_id: Text, today: Date, last_day: Date) -> Bool {
  today <= last_day and every day: Date {
    if today <= day <= last_day { is_away(db, person_id, day) }
  }
}

// The days that are already past stay recorded.
fn give_up(edit db: State, viewer: Viewer, absence: Absence) {
  claim db.absences.differs_only_at(old db.absences, absence.id)
  claim if succeeds { is_apart(db, absence.id) }
  claim if succeeds and absence.leave.last_day >= viewer.today {
    is_past_of(db.absences.row(absence.id), absence.person_id, absence.leave, viewer.today)
  }

  if viewer.today.plus_days(-1) is some(yesterday) and absence.leave.includes(yesterday) {
    prove every day: Date { (day <= yesterday) == (day < viewer.today) }
    leave = Leave { ..absence.leave, last_day: yesterday }
    replace_leave(edit db, viewer, absence.id, absence.person_id, leave)
  } else {
    db.absences.remove(absence.id)
  }
}

fn check_leave(viewer: Viewer, person_id: Str, leave: Leave) {
  if leave.last_day < viewer.today { fail calls.invalid("Those days have already passed.") }
  deputy_id = leave.deputy_id else return
  if deputy_id == person_id { fail calls.invalid("Nobody can be their own deputy.") }
  if not viewer.roster.is_active(deputy_id) {
    fail calls.invalid("That deputy isn't on the team. Choose someone else.")
  }
}

fn check_no_clash(db: State, id: Str, person_id: Str, leave: Leave) {
  if db.clash(id, person_id, leave) is some(other) {
    fail calls.invalid("That overlaps the absence from {other.first_day} to {other.last_day}.")
  }
}

fn replace_leave(edit db: State, viewer: Viewer, id: Str, person_id: Str, leave: Leave) {
  check_no_clash(db, id, person_id, leave)
  db.absences.put(id, SavedAbsence { person_id, leave, entered_by: viewer.id })
}
