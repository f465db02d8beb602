// The lemmas about coming back, and what its proof needs.
part of absences

// Someone who has come back isn't away on any day that was left of their time away.
pub proof fn no_day_is_left(before: State, after: State, person_id: Text, today: Date, day: Date) {
  require has_come_back(before, after, person_id, today),
    is_away_until(before, person_id, today, day)
  claim not is_away(after, person_id, day)
}

// Of these absences only the past is left, which overlaps nothing, and no other has changed.
spec fn are_given_up(
  before: State,
  after: State,
  person_id: Text,
  today: Date,
  done: [Absence],
) -> Bool {
  every id: Text {
    if any absence in done { absence.id == id } {
      before.absences.row(id) is some(was)
        and is_past_of(after.absences.row(id), person_id, was.leave, today)
        and is_apart(after, id)
    } else {
      identical(after.absences.row(id), before.absences.row(id))
    }
  }
}

// The roster's absences in a row are just the saved ones that are in the unbroken time away.
proof fn roster_has_time_away(
  db: State,
  roster: Roster,
  person_id: Text,
  today: Date,
  found: [Absence],
) {
  require db.has_roster(today, roster), not found.is_empty()
  require found == stretches.absences_in_a_row(roster, person_id, today)
  claim every absence in found {
    db.absences.row(absence.id) is some(row)
      and row.leave == absence.leave
      and row.person_id == person_id
      and absence.person_id == person_id
      and absence.leave.last_day >= today
  }

  claim every id: Text {
    is_in_time_away(db, person_id, today, id) == any absence in found { absence.id == id }
  }

  prove every day: Date {
    if day >= today {
      is_away(db, person_id, day)
        == any absence in roster.absences_of(person_id) { absence.leave.includes(day) }
    }
  }

  prove every day: Date {
    if day >= today {
      is_away_until(db, person_id, today, day)
        == stretches.is_away_throughout(roster, person_id, today, day)
    }
  }
}

// This absence shares no day with another of the same person's.
spec fn is_apart(db: State, id: Text) -> Bool {
  row = db.absences.row(id) else return true
  every key: Text {
    if key != id and db.absences.row(key) is some(other) and other.person_id == row.person_id {
      other.leave.last_day < row.leave.first_day or row.leave.last_day < other.leave.first_day
    }
  }
}
