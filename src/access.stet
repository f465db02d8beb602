// Who may see and do what. Queries and mutations get their rows from these functions, and don't
// test the user themselves.
import calls
import time { Date }
import server/backend { Tx, User }
import server/private_rows
import ../share/roster { Roster }
import ./roles
import ./state { SavedAbsence, State, Task }

// Someone who is asking, and how the team stands as they ask. Only this module can make one.
pub type Viewer {
  pub readonly id: Text,
  pub readonly is_manager: Bool,
  pub readonly today: Date,
  pub readonly roster: Roster,
}

// The user of a query.
pub fn viewer(db: State, user: User, now: Moment) -> Viewer { Viewer(db, user.id, user.role, now) }

// The user of a mutation.
pub fn author(db: State, tx: Tx) -> Viewer { Viewer(db, tx.user_id, tx.role, tx.now) }

fn Viewer.new(db: State, id: Str, rank: Int, now: Moment) -> Viewer {
  today = db.today(now)
  Viewer { id, is_manager: roles.is_manager(rank), today, roster: db.roster_from(today) }
}

pub fn check_acts_for(viewer: Viewer, person_id: Str) {
  if viewer.id != person_id and not viewer.is_manager {
    fail calls.forbidden("Only a manager can do that for someone else.")
  }
}

pub fn absence_to_change(db: State, viewer: Viewer, id: Str) -> SavedAbsence {
  saved = db.absences.get(id) else fail calls.not_found("That absence has been canceled.")
  check_acts_for(viewer, saved.person_id)
  if saved.leave.last_day < viewer.today { fail calls.invalid("That absence is already over.") }
  saved
}

pub fn own_tasks(db: State, user: User) -> List<(Text, Task)> {
  rows = db.tasks.all_with_key(it => it.owner, user.id).to_list()
  rows.filter_map(((id, row)) => (id, copy try row.read(private_rows.read_as(user.id))))
}
