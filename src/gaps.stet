// For managers: the open tasks, and their later dates, that nobody is there to hold.
import time { Date }
import server/backend { Now, Staff }
import ../share/roster { Roster }
import ./access { Viewer }
import ./cards { TaskCard }
import ./later_gaps { LaterGap }
import ./roles
import ./state { State }

// Nobody holds `for_now` either, but someone will on the day that each is due.
pub data Gaps { when_due: List<TaskCard>, for_now: List<TaskCard>, later: List<LaterGap> }

// Each list has just the open tasks that belong on it. An overdue task is judged by today.
spec fn Gaps.are_all_in(self, db: State, roster: Roster, today: Date) -> Bool {
  (every card in @when_due + @for_now { card.is_open_in(db) }) and every id: Text {
    if db.tasks.row(id) is some(row)
        and access.status_of(row) is :open
        and db.people.row(row.owner) is not none {
      is_held_when_due =
        roster.first_present(row.owner, max(state.inside(row).details.due, today)) is not none
      is_held_today = roster.first_present(row.owner, today) is not none
      cards.include(@when_due, id) == (not is_held_when_due)
        and cards.include(@for_now, id) == (is_held_when_due and not is_held_today)
    }
  }
}

export query list(manager: Staff, db: State, now: Now) -> Gaps {
  claim if roles.is_manager(manager.role) {
    succeeds
      and result.are_all_in(db, db.roster_from(db.today(now)), db.today(now))
      and later_gaps.are_right(result.later, db, db.roster_from(db.today(now)), db.today(now))
  }

  find(db, access.manager(db, manager, now))
}

export query count(manager: Staff, db: State, now: Now) -> Int {
  found = find(db, access.manager(db, manager, now))
  Set.of(found.when_due.map(it => it.id) + found.later.map(it => it.id)).size
}

fn find(db: State, viewer: Viewer) -> Gaps {
  proved require db.has_roster(viewer.today, viewer.roster)
  claim if viewer.is_manager { result.are_all_in(db, viewer.roster, viewer.today) }
  claim if viewer.is_manager {
    later_gaps.are_right(result.later, db, viewer.roster, viewer.today)
  }

  open = all_open(db, viewer)
  Gaps {
    when_due: open.filter(card => card.when_due.holder is none),
    for_now: open.filter(card => card.today.holder is none and card.when_due.holder is not none),
    later: later_gaps.for_team(viewer, open),
  }
}

// Soonest due first.
fn all_open(db: State, viewer: Viewer) -> List<TaskCard> {
  proved require db.has_roster(viewer.today, viewer.roster)
  claim every card in result { card.is_open_in(db) and card.has_true_holders(viewer) }
  claim every card in result { card.looks_ahead_in(db, viewer.today) }
  claim every id: Text {
    if viewer.is_manager
        and db.tasks.row(id) is some(row)
        and access.status_of(row) is :open
        and db.people.row(row.owner) is not none {
      cards.include(result, id)
    }
  }

  open = viewer.roster.ids().flat_map(id => cards.open_of(db, viewer, id))
  prove every id: Text {
    if viewer.is_manager
        and db.tasks.row(id) is some(row)
        and access.status_of(row) is :open
        and db.people.row(row.owner) is not none {
      viewer.roster.ids().has(row.owner) and viewer.may_see(row) and cards.include(open, id)
    }
  }

  open.sorted_by(card => card.details.due)
}
