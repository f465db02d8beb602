// For managers: the open tasks, and their later dates, that nobody is there to hold.
import time { Date }
import server/backend { Now, Staff }
import ../share/roster { Chain, Roster }
import ../share/stretches { Stretch }
import ./access { Viewer }
import ./cards { TaskCard }
import ./roles
import ./state { State }

// `day` is the first of a task's later dates that nobody holds, and `chain` is that day's.
pub data LaterGap { key id: Text, title: Text, day: Date, chain: Chain, more_count: Int }

// Nobody holds `for_now` either, but someone will on the day that each is due.
pub data Gaps { when_due: List<TaskCard>, for_now: List<TaskCard>, later: List<LaterGap> }

// Each list has just the open tasks that belong on it. An overdue task is judged by today.
spec fn Gaps.are_all_in(self, db: State, roster: Roster, today: Date) -> Bool {
  (every card in @when_due + @for_now { card.is_open_in(db) }) and every id: Text {
    if db.tasks.row(id) is some(row)
        and access.status_of(row) is :open
        and db.people.row(row.owner) is not none {
      is_held_when_due =
        roster.first_present(row.owner, max(state.inside(row).details.due, today)) is not none
      is_held_today = roster.first_present(row.owner, today) is not none
      cards.include(@when_due, id) == (not is_held_when_due)
        and cards.include(@for_now, id) == (is_held_when_due and not is_held_today)
    }
  }
}

// It's a later date of a saved task, and nobody holds its owner's work then.
spec fn is_later_gap(db: State, roster: Roster, today: Date, id: Text, day: Date) -> Bool {
  db.tasks.row(id) is some(row)
    and state.inside(row).has_later_date(today, day)
    and roster.first_present(row.owner, day) is none
}

// Each row gives such a date, and no task has one that's missed or that comes sooner than its
// row's.
spec fn are_later_gaps(rows: [LaterGap], db: State, roster: Roster, today: Date) -> Bool {
  (every gap in rows { is_later_gap(db, roster, today, gap.id, gap.day) }) and every id: Text {
    every day: Date {
      if is_later_gap(db, roster, today, id, day)
          and db.tasks.row(id) is some(row)
          and db.people.row(row.owner) is not none {
        have_by(rows, id, day)
      }
    }
  }
}

spec fn have_by(rows: [LaterGap], id: Text, day: Date) -> Bool {
  any gap in rows { gap.id == id and gap.day <= day }
}

spec fn is_gap_of(card: TaskCard, viewer: Viewer, day: Date) -> Bool {
  card.later_dates.has(day)
    and viewer.today <= day
    and viewer.roster.first_present(card.owner_id, day) is none
}

export query list(manager: Staff, db: State, now: Now) -> Gaps {
  claim if roles.is_manager(manager.role) {
    succeeds
      and result.are_all_in(db, db.roster_from(db.today(now)), db.today(now))
      and are_later_gaps(result.later, db, db.roster_from(db.today(now)), db.today(now))
  }

  find(db, access.manager(db, manager, now))
}

export query count(manager: Staff, db: State, now: Now) -> Int {
  found = find(db, access.manager(db, manager, now))
  Set.of(found.when_due.map(it => it.id) + found.later.map(it => it.id)).size
}

fn find(db: State, viewer: Viewer) -> Gaps {
  proved require db.has_roster(viewer.today, viewer.roster)
  claim if viewer.is_manager { result.are_all_in(db, viewer.roster, viewer.today) }
  claim if viewer.is_manager {
    are_later_gaps(result.later, db, viewer.roster, viewer.today)
  }

  open = all_open(db, viewer)
  Gaps {
    when_due: open.filter(card => card.when_due.holder is none),
    for_now: open.filter(card => card.today.holder is none and card.when_due.holder is not none),
    later: later_gaps(viewer, open),
  }
}

// Soonest first.
fn later_gaps(viewer: Viewer, open: [TaskCard]) -> List<LaterGap> {
  claim every gap in result {
    any card in open { card.id == gap.id and is_gap_of(card, viewer, gap.day) }
  }

  claim every card in open {
    every day: Date {
      if viewer.roster.ids().has(card.owner_id) and is_gap_of(card, viewer, day) {
        have_by(result, card.id, day)
      }
    }
  }

  rows = viewer.roster.ids().flat_map(id => later_gaps_of(viewer, id, open))
  prove every card in open {
    every day: Date {
      if viewer.roster.ids().has(card.owner_id) and is_gap_of(card, viewer, day) {
        have_by(rows, card.id, day)
      }
    }
  }

  rows.sorted_by(gap => gap.day)
}

// An owner's chain is followed once for each stretch, and not for each date of each task.
fn later_gaps_of(viewer: Viewer, owner_id: Str, open: [TaskCard]) -> List<LaterGap> {
  claim every gap in result {
    any card in open { card.id == gap.id and is_gap_of(card, viewer, gap.day) }
  }

  claim every card in open {
    every day: Date {
      if card.owner_id == owner_id and is_gap_of(card, viewer, day) {
        have_by(result, card.id, day)
      }
    }
  }

  theirs = open.filter(card => not card.later_dates.is_empty() and card.owner_id == owner_id)
  last_day = theirs.flat_map(card => card.later_dates).max() else return []
  uncovered = stretches.between(viewer.roster, owner_id, viewer.today, last_day)
    .filter(it => it.chain.holder is none)
  prove every card in theirs { has_true_gaps(card, viewer, uncovered) }
  rows = theirs.filter_map(card => later_gap(viewer, card, uncovered))
  prove every gap in rows {
    any card in theirs { card.id == gap.id and is_gap_of(card, viewer, gap.day) }
  }

  prove every card in theirs {
    every day: Date {
      if is_gap_of(card, viewer, day) { have_by(rows, card.id, day) }
    }
  }

  rows
}

spec fn has_true_gaps(card: TaskCard, viewer: Viewer, uncovered: [Stretch]) -> Bool {
  every day in card.later_dates {
    (any stretch in uncovered { stretch.includes(day) }) == is_gap_of(card, viewer, day)
  }
}

fn later_gap(viewer: Viewer, card: TaskCard, uncovered: [Stretch]) -> LaterGap? {
  proved require has_true_gaps(card, viewer, uncovered)
  claim if result is some(gap) { gap.id == card.id and is_gap_of(card, viewer, gap.day) }
  claim every day: Date {
    if is_gap_of(card, viewer, day) { result is some(gap) and gap.day <= day }
  }

  days = card.later_dates.filter(day => uncovered.any(it => it.includes(day)))
  day = try days.min()
  chain = viewer.roster.chain(card.owner_id, day)
  LaterGap { id: card.id, title: card.details.title, day, chain, more_count: days.size - 1 }
}

// Soonest due first.
fn all_open(db: State, viewer: Viewer) -> List<TaskCard> {
  proved require db.has_roster(viewer.today, viewer.roster)
  claim every card in result { card.is_open_in(db) and card.has_true_holders(viewer) }
  claim every card in result { card.looks_ahead_in(db, viewer.today) }
  claim every id: Text {
    if viewer.is_manager
        and db.tasks.row(id) is some(row)
        and access.status_of(row) is :open
        and db.people.row(row.owner) is not none {
      cards.include(result, id)
    }
  }

  open = viewer.roster.ids().flat_map(id => cards.open_of(db, viewer, id))
  prove every card in open { card.is_open_in(db) and card.has_true_holders(viewer) }
  prove every id: Text {
    if viewer.is_manager
        and db.tasks.row(id) is some(row)
        and access.status_of(row) is :open
        and db.people.row(row.owner) is not none {
      viewer.roster.ids().has(row.owner) and viewer.may_see(row) and cards.include(open, id)
    }
  }

  open.sorted_by(card => card.details.due)
}
