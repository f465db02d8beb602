// What someone holds today, and what's coming their way.
import time { Date }
import server/backend { Now, User }
import ../share/roster { Roster }
import ../share/stretches { Stretch }
import ./access { Viewer }
import ./cards { TaskCard }
import ./last_time
import ./notes { ShownNote }
import ./state { State }

pub data Loan { stretch: Stretch, tasks: List<TaskCard> }

// `days` has those of a task's due date and its later dates that fall in one loan, soonest first.
// This isn't a whole card, since a task that repeats may be under dozens of loans.
pub data ComingTask { key id: Text, title: Text, days: List<Date> }

pub data ComingLoan { stretch: Stretch, tasks: List<ComingTask> }

// `covering` has all of each owner's open tasks, and `coming` only those with a date in the loan.
// `last_notes` is by task, for those in `own` and `covering` that have no note of their own. It
// isn't on the cards, since the other lists that are made of those don't show it.
pub data Desk {
  own: List<TaskCard>,
  covering: List<Loan>,
  coming: List<ComingLoan>,
  last_notes: Map<Text, ShownNote>,
}

// `own` has just someone's own open tasks, which the page shows as lent while they're away.
// `covering` has just the people whose work they hold today, each with just their open tasks.
spec fn Desk.is_right(self, db: State, roster: Roster, user_id: Str, day: Date) -> Bool {
  are_open_of(@own, db, user_id)
    and (every loan in @covering { are_open_of(loan.tasks, db, loan.stretch.owner_id) })
    and every owner_id: Text {
      (any loan in @covering { loan.stretch.owner_id == owner_id })
        == (owner_id != user_id and roster.first_present(owner_id, day) == user_id)
    }
}

spec fn are_open_of(shown: [TaskCard], db: State, owner_id: Str) -> Bool {
  (every card in shown { card.is_open_in(db) and card.owner_id == owner_id }) and every id: Text {
    if db.tasks.row(id) is some(row) and row.owner == owner_id and access.status_of(row) is :open {
      cards.include(shown, id)
    }
  }
}

export query today(user: User, db: State, now: Now) -> Desk {
  claim succeeds and result.is_right(db, db.roster_from(db.today(now)), user.id, db.today(now))
  claim succeeds and every id, note in result.last_notes {
    last_time.is_last_note(note, db, access.viewer(db, user, now), id)
  }

  viewer = access.viewer(db, user, now)
  loans = joined(viewer.loans)
  current = loans.filter(it => it.includes(viewer.today))
  prove every owner_id: Text {
    (any stretch in current { stretch.owner_id == owner_id })
      == stretches.have_day(viewer.loans, owner_id, viewer.today)
  }

  prove every owner_id: Text {
    (any stretch in current { stretch.owner_id == owner_id })
      == (owner_id != user.id and viewer.roster.first_present(owner_id, viewer.today) == user.id)
  }

  prove every stretch in current {
    viewer.roster.first_present(stretch.owner_id, viewer.today) == user.id
  }

  own = cards.open_of(db, viewer, viewer.id)
  prove are_open_of(own, db, user.id)
  covering = current.map(stretch => current_loan(db, viewer, stretch))
  prove every i, loan in covering {
    loan.stretch.owner_id == current[i].owner_id
      and are_open_of(loan.tasks, db, loan.stretch.owner_id)
  }

  coming = coming_loans(db, viewer, loans.filter(it => not it.includes(viewer.today)))
  bare_ids = without_notes(own) + covering.flat_map(loan => without_notes(loan.tasks))
  Desk { own, covering, coming, last_notes: last_time.notes_for(db, viewer, bare_ids) }
}

fn without_notes(shown: [TaskCard]) -> List<Text> {
  shown.filter_map(card => if card.latest_note is none { some(card.id) } else { none })
}

fn current_loan(db: State, viewer: Viewer, stretch: Stretch) -> Loan {
  claim result.stretch.owner_id == stretch.owner_id
  claim if viewer.roster.first_present(stretch.owner_id, viewer.today) == viewer.id {
    are_open_of(result.tasks, db, stretch.owner_id)
  }

  Loan { stretch, tasks: cards.open_of(db, viewer, stretch.owner_id) }
}

// An owner may lend their work hundreds of times, so their tasks are only read once.
fn coming_loans(db: State, viewer: Viewer, later: [Stretch]) -> List<ComingLoan> {
  var open = Map<Text, List<TaskCard>>(), loans = List<ComingLoan>()
  for stretch in later {
    owner_id = stretch.owner_id
    if not open.has(owner_id) { open[owner_id] = cards.open_of(db, viewer, owner_id) }
    tasks = open[owner_id].filter_map(card => coming_task(card, stretch))
    loans.push(ComingLoan { stretch, tasks: tasks.sorted_by(it => it.days[0]) })
  }

  loans
}

fn coming_task(card: TaskCard, stretch: Stretch) -> ComingTask? {
  var days = card.later_dates.filter(day => stretch.includes(day))
  if stretch.includes(card.details.due) { days.push(card.details.due) }
  if days.is_empty() { return none }
  days.sort()
  ComingTask { id: card.id, title: card.details.title, days }
}

// If the work stays with the same holder, and only comes to them by another way, that's still one
// loan. It keeps the chain of its first day.
fn joined(soonest_first: [Stretch]) -> List<Stretch> {
  proved require every stretch in soonest_first { stretch.first_day <= stretch.last_day }
  claim have_same_days(result, soonest_first)

  var loans = List<Stretch>()
  for done, next in soonest_first {
    invariant every loan in loans { loan.first_day <= loan.last_day }
    invariant have_same_days(loans, soonest_first[..done])

    earlier = loans.find_where(
      it => it.owner_id == next.owner_id and stretches.day_after(it.last_day) == next.first_day
    )
    spec before = loans
    if earlier is some(at) { loans[at].last_day = next.last_day } else { loans.push(next) }
    prove every owner_id: Text {
      every day: Date {
        stretches.have_day(loans, owner_id, day)
          == (stretches.have_day(before, owner_id, day)
            or (next.owner_id == owner_id and next.includes(day)))
      }
    }
  }

  loans
}

spec fn have_same_days(these: [Stretch], those: [Stretch]) -> Bool {
  every owner_id: Text {
    every day: Date {
      stretches.have_day(these, owner_id, day) == stretches.have_day(those, owner_id, day)
    }
  }
}
