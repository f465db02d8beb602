// Uncovered's "Later dates with nobody present": a row for each task that will come round on a day
// when nobody holds its owner's work.
import time { Date }
import ../share/roster { Chain, Roster }
import ../share/stretches { Stretch }
import ./access { Viewer }
import ./cards { TaskCard }
import ./state { State }

// `day` is the first of a task's later dates that nobody holds, and `chain` is that day's.
pub data LaterGap { key id: Text, title: Text, day: Date, chain: Chain, more_count: Int }

// Soonest first.
pub fn for_team(viewer: Viewer, open: [TaskCard]) -> List<LaterGap> {
  claim raise_no_false_alarm(result, viewer, open)
  claim every card in open {
    if viewer.roster.ids().has(card.owner_id) { miss_no_date(result, viewer, card) }
  }

  rows = viewer.roster.ids().flat_map(id => for_owner(viewer, id, open))
  prove every card in open {
    if viewer.roster.ids().has(card.owner_id) { miss_no_date(rows, viewer, card) }
  }

  rows.sorted_by(gap => gap.day)
}

// An owner's chain is followed once for each stretch, and not for each date of each task.
fn for_owner(viewer: Viewer, owner_id: Str, open: [TaskCard]) -> List<LaterGap> {
  claim raise_no_false_alarm(result, viewer, open)
  claim every card in open {
    if card.owner_id == owner_id { miss_no_date(result, viewer, card) }
  }

  theirs = open.filter(card => not card.later_dates.is_empty() and card.owner_id == owner_id)
  last_day = theirs.flat_map(card => card.later_dates).max() else return []
  uncovered = stretches.between(viewer.roster, owner_id, viewer.today, last_day)
    .filter(it => it.chain.holder is none)
  prove every card in theirs { span_just_its_uncovered_dates(uncovered, viewer, card) }
  rows = theirs.filter_map(card => for_task(viewer, card, uncovered))
  prove every card in theirs { miss_no_date(rows, viewer, card) }
  rows
}

fn for_task(viewer: Viewer, card: TaskCard, uncovered: [Stretch]) -> LaterGap? {
  proved require span_just_its_uncovered_dates(uncovered, viewer, card)
  claim if result is some(gap) {
    gap.id == card.id and recurs_uncovered(viewer, card, gap.day)
  }

  claim every day: Date {
    if recurs_uncovered(viewer, card, day) { result is some(gap) and gap.day <= day }
  }

  days = card.later_dates.filter(day => uncovered.any(it => it.includes(day)))
  day = try days.min()
  chain = viewer.roster.chain(card.owner_id, day)
  LaterGap { id: card.id, title: card.details.title, day, chain, more_count: days.size - 1 }
}

// ## What the list promises, in terms of what's saved

// Each row gives an uncovered later date, and no task has one that's missed or that comes sooner
// than its row's.
pub spec fn are_right(rows: [LaterGap], db: State, roster: Roster, today: Date) -> Bool {
  (every gap in rows {
    saved_task_recurs_uncovered(db, roster, today, gap.id, gap.day)
  })
    and every id: Text {
      every day: Date {
        if saved_task_recurs_uncovered(db, roster, today, id, day)
            and db.tasks.row(id) is some(row)
            and db.people.row(row.owner) is not none {
          warn_on_or_before(rows, id, day)
        }
      }
    }
}

// It's a later date of a saved task, and nobody holds its owner's work then.
spec fn saved_task_recurs_uncovered(
  db: State,
  roster: Roster,
  today: Date,
  id: Text,
  day: Date,
) -> Bool {
  db.tasks.row(id) is some(row)
    and state.inside(row).has_later_date(today, day)
    and roster.first_present(row.owner, day) is none
}

// The task has a row, whose date is that day or an earlier one.
spec fn warn_on_or_before(rows: [LaterGap], id: Text, day: Date) -> Bool {
  any gap in rows { gap.id == id and gap.day <= day }
}

// ## The same in terms of cards, which is what the code above is given

spec fn raise_no_false_alarm(rows: [LaterGap], viewer: Viewer, open: [TaskCard]) -> Bool {
  every gap in rows {
    any card in open {
      card.id == gap.id and recurs_uncovered(viewer, card, gap.day)
    }
  }
}

spec fn miss_no_date(rows: [LaterGap], viewer: Viewer, card: TaskCard) -> Bool {
  every day: Date {
    if recurs_uncovered(viewer, card, day) { warn_on_or_before(rows, card.id, day) }
  }
}

spec fn recurs_uncovered(viewer: Viewer, card: TaskCard, day: Date) -> Bool {
  card.later_dates.has(day)
    and viewer.today <= day
    and viewer.roster.first_present(card.owner_id, day) is none
}

spec fn span_just_its_uncovered_dates(
  uncovered: [Stretch],
  viewer: Viewer,
  card: TaskCard,
) -> Bool {
  every day in card.later_dates {
    (any stretch in uncovered { stretch.includes(day) }) == recurs_uncovered(viewer, card, day)
  }
}
