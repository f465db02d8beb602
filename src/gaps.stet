// For managers: the open tasks that nobody is there to hold.
import server/backend { Now, Staff }
import ./access { Viewer }
import ./cards { TaskCard }
import ./state { State }

// Nobody holds `for_now` either, but someone will on the day that each is due.
pub data Gaps { when_due: List<TaskCard>, for_now: List<TaskCard> }

export query list(manager: Staff, db: State, now: Now) -> Gaps {
  find(db, access.manager(db, manager, now))
}

export query count(manager: Staff, db: State, now: Now) -> Int {
  find(db, access.manager(db, manager, now)).when_due.size
}

fn find(db: State, viewer: Viewer) -> Gaps {
  open = viewer.roster.ids()
    .flat_map(id => cards.open_of(db, viewer, id))
    .sorted_by(card => card.details.due)
  Gaps {
    when_due: open.filter(card => card.when_due.holder is none),
    for_now: open.filter(card => card.today.holder is none and card.when_due.holder is not none),
  }
}
