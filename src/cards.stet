// A task, as the screens show it.
import time { Date }
import server/backend { Now, User }
import ../share/roster { Chain }
import ./access { TaskAction, Viewer, VisibleTask }
import ./notes { ShownNote }
import ./state { Details, State, Task }

// What someone was looking at when they pressed a button. If the task has changed since, the press
// is refused.
pub data Version { id: Text, revision: Int }

pub fn Version.new(found: VisibleTask) -> Version {
  Version { id: found.id, revision: found.task.revision }
}

// Deleting a task also destroys its notes. They're only ever added to, so a count will do.
pub data WholeTask { version: Version, note_count: Int }

pub fn WholeTask.new(db: State, found: VisibleTask) -> WholeTask {
  WholeTask { version: Version(found), note_count: db.notes.count_under(found.id) }
}

pub data Finished { name: Text, at: Moment, day: Date }

pub fn finished(viewer: Viewer, found: VisibleTask) -> Finished? {
  done = try found.task.finish
  Finished { name: viewer.roster.name_of(done.person_id), at: done.at, day: viewer.day_of(done.at) }
}

pub data TaskCard {
  key id: Text,
  version: Version,
  whole: WholeTask,
  details: Details,
  owner_id: Text,
  today: Chain,
  when_due: Chain,          // For an overdue task, this is today's chain.
  later_dates: List<Date>,  // Soonest first.
  finished: Finished?,
  latest_note: ShownNote?,
  allowed: List<TaskAction>,
}

pub spec fn TaskCard.has_true_holders(self, viewer: Viewer) -> Bool {
  @today.holder == viewer.roster.first_present(@owner_id, viewer.today)
    and @when_due.holder == viewer.roster.first_present(@owner_id, max(@details.due, viewer.today))
}

pub spec fn TaskCard.has_later_dates_of(self, task: Task, today: Date) -> Bool {
  every day: Date { @later_dates.has(day) == task.has_later_date(today, day) }
}

// It has just the later dates of the saved task.
pub spec fn TaskCard.looks_ahead_in(self, db: State, today: Date) -> Bool {
  db.tasks.row(@id) is some(row) and @has_later_dates_of(state.inside(row), today)
}

pub fn TaskCard.new(db: State, viewer: Viewer, found: VisibleTask) -> TaskCard {
  claim result.id == found.id and result.owner_id == found.owner_id
  claim result.details == found.task.details and result.has_true_holders(viewer)
  claim result.has_later_dates_of(found.task, viewer.today)

  roster = viewer.roster
  task = found.task
  TaskCard {
    id: found.id,
    version: Version(found),
    whole: WholeTask(db, found),
    details: task.details,
    owner_id: found.owner_id,
    today: roster.chain(found.owner_id, viewer.today),
    when_due: roster.chain(found.owner_id, max(task.details.due, viewer.today)),
    later_dates: task.schedule()?.later_dates(viewer.today) else [],
    finished: finished(viewer, found),
    latest_note: notes.on_task(db, viewer, found).last(),
    allowed: TaskAction.all.filter(action => access.task_refusal(viewer, found, action) is none),
  }
}

export query one(user: User, db: State, now: Now, id: Text) -> TaskCard {
  viewer = access.viewer(db, user, now)
  TaskCard(db, viewer, access.task(db, viewer, id))
}

// It shows a saved task that isn't finished.
pub spec fn TaskCard.is_open_in(self, db: State) -> Bool {
  db.tasks.row(@id) is some(row)
    and access.status_of(row) is :open
    and row.owner == @owner_id
    and state.inside(row).details == @details
}

pub spec fn include(shown: [TaskCard], id: Str) -> Bool {
  any card in shown { card.id == id }
}

pub fn open_of(db: State, viewer: Viewer, owner_id: Str) -> List<TaskCard> {
  claim every card in result {
    card.is_open_in(db) and card.owner_id == owner_id and card.has_true_holders(viewer)
  }

  claim every card in result { card.looks_ahead_in(db, viewer.today) }

  claim every id: Text {
    if db.tasks.row(id) is some(row)
        and row.owner == owner_id
        and access.status_of(row) is :open
        and viewer.may_see(row) {
      include(result, id)
    }
  }

  access.tasks_of(db, viewer, owner_id, :open).map(found => TaskCard(db, viewer, found))
}
