// How the task before this one went. It's read afresh each time, and nothing of it is saved.
import time { Date }
import server/backend { Now, User }
import ./access { Viewer, VisibleTask }
import ./cards { Finished }
import ./notes { ShownNote }
import ./state { State, Task }

// `id` is the earlier task's, and `finished` is none while that's reopened.
pub data LastTime { id: Text, due: Date, finished: Finished?, note: ShownNote? }

// The task whose finish made this one, if it's still saved and the viewer may see it.
spec fn earlier_id(db: State, viewer: Viewer, task: Task) -> Text? {
  id = try task.previous_id
  if viewer.may_see(try db.tasks.row(id)) { id } else { none }
}

// It gives the saved task as it stands.
spec fn LastTime.is_current(self, db: State, viewer: Viewer) -> Bool {
  db.tasks.row(@id) is some(row)
    and @due == state.inside(row).details.due
    and notes.is_latest(@note, db, @id)
    and match state.inside(row).finish {
      none => @finished is none
      some(finish) => @finished is some(shown)
        and shown.name == viewer.roster.name_of(finish.person_id)
        and shown.at == finish.at
    }
}

spec fn is_last_time(shown: LastTime?, db: State, viewer: Viewer, task: Task) -> Bool {
  shown?.id == earlier_id(db, viewer, task) and if shown is some(it) { it.is_current(db, viewer) }
}

// An earlier task that the viewer may not see gives none, just as one that's deleted does.
fn before(db: State, viewer: Viewer, found: VisibleTask) -> LastTime? {
  claim is_last_time(result, db, viewer, found.task)

  earlier = try access.find_task(db, viewer, try found.task.previous_id)
  LastTime {
    id: earlier.id,
    due: earlier.task.details.due,
    finished: cards.finished(viewer, earlier),
    note: notes.on_task(db, viewer, earlier).last(),
  }
}

// It's the latest note of the task whose finish made this one, and the viewer may see that task.
pub spec fn is_last_note(note: ShownNote, db: State, viewer: Viewer, task_id: Text) -> Bool {
  db.tasks.row(task_id) is some(row)
    and earlier_id(db, viewer, state.inside(row)) is some(id)
    and notes.is_latest(note, db, id)
}

// Last time's note for each of these tasks that has one, by the later task's id.
pub fn notes_for(db: State, viewer: Viewer, task_ids: [Text]) -> Map<Text, ShownNote> {
  claim every id, note in result { is_last_note(note, db, viewer, id) }

  var shown = Map<Text, ShownNote>()
  for id in task_ids {
    found = access.find_task(db, viewer, id) else continue
    shown[id] = before(db, viewer, found)?.note else continue
  }

  shown
}

export query one(user: User, db: State, now: Now, task_id: Text) -> LastTime? {
  spec asker = access.viewer(db, user, now)
  claim succeeds == (db.tasks.row(task_id) is some(row) and asker.may_see(row))
  claim if succeeds and db.tasks.row(task_id) is some(row) {
    is_last_time(result, db, asker, state.inside(row))
  }

  viewer = access.viewer(db, user, now)
  before(db, viewer, access.task(db, viewer, task_id))
}
