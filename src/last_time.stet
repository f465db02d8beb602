// How the task before this one went. It's read afresh each time, and nothing of it is saved.
import time { Date }
import server/backend { Now, User }
import ./access { Viewer, VisibleTask }
import ./cards { Finished }
import ./notes { ShownNote }
import ./state { State }

// `id` is the earlier task's, and `finished` is none while that's reopened.
pub data LastTime { id: Text, due: Date, finished: Finished?, note: ShownNote? }

// An earlier task that the viewer may not see gives none, just as one that's deleted does.
fn before(db: State, viewer: Viewer, found: VisibleTask) -> LastTime? {
  earlier = try access.find_task(db, viewer, try found.task.previous_id)
  LastTime {
    id: earlier.id,
    due: earlier.task.details.due,
    finished: cards.finished(viewer, earlier),
    note: notes.on_task(db, viewer, earlier).last(),
  }
}

// Last time's note for each of these tasks that has one, by the later task's id.
pub fn notes_for(db: State, viewer: Viewer, task_ids: [Text]) -> Map<Text, ShownNote> {
  var shown = Map<Text, ShownNote>()
  for id in task_ids {
    found = access.find_task(db, viewer, id) else continue
    shown[id] = before(db, viewer, found)?.note else continue
  }

  shown
}

export query one(user: User, db: State, now: Now, task_id: Text) -> LastTime? {
  viewer = access.viewer(db, user, now)
  before(db, viewer, access.task(db, viewer, task_id))
}
