// Adding a task, and everything that can happen to it afterward.
import calls { Edit, Seen }
import server/backend { Tx }
import server/private_rows { Private }
import ./access { Viewer }
import ./cards { Version }
import ./state { Finish, State, Task }

pub type Details = state.Details

export mutation add(edit db: State, edit tx: Tx, owner_id: Text, details: Details) -> Text {
  viewer = access.author(db, tx)
  access.check_acts_for(viewer, owner_id)
  check_can_own(viewer, owner_id)
  id = tx.new_id()
  db.tasks.insert(id, Private(owner_id, Task { details }))
  id
}

export mutation change(edit db: State, edit tx: Tx, id: Text, edited: Edit<Details>) -> Details {
  found = access.task_for(db, access.author(db, tx), id, :change)
  details = edited.over(found.task.details)
  if details != found.task.details {
    _ = save(edit db, id, found.owner_id, Task { ..found.task, details })
  }

  details
}

// Returns the new version, with which the page can undo this.
export mutation finish(edit db: State, edit tx: Tx, seen: Seen<Version>) -> Version {
  viewer = access.author(db, tx)
  found = access.task_for(db, viewer, seen.value.id, :finish)
  seen.check_unchanged(Version(found))
  finished = Task { ..found.task, finish: Finish { person_id: viewer.id, at: tx.now } }
  save(edit db, found.id, found.owner_id, finished)
}

export mutation reopen(edit db: State, edit tx: Tx, seen: Seen<Version>) {
  found = access.task_for(db, access.author(db, tx), seen.value.id, :reopen)
  seen.check_unchanged(Version(found))
  _ = save(edit db, found.id, found.owner_id, Task { ..found.task, finish: none })
}

// Unlike lending, this is for good.
export mutation reassign(edit db: State, edit tx: Tx, seen: Seen<Version>, owner_id: Text) {
  viewer = access.author(db, tx)
  found = access.task_for(db, viewer, seen.value.id, :reassign)
  seen.check_unchanged(Version(found))
  check_can_own(viewer, owner_id)
  _ = save(edit db, found.id, owner_id, found.task)
}

export mutation delete(edit db: State, edit tx: Tx, seen: Seen<Version>) {
  found = access.task_for(db, access.author(db, tx), seen.value.id, :delete)
  seen.check_unchanged(Version(found))
  _ = db.notes.remove_range(:under(found.id))
  db.tasks.remove(found.id)
}

fn check_can_own(viewer: Viewer, owner_id: Str) {
  if not viewer.roster.is_active(owner_id) { fail calls.invalid("That person isn't on the team.") }
}

fn save(edit db: State, id: Str, owner_id: Str, task: Task) -> Version {
  revision = task.revision + 1
  db.tasks.put(id, Private(owner_id, Task { ..task, revision }))
  Version { id, revision }
}
