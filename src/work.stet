// Adding a task, and everything that can happen to it afterward.
import calls { Edit, Seen }
import time { Date }
import server/backend { Tx }
import server/private_rows { Private }
import ../share/schedules { Progress }
import ./access { VisibleTask }
import ./cards { Version, WholeTask }
import ./notes { NoteText }
import ./roles
import ./state { Finish, Note, State, Task }

pub type Details = state.Details

export mutation add(edit db: State, edit tx: Tx, owner_id: Text, details: Details) -> Text {
  access.check_acts_for(access.author(db, tx), owner_id)
  check_can_own(db, owner_id)
  id = tx.new_id()
  db.tasks.insert(id, Private(owner_id, Task {
    details,
    progress: progress_of(details, kept: none),
  }))

  id
}

export mutation change(
  edit db: State,
  edit tx: Tx,
  id: Text,
  edited: Edit<Details>,
  moves_later_dates: Bool = false,
) -> Details {
  // Unless it's started afresh, a schedule keeps its start and its place, wherever this task moves.
  claim if succeeds {
    (old db).tasks.row(id) is some(before)
      and db.tasks.row(id) is some(after)
      and state.inside(after).details == result
      and state.inside(after).progress == match result.repeat {
        none => none
        some(repeat)
          if not moves_later_dates
            and state.inside(before).details.repeat?.interval == repeat.interval =>
              state.inside(before).progress
        some(_) => Progress { start: result.due, reached: result.due }
      }
  }

  found = access.task_for(db, tx, id, :change)
  details = edited.over(found.task.details)
  is_afresh = moves_later_dates or details.repeat?.interval != found.task.details.repeat?.interval
  progress = progress_of(details, kept: if is_afresh { none } else { found.task.progress })
  changed = Task { ..found.task, details, progress }
  if changed != found.task { _ = save(edit db, id, found.owner_id, changed) }

  details
}

// What follows a task that has been finished.
pub type Sequel = never_repeated | was_last | next_due(Date)

// With the task's new `version`, the page can undo the finish.
pub data Outcome { version: Version, sequel: Sequel }

// The note goes in the same change as the finish, so neither is ever saved without the other.
export mutation finish(
  edit db: State,
  edit tx: Tx,
  seen: Seen<Version>,
  note: NoteText? = none,
) -> Outcome {
  // Today's holder or a manager can always finish an open task, if their screen is up to date.
  claim if (old db).tasks.row(seen.value.id) is some(row)
      and state.inside(row).finish is none
      and state.inside(row).revision == seen.value.revision
      and (roles.is_manager(tx.role) or (old db).is_held_by(row.owner, tx.user_id, tx.now)) {
    succeeds
      and db.tasks.row(seen.value.id) is some(saved)
      and state.inside(saved).finish?.person_id == tx.user_id
  }

  // It adds no task but the one that the rules check, and changes no other.
  claim every id: Text {
    if succeeds
        and id != seen.value.id
        and not identical(db.tasks.row(id), (old db).tasks.row(id)) {
      db.tasks.row(seen.value.id) is some(saved) and state.inside(saved).finish?.next_id == id
    }
  }

  // The note that came with it is on the finished task, just once, and no other note has changed.
  claim if succeeds {
    if note is some(text) {
      notes.is_added_once(old db, db, seen.value.id, Note {
        author_id: tx.user_id,
        at: tx.now,
        text,
      })
    } else {
      identical(db.notes, (old db).notes)
    }
  }

  found = access.task_for(db, tx, seen.value.id, :finish)
  seen.check_unchanged(Version(found))
  if note is some(text) { notes.write(edit db, edit tx, found, text) }
  (next_id, sequel) = add_next(edit db, edit tx, found)
  done = Finish { id: tx.new_id(), person_id: tx.user_id, at: tx.now, next_id }
  details = Details { ..found.task.details, repeat: none }
  finished = Task { ..found.task, details, finish: done, progress: none }
  Outcome { version: save(edit db, found.id, found.owner_id, finished), sequel }
}

// This doesn't ask `check_can_own`, since a schedule goes on even if its owner has left.
fn add_next(edit db: State, edit tx: Tx, found: VisibleTask) -> (Text?, Sequel) {
  claim if found.task.next(found.id) is some(next) {
    result.0 is some(id)
      and result.1 == :next_due(next.details.due)
      and db.tasks.differs_only_at((old db).tasks, id)
      and (old db).tasks.row(id) is none
      and db.tasks.row(id) is some(row)
      and row.owner == found.owner_id
      and identical(state.inside(row), next)
  } else {
    result.0 is none and identical(db.tasks, (old db).tasks)
  }

  if found.task.details.repeat is none { return (none, :never_repeated) }
  next = found.task.next(found.id) else return (none, :was_last)
  if not db.people.has(found.owner_id) { panic("someone who owns a task isn't removed") }
  id = tx.new_id()
  db.tasks.insert(id, Private(found.owner_id, next))
  (id, :next_due(next.details.due))
}

export mutation reopen(edit db: State, edit tx: Tx, seen: Seen<Version>) {
  // So no date is doubled: the next task stays, and this one doesn't get its schedule back.
  claim if succeeds {
    db.tasks.differs_only_at((old db).tasks, seen.value.id)
      and db.tasks.row(seen.value.id) is some(saved)
      and state.inside(saved).schedule() is none
  }

  found = access.task_for(db, tx, seen.value.id, :reopen)
  seen.check_unchanged(Version(found))
  _ = save(edit db, found.id, found.owner_id, Task { ..found.task, finish: none })
}

// Unlike lending, this is for good.
export mutation reassign(edit db: State, edit tx: Tx, seen: Seen<Version>, owner_id: Text) {
  claim if succeeds {
    (old db).tasks.row(seen.value.id) is some(before)
      and db.tasks.row(seen.value.id) is some(after)
      and after.owner == owner_id
      and state.inside(after).schedule() == state.inside(before).schedule()
  }

  found = access.task_for(db, tx, seen.value.id, :reassign)
  seen.check_unchanged(Version(found))
  check_can_own(db, owner_id)
  _ = save(edit db, found.id, owner_id, found.task)
}

export mutation delete(edit db: State, edit tx: Tx, seen: Seen<WholeTask>) {
  found = access.task_for(db, tx, seen.value.version.id, :delete)
  seen.check_unchanged(WholeTask(db, found))
  _ = db.notes.remove_range(:under(found.id))
  db.tasks.remove(found.id)
}

fn check_can_own(db: State, owner_id: Str) {
  if db.people.get(owner_id)?.is_active() != true {
    fail calls.invalid("That person isn't on the team.")
  }
}

// With nothing `kept`, the schedule starts at the due date.
fn progress_of(details: Details, kept: Progress?) -> Progress? {
  repeat = try details.repeat
  progress = kept else Progress { start: details.due, reached: details.due }
  if repeat.until is some(until) and until < progress.start {
    fail calls.invalid("“Until” can't be before the schedule starts, on {progress.start}.")
  }

  progress
}

fn save(edit db: State, id: Str, owner_id: Str, task: Task) -> Version {
  claim db.tasks.differs_only_at(old db.tasks, id)
  claim db.tasks.row(id) is some(row)
    and row.owner == owner_id
    and identical(state.inside(row), Task { ..task, revision: state.inside(row).revision })

  revision = task.revision + 1
  db.tasks.put(id, Private(owner_id, Task { ..task, revision }))
  Version { id, revision }
}
