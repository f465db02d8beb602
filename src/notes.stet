// The notes that people leave on a task, for whoever holds it next.
import time { Date }
import server/backend { Now, Tx, User }
import server/private_rows { Private }
import ./access { Viewer, VisibleTask }
import ./state { Note, State }

pub type NoteText = state.NoteText

pub data ShownNote {
  key id: Text,
  author_id: Text,
  author: Text,
  at: Moment,
  day: Date,
  text: Text,
}

pub spec fn ShownNote.is_on(self, db: State, task_id: Text) -> Bool {
  db.note_on(task_id, @id) is some(note)
    and @author_id == note.author_id
    and @at == note.at
    and @text == note.text
}

// No note on the task comes after it, by the order of the store's ids. None means that it has none.
pub spec fn is_latest(shown: ShownNote?, db: State, task_id: Text) -> Bool {
  (if shown is some(note) { note.is_on(db, task_id) }) and every id: Text {
    if db.note_on(task_id, id) is not none { shown is some(note) and id <= note.id }
  }
}

// The oldest is first.
pub fn on_task(db: State, viewer: Viewer, task: VisibleTask) -> List<ShownNote> {
  claim every shown in result { shown.is_on(db, task.id) }
  claim every id: Text {
    if db.note_on(task.id, id) is not none {
      any shown in result { shown.id == id }
    }
  }

  claim is_latest(result.last(), db, task.id)

  access.notes(db, task).map(((id, note)) => ShownNote {
    id,
    author_id: note.author_id,
    author: viewer.roster.name_of(note.author_id),
    at: note.at,
    day: viewer.day_of(note.at),
    text: note.text,
  })
}

export query list(user: User, db: State, now: Now, task_id: Text) -> List<ShownNote> {
  viewer = access.viewer(db, user, now)
  on_task(db, viewer, access.task(db, viewer, task_id))
}

export mutation add(edit db: State, edit tx: Tx, task_id: Text, text: NoteText) {
  write(edit db, edit tx, access.task_for(db, tx, task_id, :note), text)
}

// The task has gained this note, and the notes are otherwise as they were.
pub spec fn is_added_once(before: State, after: State, task_id: Text, note: Note) -> Bool {
  any id: Text {
    before.notes.row((task_id, id)) is none
      and after.note_on(task_id, id) == note
      and after.notes.differs_only_at(before.notes, (task_id, id))
  }
}

pub fn write(edit db: State, edit tx: Tx, task: VisibleTask, text: NoteText) {
  claim is_added_once(old db, db, task.id, Note { author_id: tx.user_id, at: tx.now, text })

  note = Note { author_id: tx.user_id, at: tx.now, text }
  db.notes.insert((task.id, tx.new_id()), Private(task.id, note))
}
