// What other people have done with someone's tasks since they last caught up. This is what an owner
// finds on returning.
import calls { Seen }
import server/backend { Now, Tx, User }
import ./access { Status, Viewer, VisibleTask }
import ./cards { Finished }
import ./notes { ShownNote }
import ./state { Details, Person, State }

pub data Report { key id: Text, details: Details, finished: Finished?, notes: List<ShownNote> }

// What catching up would put away: notes by their ids, and finished tasks by theirs and the time.
// The latest time alone wouldn't do, since a task that's reassigned brings older notes with it.
pub data Contents { note_ids: List<Text> = [], finishes: List<(Text, Moment)> = [] }

pub data News { has_returned: Bool, open_count: Int, reports: List<Report>, contents: Contents }

// Someone else has written it on a task of the owner's, since they last caught up.
spec fn is_unread(db: State, owner_id: Text, task_id: Text, note_id: Text) -> Bool {
  db.people.row(owner_id) is some(owner)
    and db.tasks.row(task_id)?.owner == owner_id
    and is_news(db, owner_id, task_id, note_id, owner)
}

spec fn is_news(db: State, owner_id: Text, task_id: Text, note_id: Text, owner: Person) -> Bool {
  db.note_on(task_id, note_id) is some(note)
    and note.author_id != owner_id
    and if owner.caught_up_id is some(mark) {
      note_id > mark
    } else {
      note.at >= owner.caught_up_at
    }
}

spec fn Report.shows(self, db: State, note_id: Text) -> Bool {
  any shown in @notes { shown.id == note_id and shown.is_on(db, @id) }
}

spec fn show(reports: [Report], db: State, task_id: Text, note_id: Text) -> Bool {
  any report in reports { report.id == task_id and report.shows(db, note_id) }
}

spec fn News.has_every_note(self, db: State, owner_id: Text) -> Bool {
  every task_id: Text {
    every note_id: Text {
      if is_unread(db, owner_id, task_id, note_id) { show(@reports, db, task_id, note_id) }
    }
  }
}

// Someone who is away gets none, so that it's all there when they're back.
export query unread(user: User, db: State, now: Now) -> News? {
  // An owner who is back is shown every note that others have left, even on a finished task.
  claim succeeds and every task_id: Text {
    every note_id: Text {
      if db.is_at_work(user.id, db.today(now)) and is_unread(db, user.id, task_id, note_id) {
        result is some(news) and show(news.reports, db, task_id, note_id)
      }
    }
  }

  viewer = access.viewer(db, user, now)
  if not viewer.roster.is_present(viewer.id, viewer.today) { return none }
  news = gather(db, viewer)
  if news.has_returned or not news.reports.is_empty() { news } else { none }
}

export mutation catch_up(edit db: State, edit tx: Tx, seen: Seen<Contents>) {
  // No note is put away that wasn't on their screen.
  claim every task_id: Text {
    every note_id: Text {
      if succeeds and is_unread(old db, tx.user_id, task_id, note_id) {
        seen.value.note_ids.has(note_id)
      }
    }
  }

  viewer = access.author(db, tx)
  seen.check_unchanged(gather(db, viewer).contents)
  mark = tx.new_id()
  _ = db.people.update(viewer.id, person => {
    person.caught_up_at = tx.now
    person.caught_up_id = mark
  })
}

fn gather(db: State, viewer: Viewer) -> News {
  claim result.has_every_note(db, viewer.id)
  claim every id: Text {
    result.contents.note_ids.has(id) == any report in result.reports {
      any note in report.notes { note.id == id }
    }
  }

  owner = db.people.get(viewer.id) else panic("every account is saved with a person")
  since_day = viewer.day_of(owner.caught_up_at)
  absences = db.absences.all_with_key(it => it.person, viewer.id).values()
  reports = reports_since(db, viewer, :open, owner) + reports_since(db, viewer, :finished, owner)
  News {
    has_returned: absences.any(it => since_day <= it.leave.last_day < viewer.today),
    open_count: db.tasks.count_by(it => it.open, viewer.id),
    contents: Contents(reports),
    reports,
  }
}

fn reports_since(db: State, viewer: Viewer, status: Status, owner: Person) -> List<Report> {
  claim every task_id: Text {
    every note_id: Text {
      if db.tasks.row(task_id) is some(row)
          and row.owner == viewer.id
          and access.status_of(row) == status
          and is_news(db, viewer.id, task_id, note_id, owner) {
        show(result, db, task_id, note_id)
      }
    }
  }

  own = access.tasks_of(db, viewer, viewer.id, status)
  own.filter_map(found => report_since(db, viewer, found, owner))
}

// Returns none if nobody else has written on the task or finished it.
fn report_since(db: State, viewer: Viewer, found: VisibleTask, owner: Person) -> Report? {
  claim every note_id: Text {
    if is_news(db, viewer.id, found.id, note_id, owner) {
      result is some(report) and report.id == found.id and report.shows(db, note_id)
    }
  }

  written = notes.on_task(db, viewer, found)
    .filter(it => it.author_id != viewer.id and owner.caught_up_before(it.id, it.at))
  finished_by_other = found.task.finish is some(done)
    and done.person_id != viewer.id
    and owner.caught_up_before(done.id, done.at)
  if written.is_empty() and not finished_by_other { return none }
  finished = cards.finished(viewer, found)
  Report { id: found.id, details: found.task.details, finished, notes: written }
}

fn Contents.new(reports: [Report]) -> Contents {
  Contents {
    note_ids: reports.flat_map(it => it.notes).map(note => note.id),
    finishes: reports.filter_map(it => (it.id, try it.finished?.at)),
  }
}
