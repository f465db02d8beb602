// What other people have done with someone's tasks since they last caught up. This is what an owner
// finds on returning.
import calls { Seen }
import server/backend { Now, Tx, User }
import ./access { Status, Viewer }
import ./cards { Finished }
import ./notes { ShownNote }
import ./state { Details, State }

pub data Report { key id: Text, details: Details, finished: Finished?, notes: List<ShownNote> }

// What catching up would put away: notes by their ids, and finished tasks by theirs and the time.
// The latest time alone wouldn't do, since a task that's reassigned brings older notes with it.
pub data Contents { note_ids: List<Text> = [], finishes: List<(Text, Moment)> = [] }

pub data News { has_returned: Bool, open_count: Int, reports: List<Report>, contents: Contents }

// Someone who is away gets none, so that it's all there when they're back.
export query unread(user: User, db: State, now: Now) -> News? {
  viewer = access.viewer(db, user, now)
  if not viewer.roster.is_present(viewer.id, viewer.today) { return none }
  news = gather(db, viewer)
  if news.has_returned or not news.reports.is_empty() { news } else { none }
}

export mutation catch_up(edit db: State, edit tx: Tx, seen: Seen<Contents>) {
  viewer = access.author(db, tx)
  seen.check_unchanged(gather(db, viewer).contents)
  _ = db.people.update(viewer.id, person => { person.caught_up_at = tx.now })
}

fn gather(db: State, viewer: Viewer) -> News {
  since = db.people.get(viewer.id)?.caught_up_at else Moment.epoch()
  since_day = viewer.day_of(since)
  absences = db.absences.all_with_key(it => it.person, viewer.id).values()
  reports = Status.all.flat_map(status => reports_since(db, viewer, status, since))
  News {
    has_returned: absences.any(it => since_day <= it.leave.last_day < viewer.today),
    open_count: db.tasks.count_by(it => it.open, viewer.id),
    contents: Contents(reports),
    reports,
  }
}

fn reports_since(db: State, viewer: Viewer, status: Status, since: Moment) -> List<Report> {
  var reports = List<Report>()
  for found in access.tasks_of(db, viewer, viewer.id, status) {
    written =
      notes.on_task(db, viewer, found).filter(it => it.author_id != viewer.id and it.at >= since)
    finished_by_other =
      found.task.finish is some(done) and done.person_id != viewer.id and done.at >= since
    if written.is_empty() and not finished_by_other { continue }
    finished = cards.finished(viewer, found)
    reports.push(Report { id: found.id, details: found.task.details, finished, notes: written })
  }

  reports
}

fn Contents.new(reports: [Report]) -> Contents {
  Contents {
    note_ids: reports.flat_map(it => it.notes).map(note => note.id),
    finishes: reports.filter_map(it => (it.id, try it.finished?.at)),
  }
}
