// What the server saves. rules.stet says how it may change, and saved_roster.stet reads the team's
// roster from it.
part rules, saved_roster, proofs/saved_roster

import time { Date }
import tzdata
import zone { Zone }
import server/members
import server/private_rows { Private }
import server/saved_state { Tx }
import server/store
import ../share/roster { Absence, Colleague, Leave, Roster }
import ../share/schedules { Progress, Repeat, Schedule }
import ./names
import ./roles { Role }

// A form shows the message that follows each `where`.
pub type UserName = Text
  where not it.is_blank() and it.char_count() <= 100, "Enter a name of up to 100 characters."

// `has_joined` turns true when they accept their invitation, and `has_left` while they're disabled.
// `caught_up_at` is when they last said that they'd read the news about their tasks, and
// `caught_up_id` is an id that was made then.
pub data Person {
  name: UserName,
  has_joined: Bool,
  has_left: Bool = false,
  caught_up_at: Moment = Moment.epoch(),
  caught_up_id: Text? = none,
}

// Whether a note or a finish was saved after they last caught up. Ids keep their order even if the
// clock is set back. An earlier release saved only the time.
pub fn Person.caught_up_before(self, id: Str, at: Moment) -> Bool {
  if @caught_up_id is some(mark) { mark < id } else { @caught_up_at <= at }
}

// Only someone who can sign in can be given work.
pub fn Person.is_active(self) -> Bool { @has_joined and not @has_left }

// `entered_by` is whoever last changed it, which may be a manager.
pub data SavedAbsence { person_id: Text, leave: Leave, entered_by: Text }
  where leave.deputy_id != person_id

pub fn SavedAbsence.shown(self, id: Str) -> Absence {
  Absence { id, person_id: @person_id, leave: @leave, entered_by: @entered_by }
}

pub data AbsenceIndexes { person: store.Index<Text> }

pub AbsenceIndexes is store.Indexes<Text, SavedAbsence> {
  fn add_keys(edit self, _id: Text, absence: SavedAbsence) { @person.add(absence.person_id) }
}

pub type Title = Text
  where not it.is_blank() and it.char_count() <= 200, "Enter a title of up to 200 characters."

pub type Instructions = Text where it.char_count() <= 4_000, "Keep this to 4,000 characters."

// What an owner says about their task.
pub data Details {
  title: Title,
  due: Date,
  instructions: Instructions = "",
  repeat: Repeat? = none,
}

// `next_id` is the task that this finish made, whose `previous_id` leads back. The rules go by
// those, and "Last time" by `previous_id`, which lasts through a reopening.
pub data Finish { person_id: Text, at: Moment, id: Text = "", next_id: Text? = none }

// A task's owner is the owner of its Private row. Its holder isn't saved, but is worked out from
// the absences, so nothing has to happen at midnight. `revision` goes up with each change.
pub data Task {
  details: Details,
  finish: Finish? = none,
  revision: Int = 1,
  progress: Progress? = none,
  previous_id: Text? = none,
} where (details.repeat is none) == (progress is none) and (finish is none or progress is none)

pub fn Task.schedule(self) -> Schedule? {
  Schedule { repeat: try @details.repeat, progress: try @progress }
}

// The task that follows this one, which is saved under `id`. Returns none if there's no other date.
pub fn Task.next(self, id: Str) -> Task? {
  claim if result is some(next) {
    next.finish is none
      and next.previous_id == id
      and next.progress?.start == @progress?.start
      and next.details == Details { ..@details, due: next.details.due }
  }

  // The dates that were to come are just the next task's, and then those that it leaves to come.
  claim every day: Date {
    @awaits(day) == (result is some(next) and (day == next.details.due or next.awaits(day)))
  }

  claim every day: Date {
    if result is some(next) and next.awaits(day) { next.details.due < day }
  }

  schedule = try @schedule()
  due = try schedule.next_date()
  Task {
    details: Details { ..@details, due },
    progress: Progress { ..schedule.progress, reached: due },
    previous_id: id,
  }
}

// It's a date of the task's schedule that hasn't become a task yet.
pub spec fn Task.awaits(self, day: Date) -> Bool {
  @schedule() is some(schedule) and schedule.awaits(day)
}

pub spec fn Task.has_later_date(self, today: Date, day: Date) -> Bool {
  @awaits(day) and schedules.is_in_year_ahead(today, day)
}

// Both of these are by owner.
pub data TaskIndexes { open: store.Index<Text>, finished: store.Index<Text> }

pub TaskIndexes is store.Indexes<Text, Private<Task>> {
  fn add_keys(edit self, _id: Text, row: Private<Task>) {
    if row.read_for_index(@open).finish is none {
      @open.add(row.owner)
    } else {
      @finished.add(row.owner)
    }
  }
}

pub type NoteText = Text
  where not it.is_blank() and it.char_count() <= 2_000, "Write a note of up to 2,000 characters."

pub data Note { author_id: Text, at: Moment, text: NoteText }

pub type State {
  pub time_zone: Text = "UTC",
  pub people: store.Table<Text, Person> = store.Table(),  // by account id
  pub absences: store.Table<Text, SavedAbsence, store.InMemory, AbsenceIndexes> = store.Table(),
  pub tasks: store.Table<Text, Private<Task>, store.InMemory, TaskIndexes> = store.Table(),

  // By the task's id, and then the note's. A note's row is owned by its task, and not by a person,
  // so whoever can see the task can read it.
  pub notes: store.Table<(Text, Text), Private<Note>> = store.Table(),
}

pub State is store.Tables

pub const database = saved_state.Database<State>.new()

// Users sign in with an email address that they've shown is theirs. Their session is in a cookie.
pub const store_options: saved_state.Options = saved_state.Options {
  members: members.Options {
    token_transport: :cookie,
    names: :confirmed_emails,
    // So that an admin who leaves can be removed by another. Any admin can then demote or disable
    // the rest.
    top_role: Role.admin.rank(),
  },
}

// Only the rules and claims can use this, as the claim in main.stet makes sure.
pub fn inside<T>(row: Private<T>) -> read T {
  row.read(private_rows.read_as(row.owner)) else panic("a row's owner can read it")
}

// The rules only let a note be saved under the task that owns its row.
pub spec fn State.note_on(self, task_id: Text, note_id: Text) -> Note? {
  row = try @notes.row((task_id, note_id))
  if row.owner == task_id { inside(row) } else { none }
}

pub fn State.zone(self) -> Zone {
  tzdata.load(@time_zone) else panic("only a known time zone is saved")
}

pub fn State.today(self, now: Moment) -> Date { @zone().to_local(now).date }

// Nearly every call follows everyone's chains, at a cost that grows with the square of one person's
// absences. This is enough for a different deputy on each day of a year.
pub const max_planned_absences = 366

// Those that are over don't count, since no chain goes by them.
pub fn State.has_too_many_absences(self, person_id: Str, today: Date) -> Bool {
  theirs = @absences.all_with_key(it => it.person, person_id).values()
  theirs.count(it => it.leave.last_day >= today) > max_planned_absences
}

// Finds one of a person's absences, other than `id`, that shares a day with `leave`.
pub fn State.clash(self, id: Str, person_id: Str, leave: Leave) -> Leave? {
  claim (result is none) == every key: Text {
    if key != id and @absences.row(key) is some(row) and row.person_id == person_id {
      row.leave.last_day < leave.first_day or leave.last_day < row.leave.first_day
    }
  }

  theirs = @absences.all_with_key(it => it.person, person_id).to_list()
  (_, found) =
    try theirs.first_where(((other_id, other)) => other_id != id and other.leave.overlaps(leave))
  found.leave
}
