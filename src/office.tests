// What the scenes share. Each starts on Monday, March 1, 2027, just after 09:00 UTC.
//
// Of a Worker's methods, a verb such as `finishes` makes a change, one such as `deleting` returns
// the call that would make it, and the rest only read.
import calls { Edit, ExportCall, Seen }
import time { Date }
import extra/data_table { Query }
import server/scenarios { TestClient }
import ../share/roster { Absence, Leave, march }
import ../share/schedules { Interval, Repeat }
import ../share/stretches { TimeAway }
import ./absences
import ./access { Status }
import ./account { signed_in }
import ./cards { TaskCard, Version }
import ./desk
import ./notes
import ./people { invited }
import ./roles { Role }
import ./search
import ./team
import ./work { Details }

pub data Worker { client: TestClient, id: Text }

pub fn hire(name: Str, role: Role = :colleague) -> Worker {
  (client, id) = invited(name, role)
  Worker { client, id }
}

// The admin whom the server's settings add.
pub fn first_admin() -> Worker {
  client = signed_in("admin")
  Worker { id: client.send(Server.account.me()).id, client }
}

pub fn Worker.disables(self, other: Worker) {
  @client.send(Server.people.set_disabled(other.id, true))
}

pub fn Worker.enables(self, other: Worker) {
  @client.send(Server.people.set_disabled(other.id, false))
}

// Sends the call, and returns what the person is told, or "" if it's accepted.
pub fn Worker.refusal<T: Owned>(self, call: ExportCall<T>) -> Text {
  _ = @client.send(call) catch error { return copy error.message }
  ""
}

// ## Time away

// The days are in March.
pub fn days(first: Int, last: Int, deputy: Worker?) -> Leave {
  Leave { first_day: march(first), last_day: march(last), deputy_id: deputy?.id }
}

pub fn Worker.goes_away(self, first: Int, last: Int, deputy: Worker?) {
  @client.send(Server.absences.add(@id, days(first, last, deputy)))
}

pub fn Worker.absences(self) -> List<Absence> {
  @client.send(Server.team.current()).roster.absences_of(@id)
}

pub fn changing_absence(shown: Absence, leave: Leave) -> ExportCall<Leave> {
  Server.absences.change(shown.id, Edit.of(shown.leave, leave))
}

pub fn Worker.changes_absence(self, shown: Absence, leave: Leave) {
  _ = @client.send(changing_absence(shown, leave))
}

pub fn Worker.removes_absence(self, shown: Absence) {
  @client.send(Server.absences.end(Seen.of(shown)))
}

// The call that "I'm back" or "They're back" would make, from their screen as it is now.
pub fn Worker.coming_back(self) -> ExportCall<()> {
  shown = @client.send(Server.team.current())
  Server.absences.come_back(@id, Seen.of(TimeAway(shown.roster, @id, shown.today)))
}

pub fn Worker.comes_back(self) { @client.send(@coming_back()) }

// ## Changing tasks

pub fn due_on(title: Str, day: Int) -> Details { Details { title, due: march(day) } }

// Returns the new task's id.
pub fn Worker.adds(self, title: Str, due: Int) -> Text {
  @client.send(Server.work.add(@id, due_on(title, due)))
}

pub fn repeating(title: Str, due: Date, interval: Interval, until: Date? = none) -> Details {
  Details { title, due, repeat: Repeat { interval, until } }
}

pub fn Worker.adds_task(self, details: Details) -> Text {
  @client.send(Server.work.add(@id, details))
}

// It's due on Friday the 5th, and repeats every week.
pub fn Worker.adds_payroll(self) -> Text { @adds_task(repeating("Payroll", march(5), :weeks(1))) }

// The call that Save would make, from their screen as it is now.
pub fn Worker.editing(
  self,
  task_id: Str,
  moves_later_dates: Bool = false,
  make_edit: fn(edit Details),
) -> ExportCall<Details> {
  shown = @card(task_id).details
  var typed = copy shown
  make_edit(edit typed)
  Server.work.change(task_id, Edit.of(shown, typed), moves_later_dates)
}

pub fn Worker.edits(
  self,
  task_id: Str,
  moves_later_dates: Bool = false,
  make_edit: fn(edit Details),
) {
  _ = @client.send(@editing(task_id, moves_later_dates: moves_later_dates, make_edit))
}

pub fn Worker.finishes(self, task_id: Str) { _ = @client.send(Server.work.finish(@seen(task_id))) }

pub fn Worker.reopens(self, task_id: Str) { @client.send(Server.work.reopen(@seen(task_id))) }

// The call that Reassign would make, from their screen as it is now.
pub fn Worker.reassigning(self, task_id: Str, to: Worker) -> ExportCall<()> {
  Server.work.reassign(@seen(task_id), to.id)
}

pub fn Worker.reassigns(self, task_id: Str, to: Worker) { @client.send(@reassigning(task_id, to)) }

// The call that Delete would make, from their screen as it is now.
pub fn Worker.deleting(self, task_id: Str) -> ExportCall<()> {
  Server.work.delete(Seen.of(@card(task_id).whole))
}

pub fn Worker.deletes(self, task_id: Str) { @client.send(@deleting(task_id)) }

pub fn Worker.adds_note(self, task_id: Str, text: Str) {
  @client.send(Server.notes.add(task_id, text))
}

// ## Reading tasks

pub fn Worker.card(self, task_id: Str) -> TaskCard { @client.send(Server.cards.one(task_id)) }
pub fn Worker.seen(self, task_id: Str) -> Seen<Version> { Seen.of(@card(task_id).version) }

// Their own open tasks, soonest due first.
pub fn Worker.open_cards(self) -> List<TaskCard> { @client.send(Server.desk.today()).own }

// The same, as in "Payroll 2027-03-05".
pub fn Worker.open_tasks(self) -> List<Text> {
  @open_cards().map(it => "{it.details.title} {it.details.due}")
}

// The id of their only open task, or of the only one that's due on that day in March.
pub fn Worker.only_task(self, due: Int? = none) -> Text {
  matching = @open_cards().filter(it => due is none or it.details.due == due.map(day => march(day)))
  [card] = matching else panic("there should be just one such task")
  card.id
}

// The titles on their Tasks screen, which counts no others.
pub fn Worker.search_results(self, status: Status, search: Str = "") -> List<Text> {
  found = @client.send(Server.search.tasks(status, Query { search }))
  expect found.total == found.rows.size
  found.rows.map(it => it.title)
}

// The oldest is first, as in "Ann: Ask Finance".
pub fn Worker.notes_on(self, task_id: Str) -> List<Text> {
  @client.send(Server.notes.list(task_id)).map(it => "{it.author}: {it.text}")
}
