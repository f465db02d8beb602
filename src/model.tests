// Takes generated steps on both the server and a plain model of NOTES.md, and compares what each
// person is then shown. The model has days as numbers, and uses none of the server's code.
import calls { Edit, Seen }
import random
import time { Date }
import extra/data_table { Query }
import server/scenarios { move_clock, wait }
import ../share/roster { march }
import ../share/schedules { Repeat }
import ./absences
import ./access { Status }
import ./cards { TaskCard }
import ./desk
import ./gaps
import ./last_time
import ./main { play }
import ./news
import ./notes
import ./office { Worker, days, hire }
import ./search
import ./work { Details }

// People go by their positions here, and a task goes by its title and its due date.
const names: [Str] = ["Ann", "Bo", "Cy", "Maya"]
const manager = 3

data Away { person: Int, first: Int, last: Int, deputy: Int? }

data Job {
  title: Text,
  id: Text,
  owner: Int,
  due: Int,
  finish: Deed? = none,
  notes: List<Deed> = [],
  series: Series? = none,
  made_by: Text? = none,  // The id of the task whose finish made this one.
}

// It has every date of a schedule, as far as a run can look. The first `used` have become tasks.
data Series { weeks: Int, until: Int?, dates: List<Int>, used: Int = 1 }

fn Series.new(start: Int, weeks: Int, until: Int?) -> Series {
  Series { weeks, until, dates: List.filled_by(100, number => start + 7 * weeks * number) }
}

fn Job.dates_left(self) -> List<Int> {
  series = @series else return []
  series.dates[series.used..].filter(day => day <= (series.until else day))
}

fn date_of(day: Int) -> Date { march(1).plus_days(day - 1) else never }
fn Job.label(self) -> Text { "{@title} {date_of(@due)}" }
fn label_of(details: Details) -> Text { "{details.title} {details.due}" }

fn Job.details(self) -> Details {
  repeat = @series.map(it => Repeat { interval: :weeks(it.weeks), until: it.until.map(date_of) })
  Details { title: @title, due: date_of(@due), repeat }
}

// Who did something, in which step and on what day. A note's text is its step.
data Deed { person: Int, step: Int, day: Int }

type Model {
  today: Int = 1,
  hour: Int = 9,
  step: Int = 0,
  absences: List<Away> = [],
  tasks: List<Job> = [],
  caught_up_in: List<Int> = [0, 0, 0, 0],
}

fn Model.absence_on(self, person: Int, day: Int) -> Away? {
  @absences.first_where(it => it.person == person and it.first <= day <= it.last)
}

fn Model.holder(self, owner: Int, day: Int) -> Int? {
  var person = owner
  for _ in names {
    away = @absence_on(person, day) else return person
    person = try away.deputy
  }

  none
}

fn Model.may_see(self, person: Int, job: Job) -> Bool {
  if person == manager or person == job.owner { return true }
  if job.finish is some(deed) {
    return deed.person == person and @holder(job.owner, @today) == person
  }

  for day in @today..=31 {
    if @holder(job.owner, day) == person { return true }
  }

  false
}

fn Model.last_time(self, person: Int, job: Job) -> Job? {
  @tasks.first_where(it => it.id == job.made_by and @may_see(person, it))
}

fn Model.is_news(self, person: Int, deed: Deed) -> Bool {
  deed.person != person and deed.step > @caught_up_in[person]
}

fn Model.open_titles(self, belongs: fn(Job) -> Bool) -> List<Text> {
  @tasks.filter(it => it.finish is none and belongs(it)).map(it => it.label()).sorted()
}

fn Model.later_dates(self, job: Job) -> List<Int> {
  job.dates_left().filter(day => @today <= day <= @today + 366)
}

// ## Taking a step

type Step =
  | go_away
  | remove_absence
  | come_back
  | next_day
  | set_clock
  | catch_up
  | finish
  | reopen
  | note
  | reassign
  | change
  | delete

// Absences and notes come up most, so that chains get long and there's news to lose.
const steps: List<Step> =
  Step.all + [:go_away, :go_away, :go_away, :note, :note, :note, :finish, :finish]

fn take_step(edit model: Model, team: [Worker], edit dice: random.Rng) {
  model.step += 1
  (person, at) = (dice.below(team.size), dice.below(model.tasks.size))
  (worker, job) = (team[person], copy model.tasks[at])
  deed = Deed { person, step: model.step, day: model.today }
  seen = team[manager].seen(job.id)
  may_finish = person == manager or model.holder(job.owner, model.today) == person
  may_write = (may_finish or person == job.owner) and model.may_see(person, job)
  match steps[dice.below(steps.size)] {
    :go_away => {
      (first, other) = (model.today + dice.below(3), dice.below(team.size))
      deputy = if other == person { none } else { some(other) }
      go_away(edit model, team, Away { person, first, last: first + dice.below(3), deputy })
    }
    :remove_absence => remove_absence(edit model, worker, person)
    :come_back => come_back(edit model, worker, person)
    :next_day => {
      wait(24h)
      model.today += 1
    }
    :set_clock => {
      hour = dice.below(24)
      move_clock(1h * (hour - model.hour))
      model.hour = hour
    }
    :catch_up => if worker.client.send(Server.news.unread()) is some(shown) {
      worker.client.send(Server.news.catch_up(Seen.of(shown.contents)))
      model.caught_up_in[person] = model.step
    }
    :finish => {
      typed = if dice.below(2) == 0 { none } else { some("{model.step}") }
      is_accepted = worker.refusal(Server.work.finish(seen, typed)) == ""
      expect is_accepted == (may_finish and job.finish is none)
      if is_accepted and typed is not none { model.tasks[at].notes.push(deed) }
      if is_accepted { finish_job(edit model, team[manager], at, deed) }
    }
    :reopen => {
      is_accepted = worker.refusal(Server.work.reopen(seen)) == ""
      expect is_accepted == (may_write and job.finish is not none)
      if is_accepted { model.tasks[at].finish = none }
    }
    :note => {
      expect (worker.refusal(Server.notes.add(job.id, "{model.step}")) == "") == may_write
      if may_write { model.tasks[at].notes.push(deed) }
    }
    :reassign => if job.finish is none {
      team[manager].reassigns(job.id, to: worker)
      model.tasks[at].owner = person
    }
    :change => change_job(edit model, team, at, deed, edit dice)
    :delete => if model.tasks.size > 1 {
      is_accepted = worker.refusal(team[manager].deleting(job.id)) == ""
      expect is_accepted == (person == job.owner or person == manager)
      if is_accepted { model.tasks.remove(at) }
    }
  }
}

fn finish_job(edit model: Model, overseer: Worker, at: Int, deed: Deed) {
  var next = copy model.tasks[at]
  model.tasks[at].finish = deed
  model.tasks[at].series = none
  next.due = next.dates_left().first() else return
  if edit next.series is some(series) { series.used += 1 }
  open = overseer.client.send(Server.search.tasks(:open, Query {})).rows
  [made] = open.filter(row => not model.tasks.any(it => it.id == row.id)) else never
  model.tasks.push(Job { ..next, id: made.id, notes: [], made_by: model.tasks[at].id })
}

// Half of the edits are the owner's, so that enough are accepted.
fn change_job(edit model: Model, team: [Worker], at: Int, deed: Deed, edit dice: random.Rng) {
  job = copy model.tasks[at]
  person = if dice.below(2) == 0 { job.owner } else { deed.person }
  (due, weeks, moves) = (model.today - 7 + dice.below(12), dice.below(3), dice.below(3) == 0)
  until = if dice.below(2) == 0 { none } else { some(model.today - 7 + dice.below(21)) }
  series: Series? = match job.series {
    _ if weeks == 0 => none
    some(kept) if kept.weeks == weeks and not moves => Series { ..kept, until }
    _ => Series(due, weeks, until)
  }

  changed = Job { ..job, title: "Step {deed.step}", due, series }
  is_sound = if series is some(it) and until is some(last) { it.dates[0] <= last } else { true }
  saving = Server.work.change(job.id, Edit.of(job.details(), changed.details()), moves)
  is_accepted = team[person].refusal(saving) == ""
  expect is_accepted
    == ((person == job.owner or person == manager) and job.finish is none and is_sound)
  if is_accepted { model.tasks[at] = changed }
}

fn go_away(edit model: Model, team: [Worker], away: Away) {
  (worker, leave) = (team[away.person], days(away.first, away.last, away.deputy.map(i => team[i])))
  is_free = model.absences.all(
    it => it.person != away.person or it.last < away.first or away.last < it.first
  )
  expect (worker.refusal(Server.absences.add(worker.id, leave)) == "") == is_free
  if is_free { model.absences.push(away) }
}

// Ends the first that they entered of the absences that aren't over.
fn remove_absence(edit model: Model, worker: Worker, person: Int) {
  at = model.absences.find_where(it => it.person == person and it.last >= model.today) else return
  worker.removes_absence(worker.absences()[0])
  model.absences.remove(at)
}

// Goes a day at a time until one is free. The model doesn't look at days that are past.
fn come_back(edit model: Model, worker: Worker, person: Int) {
  var day = model.today
  expect (worker.refusal(worker.coming_back()) == "") == (model.absence_on(person, day) is not none)
  while model.absence_on(person, day) is not none {
    model.absences.retain(it => it.person != person or it.last != day)
    day += 1
  }
}

// ## Comparing

fn titles(shown: [TaskCard]) -> List<Text> { shown.map(it => label_of(it.details)).sorted() }

fn check_desk(model: Model, worker: Worker, person: Int) {
  shown = worker.client.send(Server.desk.today())
  expect titles(shown.own) == model.open_titles(it => it.owner == person)
  expect titles(shown.covering.flat_map(it => it.tasks))
    == model.open_titles(it => it.owner != person and model.holder(it.owner, model.today) == person)
  for card in shown.own {
    job = model.tasks.first_where(it => it.id == card.id) else never
    expect card.details == job.details() and card.later_dates == model.later_dates(job).map(date_of)
  }

  last_notes = model.tasks.filter_map(job => {
    is_listed = job.owner == person or model.holder(job.owner, model.today) == person
    if not is_listed or job.finish is not none or not job.notes.is_empty() { return none }
    (job.id, "{(try model.last_time(person, job)?.notes.last()).step}")
  })

  expect shown.last_notes.map((id, note) => (id, note.text)).sorted() == last_notes.sorted()

  var expected = List<(Text, Date)>()
  for job in model.tasks.filter(it => it.finish is none) {
    for day in model.later_dates(job) + [job.due] {
      if model.is_coming(person, job, day) { expected.push((job.id, date_of(day))) }
    }
  }

  coming = shown.coming.flat_map(it => it.tasks)
  expect coming.flat_map(it => it.days.map(day => (it.id, day))).sorted() == expected.sorted()
  expect shown.coming.all(
    loan => loan.tasks.all(it => it.days.all(day => loan.stretch.includes(day)))
  )
}

// That date is in a loan that hasn't begun.
fn Model.is_coming(self, person: Int, job: Job, due: Int) -> Bool {
  if job.owner == person or @holder(job.owner, due) != person { return false }
  for day in @today..due {
    if @holder(job.owner, day) != person { return true }
  }

  false
}

// The scenes cover a task that wasn't made by finishing another.
fn check_last_times(model: Model, worker: Worker, person: Int) {
  for job in model.tasks.filter(it => it.made_by is not none and model.may_see(person, it)) {
    shown = worker.client.send(Server.last_time.one(job.id))
    earlier = model.last_time(person, job)
    expect shown.map(it => (it.id, it.due)) == earlier.map(it => (it.id, date_of(it.due)))
    expect shown?.finished.map(it => (it.name, it.day))
      == earlier?.finish.map(it => (Text(names[it.person]), date_of(it.day)))
    expect shown?.note.map(it => (it.author, it.day, it.text))
      == earlier?.notes.last().map(it => (Text(names[it.person]), date_of(it.day), "{it.step}"))
  }
}

fn check_search(model: Model, worker: Worker, person: Int) {
  for status in Status.all {
    shown = worker.client.send(Server.search.tasks(status, Query {}))
    expected = model.tasks.filter(
      it => model.may_see(person, it) and (it.finish is none) == (status is :open)
    )
    expect shown.rows.map(it => "{it.title} {it.due}").sorted()
      == expected.map(it => it.label()).sorted()
  }
}

fn check_news(model: Model, worker: Worker, person: Int) {
  var expected = List<(Text, List<Text>)>()
  for job in model.tasks {
    if job.owner != person or model.absence_on(person, model.today) is not none { continue }
    written = job.notes.filter(it => model.is_news(person, it)).map(it => "{it.step}")
    if not written.is_empty() or (job.finish is some(deed) and model.is_news(person, deed)) {
      expected.push((job.label(), written))
    }
  }

  reports = worker.client.send(Server.news.unread())?.reports else []
  expect reports.map(it => (label_of(it.details), it.notes.map(note => note.text))).sorted()
    == expected.sorted()
}

fn check_gaps(model: Model, worker: Worker) {
  shown = worker.client.send(Server.gaps.list())
  expect titles(shown.when_due) == model.open_titles(it => model.is_uncovered_when_due(it))
  expect titles(shown.for_now) == model.open_titles(
    it => model.holder(it.owner, model.today) is none and not model.is_uncovered_when_due(it)
  )

  later = model.tasks.filter_map(job => {
    gaps = model.later_gaps(job)
    (date_of(try gaps.first()), job.id, gaps.size - 1)
  })

  expect shown.later.map(it => (it.day, it.id, it.more_count)).sorted() == later.sorted()
  expect shown.later.map(it => it.day) == later.map(it => it.0).sorted()
  expect worker.client.send(Server.gaps.count())
    == model.open_titles(
      it => model.is_uncovered_when_due(it) or not model.later_gaps(it).is_empty()
    ).size
}

fn Model.is_uncovered_when_due(self, job: Job) -> Bool {
  @holder(job.owner, max(job.due, @today)) is none
}

fn Model.later_gaps(self, job: Job) -> List<Int> {
  @later_dates(job).filter(day => @holder(job.owner, day) is none)
}

test "the server agrees with a plain model" (seed: Int) with scenarios {
  set_time_limit(2m)
  play(() => {
    team = names.map(name => hire(name, if name == names[manager] { :manager } else { :colleague }))
    var model = Model {}, dice = random.new(seed)
    for number in 0..9 {
      var job = Job {
        id: "",
        title: "{number}",
        owner: dice.below(team.size),
        due: 1 + dice.below(6),
      }

      // Three more tasks repeat. They're overdue, so that their later dates meet the absences.
      if number >= 6 {
        job.due -= 7 * (1 + dice.below(2))
        job.series = Series(job.due, 1, none)
      }

      job.id = team[job.owner].adds_task(job.details())
      model.tasks.push(job)
    }

    // One of those has been round once already, so that every run has a last time.
    model.step += 1
    deed = Deed { person: model.tasks[8].owner, step: model.step, day: model.today }
    team[deed.person].adds_note(model.tasks[8].id, "{deed.step}")
    model.tasks[8].notes.push(deed)
    team[deed.person].finishes(model.tasks[8].id)
    finish_job(edit model, team[manager], 8, deed)

    for _ in 0..24 {
      take_step(edit model, team, edit dice)
      check_gaps(model, team[manager])
      for person, worker in team {
        check_desk(model, worker, person)
        check_last_times(model, worker, person)
        check_search(model, worker, person)
        check_news(model, worker, person)
      }
    }
  })
}
