// The dates on which a repeating task falls due.
import time { Date }
import ./stretches

// A form shows the message that follows each `where`.
pub type Weeks = Int where 1 <= it <= 52, "Enter from 1 to 52 weeks."
pub type Months = Int where 1 <= it <= 12, "Enter from 1 to 12 months."

pub type Interval = weeks(Weeks) | months(Months)

// How often a task repeats, and the last day on which it may.
pub data Repeat { interval: Interval, until: Date? = none }

// `reached` is the latest date that has become a task. That task may since have been moved.
pub data Progress { start: Date, reached: Date }

pub data Schedule { repeat: Repeat, progress: Progress }

const days_ahead = 366

// Whether `day` is one of its dates. The claims in other files rest on this.
pub spec fn Schedule.falls_on(self, day: Date) -> Bool {
  start = @progress.start
  start <= day and (if @repeat.until is some(until) { day <= until }) and match @repeat.interval {
    :weeks(count) => time.days_between(start, day) % (7 * count) == 0
    :months(count) => (12 * (day.year - start.year) + day.month - start.month) % count == 0
      and day.day == min(start.day, time.days_in_month(day.year, day.month))
  }
}

// It's one of its dates, and hasn't become a task yet.
pub spec fn Schedule.awaits(self, day: Date) -> Bool { @falls_on(day) and @progress.reached < day }

pub spec fn is_in_year_ahead(today: Date, day: Date) -> Bool {
  today <= day and time.days_between(today, day) <= 366
}

// The date of the next task, or none if there are no more.
pub fn Schedule.next_date(self) -> Date? {
  claim if result is some(next) { @awaits(next) }
  claim every day: Date {
    if @awaits(day) { result is some(next) and next <= day }
  }

  @first_after(@progress.reached)
}

// Soonest first.
pub fn Schedule.later_dates(self, today: Date) -> List<Date> {
  claim every day: Date {
    result.has(day) == (@awaits(day) and is_in_year_ahead(today, day))
  }

  var found = List<Date>(), next = @first_from(max(today, @next_date() else return []))
  while next is some(day) and time.days_between(today, day) <= days_ahead {
    invariant if next is some(coming) { @awaits(coming) and today <= coming }
    invariant every other: Date {
      found.has(other)
        == (@awaits(other)
          and is_in_year_ahead(today, other)
          and not (next is some(coming) and coming <= other))
    }

    found.push(day)
    next = @first_after(day)
  }

  found
}

fn Schedule.first_after(self, day: Date) -> Date? { @first_from(try stretches.day_after(day)) }

// This doesn't step from the start, so a task that's centuries overdue costs no more than another.
fn Schedule.first_from(self, from: Date) -> Date? {
  claim if result is some(first) { @falls_on(first) and from <= first }
  claim every day: Date {
    if @falls_on(day) and from <= day { result is some(first) and first <= day }
  }

  start = @progress.start
  first = try match @repeat.interval {
    :weeks(count) => weekly_from(start, count, max(start, from))
    :months(count) => monthly_from(start, count, max(start, from))
  }

  if @repeat.until is some(until) and until < first { none } else { first }
}

fn weekly_from(start: Date, count: Weeks, from: Date) -> Date? {
  start.plus_days(rounded_up(time.days_between(start, from), 7 * count))
}

// Months are counted from the start, so a short one doesn't shift those after it.
fn monthly_from(start: Date, count: Months, from: Date) -> Date? {
  months = 12 * (from.year - start.year) + from.month - start.month
  is_past = from.day > start.day
  start.plus_months(rounded_up(if is_past { months + 1 } else { months }, count))
}

fn rounded_up(number: Int, step: Int) -> Int { number.ceil_div(step) * step }
