import ./roster { march }

pub fn date(text: Str) -> Date { Date.parse(text) else panic("{text} isn't a date") }

fn starting(start: Date, interval: Interval, until: Date? = none) -> Schedule {
  Schedule { repeat: Repeat { interval, until }, progress: Progress { start, reached: start } }
}

// The dates that follow the start, up to `count` of them.
fn following(take schedule: Schedule, count: Int) -> Text {
  var found = List<Text>()
  for _ in 0..count {
    schedule.progress.reached = schedule.next_date() else break
    found.push("{schedule.progress.reached}")
  }

  found.join(" ")
}

test "a short month uses its last day, and doesn't shift later dates" {
  expect following(starting(date("2027-11-30"), :months(3)), 2) == "2028-02-29 2028-05-30"
  expect following(starting(date("2027-01-31"), :months(1)), 3)
    == "2027-02-28 2027-03-31 2027-04-30"
  expect following(starting(date("2028-02-29"), :months(12)), 4)
    == "2029-02-28 2030-02-28 2031-02-28 2032-02-29"
}

test "a schedule includes its Until" {
  expect following(starting(march(5), :weeks(2), until: march(19)), 9) == "2027-03-19"
  expect following(starting(march(5), :weeks(2), until: march(18)), 9) == ""
}

test "a schedule ends with the calendar" {
  expect following(starting(date("9999-12-24"), :weeks(1)), 9) == "9999-12-31"
  expect following(starting(date("9999-10-31"), :months(1)), 9) == "9999-11-30 9999-12-31"
}

test "later dates run from today through 366 days after it" {
  expect starting(march(1), :months(12)).later_dates(march(1)) == [date("2028-03-01")]
  expect starting(march(2), :months(12)).later_dates(march(1)).is_empty()

  dates = starting(date("0001-01-01"), :weeks(1)).later_dates(march(1))
  expect dates.size == 53 and dates[0] == march(1) and dates[52] == date("2028-02-28")
}

type Offset = Int where 0 <= it <= 1_500

test "later dates agree with stepping from the start" (
  interval: Interval,
  start_at: Offset,
  until_at: Offset?,
  today_at: Offset,
  done: u8,
) {
  day_at = [start_at, today_at].map(it => date("2026-01-28").plus_days(it) else never)
  (start, today) = (day_at[0], day_at[1])
  until = until_at.map(it => start.plus_days(it) else never)
  var schedule = starting(start, interval, until: until), expected = List<Date>()
  for number in 1..300 {
    day = match interval {
      :weeks(count) => start.plus_days(7 * count * number) else never
      :months(count) => start.plus_months(count * number) else never
    }

    if until is some(last) and last < day { break }
    if number <= done % 8 {
      expect schedule.next_date() == day
      schedule.progress.reached = day
    } else if 0 <= time.days_between(today, day) <= 366 {
      expected.push(day)
    }
  }

  expect schedule.later_dates(today) == expected
}
