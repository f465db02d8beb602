// Dates, as the screens word them.
import locale
import time { Date }

// The year is left out if it's this one.
pub fn day(date: Date, today: Date) -> Text {
  locale.date(date, if date.year == today.year { :month_and_day } else { :medium })
}

pub fn with_weekday(date: Date, today: Date) -> Text {
  "{locale.date(date, :short_weekday)}, {day(date, today)}"
}

pub fn span(first: Date, last: Date, today: Date) -> Text {
  if first == last { day(first, today) } else { "{day(first, today)} – {day(last, today)}" }
}
