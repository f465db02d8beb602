// The pieces of a task that several screens draw.
import avatar { Avatar }
import icons { Icon }
import time { Date }
import ../../share/schedules { Repeat }
import ../../src/cards { Finished }
import ../../src/notes { ShownNote }
import ../../src/work { Sequel }
import ./dates

pub view DueBadge(due: Date, today: Date) {
  live days_left = time.days_between(today, due)

  <span class="badge due" class.danger={@days_left < 0} class.warning={@days_left == 0}>
    match @days_left {
      0 => "Due today"
      1 => "Due tomorrow"
      days if days < 0 => "{days.abs().with_noun("day", "days")} overdue"
      else => "Due {dates.with_weekday(due, today)}"
    }
  </span>
}

pub view FinishedBadge(finished: Finished, today: Date) {
  <span class="badge success">
    "Finished by {finished.name} on {dates.day(finished.day, today)}"
  </span>
}

pub view RepeatLine(repeat: Repeat, today: Date) {
  live period = match repeat.interval {
    :weeks(1) => "week"
    :weeks(count) => "{count} weeks"
    :months(1) => "month"
    :months(count) => "{count} months"
  }

  <span class="repeats">
    <Icon name={icons.repeat}/>
    "Repeats every {@period}"
    if repeat.until is some(until) { " until {dates.day(until, today)}" }
  </span>
}

// What someone is told as they finish a task.
pub fn finish_message(title: Str, sequel: Sequel, today: Date) -> Text {
  match sequel {
    :never_repeated => "Finished “{title}”"
    :was_last => "Finished “{title}”. That was the last one."
    :next_due(due) => "Finished “{title}”. The next is due {dates.with_weekday(due, today)}."
  }
}

pub view NoteList(notes: List<ShownNote>, today: Date) {
  for note in notes {
    <div class="note">
      <Avatar name={note.author}/>
      <div>
        <small class="muted"><b>{note.author}</b>" · {dates.with_weekday(note.day, today)}"</small>
        <p class="written">{note.text}</p>
      </div>
    </div>
  }
}
