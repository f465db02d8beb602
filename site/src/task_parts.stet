// The pieces of a task that several screens draw.
import avatar { Avatar }
import time { Date }
import ../../src/cards { Finished }
import ../../src/notes { ShownNote }
import ./dates

pub view DueBadge(due: Date, today: Date) {
  live days_left = time.days_between(today, due)

  <span class="badge due" class.danger={@days_left < 0} class.warning={@days_left == 0}>
    match @days_left {
      0 => "Due today"
      1 => "Due tomorrow"
      days if days < 0 => "{days.abs().with_noun("day", "days")} overdue"
      else => "Due {dates.with_weekday(due, today)}"
    }
  </span>
}

pub view FinishedBadge(finished: Finished, today: Date) {
  <span class="badge success">
    "Finished by {finished.name} on {dates.day(finished.day, today)}"
  </span>
}

pub view NoteList(notes: List<ShownNote>, today: Date) {
  for note in notes {
    <div class="note">
      <Avatar name={note.author}/>
      <div>
        <small class="muted"><b>{note.author}</b>" · {dates.with_weekday(note.day, today)}"</small>
        <p class="written">{note.text}</p>
      </div>
    </div>
  }
}
