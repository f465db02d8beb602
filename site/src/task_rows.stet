// A list of open tasks, each with a button that finishes it.
import calls
import icons { Icon }
import time { Date }
import ../../src/cards { TaskCard }
import ../../src/notes { ShownNote }
import ../../src/team { Team }
import ../../src/work
import ./chains { ChainLine }
import ./task_parts { DueBadge, RepeatLine, finish_message }
import ./undo

pub view TaskRows(tasks: List<TaskCard>, last_notes: Map<Text, ShownNote>, team: Team, empty: Str) {
  if tasks.is_empty() {
    <p class="empty">{empty}</p>
  } else {
    <ul class="card task-rows">
      for card in tasks {
        <TaskRow card={card} last_note={last_notes.get(card.id)} team={team}/>
      }
    </ul>
  }
}

view TaskRow(card: TaskCard, last_note: ShownNote?, team: Team) {
  <li>
    if card.allowed.has(:finish) { <FinishButton card={card} today={team.today}/> }
    <div class="about">
      <div class="headline">
        <a class="task-title" href="/tasks/{card.id}">{card.details.title}</a>
        <DueBadge due={card.details.due} today={team.today}/>
      </div>
      if card.details.repeat is some(repeat) {
        <small class="muted"><RepeatLine repeat={repeat} today={team.today}/></small>
      }
      if card.when_due.holder != card.today.holder {
        <p class="when-due">
          <small class="muted">"When due: "</small>
          <ChainLine chain={card.when_due} roster={team.roster}/>
        </p>
      }
      if card.latest_note is some(note) {
        <small class="muted latest-note">
          <Icon name={icons.message_square}/>"{note.author}: {note.text}"
        </small>
      } else if last_note is some(note) {
        <small class="muted latest-note">
          <Icon name={icons.history}/><b>"Last time"</b>" · {note.author}: {note.text}"
        </small>
      }
    </div>
  </li>
}

view FinishButton(card: TaskCard, today: Date) {
  live decision = calls.deciding_on(card.version)

  <button
    class="plain tick"
    aria-label="Finish {card.details.title}"
    data-tip="Mark finished"
    on.click={
      title = copy card.details.title
      outcome = await Server.work.finish(@decision.seen)
      undo.offer(finish_message(title, outcome.sequel, today), outcome.version)
    }
  >
    <Icon name={icons.check}/>
  </button>
}
