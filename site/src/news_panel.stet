// Welcomes an owner back with what happened to their tasks.
import calls
import time { Date }
import ../../src/news { News }
import ./dates
import ./task_parts { DueBadge, FinishedBadge, NoteList }

pub view NewsPanel(unread: News, today: Date) {
  live decision = calls.deciding_on(unread.contents)

  <div class="card stack news">
    <div class="row">
      <hgroup>
        if unread.has_returned {
          <h2>"Welcome back"</h2>
          <p>
            "You have {unread.open_count.with_noun("unfinished task", "unfinished tasks")} back on your list."
          </p>
        } else {
          <h2>"News about your tasks"</h2>
        }
      </hgroup>
      <button class="end" on.click={await Server.news.catch_up(@decision.seen)}>
        "I've caught up"
      </button>
    </div>
    for report in unread.reports {
      <article>
        <div class="about">
          <a class="task-title" href="/tasks/{report.id}">{report.details.title}</a>
          if report.finished is some(finished) {
            <small class="muted was-due">"Was due {dates.day(report.details.due, today)}"</small>
            <FinishedBadge finished={finished} today={today}/>
          } else {
            <DueBadge due={report.details.due} today={today}/>
          }
        </div>
        if not report.notes.is_empty() {
          <div class="stack"><NoteList notes={report.notes} today={today}/></div>
        }
      </article>
    }
  </div>
}
