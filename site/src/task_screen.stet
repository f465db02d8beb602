// One task, with its notes and the way that it will go until it's due.
import calls { Seen }
import router
import time { Date }
import widgets/dialog
import ../../share/stretches
import ../../src/cards { TaskCard, Version }
import ../../src/last_time { LastTime }
import ../../src/notes
import ../../src/team { Team }
import ../../src/work
import ./chains { ChainLine }
import ./dates
import ./layout { Shell }
import ./note_or_finish { MarkFinishedButton, NoteOrFinishForm }
import ./task_forms { EditTaskDialog, ReassignDialog }
import ./task_parts { DueBadge, FinishedBadge, NoteList, RepeatLine }

view TaskScreen(id: Text) at "/tasks/{id}" in Shell {
  live card = await Server.cards.one(id)
  live earlier = await Server.last_time.one(id)
  live written = await Server.notes.list(id)
  live team = await Server.team.current()
  live decision = calls.deciding_on(@card.version)

  <title>{@card.details.title}</title>
  <header>
    <hgroup>
      <h1 class="written">{@card.details.title}</h1>
      <Byline card={@card} team={@team}/>
    </hgroup>
    <TaskButtons card={@card} seen={@decision.seen} team={@team}/>
  </header>
  <div class="with-aside">
    <div class="stack sections">
      if not @card.details.instructions.is_blank() {
        <section>
          <h2>"Instructions"</h2><p class="written">{@card.details.instructions}</p>
        </section>
      }
      if @earlier is some(earlier) { <LastTimePanel earlier={earlier} today={@team.today}/> }
      <section>
        <h2>"Notes"</h2>
        if @written.is_empty() { <p class="muted">"Nobody has left a note yet."</p> }
        <NoteList notes={@written} today={@team.today}/>
        if @card.allowed.has(:note) {
          <NoteOrFinishForm
            card={@card}
            written={@written}
            seen={@decision.seen}
            today={@team.today}
          />
        }
      </section>
    </div>
    if @card.finished is none {
      <div class="stack">
        <Holders card={@card} team={@team}/>
        if @card.details.repeat is not none { <LaterDates card={@card} team={@team}/> }
      </div>
    }
  </div>
}

view Byline(card: TaskCard, team: Team) {
  <p class="row">
    if card.finished is some(finished) {
      <FinishedBadge finished={finished} today={team.today}/>
      <span class="badge">"Was due {dates.day(card.details.due, team.today)}"</span>
    } else {
      <DueBadge due={card.details.due} today={team.today}/>
    }
    <span>"Owned by {team.roster.name_of(card.owner_id)}"</span>
    if card.details.repeat is some(repeat) { <RepeatLine repeat={repeat} today={team.today}/> }
  </p>
}

view TaskButtons(card: TaskCard, seen: Seen<Version>, team: Team) {
  live deletion = calls.deciding_on(card.whole)
  var is_editing = false
  var is_reassigning = false

  fn delete() {
    if await dialog.confirm(
      "Delete this task?",
      detail: if card.details.repeat is none {
        "Its notes are deleted too."
      } else {
        "This ends its schedule, and its notes are deleted too. Finished ones stay."
      },
      accept: "Delete it",
      is_destructive: true,
    ) {
      await Server.work.delete(@deletion.seen)
      router.replace("/")
    }
  }

  <div class="row">
    if card.allowed.has(:delete) {
      <button class="ghost" on.click={await delete()}>"Delete"</button>
    }
    if card.allowed.has(:reassign) {
      <button class="ghost" on.click={@is_reassigning = true}>"Reassign"</button>
    }
    if card.allowed.has(:change) {
      <button class="ghost" on.click={@is_editing = true}>"Edit"</button>
    }
    if card.allowed.has(:reopen) {
      <button on.click={await Server.work.reopen(seen)}>"Reopen"</button>
    }
    if card.allowed.has(:finish) { <MarkFinishedButton/> }
  </div>
  if @is_editing {
    <EditTaskDialog card={card} team={team} on.close={@is_editing = false}/>
  }
  if @is_reassigning {
    <ReassignDialog
      card={card}
      team={team}
      on.choose={await Server.work.reassign(seen, value)}
      on.close={@is_reassigning = false}
    />
  }
}

view LastTimePanel(earlier: LastTime, today: Date) {
  <section id="last-time" class="card stack">
    <h2>"Last time"</h2>
    <div class="row">
      <a href="/tasks/{earlier.id}">"Due {dates.day(earlier.due, today)}"</a>
      if earlier.finished is some(finished) {
        <FinishedBadge finished={finished} today={today}/>
      } else {
        <span class="badge warning">"Still open"</span>
      }
    </div>
    if earlier.note is some(note) {
      <NoteList notes={[note]} today={today}/>
    } else {
      <p class="muted">"No note was left."</p>
    }
  </section>
}

view Holders(card: TaskCard, team: Team) {
  live through = max(card.details.due, team.today)

  <aside class="card stack">
    <h2>
      if @through == team.today { "Who holds it today" } else { "Who holds it until it's due" }
    </h2>
    <ol class="journey">
      for stretch in stretches.between(team.roster, card.owner_id, team.today, @through)
          key stretch.first_day {
        <li class.uncovered={stretch.chain.holder is none}>
          <b>"{dates.span(stretch.first_day, stretch.last_day, team.today)} "</b>
          <ChainLine chain={stretch.chain} roster={team.roster}/>
        </li>
      }
    </ol>
    if not card.allowed.has(:finish) {
      <small class="muted">"Only today's holder or a manager can mark it finished."</small>
    }
  </aside>
}

const later_dates_shown = 6

view LaterDates(card: TaskCard, team: Team) {
  <aside id="later-dates" class="card stack">
    <h2>"Later dates"</h2>
    if card.later_dates.is_empty() {
      <small class="muted">"There are none in the year ahead."</small>
    } else {
      <ol class="journey">
        for day in card.later_dates[..min(later_dates_shown, card.later_dates.size)] key day {
          chain = team.roster.chain(card.owner_id, day)
          <li class.uncovered={chain.holder is none}>
            <b>"{dates.with_weekday(day, team.today)} "</b>
            <ChainLine chain={chain} roster={team.roster}/>
          </li>
        }
      </ol>
    }
  </aside>
}
