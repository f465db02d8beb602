// The managers' list of tasks that nobody is there to hold, with the ways to cover each.
import icons { Icon }
import time { Date }
import widgets/menus
import ../../share/roster { Chain }
import ../../src/gaps
import ../../src/team { Team }
import ./absence_forms { EditAbsenceDialog }
import ./chains { ChainLine }
import ./dates
import ./layout { Shell }
import ./task_parts { DueBadge }

view UncoveredScreen() at "/uncovered" in Shell {
  live found = await Server.gaps.list()
  live team = await Server.team.current()
  var editing_id: Text? = none

  <title>"Uncovered"</title>
  <header>
    <hgroup>
      <h1>"Uncovered"</h1>
      <p>"A task is uncovered if its chain of deputies loops, or ends with nobody present."</p>
    </hgroup>
  </header>
  <section id="when-due">
    <h2>"Falling due with nobody present"</h2>
    if @found.when_due.is_empty() and not @found.later.is_empty() {
      <p class="muted">"No open task does, but some later dates below have nobody present."</p>
    } else if @found.when_due.is_empty() {
      <div class="empty">
        <Icon name={icons.shield_check}/><p>"Every task has someone to hold it when it's due."</p>
      </div>
    }
    <ul class="list">
      for card in @found.when_due {
        <GapRow
          id={card.id}
          title={card.details.title}
          chain={card.when_due}
          day={max(card.details.due, @team.today)}
          team={@team}
          on.choose={@editing_id = value}
        >
          <DueBadge due={card.details.due} today={@team.today}/>
        </GapRow>
      }
    </ul>
  </section>
  if not @found.for_now.is_empty() {
    <section id="for-now">
      <hgroup>
        <h2>"With nobody today"</h2>
        <p>"Someone will hold each of these on the day that it's due."</p>
      </hgroup>
      <ul class="list">
        for card in @found.for_now {
          <GapRow
            id={card.id}
            title={card.details.title}
            chain={card.today}
            day={@team.today}
            team={@team}
            on.choose={@editing_id = value}
          >
            <DueBadge due={card.details.due} today={@team.today}/>
          </GapRow>
        }
      </ul>
    </section>
  }
  if not @found.later.is_empty() {
    <section id="later">
      <hgroup>
        <h2>"Later dates with nobody present"</h2>
        <p>"These tasks repeat, and will come round on such a date in the year ahead."</p>
      </hgroup>
      <ul class="list">
        for gap in @found.later {
          <GapRow
            id={gap.id}
            title={gap.title}
            chain={gap.chain}
            day={gap.day}
            team={@team}
            on.choose={@editing_id = value}
          >
            <span class="when">
              <span class="badge">{dates.with_weekday(gap.day, @team.today)}</span>
              if gap.more_count > 0 { <small class="muted">" and {gap.more_count} more"</small> }
            </span>
          </GapRow>
        }
      </ul>
    </section>
  }
  if @team.roster.absences().first_where(it => it.id == @editing_id) is some(absence) {
    <EditAbsenceDialog absence={absence} team={@team} on.close={@editing_id = none}/>
  }
}

// `on.choose` is given the id of an absence that the manager wants to change.
view GapRow(
  id: Text,
  title: Text,
  chain: Chain,
  day: Date,
  team: Team,
  on.choose: Text,
  children: view(),
) {
  <li class="gap">
    <div class="about">
      <a class="task-title" href="/tasks/{id}">{title}</a>
      <ChainLine chain={chain} roster={team.roster}/>
    </div>
    children()
    <menus.Menu class="small" aria-label="Find cover for {title}">
      view label() { "Find cover" <Icon name={icons.chevron_down}/> }
      for person_id in chain.absent {
        absence = team.roster.absence_on(person_id, day) else continue
        <menus.MenuItem on.click={on.choose(absence.id)}>
          "Change the deputy of {team.roster.name_of(person_id)}"
        </menus.MenuItem>
      }
      <menus.MenuLink href="/tasks/{id}">"Reschedule or reassign the task"</menus.MenuLink>
    </menus.Menu>
  </li>
}
