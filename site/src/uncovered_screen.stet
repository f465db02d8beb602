// The managers' list of tasks that nobody is there to hold, with the ways to cover each.
import icons { Icon }
import time { Date }
import widgets/menus
import ../../share/roster { Chain }
import ../../src/cards { TaskCard }
import ../../src/gaps
import ../../src/team { Team }
import ./absence_forms { EditAbsenceDialog }
import ./chains { ChainLine }
import ./layout { Shell }
import ./task_parts { DueBadge }

view UncoveredScreen() at "/uncovered" in Shell {
  live found = await Server.gaps.list()
  live team = await Server.team.current()
  var editing_id: Text? = none

  <title>"Uncovered"</title>
  <header>
    <hgroup>
      <h1>"Uncovered"</h1>
      <p>"A task is uncovered if its chain of deputies loops, or ends with nobody present."</p>
    </hgroup>
  </header>
  <section id="when-due">
    <h2>"Falling due with nobody present"</h2>
    if @found.when_due.is_empty() {
      <div class="empty">
        <Icon name={icons.shield_check}/><p>"Every task has someone to hold it when it's due."</p>
      </div>
    }
    <ul class="list">
      for card in @found.when_due {
        <GapRow
          card={card}
          chain={card.when_due}
          day={max(card.details.due, @team.today)}
          team={@team}
          on.choose={@editing_id = value}
        />
      }
    </ul>
  </section>
  if not @found.for_now.is_empty() {
    <section id="for-now">
      <hgroup>
        <h2>"With nobody today"</h2>
        <p>"Someone will hold each of these on the day that it's due."</p>
      </hgroup>
      <ul class="list">
        for card in @found.for_now {
          <GapRow
            card={card}
            chain={card.today}
            day={@team.today}
            team={@team}
            on.choose={@editing_id = value}
          />
        }
      </ul>
    </section>
  }
  if @team.roster.absences().first_where(it => it.id == @editing_id) is some(absence) {
    <EditAbsenceDialog absence={absence} team={@team} on.close={@editing_id = none}/>
  }
}

// `on.choose` is given the id of an absence that the manager wants to change.
view GapRow(card: TaskCard, chain: Chain, day: Date, team: Team, on.choose: Text) {
  <li class="gap">
    <div class="about">
      <a class="task-title" href="/tasks/{card.id}">{card.details.title}</a>
      <ChainLine chain={chain} roster={team.roster}/>
    </div>
    <DueBadge due={card.details.due} today={team.today}/>
    <menus.Menu class="small" aria-label="Find cover for {card.details.title}">
      view label() { "Find cover" <Icon name={icons.chevron_down}/> }
      for id in chain.absent {
        absence = team.roster.absence_on(id, day) else continue
        <menus.MenuItem on.click={on.choose(absence.id)}>
          "Change the deputy of {team.roster.name_of(id)}"
        </menus.MenuItem>
      }
      <menus.MenuLink href="/tasks/{card.id}">"Reschedule or reassign the task"</menus.MenuLink>
    </menus.Menu>
  </li>
}
