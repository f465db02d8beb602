// Everyone's time away, and where their work goes meanwhile.
import calls
import icons { Icon }
import widgets/dialog
import ../../share/roster { Absence }
import ../../share/stretches { TimeAway }
import ../../src/absences
import ../../src/team { Team }
import ./absence_forms { EditAbsenceDialog, NewAbsenceDialog }
import ./chains { StretchList }
import ./dates
import ./layout { Shell }
import ./timeline { Timeline }

view AwayScreen() at "/away" in Shell {
  live team = await Server.team.current()
  live soonest_first = @team.roster.absences().sorted_by(it => it.leave.first_day)
  var is_planning = false

  <title>"Time away"</title>
  <header>
    <hgroup>
      <h1>"Time away"</h1>
      <p>"If a deputy is away too, the work follows their own choice onward."</p>
    </hgroup>
    <button class="primary" on.click={@is_planning = true}>
      <Icon name={icons.calendar_plus}/>
      "Plan time away"
    </button>
  </header>
  <Timeline team={@team}/>
  <div class="columns">
    <section id="own-absences">
      <h2>"Your absences"</h2>
      <AbsenceCards
        absences={@soonest_first.filter(it => it.person_id == @team.me)}
        team={@team}
        empty="You have no time away planned."
      />
    </section>
    <section id="other-absences">
      <h2>"Your colleagues' absences"</h2>
      <AbsenceCards
        absences={@soonest_first.filter(it => it.person_id != @team.me)}
        team={@team}
        empty="Nobody else has time away planned."
      />
    </section>
  </div>
  if @is_planning {
    <NewAbsenceDialog team={@team} on.close={@is_planning = false}/>
  }
}

view AbsenceCards(absences: List<Absence>, team: Team, empty: Str) {
  if absences.is_empty() { <p class="empty">{empty}</p> }
  for absence in absences { <AbsenceCard absence={absence} team={team}/> }
}

view AbsenceCard(absence: Absence, team: Team) {
  live leave = absence.leave
  live is_own = absence.person_id == team.me
  live span = dates.span(@leave.first_day, @leave.last_day, team.today)
  live title = if @is_own { @span } else { "{team.roster.name_of(absence.person_id)}, {@span}" }
  live from = max(@leave.first_day, team.today)
  var is_editing = false

  <article class="card stack absence">
    <div class="row">
      <h3>{@title}</h3>
      if @is_own or team.is_manager {
        <div class="row end">
          <button class="ghost small" aria-label="Change {@title}" on.click={@is_editing = true}>
            "Change"
          </button>
          if @leave.includes(team.today) {
            <BackButton person_id={absence.person_id} team={team} class="ghost small"/>
          } else {
            <RemoveButton absence={absence} class="ghost small"/>
          }
        </div>
      }
    </div>
    <StretchList
      stretches={stretches.between(team.roster, absence.person_id, @from, @leave.last_day)}
      team={team}
    />
    if absence.entered_by != absence.person_id {
      <small class="muted">"Last changed by {team.roster.name_of(absence.entered_by)}"</small>
    }
  </article>
  if @is_editing {
    <EditAbsenceDialog absence={absence} team={team} on.close={@is_editing = false}/>
  }
}

view RemoveButton(absence: Absence, ...button) {
  live decision = calls.deciding_on(absence)

  fn remove() {
    if await dialog.confirm("Remove this absence?", accept: "Remove it", is_destructive: true) {
      await Server.absences.end(@decision.seen)
    }
  }

  <button on.click={await remove()} ...>"Remove"</button>
}

// Ends the time away of someone who is away today, however many absences that is.
pub view BackButton(person_id: Text, team: Team, ...button) {
  live time_away = TimeAway(team.roster, person_id, team.today)
  live decision = calls.deciding_on(@time_away)

  fn come_back() {
    last_day = stretches.away_through(team.roster, person_id, team.today)
      else panic("this is only drawn for someone who is away")
    through = dates.with_weekday(last_day, team.today)
    outcome = if @time_away.has_left {
      "{team.roster.name_of(person_id)} has left, so the work that this passes on will be uncovered."
    } else {
      "The work that's lent goes back to its owner today."
    }

    if await dialog.confirm(
      "End this time away now?",
      detail: "This gives up every day through {through}. {outcome}",
      accept: "End it",
    ) {
      await Server.absences.come_back(person_id, @decision.seen)
    }
  }

  <button on.click={await come_back()} ...>
    if @time_away.has_left {
      "End time away"
    } else if person_id == team.me {
      "I'm back"
    } else {
      "They're back"
    }
  </button>
}
