// The first screen: what the user holds today, and whom they're covering.
import locale
import ../../share/stretches
import ../../src/cards { TaskCard }
import ../../src/desk { ComingLoan, Desk, Loan }
import ../../src/news
import ../../src/notes { ShownNote }
import ../../src/team { Team }
import ./away_screen { BackButton }
import ./chains { ChainLine }
import ./dates
import ./layout { Shell }
import ./news_panel { NewsPanel }
import ./pickers
import ./task_forms { NewTaskButton }
import ./task_rows { TaskRows }

view TodayScreen() at "/" in Shell {
  live desk = await Server.desk.today()
  live unread = await Server.news.unread()
  live team = await Server.team.current()

  <title>"Today"</title>
  <header>
    <hgroup>
      <h1>"Today"</h1>
      <p>"{locale.date(@team.today, :full)} · {summary(@desk, @team)}"</p>
    </hgroup>
    <NewTaskButton team={@team}/>
  </header>
  if @unread is some(unread) { <NewsPanel unread={unread} today={@team.today}/> }
  <div class="with-aside">
    <div class="stack sections">
      <OwnTasks tasks={@desk.own} last_notes={@desk.last_notes} team={@team}/>
      for loan in @desk.covering key loan.stretch.owner_id {
        <Covering loan={loan} last_notes={@desk.last_notes} team={@team}/>
      }
    </div>
    <div class="stack sections">
      <Coming loans={@desk.coming} team={@team}/>
      <AwayToday team={@team}/>
    </div>
  </div>
}

fn summary(desk: Desk, team: Team) -> Text {
  if stretches.away_through(team.roster, team.me, team.today) is some(last_day) {
    return "You're away through {dates.with_weekday(last_day, team.today)}"
  }

  held = (desk.own.size + desk.covering.sum(loan => loan.tasks.size)).with_noun("task", "tasks")
  owners = desk.covering.map(loan => team.roster.name_of(loan.stretch.owner_id))
  if owners.is_empty() { return "You hold {held}" }
  "You hold {held}, and are covering for {locale.list(owners)}"
}

view OwnTasks(tasks: List<TaskCard>, last_notes: Map<Text, ShownNote>, team: Team) {
  <section id="own">
    if team.roster.absence_on(team.me, team.today) is not none {
      <header>
        <hgroup>
          <h2>"Lent while you're away"</h2>
          <p><ChainLine chain={team.roster.chain(team.me, team.today)} roster={team.roster}/></p>
        </hgroup>
        <BackButton person_id={team.me} team={team}/>
      </header>
    } else {
      <h2>"Your own tasks"</h2>
    }
    <TaskRows tasks={tasks} last_notes={last_notes} team={team} empty="You have no open tasks."/>
  </section>
}

view Covering(loan: Loan, last_notes: Map<Text, ShownNote>, team: Team) {
  live owner = team.roster.name_of(loan.stretch.owner_id)

  <section class="covering">
    <header>
      <hgroup>
        <h2>"Covering for {@owner}"</h2>
        <p><ChainLine chain={loan.stretch.chain} roster={team.roster}/></p>
      </hgroup>
      <small class="muted">"Through {dates.with_weekday(loan.stretch.last_day, team.today)}"</small>
    </header>
    <TaskRows
      tasks={loan.tasks}
      last_notes={last_notes}
      team={team}
      empty="{@owner} has no open tasks."
    />
  </section>
}

view Coming(loans: List<ComingLoan>, team: Team) {
  <section id="coming">
    <h2>"Coming to you"</h2>
    if loans.is_empty() { <p class="muted">"Nobody's work is on its way to you."</p> }
    for loan in loans key "{loan.stretch.owner_id} {loan.stretch.first_day}" {
      stretch = loan.stretch
      <div class="entry">
        <h3>
          "{team.roster.name_of(stretch.owner_id)} "
          <small>"{dates.span(stretch.first_day, stretch.last_day, team.today)}"</small>
        </h3>
        if loan.tasks.is_empty() { <small class="muted">"Nothing falls due then."</small> }
        for arrival in loan.tasks {
          days = arrival.days.map(day => dates.day(day, team.today))
          <small>
            <a class="task-title" href="/tasks/{arrival.id}">{arrival.title}</a>
            <span class="muted">" · due {locale.list(days)}"</span>
          </small>
        }
      </div>
    }
  </section>
}

view AwayToday(team: Team) {
  live absent = pickers.active_colleagues(team.roster)
    .filter(it => not team.roster.is_present(it.id, team.today))

  <section id="away-today">
    <h2>"Away today"</h2>
    if @absent.is_empty() { <p class="muted">"Everyone is here."</p> }
    for person in @absent {
      last_day = stretches.away_through(team.roster, person.id, team.today) else continue
      <div class="entry">
        <h3>"{person.name} " <small>"through {dates.day(last_day, team.today)}"</small></h3>
        <ChainLine chain={team.roster.chain(person.id, team.today)} roster={team.roster}/>
      </div>
    }
  </section>
}
