// Four weeks of the team's absences, with a row for each person. A bar says who holds their work,
// and a number says how many colleagues they're covering that day.
import avatar { Avatar }
import icons { Icon }
import locale
import time { Date }
import ../../share/roster { Colleague, Roster }
import ../../share/stretches { Stretch }
import ../../src/team { Team }
import ./chains
import ./dates
import ./pickers

const days_shown = 28

pub view Timeline(team: Team) {
  var page = 0
  live first = days_after(team.today, @page * days_shown)
  live last = days_after(@first, days_shown - 1)
  live lent = lent_between(team.roster, @first, @last)

  <div class="card timeline">
    <div class="row">
      <h2>{dates.span(@first, @last, team.today)}</h2>
      <button
        class="ghost icon end"
        aria-label="Earlier"
        disabled={@page == 0}
        on.click={@page -= 1}
      >
        <Icon name={icons.chevron_left}/>
      </button>
      <button class="ghost icon" aria-label="Later" on.click={@page += 1}>
        <Icon name={icons.chevron_right}/>
      </button>
    </div>
    <div class="lanes" role="group" aria-label="Who is away" tabindex="0">
      <DayHeadings days={@first.through(@last)} today={team.today}/>
      for person in pickers.active_colleagues(team.roster) {
        <Lane person={person} first={@first} last={@last} lent={@lent} team={team}/>
      }
    </div>
    <div class="row legend muted">
      <span><span class="swatch"></span>"Away, and who holds their work"</span>
      <span><span class="swatch uncovered"></span>"Away and uncovered"</span>
      <span><b>"+1"</b>"Colleagues they're covering"</span>
    </div>
  </div>
}

view DayHeadings(days: List<Date>, today: Date) {
  <div class="lane" aria-hidden="true">
    <span class="name"></span>
    for day in days key day {
      <span class="heading" class.today={day == today} class.weekend={day.weekday() > 5}>
        <small>{locale.date(day, :short_weekday)}</small>
        "{day.day}"
      </span>
    }
  </div>
}

view Lane(person: Colleague, first: Date, last: Date, lent: List<Stretch>, team: Team) {
  live held = lent.filter(it => it.chain.holder == person.id)

  <div class="lane">
    <span class="name">
      <Avatar name={person.name} class="wide-only"/><span>{person.name}</span>
    </span>
    for day in first.through(last) key day {
      owners = @held.filter(it => it.includes(day)).map(it => team.roster.name_of(it.owner_id))
      <span
        class="day"
        class.weekend={day.weekday() > 5}
        style.grid-column-start="{column(first, day)}"
      >
        if not owners.is_empty() {
          <b data-tip="Covering {locale.list(owners)}">"+{owners.size}"</b>
        }
      </span>
    }
    for stretch in lent.filter(it => it.owner_id == person.id) key stretch.first_day {
      <Bar stretch={stretch} first={first} team={team}/>
    }
  </div>
}

view Bar(stretch: Stretch, first: Date, team: Team) {
  live outcome = chains.outcome(stretch.chain, team.roster)
  live passed = stretch.chain.absent.map(id => team.roster.name_of(id)).join(" → ")
  live label =
    "{dates.span(stretch.first_day, stretch.last_day, team.today)}: {@passed} → {@outcome}"

  <span
    class="bar"
    class.uncovered={stretch.chain.holder is none}
    role="img"
    tabindex="0"
    aria-label={@label}
    data-tip={@label}
    style.grid-column-start="{column(first, stretch.first_day)}"
    style.grid-column-end="{column(first, stretch.last_day) + 1}"
  >
    {bar_text(stretch, team.roster)}
  </span>
}

// A short bar has room for only a few letters. Its tooltip says the rest.
fn bar_text(stretch: Stretch, roster: Roster) -> Text {
  day_count = time.days_between(stretch.first_day, stretch.last_day) + 1
  match (stretch.chain.holder, day_count) {
    (none, 1) => "!"
    (none, 2) => "Gap"
    (none, _) => "Uncovered"
    (some(id), 1) => roster.name_of(id).first_chars(2)
    (some(id), 2..=3) => roster.name_of(id).cut(' ').0
    (some(id), _) => roster.name_of(id)
  }
}

// A grid counts from 1, and its first column has the names.
fn column(first: Date, day: Date) -> Int { time.days_between(first, day) + 2 }

fn days_after(day: Date, count: Int) -> Date {
  day.plus_days(count) else panic("nobody pages as far as the year 9999")
}

fn lent_between(roster: Roster, first: Date, last: Date) -> List<Stretch> {
  roster.ids()
    .flat_map(id => stretches.between(roster, id, first, last))
    .filter(it => it.chain.holder != it.owner_id)
}
