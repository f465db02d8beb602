// The forms that enter and change an absence. They show where the work would go before it's saved.
import editing { Draft }
import ../../share/roster { Absence, Leave, Roster }
import ../../share/stretches
import ../../src/absences
import ../../src/team { Team }
import ./chains { StretchList }
import ./layout { Field, FormButtons, FormDialog }
import ./pickers { ColleagueOptions }

pub view NewAbsenceDialog(team: Team, on.close) {
  var person_id = team.me
  var draft = Draft<Leave>.blank()

  <FormDialog title="Plan time away" on.close={on.close()}>
    <form
      edits={edit @draft}
      key={1}
      on.submit={
        await Server.absences.add(@person_id, form)
        on.close()
      }
    >
      if team.is_manager {
        <label>
          "Who is away"
          <select
            value={edit @person_id}
            on.change={if @draft.deputy_id.text() == @person_id { @draft.deputy_id.set(none) }}
          >
            <ColleagueOptions roster={team.roster}/>
          </select>
        </label>
      }
      <LeaveFields leave={edit @draft} absence_id="" person_id={@person_id} team={team}/>
      <FormButtons submit="Save" on.cancel={on.close()}/>
    </form>
  </FormDialog>
}

pub view EditAbsenceDialog(absence: Absence, team: Team, on.close) {
  var draft = Draft.of(absence.leave)

  <FormDialog title="Time away for {team.roster.name_of(absence.person_id)}" on.close={on.close()}>
    <form
      edits={edit @draft}
      key={absence.id}
      on.submit={
        await Server.absences.change(absence.id, form)
        on.close()
      }
    >
      <LeaveFields
        leave={edit @draft}
        absence_id={absence.id}
        person_id={absence.person_id}
        team={team}
      />
      <FormButtons submit="Save" on.cancel={on.close()}/>
    </form>
  </FormDialog>
}

view LeaveFields(edit leave: Draft<Leave>, absence_id: Text, person_id: Text, team: Team) {
  <div class="pair">
    <Field label="First day" type="date" value={edit @leave.first_day} required/>
    <Field label="Last day" type="date" value={edit @leave.last_day} required/>
  </div>
  <label>
    "Deputy"
    <select value={edit @leave.deputy_id}>
      <option value="">"Nobody"</option>
      <ColleagueOptions roster={team.roster} except={person_id}/>
      chosen = @leave.deputy_id.text()
      if not chosen.is_empty() and not team.roster.is_active(chosen) {
        <option value={chosen}>"{team.roster.name_of(chosen)} (has left)"</option>
      }
    </select>
  </label>
  if @leave.value() is some(typed) {
    <Preview
      planned={Absence { id: absence_id, person_id, leave: typed, entered_by: team.me }}
      team={team}
    />
  }
}

view Preview(planned: Absence, team: Team) {
  live roster = with_absence(team.roster, planned)
  live from = max(planned.leave.first_day, team.today)
  live own = stretches.between(@roster, planned.person_id, @from, planned.leave.last_day)
  live others = stretches.passing_by(@roster, planned.person_id, @from, planned.leave.last_day)

  if not @own.is_empty() {
    <div class="preview" aria-live="polite">
      <h3>"Where the work would go"</h3>
      <StretchList stretches={@own} team={team}/>
      if not @others.is_empty() {
        <h3>"Other people's work that would move on"</h3>
        <StretchList stretches={@others} team={team}/>
      }
    </div>
  }
}

// The planned absence goes first, so that it's the one that counts if it overlaps another.
fn with_absence(take roster: Roster, planned: Absence) -> Roster {
  if edit roster.colleagues.get(planned.person_id) is some(person) {
    person.absences.retain(it => it.id != planned.id)
    person.absences.insert(0, planned)
  }

  roster
}
