// The forms that add a task, edit one, and give one a new owner.
import editing { Draft }
import icons { Icon }
import widgets/toasts
import ../../share/schedules { Repeat }
import ../../src/cards { TaskCard }
import ../../src/team { Team }
import ../../src/work { Details }
import ./chains { ChainLine }
import ./layout { Field, FormButtons, FormDialog }
import ./pickers { ColleagueOptions }

pub view NewTaskButton(team: Team) {
  var is_open = false

  <button class="primary" on.click={@is_open = true}><Icon name={icons.plus}/>"New task"</button>
  if @is_open { <NewTaskDialog team={team} on.close={@is_open = false}/> }
}

view NewTaskDialog(team: Team, on.close) {
  var owner_id = team.me
  var draft = Draft<Details>.blank()

  <FormDialog title="Add a task" on.close={on.close()}>
    <form
      edits={edit @draft}
      key={1}
      on.submit={
        _ = await Server.work.add(@owner_id, form)
        toasts.show("The task has been added.", kind: :success)
        on.close()
      }
    >
      <DetailFields details={edit @draft} owner_id={@owner_id} team={team}/>
      if team.is_manager {
        <label>
          "Owner"
          <select value={edit @owner_id}><ColleagueOptions roster={team.roster}/></select>
        </label>
      }
      <FormButtons submit="Add task" on.cancel={on.close()}/>
    </form>
  </FormDialog>
}

pub view EditTaskDialog(card: TaskCard, team: Team, on.close) {
  var draft = Draft.of(card.details)

  <FormDialog title="Edit this task" on.close={on.close()}>
    <form
      edits={edit @draft}
      key={card.id}
      on.submit={
        await Server.work.change(card.id, form)
        on.close()
      }
    >
      <DetailFields details={edit @draft} owner_id={card.owner_id} team={team}/>
      if card.details.repeat is not none and @draft.repeat.is_on() {
        <div>
          <label><input type="checkbox" name="moves_later_dates"/> "Move later dates too"</label>
          <small class="muted">
            "Otherwise a new due date moves this one alone, unless you change how often it repeats."
          </small>
        </div>
      }
      <FormButtons submit="Save" on.cancel={on.close()}/>
    </form>
  </FormDialog>
}

view DetailFields(edit details: Draft<Details>, owner_id: Text, team: Team) {
  <Field label="Title" value={edit @details.title} required autofocus/>
  <Field label="Due" type="date" value={edit @details.due} required/>
  if @details.due.value() is some(due) {
    chain = team.roster.chain(owner_id, due)
    if due < team.today {
      <p class="alert warning">"That day has passed, so the task will be overdue."</p>
    } else if chain.holder != owner_id {
      <p class="on-that-day">
        <small>"On that day: "</small><ChainLine chain={chain} roster={team.roster}/>
      </p>
    }
  }
  <RepeatFields repeat={edit @details.repeat}/>
  <label>
    "Instructions"
    <textarea
      rows="3"
      placeholder="What would a deputy need to know?"
      value={edit @details.instructions}
    ></textarea>
  </label>
}

view RepeatFields(edit repeat: Draft<Repeat?>) {
  live unit = if @repeat.is_on() { @repeat.interval.text() } else { "" }

  fn choose(chosen: Str) {
    match chosen {
      "weeks" => @repeat.interval.set(:weeks(1))
      "months" => @repeat.interval.set(:months(1))
      else => {}
    }

    @repeat.switch(chosen != "")
  }

  <label>
    "Repeats"
    <select value={@unit} on.change={choose(value)}>
      <option value="">"Never"</option>
      <option value="weeks">"By the week"</option>
      <option value="months">"By the month"</option>
    </select>
  </label>
  if @repeat.is_on() {
    <div class="pair">
      if @repeat.interval.weeks.is_on() {
        <Field
          label="Weeks apart"
          inputmode="numeric"
          value={edit @repeat.interval.weeks}
          required
        />
      } else {
        <Field
          label="Months apart"
          inputmode="numeric"
          value={edit @repeat.interval.months}
          required
        />
      }
      <Field label="Until" type="date" value={edit @repeat.until}/>
    </div>
  }
}

pub view ReassignDialog(card: TaskCard, team: Team, on.choose: Text, on.close) {
  fn choose(owner_id: Text) {
    await on.choose(owner_id)
    on.close()
  }

  <FormDialog title="Give this task a new owner" on.close={on.close()}>
    <form on.submit={await choose(form)}>
      <p class="muted">
        "This isn't a loan. It won't go back to {team.roster.name_of(card.owner_id)}."
      </p>
      <label>
        "New owner"
        <select name="owner_id" required>
          <option value="">"Choose someone"</option>
          <ColleagueOptions roster={team.roster} except={card.owner_id}/>
        </select>
      </label>
      <FormButtons submit="Give it to them" on.cancel={on.close()}/>
    </form>
  </FormDialog>
}
