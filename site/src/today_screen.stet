// The first screen, which has the user's tasks.
import ../../src/cards
import ../../src/team
import ../../src/work
import ./layout { Field, Shell }

view TodayScreen() at "/" in Shell {
  live mine = await Server.cards.mine()
  live team = await Server.team.current()

  <header>
    <h1>"Today"</h1>
  </header>
  <form
    on.submit={
      _ = await Server.work.add(@team.me, form)
      form.reset()
    }
  >
    <Field label="Title" name="title" required/>
    <Field label="Due" name="due" type="date" required/>
    <button class="primary">"Add task"</button>
  </form>
  <ul class="list">
    for task in @mine { <li>{task.details.title}</li> }
  </ul>
}
