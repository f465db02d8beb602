// The first screen, which has the user's tasks.
import ../../src/cards
import ../../src/team
import ./layout { Shell }
import ./task_forms { NewTaskButton }

view TodayScreen() at "/" in Shell {
  live mine = await Server.cards.mine()
  live team = await Server.team.current()

  <header><h1>"Today"</h1><NewTaskButton team={@team}/></header>
  <ul class="list">
    for card in @mine {
      <li><a class="task-title" href="/tasks/{card.id}">{card.details.title}</a></li>
    }
  </ul>
}
