// A table of every task that the user may see.
import time { Date }
import extra/data_table { Column, Query }
import widgets/tabs
import ../../share/searching { max_search_length }
import ../../src/access { Status }
import ../../src/search { TaskLine }
import ../../src/team
import ./dates
import ./layout { Shell }
import ./task_forms { NewTaskButton }
import ./task_parts { DueBadge }

view TasksScreen(
  edit status: Status = :open,
  edit words: Text = "",
  edit filter: Text = "",
  edit sort: Text = "",
  edit page: Int = 1,
  edit page_size: Int = 25,
) at "/tasks" in Shell {
  live query = Query {
    search: @words,
    filter: @filter,
    sort: @sort,
    page: @page,
    page_size: @page_size,
  }

  live found = await Server.search.tasks(@status, Query {
    search: @words,
    filter: @filter,
    sort: @sort,
    page: @page,
    page_size: @page_size,
  })

  live team = await Server.team.current()
  live table = data_table.table(
    @found.rows,
    line => line.id,
    columns(@status),
    @query,
    default_sort: if @status is :open { "due" } else { "-finished_on" },
    server_total: @found.total,
    is_loading: @found.query != @query,
    on.query: (@words, @filter, @sort, @page, @page_size) = value.parts(),
  )

  <title>"Tasks"</title>
  <header>
    <hgroup>
      <h1>"Tasks"</h1>
      <p>
        if @team.is_manager {
          "The whole team's work, and who has it."
        } else {
          "Your own work, and that of the people you stand in for."
        }
      </p>
    </hgroup>
    <NewTaskButton team={@team}/>
  </header>
  <tabs.Tabs
    id="status"
    aria-label="Status"
    items={Status.all}
    selected={@status}
    on.select={(@status, @sort, @page) = (value, "", 1)}
  >
    view label(choice) {
      if choice is :open { "Open" } else { "Finished" }
    }
  </tabs.Tabs>
  <tabs.Panel id="status" class="stack">
    <data_table.Search table={@table} maxlength={max_search_length}/>
    <data_table.Table table={@table} label="Tasks" empty="There are no {@status.name} tasks.">
      view cell(line, field) { <Cell line={line} field={field} today={@team.today}/> }
    </data_table.Table>
    <data_table.Footer table={@table}/>
  </tabs.Panel>
}

fn columns(status: Status) -> List<Column> {
  [
    data_table.column("title", "Task", cell_class: "wrap"),
    data_table.column("owner", "Owner"),
    data_table.column("holder", if status is :open { "Held today by" } else { "Finished by" }),
    if status is :open {
      data_table.column("due", "Due")
    } else {
      data_table.column("finished_on", "Finished on")
    },
  ]
}

view Cell(line: TaskLine, field: Str, today: Date) {
  match field {
    "title" => <a class="row-link task-title" href="/tasks/{line.id}">{line.title}</a>
    "owner" => "{line.owner}"
    "holder" => if line.holder is some(name) {
      "{name}"
    } else {
      <span class="badge danger">"Uncovered"</span>
    }
    else => if line.finished_on is some(day) {
      "{dates.with_weekday(day, today)}"
    } else {
      <DueBadge due={line.due} today={today}/>
    }
  }
}
