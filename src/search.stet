// All of the tasks that someone may see, a page at a time.
import calls
import fields
import text_search
import time { Date }
import extra/data_table { Query, ServerPage }
import extra/text_order
import server/backend { Now, User }
import ../share/searching { max_search_length }
import ./access { Status, Viewer }
import ./cards
import ./state { State }

// `holder` is none if the task is uncovered today. For a finished one, it's whoever finished it.
pub data TaskLine {
  key id: Text,
  title: Text,
  owner: Text,
  due: Date,
  holder: Text?,
  finished_on: Date?,
}

pub TaskLine is fields.Fields

export query tasks(
  user: User,
  db: State,
  now: Now,
  status: Status,
  query: Query,
) -> ServerPage<TaskLine> {
  if query.search.char_count() > max_search_length {
    fail calls.invalid("Keep a search to {max_search_length} characters.")
  }

  viewer = access.viewer(db, user, now)
  var lines = viewer.roster.ids().flat_map(id => lines_of(db, viewer, id, status))
  keep_matching(edit lines, query)

  order = query.order(if status is :open { "due" } else { "-finished_on" })
  match order.field {
    "title" => text_order.sort_by(edit lines, line => line.title)
    "owner" => text_order.sort_by(edit lines, line => line.owner)
    "holder" => text_order.sort_by(edit lines, line => line.holder else "")
    "finished_on" => lines.sort_by(line => line.finished_on else line.due)
    else => lines.sort_by(line => line.due)
  }

  if order.is_descending { lines.reverse() }
  query.page_of(lines)
}

fn lines_of(db: State, viewer: Viewer, owner_id: Str, status: Status) -> List<TaskLine> {
  owner = viewer.roster.name_of(owner_id)
  holder = viewer.roster.holder(owner_id, viewer.today).map(id => viewer.roster.name_of(id))
  access.tasks_of(db, viewer, owner_id, status).map(found => {
    finished = cards.finished(viewer, found)
    TaskLine {
      id: found.id,
      title: found.task.details.title,
      owner,
      due: found.task.details.due,
      holder: if finished is none { holder } else { finished?.name },
      finished_on: finished?.day,
    }
  })
}

fn keep_matching(edit lines: List<TaskLine>, query: Query) {
  proved require query.search.char_count() <= max_search_length

  words = query.search_words()
  lines.retain(line => {
    text = text_search.fold("{line.title} {line.owner} {line.holder else "Uncovered"}")
    words.all(word => text.contains(word))
  })
}
