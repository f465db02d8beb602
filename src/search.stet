// All of the tasks that someone may see, a page at a time.
import fields
import text_search
import time { Date }
import extra/data_table { Query, ServerPage }
import extra/text_order
import server/backend { Now, User }
import ./access { Status, Viewer }
import ./cards
import ./state { State }

// `holder` is none if the task is uncovered today. For a finished one, it's whoever finished it.
pub data TaskLine {
  key id: Text,
  title: Text,
  owner: Text,
  due: Date,
  holder: Text?,
  finished_on: Date?,
}

pub TaskLine is fields.Fields

// Each word is looked for in each task. No title has room for more than this.
const max_words = 100

export query tasks(
  user: User,
  db: State,
  now: Now,
  status: Status,
  query: Query,
) -> ServerPage<TaskLine> {
  viewer = access.viewer(db, user, now)
  words = query.search_words()
  var lines = viewer.roster.ids().flat_map(id => lines_of(db, viewer, id, status))
  keep_matching(edit lines, words)

  order = query.order(if status is :open { "due" } else { "-finished_on" })
  match order.field {
    "title" => text_order.sort_by(edit lines, line => line.title)
    "owner" => text_order.sort_by(edit lines, line => line.owner)
    "holder" => text_order.sort_by(edit lines, line => line.holder else "")
    "finished_on" => lines.sort_by(line => line.finished_on else line.due)
    else => lines.sort_by(line => line.due)
  }

  if order.is_descending { lines.reverse() }
  query.page_of(lines)
}

fn lines_of(db: State, viewer: Viewer, owner_id: Str, status: Status) -> List<TaskLine> {
  owner = viewer.roster.name_of(owner_id)
  holder = viewer.roster.holder(owner_id, viewer.today).map(id => viewer.roster.name_of(id))
  access.tasks_of(db, viewer, owner_id, status).map(found => {
    finished = cards.finished(viewer, found)
    TaskLine {
      id: found.id,
      title: found.task.details.title,
      owner,
      due: found.task.details.due,
      holder: if finished is none { holder } else { finished?.name },
      finished_on: finished?.day,
    }
  })
}

fn keep_matching(edit lines: List<TaskLine>, words: [Text]) {
  proved require words.size <= max_words

  lines.retain(line => words.all(word => line.mentions(word)))
}

fn TaskLine.mentions(self, word: Str) -> Bool {
  text_search.contains("{@title} {@owner} {@holder else "Uncovered"}", word)
}
