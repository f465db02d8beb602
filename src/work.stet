// Adding tasks, and listing them.
import server/backend { Tx, User }
import server/private_rows { Private }
import ./access
import ./state { State, Task }

pub type Details = state.Details

pub data TaskCard { key id: Text, details: Details }

export query mine(user: User, db: State) -> List<TaskCard> {
  access.own_tasks(db, user).map(((id, task)) => TaskCard { id, details: task.details })
}

export mutation add(edit db: State, edit tx: Tx, details: Details) {
  db.tasks.insert(tx.new_id(), Private(tx.user_id, Task { details }))
}
