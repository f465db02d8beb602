// Who may see and do what. Queries and mutations get their rows from these functions, and don't
// test the user themselves.
import server/backend { User }
import server/private_rows
import ./state { State, Task }

pub fn own_tasks(db: State, user: User) -> List<(Text, Task)> {
  rows = db.tasks.all_with_key(it => it.owner, user.id).to_list()
  rows.filter_map(((id, row)) => (id, copy try row.read(private_rows.read_as(user.id))))
}
