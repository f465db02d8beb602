// What the server saves, and the rules that it follows. Rows are held in memory, and each change is
// synced to a log on disk before the reply is sent.
import time { Date }
import server/members
import server/private_rows { Private }
import server/saved_state
import server/store
import ./roles { Role }

// A form shows the message that follows each `where`.
pub type UserName = Text
  where not it.is_blank() and it.char_count() <= 100, "Enter a name of up to 100 characters."

// `has_joined` turns true when they accept their invitation, and `has_left` while they're disabled.
pub data Person { name: UserName, has_joined: Bool, has_left: Bool = false }

// Only someone who can sign in can be given work.
pub fn Person.is_active(self) -> Bool { @has_joined and not @has_left }

pub type Title = Text
  where not it.is_blank() and it.char_count() <= 200, "Enter a title of up to 200 characters."

pub type Instructions = Text where it.char_count() <= 4_000, "Keep this to 4,000 characters."

// What an owner says about their task.
pub data Details { title: Title, due: Date, instructions: Instructions = "" }

// A task's owner is the owner of its Private row.
pub data Task { details: Details }

pub data TaskIndexes { owner: store.Index<Text> }

pub TaskIndexes is store.Indexes<Text, Private<Task>> {
  fn add_keys(edit self, _id: Text, row: Private<Task>) { @owner.add(row.owner) }
}

pub type State {
  pub people: store.Table<Text, Person> = store.Table(),  // by account id
  pub tasks: store.Table<Text, Private<Task>, store.InMemory, TaskIndexes> = store.Table(),
}

pub State is store.Tables

pub const database = saved_state.Database<State>.new()

// Users sign in with an email address that they've shown is theirs. Their session is in a cookie.
pub const store_options: saved_state.Options = saved_state.Options {
  members: members.Options {
    token_transport: :cookie,
    names: :confirmed_emails,
    // So that an admin who leaves can be removed by another. Any admin can then demote or disable
    // the rest, so say that in your README.
    top_role: Role.admin.rank(),
  },
}

pub State is saved_state.Stored {
  keeps_members = true
  keeps_jobs = true
  staff_role = Role.manager.rank()  // The lowest rank for an export that takes `Staff`.

  // This runs after every change, whichever mutation, job or sign-up made it. If a rule is broken,
  // nothing is saved. To add a rule, copy one of these, and test it in state.tests.
  fn rules(before: State, after: State, edit tx: saved_state.Tx) {
    // A new table won't compile until it's listed here. Give it a rule, or write `name: _`.
    State { people, tasks } = after
    is_manager = roles.is_manager(tx.role)

    only_themselves = people.all_changes(before.people, (id, _, _) => id == tx.user_id)
    tx.guard_rule("only a manager can change someone else", only_themselves or is_manager)

    only_own_tasks = tasks.all_new_values(before.tasks, row => row.owner, id => id == tx.user_id)
    tx.guard_rule("only its owner can add a task", only_own_tasks)
  }
}
