// Signing in, and a user's own account.
import calls { Edit }
import server/backend { Password, Session, User }
import ./names
import ./roles { Role }
import ./state { database, Person, State }

pub type UserName = state.UserName

pub data Me { id: Text, name: UserName, is_manager: Bool, is_admin: Bool }

pub fn name_of(db: State, user_id: Str) -> Text { db.people.get(user_id)?.name else "" }

fn own_row(db: State, user: User) -> Person {
  db.people.get(user.id) else panic("every account is saved with a person")
}

export query me(user: User, db: State) -> Me {
  Me {
    id: user.id,
    name: own_row(db, user).name,
    is_manager: roles.is_manager(user.role),
    is_admin: user.role >= Role.admin.rank(),
  }
}

// A new server has nobody who could send an invitation, so its sign-in form says what to do.
export query has_accounts(db: State) -> Bool by anyone { db.people.size() > 0 }

export mutation rename(user: User, edit db: State, name: Edit<UserName>) -> UserName {
  var person = own_row(db, user)
  person.name = name.over(person.name)
  names.check_free(db, user.id, person.name)
  db.people.put(user.id, person)
  person.name
}

// People join only by invitation. The page never calls this, and anyone who does is told so.
export mutation join(
  edit _session: Session,
  name: UserName,
  email: Text,
  password: Password,
  code: Text?,
) by anyone {
  safe to repeat

  // These are the request's fields, so under other names a call would get 400 and not this.
  _ = (name, email, password, code)
  fail calls.forbidden("You need an invitation to join.")
}

export mutation sign_in(edit session: Session, email: Text, password: Password) by anyone {
  safe to repeat

  backend.sign_in(edit session, email, password, database)
}

export mutation change_password(
  edit session: Session,
  user: User,
  old_password: Password,
  new_password: Password,
) {
  backend.change_password(edit session, user, old_password, new_password, database, (_, _) => {})
}
