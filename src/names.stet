// Keeps two people from having the same name.
import calls
import unicode
import server/saved_state { Tx }
import ./roles { Role }
import ./state { State }

// Refuses a name that someone else has. Anyone may keep the name that they have, even if they share
// it.
pub fn check_free(db: State, id: Str, name: Str) {
  if db.people.get(id) is some(person) and name_key(person.name) == name_key(name) { return }
  if has_namesake(db, id, name) {
    fail calls.invalid("Someone already has that name.", field: "name")
  }
}

// The rule that rules.stet has every change keep. It isn't an invariant, since people who already
// share a name keep it.
pub fn stay_apart(before: State, after: State, edit tx: Tx) {
  holds = after.people.all_changes(before.people, (id, old_person, new_person) => {
    person = new_person else return true
    is_kept = old_person is some(was) and name_key(was.name) == name_key(person.name)

    // Only an admin who comes from the server's settings is added by a change of their own.
    is_from_settings = old_person is none and id == tx.user_id and tx.role == Role.admin.rank()
    is_kept or is_from_settings or not has_namesake(after, id, person.name)
  })

  kept = tx.keeps_rule("nobody is given a name that someone else has", holds)
  proved require kept
}

// Whether anyone but `id` has this name. People who are invited or disabled count too.
pub fn has_namesake(db: State, id: Str, name: Str) -> Bool {
  claim result == any other_id: Text {
    other_id != id
      and db.people.row(other_id) is some(other)
      and name_key(other.name) == name_key(name)
  }

  key = name_key(name)
  rows = db.people.all().to_list()
  prove every (other_id, other) in rows { identical(db.people.row(other_id), some(other)) }
  rows.any(((other_id, other)) => other_id != id and name_key(other.name) == key)
}

// Two names are the same if they differ only in case, or in how many spaces they have between or
// around their words. Turkish pairs i with İ and ı with I, so those four are one letter.
fn name_key(name: Str) -> Text {
  with_plain_i(unicode.name_key(unicode.words(name).join(" ")))
}

const dot_above: Char = '\u{307}'

// In small letters, İ is an i and a dot above, which may come after other accents.
fn with_plain_i(lower_case: Str) -> Text {
  var plain = "", letter = ' '
  for part in unicode.nfd(lower_case).replace("ı", "i").chars {
    if unicode.mark_category(part) is none { letter = part }
    if letter != 'i' or part != dot_above { plain.push_char(part) }
  }

  plain
}
