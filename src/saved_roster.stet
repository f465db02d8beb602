// Builds the roster that share/roster.stet follows, from the saved people and absences.
part of state

// The roster for `day` and every later one.
pub fn State.roster_from(self, day: Date) -> Roster {
  claim @has_roster(day, result)

  people = @people.all().to_list()
  everyone = people.map(((id, person)) => @colleague_from(day, id, person))
  prove every i, colleague in everyone { @has_colleague(day, people[i].0, people[i].1, colleague) }
  Roster { colleagues: Map.of(everyone, it => (it.id, it)) }
}

// It has everyone who is saved, and nobody else.
pub spec fn State.has_roster(self, day: Date, roster: Roster) -> Bool {
  every id: Text {
    if @people.row(id) is some(person) {
      roster.colleagues.get(id) is some(colleague) and @has_colleague(day, id, person, colleague)
    } else {
      not roster.colleagues.has(id)
    }
  }
}

spec fn State.has_colleague(
  self,
  day: Date,
  id: Str,
  person: Person,
  colleague: Colleague,
) -> Bool {
  // If an absence were left out, work could land on someone who is away.
  has_all_absences = every key: Text {
    if @absences.row(key) is some(row) and row.person_id == id and row.leave.last_day >= day {
      any absence in colleague.absences { absence.id == key and absence.leave == row.leave }
    }
  }

  // If one were added, work could be kept from someone who is here.
  has_no_others = every absence in colleague.absences {
    @absences.row(absence.id) is some(row)
      and row.person_id == id
      and absence.person_id == id
      and absence.leave == row.leave
  }

  colleague.id == id
    and colleague.name == person.name
    and colleague.is_active == (person.has_joined and not person.has_left)
    and has_all_absences
    and has_no_others
}

fn State.colleague_from(self, day: Date, id: Str, person: Person) -> Colleague {
  claim @has_colleague(day, id, person, result)

  theirs = @absences.all_with_key(it => it.person, id).to_list()
  shown = theirs.map(((key, row)) => row.shown(key))
  prove every key: Text {
    if @absences.row(key) is some(row) and row.person_id == id {
      any absence in shown { absence.id == key and absence.leave == row.leave }
    }
  }

  absences = shown.filter(it => it.leave.last_day >= day)
  Colleague { id, name: person.name, is_active: person.is_active(), absences }
}

// By the saved rows alone, they're on the team and have no absence on that day.
pub spec fn State.is_at_work(self, id: Text, day: Date) -> Bool {
  @people.row(id) is some(person)
    and person.has_joined
    and not person.has_left
    and every key: Text {
      if @absences.row(key) is some(row) and row.person_id == id {
        day < row.leave.first_day or row.leave.last_day < day
      }
    }
}

// They hold the owner's work on the team's date. This is opaque so that the proof of each mutation
// doesn't get lost in how a chain is followed.
pub spec fn State.is_held_by(self, owner_id: Str, holder_id: Str, now: Moment) -> Bool {
  opaque

  @roster_from(@today(now)).holder(owner_id, @today(now)) == holder_id
}
