// Who is away when, and who holds their work. The server decides by these functions, and the page
// draws its calendar and its previews with them.
part proofs/roster

import time { Date }

// Some days away, including the first and the last, and who stands in on them.
pub data Leave { first_day: Date, last_day: Date, deputy_id: Text? }
  where first_day <= last_day, "The last day can't be before the first."

pub data Absence { key id: Text, person_id: Text, leave: Leave, entered_by: Text }

// Someone who isn't active has left the team, or hasn't accepted their invitation yet.
pub data Colleague { key id: Text, name: Text, is_active: Bool, absences: List<Absence> }

pub data Roster { colleagues: Map<Text, Colleague> }  // by id

// A chain ends at someone who is present, at someone whose deputy is already in it, or at someone
// who has no deputy.
pub type Ending = held | looped | dead_end

// The way that one person's work goes on one day. It passes by each of `absent` in turn, starting
// with its owner. If there's a `holder`, they come after those.
pub data Chain { absent: List<Text>, holder: Text?, ending: Ending }

pub fn Leave.includes(self, day: Date) -> Bool {
  claim result == not (day < @first_day or @last_day < day)

  @first_day <= day <= @last_day
}

pub fn Leave.overlaps(self, other: Leave) -> Bool {
  claim result == any day: Date { @includes(day) and other.includes(day) }

  @includes(other.first_day) or other.includes(@first_day)
}

pub fn Roster.ids(self) -> List<Text> { @colleagues.keys() }
pub fn Roster.name_of(self, id: Str) -> Text { @colleagues.get(id)?.name else "Someone" }
pub fn Roster.is_active(self, id: Str) -> Bool { @colleagues.get(id)?.is_active == true }

pub fn Roster.absences(self) -> List<Absence> { @colleagues.values().flat_map(it => it.absences) }

pub fn Roster.absences_of(self, id: Str) -> [Absence] {
  from self

  claim if @colleagues.get(id) is some(person) {
    result == person.absences
  } else {
    result.is_empty()
  }

  if @colleagues.get(id) is some(colleague) { colleague.absences } else { [] }
}

pub fn Roster.absence_on(self, id: Str, day: Date) -> Absence? {
  @absences_of(id).first_where(it => it.leave.includes(day))
}

pub fn Roster.is_present(self, id: Str, day: Date) -> Bool {
  claim result
    == (@colleagues.get(id) is some(person)
      and person.is_active
      and every absence in person.absences {
        day < absence.leave.first_day or absence.leave.last_day < day
      })

  @is_active(id) and not @absences_of(id).any(it => it.leave.includes(day))
}

pub fn Roster.deputy_on(self, id: Str, day: Date) -> Text? {
  // It's the deputy that they chose for that day.
  claim if @absences_of(id).any(it => it.leave.includes(day)) {
    any absence in @absences_of(id) {
      absence.leave.includes(day) and absence.leave.deputy_id == result
    }
  } else {
    result is none
  }

  (try @absence_on(id, day)).leave.deputy_id
}

pub fn Roster.chain(self, owner_id: Str, day: Date) -> Chain {
  claim terminates

  // The chain follows each person's own choice, and passes by nobody who is present.
  claim @passes_by(owner_id, day, result.absent)

  // It stops at the first person who is present, and otherwise only at a loop or a dead end.
  claim match @next_after(owner_id, day, result.absent) {
    none => result.ending is :dead_end and result.holder is none
    some(next) if @is_present(next, day) => result.ending is :held and result.holder == next
    some(next) => result.ending is :looped and result.holder is none and result.absent.has(next)
  }

  // So the screens, which draw a chain, agree with the permission checks, which ask `holder`.
  claim result.holder == @first_present(owner_id, day) by {
    @ends_at_first_present(owner_id, day, result)
  }

  var absent = List<Text>(), person = Text(owner_id)
  loop {
    // Each step leaves fewer people to ask, which is why every chain ends.
    decreases unpassed_count(@colleagues.keys(), absent)

    if @is_present(person, day) { return Chain { absent, holder: person, ending: :held } }
    if absent.has(person) { return Chain { absent, holder: none, ending: :looped } }
    absent.push(person)
    person = @deputy_on(person, day) else return Chain { absent, holder: none, ending: :dead_end }
  }
}

// Returns none if the work is uncovered.
pub fn Roster.holder(self, owner_id: Str, day: Date) -> Text? {
  claim result == @first_present(owner_id, day)

  // Work never lands on someone who is away, or who isn't on the team.
  claim if result is some(id) {
    @colleagues.get(id) is some(person) and person.is_active and every absence in person.absences {
      day < absence.leave.first_day or absence.leave.last_day < day
    }
  }

  // Nobody keeps the work of an owner who is back.
  claim if @is_present(owner_id, day) { result == owner_id }

  @chain(owner_id, day).holder
}

// Who should hold someone's work. The claims in other files use this for "the holder".
pub spec fn Roster.first_present(self, owner_id: Str, day: Date) -> Text? {
  opaque

  // It's the first present person along the deputy chain, and none only if there's no such person.
  claim if result is some(id) { @stops_at(owner_id, day, id) }
  claim every id: Text {
    if @stops_at(owner_id, day, id) { result is not none }
  }

  @colleagues.keys().first_where(id => @stops_at(owner_id, day, id))
}

spec fn Roster.stops_at(self, owner_id: Str, day: Date, id: Str) -> Bool {
  @is_present(id, day) and any steps: Size { @reached(owner_id, day, steps) == id }
}

// Whom the work reaches after so many steps. Only someone who isn't present passes it on.
spec fn Roster.reached(self, owner_id: Str, day: Date, steps: Int) -> Text? {
  if steps <= 0 { return Text(owner_id) }
  earlier = try @reached(owner_id, day, steps - 1)
  if @is_present(earlier, day) { none } else { @deputy_on(earlier, day) }
}

// Who is asked next, once the work has passed by all of `absent`.
spec fn Roster.next_after(self, owner_id: Str, day: Date, absent: [Text]) -> Text? {
  if absent.is_empty() { Text(owner_id) } else { @deputy_on(absent[absent.size - 1], day) }
}

spec fn Roster.passes_by(self, owner_id: Str, day: Date, absent: [Text]) -> Bool {
  (absent.is_empty() or absent[0] == owner_id)
    and (every i in 1..absent.size { @deputy_on(absent[i - 1], day) == absent[i] })
    and every id in absent { not @is_present(id, day) }
}
