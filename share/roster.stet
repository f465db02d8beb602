// Who is away when, and who holds their work. The server decides by these functions, and the page
// draws its calendar and its previews with them.
import time { Date }

// Someone who isn't active has left the team, or hasn't accepted their invitation yet.
pub data Colleague { key id: Text, name: Text, is_active: Bool }

// Some days away, including the first and the last, and who stands in on them.
pub data Leave { first_day: Date, last_day: Date, deputy_id: Text? }
  where first_day <= last_day, "The last day can't be before the first."

pub data Absence { key id: Text, person_id: Text, leave: Leave, entered_by: Text }

pub data Roster { colleagues: List<Colleague>, absences: List<Absence> }

// A chain ends at someone who is present, at someone whose deputy is already in it, or at someone
// who has no deputy.
pub type Ending = held | looped | dead_end

// The way that one person's work goes on one day. It passes by each of `absent` in turn, starting
// with its owner. If there's a `holder`, they come after those.
pub data Chain { absent: List<Text>, holder: Text?, ending: Ending }

pub fn Leave.includes(self, day: Date) -> Bool { @first_day <= day <= @last_day }

pub fn Leave.overlaps(self, other: Leave) -> Bool {
  claim result == any day: Date { @includes(day) and other.includes(day) }

  @includes(other.first_day) or other.includes(@first_day)
}

pub fn Roster.name_of(self, id: Str) -> Text {
  @colleagues.first_where(it => it.id == id)?.name else "Someone"
}

pub fn Roster.is_active(self, id: Str) -> Bool {
  @colleagues.any(it => it.id == id and it.is_active)
}

pub fn Roster.absence_on(self, id: Str, day: Date) -> Absence? {
  claim if result is some(found) {
    @absences.has(found)
      and found.person_id == id
      and found.leave.first_day <= day <= found.leave.last_day
  } else {
    every other in @absences {
      other.person_id != id or day < other.leave.first_day or other.leave.last_day < day
    }
  }

  @absences.first_where(it => it.person_id == id and it.leave.includes(day))
}

pub fn Roster.is_present(self, id: Str, day: Date) -> Bool {
  @is_active(id) and @absence_on(id, day) is none
}

pub fn Roster.deputy_on(self, id: Str, day: Date) -> Text? {
  (try @absence_on(id, day)).leave.deputy_id
}

pub fn Roster.chain(self, owner_id: Str, day: Date) -> Chain {
  claim terminates

  // The chain follows each person's own choice, and passes by nobody who is present.
  claim @passes_by(owner_id, day, result.absent)

  // It stops at the first person who is present, and otherwise only at a loop or a dead end.
  claim match @next_after(owner_id, day, result.absent) {
    none => result.ending is :dead_end and result.holder is none
    some(next) if @is_present(next, day) => result.ending is :held and result.holder == next
    some(next) => result.ending is :looped and result.holder is none and result.absent.has(next)
  }

  var absent = List<Text>(), person = Text(owner_id)
  loop {
    decreases unused_count(@absences, absent)

    if @is_present(person, day) { return Chain { absent, holder: person, ending: :held } }
    if absent.has(person) { return Chain { absent, holder: none, ending: :looped } }
    proof passing_uses_an_absence(@absences, absent, person)
    absent.push(person)
    person = @deputy_on(person, day) else return Chain { absent, holder: none, ending: :dead_end }
  }
}

// Returns none if the work is uncovered.
pub fn Roster.holder(self, owner_id: Str, day: Date) -> Text? {
  // Work never lands on someone who is away, or who isn't on the team.
  claim if result is some(id) {
    (any colleague in @colleagues { colleague.id == id and colleague.is_active })
      and every absence in @absences {
        absence.person_id != id or day < absence.leave.first_day or absence.leave.last_day < day
      }
  }

  // Nobody keeps the work of an owner who is back.
  claim if @is_present(owner_id, day) { result == owner_id }

  @chain(owner_id, day).holder
}

// Who is asked next, once the work has passed by all of `absent`.
spec fn Roster.next_after(self, owner_id: Str, day: Date, absent: [Text]) -> Text? {
  if absent.is_empty() { Text(owner_id) } else { @deputy_on(absent[absent.size - 1], day) }
}

spec fn Roster.passes_by(self, owner_id: Str, day: Date, absent: [Text]) -> Bool {
  (absent.is_empty() or absent[0] == owner_id)
    and (every i in 1..absent.size { @deputy_on(absent[i - 1], day) == absent[i] })
    and every id in absent { not @is_present(id, day) }
}

spec fn unused_count(absences: [Absence], absent: [Text]) -> Int {
  absences.count(it => not absent.has(it.person_id))
}

// Each step uses up an absence, which is why every chain ends.
proof fn passing_uses_an_absence(absences: [Absence], absent: [Text], person: Text) {
  claim unused_count(absences, absent + [person]) <= unused_count(absences, absent)
  claim if not absent.has(person) and absences.any(it => it.person_id == person) {
    unused_count(absences, absent + [person]) < unused_count(absences, absent)
  }

  if absences.size > 0 {
    passing_uses_an_absence(absences[..absences.size - 1], absent, person)
  }
}
