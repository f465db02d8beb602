// The lemmas behind the claims about a chain.
part of roster

spec fn unpassed_count(everyone: [Text], absent: [Text]) -> Int {
  everyone.count(id => not absent.has(id))
}

proof fn Roster.reaches_in_order(self, owner_id: Str, day: Date, absent: [Text], steps: Int) {
  require @passes_by(owner_id, day, absent), 0 <= steps <= absent.size
  claim @reached(owner_id, day, steps) == @next_after(owner_id, day, absent[..steps])

  if steps > 0 { @reaches_in_order(owner_id, day, absent, steps - 1) }
}

// Once a chain has ended, no number of steps leads to anyone new.
proof fn Roster.reaches_no_others(self, owner_id: Str, day: Date, absent: [Text], steps: Int) {
  require @passes_by(owner_id, day, absent)
  require if @next_after(owner_id, day, absent) is some(last) {
    @is_present(last, day) or absent.has(last)
  }

  claim if @reached(owner_id, day, steps) is some(id) {
    absent.has(id) or @next_after(owner_id, day, absent) == id
  }

  if steps > 0 { @reaches_no_others(owner_id, day, absent, steps - 1) }
}

// What `Roster.chain` claims of its result, apart from the ending.
pub spec fn Roster.is_chain(self, owner_id: Str, day: Date, found: Chain) -> Bool {
  @passes_by(owner_id, day, found.absent) and match @next_after(owner_id, day, found.absent) {
    none => found.holder is none
    some(next) if @is_present(next, day) => found.holder == next
    some(next) => found.holder is none and found.absent.has(next)
  }
}

pub proof fn Roster.ends_at_first_present(self, owner_id: Str, day: Date, found: Chain) {
  require @is_chain(owner_id, day, found)
  claim found.holder == @first_present(owner_id, day)

  @reaches_in_order(owner_id, day, found.absent, found.absent.size)
  prove every steps: Size {
    if @reached(owner_id, day, steps) is some(id) { found.absent.has(id) or found.holder == id }
  } by {
    @reaches_no_others(owner_id, day, found.absent, steps)
  }
}

// They neither leave nor come back from one of these days to the other.
pub spec fn Roster.has_same_plans(self, id: Str, day: Date, other: Date) -> Bool {
  every absence in @absences_of(id) { absence.leave.includes(day) == absence.leave.includes(other) }
}

// Work can only change hands when someone in its chain leaves or comes back.
pub proof fn Roster.keeps_holder(self, owner_id: Str, day: Date, other: Date, found: Chain) {
  require @is_chain(owner_id, day, found)
  require every id in found.absent { @has_same_plans(id, day, other) }
  require if found.holder is some(id) { @has_same_plans(id, day, other) }
  claim @first_present(owner_id, other) == found.holder

  prove every id in found.absent {
    not @is_present(id, other) and @deputy_on(id, day) == @deputy_on(id, other)
  }

  @ends_at_first_present(owner_id, other, found)
}

// Work is only lent on a day for which its owner has an absence.
pub proof fn Roster.lends_only_when_away(self, owner_id: Str, day: Date) {
  claim if @first_present(owner_id, day) is some(id) and id != owner_id {
    any absence in @absences_of(owner_id) { absence.leave.includes(day) }
  }

  if @deputy_on(owner_id, day) is none {
    prove every steps: Size { steps == 0 or @reached(owner_id, day, steps) is none }
  }
}
