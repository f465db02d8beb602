// Deputy chains over many days, in stretches during which nothing changes.
import time { Date }
import ./roster { Absence, Chain, Roster }

// On each of these days, the owner's work goes the same way.
pub data Stretch { owner_id: Text, first_day: Date, last_day: Date, chain: Chain }

pub fn Stretch.includes(self, day: Date) -> Bool { @first_day <= day <= @last_day }

// A stretch lets its holder see the owner's tasks, so it has to be true of every one of its days,
// and none of those may be past.
pub spec fn Stretch.is_real(self, roster: Roster, today: Date) -> Bool {
  today <= @first_day <= @last_day and every day: Date {
    if @includes(day) { roster.first_present(@owner_id, day) == @chain.holder }
  }
}

pub spec fn have_day(found: [Stretch], owner_id: Str, day: Date) -> Bool {
  any stretch in found { stretch.owner_id == owner_id and stretch.includes(day) }
}

// This goes from one change to the next, so a year away costs no more than a week does.
pub fn between(roster: Roster, owner_id: Str, from: Date, through: Date) -> List<Stretch> {
  claim every stretch in result {
    stretch.owner_id == owner_id and stretch.is_real(roster, from)
  }

  claim every day: Date {
    if from <= day <= through { have_day(result, owner_id, day) }
  }

  var found = List<Stretch>(), first_day = from
  while first_day <= through {
    invariant first_day >= from
    invariant every stretch in found {
      stretch.owner_id == owner_id and stretch.is_real(roster, from)
    }

    invariant every day: Date {
      if from <= day < first_day { have_day(found, owner_id, day) }
    }

    invariant if found.last() is some(last) { last.is_followed_by(first_day) }

    next = starting_on(roster, owner_id, first_day, through)
    if found.last()?.chain == next.chain {
      found[found.size - 1].last_day = next.last_day
    } else {
      found.push(next)
    }

    first_day = day_after(next.last_day) else break
  }

  found
}

spec fn Stretch.is_followed_by(self, next: Date) -> Bool {
  @last_day < next and every day: Date { day <= @last_day or next <= day }
}

// The stretch from `first_day` until its chain next changes, or through `limit` at the latest.
fn starting_on(roster: Roster, owner_id: Str, first_day: Date, limit: Date) -> Stretch {
  proved require first_day <= limit
  claim result.owner_id == owner_id and result.first_day == first_day
  claim result.is_real(roster, first_day)

  chain = roster.chain(owner_id, first_day)

  // A chain can only change when someone in it leaves or comes back.
  var last_day = limit
  for at, id in chain.absent {
    invariant first_day <= last_day
    invariant every earlier in chain.absent[..at] {
      is_unchanged(roster, earlier, first_day, last_day)
    }

    last_day = unchanged_through(roster, id, first_day, last_day)
  }

  if chain.holder is some(id) {
    last_day = unchanged_through(roster, id, first_day, last_day)
  }

  prove every day: Date {
    if first_day <= day <= last_day { roster.first_present(owner_id, day) == chain.holder }
  } by {
    roster.keeps_holder(owner_id, first_day, day, chain)
  }

  Stretch { owner_id, first_day, last_day, chain }
}

spec fn is_unchanged(roster: Roster, person_id: Str, first_day: Date, last_day: Date) -> Bool {
  every day: Date {
    if first_day <= day <= last_day { roster.has_same_plans(person_id, first_day, day) }
  }
}

// The last day, from `day` through `limit`, before someone next leaves or comes back.
fn unchanged_through(roster: Roster, person_id: Str, day: Date, limit: Date) -> Date {
  claim min(day, limit) <= result <= limit
  claim is_unchanged(roster, person_id, day, result)

  var last_day = limit
  absences = roster.absences_of(person_id)
  for at, absence in absences {
    invariant min(day, limit) <= last_day <= limit
    invariant every earlier in absences[..at] {
      not (day <= earlier.leave.last_day < last_day or day < earlier.leave.first_day <= last_day)
    }

    leave = absence.leave
    if day <= leave.last_day < last_day { last_day = leave.last_day }
    if day < leave.first_day <= last_day {
      last_day = leave.first_day.plus_days(-1) else panic("`day` is an earlier date")
    }
  }

  last_day
}

// Returns none for the calendar's last day.
pub fn day_after(day: Date) -> Date? {
  claim if result is some(next) { day < next }
  claim every other: Date { other <= day or (result is some(next) and next <= other) }

  day.plus_days(1)
}

// The stretches from `today` on in which someone's work is out of their hands, through the end of
// their last absence.
pub fn lent_by(roster: Roster, owner_id: Str, today: Date) -> List<Stretch> {
  claim every stretch in result {
    stretch.owner_id == owner_id
      and stretch.is_real(roster, today)
      and stretch.chain.holder != owner_id
  }

  claim every day: Date {
    if day >= today and roster.first_present(owner_id, day) is some(id) and id != owner_id {
      have_day(result, owner_id, day)
    }
  }

  prove every day: Date {
    if roster.first_present(owner_id, day) is some(id) and id != owner_id {
      any absence in roster.absences_of(owner_id) { absence.leave.includes(day) }
    }
  } by {
    roster.lends_only_when_away(owner_id, day)
  }

  last_day = roster.absences_of(owner_id).map(it => it.leave.last_day).max() else return []
  between(roster, owner_id, today, last_day).filter(it => it.chain.holder != owner_id)
}

// `loans` has just the days, from `today` on, on which someone holds other people's work.
pub spec fn are_lent_to(loans: [Stretch], roster: Roster, holder_id: Str, today: Date) -> Bool {
  (every loan in loans {
    loan.is_real(roster, today) and loan.chain.holder == holder_id and loan.owner_id != holder_id
  })
    and every owner_id: Text {
      every day: Date {
        if day >= today
            and owner_id != holder_id
            and roster.first_present(owner_id, day) == holder_id {
          have_day(loans, owner_id, day)
        }
      }
    }
}

// The stretches from `today` on in which someone holds other people's work, soonest first.
pub fn lent_to(roster: Roster, holder_id: Str, today: Date) -> List<Stretch> {
  claim are_lent_to(result, roster, holder_id, today)

  lent = roster.ids().flat_map(id => lent_by(roster, id, today))
  prove every owner_id: Text {
    every day: Date {
      if day >= today
          and owner_id != holder_id
          and roster.first_present(owner_id, day) == holder_id {
        have_day(lent, owner_id, day)
      }
    }
  } by {
    roster.lends_only_when_away(owner_id, day)
    prove roster.ids().has(owner_id)
  }

  prove every loan in lent {
    loan.is_real(roster, today) and loan.chain.holder != loan.owner_id
  }

  loans = lent.filter(it => it.chain.holder == holder_id)
  prove are_lent_to(loans, roster, holder_id, today)
  loans.sorted_by(it => it.first_day)
}

// The stretches in which other people's work would have come to someone, had they been present.
pub fn passing_by(roster: Roster, absent_id: Str, from: Date, through: Date) -> List<Stretch> {
  roster.ids()
    .filter(id => id != absent_id)
    .flat_map(id => between(roster, id, from, through))
    .filter(it => it.chain.absent.has(absent_id))
}

// The last day of the time away that includes `day`, which may be several absences in a row.
pub fn away_through(roster: Roster, person_id: Str, day: Date) -> Date? {
  claim if result is some(last_day) { day <= last_day }
  claim every other: Date {
    if day <= other {
      is_away_throughout(roster, person_id, day, other)
        == (result is some(last_day) and other <= last_day)
    }
  }

  var last_day = (try roster.absence_on(person_id, day)).leave.last_day
  while day_after(last_day) is some(next) and roster.absence_on(person_id, next) is some(later) {
    invariant day <= last_day and is_away_throughout(roster, person_id, day, last_day)

    last_day = later.leave.last_day
  }

  last_day
}

pub spec fn is_away_throughout(roster: Roster, person_id: Str, from: Date, through: Date) -> Bool {
  every day: Date {
    if from <= day <= through {
      any absence in roster.absences_of(person_id) { absence.leave.includes(day) }
    }
  }
}

// The absence that includes `day`, and each that follows on without a free day.
pub fn absences_in_a_row(roster: Roster, person_id: Str, day: Date) -> List<Absence> {
  claim every absence: Absence {
    result.has(absence)
      == (roster.absences_of(person_id).has(absence)
        and day <= absence.leave.last_day
        and is_away_throughout(roster, person_id, day, absence.leave.last_day))
  }

  last_day = away_through(roster, person_id, day) else return []
  roster.absences_of(person_id).filter(it => day <= it.leave.last_day <= last_day)
}

// All that the decision to end someone's time away depends on. If they've left, their work won't go
// back to them.
pub data TimeAway { absences: List<Absence>, has_left: Bool }

pub fn TimeAway.new(roster: Roster, person_id: Str, day: Date) -> TimeAway {
  TimeAway {
    absences: absences_in_a_row(roster, person_id, day),
    has_left: not roster.is_active(person_id),
  }
}
