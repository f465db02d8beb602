// Deputy chains over many days, in stretches during which nothing changes.
import time { Date }
import ./roster { Chain, Roster }

// On each of these days, the owner's work goes the same way.
pub data Stretch { owner_id: Text, first_day: Date, last_day: Date, chain: Chain }

pub fn Stretch.includes(self, day: Date) -> Bool { @first_day <= day <= @last_day }

// A stretch lets its holder see the owner's tasks, so it mustn't be made up, or be in the past.
spec fn Stretch.is_real(self, roster: Roster, today: Date) -> Bool {
  @first_day >= today and @chain.holder == roster.chain(@owner_id, @first_day).holder
}

// This goes from one change to the next, so a year away costs no more than a week does.
pub fn between(roster: Roster, owner_id: Str, from: Date, through: Date) -> List<Stretch> {
  claim every stretch in result { stretch.is_real(roster, from) }

  var found = List<Stretch>(), day = from
  while day <= through {
    invariant day >= from and every stretch in found { stretch.is_real(roster, from) }

    chain = roster.chain(owner_id, day)

    // A chain can only change when someone in it leaves or comes back.
    var last_day = through
    for id in chain.absent {
      invariant day <= last_day

      last_day = unchanged_through(roster, id, day, last_day)
    }

    if chain.holder is some(id) { last_day = unchanged_through(roster, id, day, last_day) }

    if found.last()?.chain == chain {
      found[found.size - 1].last_day = last_day
    } else {
      found.push(Stretch { owner_id, first_day: day, last_day, chain })
    }

    day = last_day.plus_days(1) else break
  }

  found
}

// The last day, from `day` through `limit`, before someone next leaves or comes back.
fn unchanged_through(roster: Roster, person_id: Str, day: Date, limit: Date) -> Date {
  claim min(day, limit) <= result <= limit

  var last_day = limit
  for absence in roster.absences_of(person_id) {
    invariant min(day, limit) <= last_day <= limit

    leave = absence.leave
    if day <= leave.last_day < last_day { last_day = leave.last_day }
    if day < leave.first_day <= last_day {
      last_day = leave.first_day.plus_days(-1) else panic("`day` is an earlier date")
    }
  }

  last_day
}

// The stretches from `today` on in which someone's work is out of their hands, through the end of
// their last absence.
pub fn lent_by(roster: Roster, owner_id: Str, today: Date) -> List<Stretch> {
  claim every stretch in result { stretch.is_real(roster, today) }

  last_day = roster.absences_of(owner_id).map(it => it.leave.last_day).max() else return []
  between(roster, owner_id, today, last_day).filter(it => it.chain.holder != owner_id)
}

// The stretches from `today` on in which someone holds other people's work, soonest first.
pub fn lent_to(roster: Roster, holder_id: Str, today: Date) -> List<Stretch> {
  claim every stretch in result {
    stretch.is_real(roster, today) and stretch.chain.holder == holder_id
  }

  roster.ids()
    .flat_map(id => lent_by(roster, id, today))
    .filter(it => it.chain.holder == holder_id)
    .sorted_by(it => it.first_day)
}

// The stretches in which other people's work would have come to someone, had they been present.
pub fn passing_by(roster: Roster, absent_id: Str, from: Date, through: Date) -> List<Stretch> {
  roster.ids()
    .filter(id => id != absent_id)
    .flat_map(id => between(roster, id, from, through))
    .filter(it => it.chain.absent.has(absent_id))
}

// The last day of the time away that includes `day`, which may be several absences in a row.
pub fn away_through(roster: Roster, person_id: Str, day: Date) -> Date? {
  var last_day = (try roster.absence_on(person_id, day)).leave.last_day
  while last_day.plus_days(1) is some(next) and roster.absence_on(person_id, next) is some(later) {
    last_day = later.leave.last_day
  }

  last_day
}
