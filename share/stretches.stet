// Deputy chains over many days, in stretches during which nothing changes.
import time { Date }
import ./roster { Chain, Roster }

// On each of these days, the owner's work goes the same way.
pub data Stretch { owner_id: Text, first_day: Date, last_day: Date, chain: Chain }

pub fn Stretch.includes(self, day: Date) -> Bool { @first_day <= day <= @last_day }

// This goes from one change to the next, so a year away costs no more than a week does.
pub fn between(roster: Roster, owner_id: Str, from: Date, through: Date) -> List<Stretch> {
  var found = List<Stretch>(), day = from
  while day <= through {
    chain = roster.chain(owner_id, day)
    last_day = unchanged_through(roster, chain, day, through)
    if found.last()?.chain == chain {
      found[found.size - 1].last_day = last_day
    } else {
      found.push(Stretch { owner_id, first_day: day, last_day, chain })
    }

    day = last_day.plus_days(1) else break
  }

  found
}

// A chain can only change when someone in it leaves or comes back.
fn unchanged_through(roster: Roster, chain: Chain, day: Date, limit: Date) -> Date {
  var last_day = limit
  for absence in roster.absences {
    if chain.holder != absence.person_id and not chain.absent.has(absence.person_id) { continue }
    leave = absence.leave
    if day <= leave.last_day < last_day { last_day = leave.last_day }
    if day < leave.first_day <= last_day {
      last_day = leave.first_day.plus_days(-1) else panic("`day` is an earlier date")
    }
  }

  last_day
}

// The stretches from `today` on in which someone's work is out of their hands, through the end of
// their last absence.
pub fn lent_by(roster: Roster, owner_id: Str, today: Date) -> List<Stretch> {
  theirs = roster.absences.filter(it => it.person_id == owner_id)
  last_day = theirs.map(it => it.leave.last_day).max() else return []
  between(roster, owner_id, today, last_day).filter(it => it.chain.holder != owner_id)
}

// The stretches from `today` on in which someone holds other people's work, soonest first.
pub fn lent_to(roster: Roster, holder_id: Str, today: Date) -> List<Stretch> {
  roster.colleagues
    .flat_map(owner => lent_by(roster, owner.id, today))
    .filter(it => it.chain.holder == holder_id)
    .sorted_by(it => it.first_day)
}

// The stretches in which other people's work would have come to someone, had they been present.
pub fn passing_by(roster: Roster, absent_id: Str, from: Date, through: Date) -> List<Stretch> {
  roster.colleagues
    .filter(owner => owner.id != absent_id)
    .flat_map(owner => between(roster, owner.id, from, through))
    .filter(it => it.chain.absent.has(absent_id))
}

// The last day of the time away that includes `day`, which may be several absences in a row.
pub fn away_through(roster: Roster, person_id: Str, day: Date) -> Date? {
  var last_day = (try roster.absence_on(person_id, day)).leave.last_day
  while last_day.plus_days(1) is some(next) and roster.absence_on(person_id, next) is some(later) {
    last_day = later.leave.last_day
  }

  last_day
}
