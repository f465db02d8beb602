import ./roster { EarlyDay, Plan, Someone, away, march, team, team_with }

fn described(found: [Stretch]) -> List<Text> {
  found.map(
    it => "{it.owner_id} {it.first_day.day}-{it.last_day.day} {it.chain.holder else "nobody"}"
  )
}

test "overlapping absences split the days into stretches" {
  plans = team([away("ann", 2, 9, "bo"), away("bo", 4, 6, "cy"), away("cy", 6, 7, none)])
  expect described(lent_by(plans, "ann", march(1)))
    == ["ann 2-3 bo", "ann 4-5 cy", "ann 6-6 nobody", "ann 7-9 bo"]
  expect described(lent_to(plans, "cy", march(5))) == ["ann 5-5 cy", "bo 5-5 cy"]
  expect described(passing_by(plans, "bo", march(4), march(6))) == ["ann 4-5 cy", "ann 6-6 nobody"]
  expect lent_to(plans, "cy", march(6)).is_empty()
}

test "absences in a row count as one time away" {
  plans = team([away("ann", 4, 6, "bo"), away("ann", 2, 3, "bo"), away("ann", 8, 9, "bo")])
  expect described(lent_to(plans, "bo", march(1))) == ["ann 2-6 bo", "ann 8-9 bo"]
  expect away_through(plans, "ann", march(2)) == march(6)
  expect away_through(plans, "ann", march(7)) is none
}

test "an absence may last until the calendar ends" {
  var absence = away("ann", 2, 2, "bo")
  absence.leave.last_day = Date.of(9999, 12, 31) else never
  expect described(lent_to(team([absence]), "bo", march(1))) == ["ann 2-31 bo"]
  expect away_through(team([absence]), "ann", march(2)) == absence.leave.last_day
}

test "stretches agree with asking about each day" (
  plans: List<Plan>,
  owner: Someone,
  from: EarlyDay,
) {
  planned = team_with(plans)
  found = between(planned, owner.name, march(from), march(7))
  expect found.flat_map(it => it.first_day.through(it.last_day).map(day => (day, it.chain)))
    == march(from).through(march(7)).map(day => (day, planned.chain(owner.name, day)))
}

test "what's lent to someone is just what they hold for others" (
  plans: List<Plan>,
  holder: Someone,
  today: EarlyDay,
) {
  planned = team_with(plans)
  found = lent_to(planned, holder.name, march(today))
  for owner in Someone.all {
    for day in 1..=9 {
      expect found.any(it => it.owner_id == owner.name and it.includes(march(day)))
        == (day >= today
          and owner != holder
          and planned.holder(owner.name, march(day)) == holder.name)
    }
  }
}
