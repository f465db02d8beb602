pub fn march(day: Int) -> Date { Date.of(2027, 3, day) else panic("March has no such day") }

pub fn away(person_id: Str, first: Int, last: Int, deputy_id: Text?) -> Absence {
  leave = Leave { first_day: march(first), last_day: march(last), deputy_id }
  Absence { id: "{person_id}-{first}", person_id, leave, entered_by: person_id }
}

pub type Someone = ann | bo | cy | di | gone

// Everyone but "gone" is on the team.
pub fn team(absences: [Absence]) -> Roster {
  everyone = Someone.all.map(person => Colleague {
    id: person.name,
    name: person.name,
    is_active: person is not :gone,
    absences: absences.filter(it => it.person_id == person.name),
  })

  Roster { colleagues: Map.of(everyone, it => (it.id, it)) }
}

test "work is lent from the first day of an absence through the last" {
  roster = team([away("ann", 3, 5, "bo")])
  holders = [2, 3, 5, 6].map(day => roster.holder("ann", march(day)) else "nobody")
  expect holders == ["ann", "bo", "bo", "ann"]
}

test "work follows the deputy's own choice, and comes back to the deputy" {
  roster = team([away("cy", 5, 5, "di"), away("ann", 1, 9, "bo"), away("bo", 4, 6, "cy")])
  holders = [3, 4, 5, 6, 7].map(day => roster.holder("ann", march(day)) else "nobody")
  expect holders == ["bo", "cy", "di", "cy", "bo"]
  expect roster.chain("ann", march(5)).absent == ["ann", "bo", "cy"]
}

test "a loop is uncovered, even if the owner isn't in it" {
  roster =
    team([away("ann", 1, 1, "bo"), away("bo", 1, 1, "cy"), away("cy", 1, 1, each("ann", "bo"))])
  expect roster.chain("ann", march(1))
    == Chain { absent: ["ann", "bo", "cy"], holder: none, ending: :looped }
}

test "someone who has no deputy, or who has left, is a dead end" {
  roster = team([away("ann", 1, 1, each("bo", "gone")), away("bo", 1, 1, none)])
  expect roster.chain("ann", march(1)).ending is :dead_end
  expect roster.holder("gone", march(1)) is none
}

// Generated plans have few people and few days, so that their absences often meet.
pub type EarlyDay = Int where 1 <= it <= 8
pub data Plan { person: Someone, from: EarlyDay, to: EarlyDay, deputy: Someone? }

pub fn team_with(plans: [Plan]) -> Roster {
  team(
    plans.map(
      it => away(
        it.person.name,
        min(it.from, it.to),
        max(it.from, it.to),
        it.deputy.map(deputy => Text(deputy.name)),
      )
    )
  )
}

// This doesn't look for loops. It gives up once it has taken more steps than there are people.
fn plain_holder(plans: [Plan], owner: Someone, day: Int) -> Text? {
  var person = owner
  for _ in 0..10 {
    plan = plans.first_where(it => it.person == person and (it.from - day) * (it.to - day) <= 0)
    if plan is none and person is not :gone { return Text(person.name) }
    person = try (try plan).deputy
  }

  none
}

test "the holder matches a plain model" (plans: List<Plan>, owner: Someone, day: EarlyDay) {
  expect team_with(plans).holder(owner.name, march(day)) == plain_holder(plans, owner, day)
}
