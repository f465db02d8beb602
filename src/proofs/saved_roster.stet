// The lemmas that tie a roster's holders to the saved rows.
part of state

// Work never lands on someone who is away or has left, and is never kept from an owner who is here.
pub proof fn holders_are_at_work(
  db: State,
  today: Date,
  roster: Roster,
  owner_id: Text,
  day: Date,
) {
  require db.has_roster(today, roster), day >= today
  claim if roster.holder(owner_id, day) is some(id) { db.is_at_work(id, day) }
  claim if db.is_at_work(owner_id, day) { roster.holder(owner_id, day) == owner_id }
}

// So a chain passes by just those who aren't at work.
pub proof fn present_means_at_work(db: State, today: Date, roster: Roster, id: Text, day: Date) {
  require db.has_roster(today, roster), day >= today
  claim roster.is_present(id, day) == db.is_at_work(id, day)
}
