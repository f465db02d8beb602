// These tests break each rule in `State.rules` on purpose. The mutations never do, so nothing else
// would notice if a rule were weakened or removed. The same works for a rule that you add.

// Returns whether the rules let `user_id` make this edit.
fn is_allowed(user_id: Str, role: Int = 0, make_edit: fn(edit State)) -> Bool {
  before = State {}
  var after = copy before, tx = saved_state.fake_tx(user_id, Moment.epoch(), role)
  make_edit(edit after)
  saved_state.run_rules(before, after, edit tx)
  tx.broken_rule is none  // It's an Error, whose text() is the rule's message, or else its name.
}

test "only a manager can change someone else" {
  ann = Person { name: "Ann", has_joined: true }
  expect is_allowed("ann", current => current.people.put("ann", ann))
  expect not is_allowed("bo", current => current.people.put("ann", ann))
  expect is_allowed("bo", Role.manager.rank(), current => current.people.put("ann", ann))
}

test "only its owner can add a task" {
  anns =
    Private("ann", Task { details: Details { title: "Payroll", due: time.date(Moment.epoch()) } })
  expect is_allowed("ann", current => current.tasks.put("1", anns))
  expect not is_allowed("bo", current => current.tasks.put("1", anns))
}
