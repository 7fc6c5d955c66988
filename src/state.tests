// These tests break each rule in `State.rules` on purpose. The routes never do, so nothing else
// would notice if a rule were weakened or removed.

// Returns the name of the first rule that this edit breaks. Each role's name is also its user's id.
fn broken_rule(before: State, role: Role, make_edit: fn(edit State)) -> Text? {
  var after = copy before, tx = saved_state.fake_tx(role.name, Moment.epoch(), role.rank)
  make_edit(edit after)
  saved_state.run_rules(before, after, edit tx)
  tx.broken_rule.map(broken => "{broken.text()}")
}

test "only the owner manages people" {
  ann = Person { name: "Ann", role: :staff, token_hash: none }
  expect broken_rule(State {}, :owner, state => state.people.put("ann", ann)) is none
  expect broken_rule(State {}, :staff, state => state.people.put("ann", ann))
    == "only the owner manages people"
}
