test "only the owner manages people" {
  ann = Person { name: "Ann", role: :staff, token_hash: none }
  expect broken_by_recorded_edit(State {}, :owner, state => state.people.put("ann", ann)) is none
  expect broken_by_recorded_edit(State {}, :staff, state => state.people.put("ann", ann))
    == "only the owner manages people"
}

test "a person is never removed or given another role" {
  rule = "a person is never removed or given another role"
  ann = Person { name: "Ann", role: :installer, token_hash: "00" }
  var before = State {}
  before.people.put("ann", ann)
  expect broken_by_recorded_edit(before, :owner, state => state.people.put("ann", Person {
    ..ann,
    token_hash: none,
  })) is none

  expect broken_by_recorded_edit(before, :owner, state => state.people.put("ann", Person {
    ..ann,
    role: :staff,
  })) == rule

  expect broken_by_recorded_edit(before, :owner, state => state.people.remove("ann")) == rule
}
