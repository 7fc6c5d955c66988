fn no_rules(revision: Int) -> RuleList { RuleList { revision, rules: [] } }

test "only the shop sets the hazard rules" {
  expect broken_by_recorded_edit(State {}, :staff, state => state.hazard_rules = no_rules(1))
    is none
  expect broken_by_recorded_edit(
    State {},
    each(Role.installer, :surveyor),
    state => state.hazard_rules = no_rules(1),
  ) == "only the shop sets the hazard rules"
}

test "each change to the hazard rules raises their revision by one" {
  rule = "each change to the hazard rules raises their revision by one"
  expect broken_by_recorded_edit(State {}, :staff, state => state.hazard_rules = no_rules(0))
    == rule

  before = State { hazard_rules: door_rules }
  expect broken_by_recorded_edit(before, :staff, state => state.hazard_rules = no_rules(2)) is none
  misnumbered: RuleList? = each(none, some(no_rules(0)), some(no_rules(1)), some(no_rules(3)))
  expect broken_by_recorded_edit(before, :staff, state => state.hazard_rules = misnumbered) == rule
}

test "a hazard zone gets safety glass, except as its address is mended" {
  rule = "a hazard zone gets safety glass, except as its address is mended"
  expect broken_by_step(:staff, plain_door, approved_door) == rule

  without_rules = with_order(surveyed)
  approval = Order { ..approved, revision: 2 }
  expect broken_by_recorded_edit(without_rules, :staff, state => state.orders.put("o", approval))
    == rule
}

test "a hazard zone isn't cut in ordinary glass" {
  expect broken_by_step(:staff, approved_door, as_cut(approved_door))
    == "a hazard zone gets safety glass, except as its address is mended"
}

test "the hazard rules never change with an order" {
  var before = State { hazard_rules: door_rules }
  before.orders.put("o", plain_door)
  expect broken_by_recorded_edit(before, :staff, state => state.hazard_rules = no_rules(2)) is none
  expect broken_by_recorded_edit(before, :staff, state => {
    state.hazard_rules = no_rules(2)
    state.orders.put("o", Order { ..approved_door, revision: 2 })
  }) == "the hazard rules never change with an order"
}
