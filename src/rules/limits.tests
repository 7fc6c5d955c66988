// Returns the rule that's broken by one more change, after this many by the same caller that day.
fn broken_after_changes(made: Int, role: Role, is_submission: Bool) -> Text? {
  var before = with_order(submitted)
  before.change_counts.put((role.name, 0), made)
  broken_by_recorded_edit(before, role, state => {
    if is_submission {
      state.orders.put("new", submitted)
    } else {
      state.orders.put("o", mended(submitted))
    }
  })
}

test "a count changes only by its installer, on its day" {
  (role, key) = each(
    (Role.installer, (Text("bo"), 0)),
    (Role.installer, (Text("installer"), 1)),
    (Role.staff, (Text("installer"), 0)),
    (Role.staff, (Text("staff"), 0)),
  )

  rule = "a count changes only by its installer, on its day"
  var before = State {}
  before.change_counts.put(key, 5)
  expect broken_by_recorded_edit(before, role, state => state.change_counts.put(key, 6)) == rule
  expect broken_by_recorded_edit(before, role, state => state.change_counts.remove(key)) == rule
}

test "just an installer's amendments and readdresses are counted" {
  rule = "just an installer's amendments and readdresses are counted"
  (step, count) = (each(Step.amend, Step.readdress), each(4..=7))
  var before = with_order(submitted)
  before.histories.put(("o", 1), history.earlier(submitted))
  before.change_counts.put(("installer", 0), 5)

  var changed = Order { ..submitted, revision: 2 }
  if step is :amend { changed.details.glass = :laminated } else { changed = mended(submitted) }
  with_step = broken_by_raw_edit(before, :installer, state => {
    state.orders.put("o", changed)
    add_entry_and_count(edit state, :installer, "o", step, changed)
    state.change_counts.put(("installer", 0), count)
  })

  expect with_step == if count == 6 { none } else { some(rule) }
  with_submission = broken_by_recorded_edit(before, :installer, state => {
    state.orders.put("new", submitted)
    state.change_counts.put(("installer", 0), count)
  })

  expect with_submission == if count == 5 { none } else { some(rule) }
}

test broken_after_changes {
  999, :installer, false   => none
  1_000, :installer, false => "an installer has 1,000 amendments and readdresses a day"
  1_001, :installer, false => "an installer has 1,000 amendments and readdresses a day"
  1_001, :installer, true  => none
  1_000, :staff, false     => none
}

test "an installer can't add to 10,000 orders that are waiting for a survey" {
  var full = State {}
  for i in 1..10_000 { full.orders.put("{i}", submitted) }
  expect broken_by_recorded_edit(full, :installer, state => state.orders.put("last", submitted))
    is none
  full.orders.put("last", submitted)
  expect broken_by_recorded_edit(full, :installer, state => state.orders.put("extra", submitted))
    == "You have too many orders waiting for a survey."
}
