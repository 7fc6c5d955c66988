import ../samples { window_of }

const submission = history.entry(:submit, "installer", Moment.epoch(), submitted)
const confirmation = history.entry(:confirm, "surveyor", Moment.epoch(), surveyed)

// Returns the rule that's broken if the surveyor confirms an order, and these entries are put in.
fn broken_by_confirming(has_history: Bool, revision: Int, entries: List<(Int, Entry)>) -> Text? {
  var before = with_order(submitted)
  if has_history { before.histories.put(("o", 1), submission) }
  broken_by_raw_edit(before, :surveyor, state => {
    state.orders.put("o", Order { ..surveyed, revision })
    for (at, entry) in entries { state.histories.put(("o", at), entry) }
  })
}

// Whether the rules let the installer record this step as `was` becomes `now` at another address.
fn may_record(step: Step, was: Order, now: Order) -> Bool {
  var before = State { hazard_rules: door_rules }
  before.orders.put("o", was)
  before.histories.put(("o", 1), history.earlier(was))
  broken = broken_by_raw_edit(before, :installer, state => {
    state.orders.put("o", mended(now))
    add_entry_and_count(edit state, :installer, "o", step, mended(now))
    add_former_names(edit state, "o", was)
  })

  expect broken is none or broken == "each step adds a true entry to its order's history"
  broken is none
}

test "each change to an order raises its revision" {
  before = with_order(submitted)
  wider = Order { ..submitted, details: window_of(:tempered, 1010), revision: each(0, 1) }
  expect broken_by_recorded_edit(before, :installer, state => state.orders.put("o", wider))
    == "each change to an order raises its revision"
}

test "each step adds a true entry to its order's history" {
  rule = "each step adds a true entry to its order's history"
  expect broken_by_confirming(true, 2, [(2, confirmation)]) is none
  expect broken_by_confirming(true, 2, []) == rule
  expect broken_by_confirming(true, 3, [(2, confirmation), (3, confirmation)]) == rule
  expect broken_by_confirming(false, 2, [(2, confirmation)]) == rule
  expect broken_by_raw_edit(State {}, :installer, state => state.orders.put("o", submitted)) == rule

  untrue = each(
    Entry { ..confirmation, step: :correct },
    Entry { ..confirmation, step: :amend },
    Entry { ..confirmation, step: :readdress },
    Entry { ..confirmation, by: "installer" },
    Entry { ..confirmation, at: none },
    Entry { ..confirmation, stage: :submitted },
    Entry { ..confirmation, details: window_of(:annealed) },
  )
  expect broken_by_confirming(true, 2, [(2, untrue)]) == rule
}

test may_record {
  :readdress, submitted, submitted => true
  :amend, submitted, submitted     => true
  :correct, submitted, submitted   => false
  :readdress, submitted, Order { ..submitted, details: window_of(:annealed) } => false
  :readdress, surveyed, surveyed   => true
  :amend, surveyed, surveyed       => false
  :readdress, approved, approved   => true
  :amend, approved, approved       => false
  :approve, approved, approved     => false
  :readdress, approved, submitted  => false
  :amend, approved, submitted      => true
}

test "an entry is never changed or removed" {
  rule = "an entry is never changed or removed"
  expect broken_by_confirming(true, 2, [(1, history.earlier(submitted)), (2, confirmation)]) == rule

  var before = with_order(submitted)
  before.histories.put(("o", 1), submission)
  expect broken_by_raw_edit(before, :owner, state => state.histories.remove(("o", 1))) == rule
}

test "nothing but a step adds to a history" {
  rule = "nothing but a step adds to a history"
  earlier = history.earlier(submitted)
  expect broken_by_confirming(false, 2, [(1, earlier), (2, confirmation)]) is none
  expect broken_by_confirming(true, 2, [(2, confirmation), (3, confirmation)]) == rule
  expect broken_by_confirming(true, 2, [(0, earlier), (2, confirmation)]) == rule

  untrue = each(
    Entry { ..earlier, step: :submit },
    Entry { ..earlier, by: "installer" },
    Entry { ..earlier, at: Moment.epoch() },
    Entry { ..earlier, stage: :surveyed },
    Entry { ..earlier, details: window_of(:annealed) },
  )
  expect broken_by_confirming(false, 2, [(1, untrue), (2, confirmation)]) == rule

  before = with_order(submitted)
  for id in ["o", "missing"] {
    expect broken_by_raw_edit(before, :owner, state => state.histories.put((id, 1), submission))
      == rule
  }
}

test "a name that's taken off an order is kept" {
  var before = with_order(surveyed)
  before.histories.put(("o", 1), confirmation)
  is_kept = each(false, true)
  broken = broken_by_raw_edit(before, :installer, state => {
    amended = Order { ..submitted, details: window_of(:tempered, 1010), revision: 2 }
    state.orders.put("o", amended)
    add_entry_and_count(edit state, :installer, "o", :amend, amended)
    if is_kept { state.former_names.put(("o", "surveyor"), ()) }
  })

  if is_kept {
    expect broken is none
  } else {
    expect broken == "a name that's taken off an order is kept"
  }
}

test "a former name was on its order, and stays" {
  rule = "a former name was on its order, and stays"
  var before = with_order(surveyed)
  before.former_names.put(("o", "surveyor"), ())
  expect broken_by_recorded_edit(before, :owner, state => state.former_names.put(("o", "sam"), ()))
    == rule
  expect broken_by_recorded_edit(
    before,
    :owner,
    state => state.former_names.remove(("o", "surveyor")),
  ) == rule
}
