// These tests break each rule in `State.rules` on purpose. The routes never do, so nothing else
// would notice if a rule were weakened or removed.
import ./hazard { HazardRule }
import ./samples { at_address, door, measured_by, size, window_of }

// Orders

const submitted = Order {
  installer: "installer",
  details: window_of(:tempered),
  measurers: Measurers.both(:person("installer")),
}

const surveyed = Order { ..submitted, stage: :surveyed, surveyor: "surveyor" }
const approved = Order { ..surveyed, stage: :approved }
const cut_tempered = as_cut(approved)
const cut_annealed = as_cut(Order { ..approved, details: window_of(:annealed) })
const remade = as_remade(cut_tempered)

// Ordinary glass in a door, which `door_rules` forbid.
const plain_door = Order { ..surveyed, details: Details { opening: door(), glass: :annealed } }
const approved_door = Order { ..plain_door, stage: :approved }
const door_rules = RuleList { revision: 1, rules: [HazardRule { name: "door", kind: :door }] }

const shops_width = measured_by(:shop, :person("installer"))
const shops_height = measured_by(:person("installer"), :shop)

fn as_cut(order: Order) -> Order {
  Details { opening, glass } = order.details
  pane = Pane {
    size: opening.size,
    first_size: order.pane?.first_size else opening.size,
    glass,
    measurers: order.measurers,
    cutter: "staff",
    cut_at: Moment.epoch(),
  }

  Order { ..order, stage: :cut, pane }
}

fn as_remade(cut: Order) -> Order {
  Order { ..cut, stage: :remade, replaced_by: "r", revision: 2 }
}

fn mended(order: Order) -> Order {
  Order { ..order, details: at_address("1A Elm St", order.details), revision: order.revision + 1 }
}

fn pane_of(order: Order) -> Pane { order.pane else panic("it was cut") }

// A remake of the order "o", whose replacement is "r"

const replacement = Order {
  ..submitted,
  details: window_of(:tempered, 1100),
  measurers: shops_width,
  replaces: "o",
}

// The installer's 1000 mm pane was cut well, and the opening takes 1100 mm.
const fair_debit = Debit {
  payer: :person("installer"),
  amount: 144.00,
  cause: :mismeasured,
  cut_to: size(1000),
  found: Inspection { pane: size(1000), opening: size(1100), opening_was_altered: false },
  debited_at: Moment.epoch(),
}

const to_shop = Pass { from: fair_debit.payer, to: :shop, at: Moment.epoch(), reason: "no" }

fn save_remake(edit state: State, debit: Debit?) {
  state.orders.put("o", remade)
  state.orders.put("r", replacement)
  if debit is some(charge) { state.debits.put("o", charge) }
}

// States

fn with_order(order: Order) -> State {
  var state = State {}
  state.orders.put("o", order)
  state
}

fn with_remake() -> State {
  var state = with_order(cut_tempered)
  save_remake(edit state, fair_debit)
  state
}

// Making a change

// Each role's name is also its user's id, and every change is made on day 0.
fn tx_of(role: Role) -> Tx { saved_state.fake_tx(role.name, Moment.epoch(), role.rank) }

// Adds the entry for the step that led to `now`, and counts that step if it's one that's counted.
fn add_entry_and_count(edit state: State, role: Role, id: Str, step: Step, now: Order) {
  state.histories.put((id, now.revision), history.entry(step, role.name, Moment.epoch(), now))
  if role is :installer and step is :amend | :readdress {
    today = (role.name, 0)
    state.change_counts.put(today, (state.change_counts.get(today) else 0) + 1)
  }
}

fn add_former_names(edit state: State, id: Str, was: Order) {
  for who in was.named() { state.former_names.put((id, who), ()) }
}

// Returns the name of the first rule that this edit breaks, with nothing added to it.
fn broken_by_raw_edit(before: State, role: Role, make_edit: fn(edit State)) -> Text? {
  var after = copy before, tx = tx_of(role)
  make_edit(edit after)
  saved_state.run_rules(before, after, edit tx)
  tx.broken_rule.map(broken => "{broken.text()}")
}

// Returns the name of the first rule that this edit breaks, once each order that it changes has
// been given the entries, the count and the former names that a route would save with it.
fn broken_by_recorded_edit(before: State, role: Role, make_edit: fn(edit State)) -> Text? {
  broken_by_raw_edit(before, role, state => {
    make_edit(edit state)
    for (id, order) in state.orders.all().to_list() {
      was = before.orders.get(id)
      if was == order { continue }
      if was is some(saved) {
        state.histories.put((id, saved.revision), history.earlier(saved))
        add_former_names(edit state, id, saved)
      }

      add_entry_and_count(edit state, role, id, true_step(tx_of(role), was, order), order)
    }
  })
}

// Returns the name of the first rule that's broken if one order goes from `was` to `now`, under
// `door_rules`. None stands for a missing order. The step is recorded, at the next revision.
fn broken_by_step(role: Role, was: Order?, now: Order?) -> Text? {
  var before = State { hazard_rules: door_rules }
  if was is some(earlier) { before.orders.put("o", earlier) }
  broken_by_recorded_edit(before, role, state => {
    later = now else return state.orders.remove("o")
    state.orders.put("o", Order { ..later, revision: (was?.revision else 0) + 1 })
  })
}

test "an installer can't add to 10,000 orders that are waiting for a survey" {
  var full = State {}
  for i in 1..10_000 { full.orders.put("{i}", submitted) }
  expect broken_by_recorded_edit(full, :installer, state => state.orders.put("last", submitted))
    is none
  full.orders.put("last", submitted)
  expect broken_by_recorded_edit(full, :installer, state => state.orders.put("extra", submitted))
    == "You have too many orders waiting for a survey."
}

// Returns the rule that's broken by one more change, after this many by the same caller that day.
fn broken_after_changes(made: Int, role: Role, is_submission: Bool) -> Text? {
  var before = with_order(submitted)
  before.change_counts.put((role.name, 0), made)
  broken_by_recorded_edit(before, role, state => {
    if is_submission {
      state.orders.put("new", submitted)
    } else {
      state.orders.put("o", mended(submitted))
    }
  })
}

test broken_after_changes {
  999, :installer, false   => none
  1_000, :installer, false => "an installer has 1,000 amendments and readdresses a day"
  1_001, :installer, false => "an installer has 1,000 amendments and readdresses a day"
  1_001, :installer, true  => none
  1_000, :staff, false     => none
}

test "a count changes only by its installer, on its day" {
  (role, key) = each(
    (Role.installer, (Text("bo"), 0)),
    (Role.installer, (Text("installer"), 1)),
    (Role.staff, (Text("installer"), 0)),
    (Role.staff, (Text("staff"), 0)),
  )

  rule = "a count changes only by its installer, on its day"
  var before = State {}
  before.change_counts.put(key, 5)
  expect broken_by_recorded_edit(before, role, state => state.change_counts.put(key, 6)) == rule
  expect broken_by_recorded_edit(before, role, state => state.change_counts.remove(key)) == rule
}

test "just an installer's amendments and readdresses are counted" {
  rule = "just an installer's amendments and readdresses are counted"
  (step, count) = (each(Step.amend, Step.readdress), each(4..=7))
  var before = with_order(submitted)
  before.histories.put(("o", 1), history.earlier(submitted))
  before.change_counts.put(("installer", 0), 5)

  var changed = Order { ..submitted, revision: 2 }
  if step is :amend { changed.details.glass = :laminated } else { changed = mended(submitted) }
  with_step = broken_by_raw_edit(before, :installer, state => {
    state.orders.put("o", changed)
    add_entry_and_count(edit state, :installer, "o", step, changed)
    state.change_counts.put(("installer", 0), count)
  })

  expect with_step == if count == 6 { none } else { some(rule) }
  with_submission = broken_by_recorded_edit(before, :installer, state => {
    state.orders.put("new", submitted)
    state.change_counts.put(("installer", 0), count)
  })

  expect with_submission == if count == 5 { none } else { some(rule) }
}

test "a debit is never removed, and only its payer and passes change" {
  rule = "a debit is never removed, and only its payer and passes change"
  expect broken_by_recorded_edit(with_remake(), :owner, state => state.debits.remove("o")) == rule
  expect broken_by_recorded_edit(with_remake(), :owner, state => state.debits.put("o", Debit {
    ..fair_debit,
    amount: 288.00,
  })) == rule
}

test "a payer disputes once, and the owner rules once" {
  rule = "a payer disputes once, and the owner rules once"
  (open, waived) = (Dispute { reason: "no" }, Dispute { reason: "no", ruling: :waived })
  var before = with_remake()
  expect broken_by_recorded_edit(before, :installer, state => state.disputes.put("o", open)) is none
  expect broken_by_recorded_edit(before, :surveyor, state => state.disputes.put("o", open)) == rule
  expect broken_by_recorded_edit(before, :installer, state => state.disputes.put("o", waived))
    == rule

  before.disputes.put("o", open)
  expect broken_by_recorded_edit(before, :owner, state => state.disputes.put("o", waived)) is none
  expect broken_by_recorded_edit(before, :staff, state => state.disputes.put("o", waived)) == rule
  expect broken_by_recorded_edit(before, :owner, state => state.disputes.remove("o")) == rule

  before.disputes.put("o", waived)
  expect broken_by_recorded_edit(before, :owner, state => state.disputes.put("o", open)) == rule
}

// Returns the rule that's broken if the debit becomes this one, and its dispute is removed.
fn broken_by_passing(role: Role, dispute: Dispute?, debit: Debit) -> Text? {
  var before = with_remake()
  if dispute is some(made) { before.disputes.put("o", made) }
  broken_by_recorded_edit(before, role, state => {
    state.debits.put("o", debit)
    state.disputes.remove("o")
  })
}

test "a debit moves only by the owner's ruling on a dispute, to someone involved" {
  rule = "a debit moves only by the owner's ruling on a dispute, to someone involved"
  (open, passed) =
    (Dispute { reason: "no" }, Debit { ..fair_debit, payer: :shop, passes: [to_shop] })
  expect broken_by_passing(:owner, open, passed) is none
  expect broken_by_passing(:staff, open, passed) == rule
  expect broken_by_passing(:owner, none, passed) == rule
  expect broken_by_passing(:owner, Dispute { ..open, ruling: :upheld }, passed) == rule

  for payer in [fair_debit.payer, :person("surveyor")] {
    moved = Debit { ..fair_debit, payer, passes: [Pass { ..to_shop, to: payer }] }
    expect broken_by_passing(:owner, open, moved) == rule
  }

  misrecorded: List<List<Pass>> = [
    [],
    [to_shop, to_shop],
    [Pass { ..to_shop, from: :shop }],
    [Pass { ..to_shop, to: fair_debit.payer }],
    [Pass { ..to_shop, at: Moment.epoch() + 1s }],
    [Pass { ..to_shop, reason: "other" }],
  ]
  for passes in misrecorded {
    expect broken_by_passing(:owner, open, Debit { ..passed, passes }) == rule
  }

  // The dispute is left open.
  var before = with_remake()
  before.disputes.put("o", open)
  expect broken_by_recorded_edit(before, :owner, state => state.debits.put("o", passed)) == rule
}

test "a payer can't dispute a debit again when it's passed back" {
  back = Pass { ..to_shop, from: :shop, to: fair_debit.payer }
  var before = with_remake()
  before.debits.put("o", Debit { ..fair_debit, passes: [to_shop, back] })
  expect broken_by_recorded_edit(before, :installer, state => state.disputes.put("o", Dispute {
    reason: "no",
  })) == "a payer disputes once, and the owner rules once"
}
