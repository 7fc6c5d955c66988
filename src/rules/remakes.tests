import ../glass { Money }
import ../samples { door, size, window_of }

// Returns the rule that's broken if `fair_debit` has this amount, for a pane first cut this wide.
fn broken_by_amount(first_mm: Side, amount: Money) -> Text? {
  pane = Pane { ..pane_of(cut_tempered), first_size: size(first_mm) }
  before = with_order(Order { ..cut_tempered, pane })
  broken_by_recorded_edit(before, :staff, state => {
    save_remake(edit state, Debit { ..fair_debit, amount })
    state.orders.put("o", Order { ..remade, pane })
  })
}

// Whether the rules let the installer be debited for changing to these details from a window whose
// 1000 mm tempered pane was cut well.
fn may_debit_for_change(wanted: Details, opening_was_altered: Bool) -> Bool {
  found = Inspection { pane: size(1000), opening: wanted.opening.size, opening_was_altered }
  measurers = if found.opening == size(1000) { submitted.measurers } else { shops_width }
  broken = broken_by_recorded_edit(with_order(cut_tempered), :staff, state => {
    save_remake(edit state, Debit { ..fair_debit, cause: :change, found })
    state.orders.put("r", Order { ..replacement, details: wanted, measurers })
  })

  expect broken is none or broken == "a debit is for a remake, to whoever was responsible"
  broken is none
}

test "an order is remade once, with a debit" {
  rule = "an order is remade once, with a debit"
  expect broken_by_recorded_edit(
    with_order(cut_tempered),
    :staff,
    state => save_remake(edit state, fair_debit),
  ) is none
  expect broken_by_recorded_edit(
    with_order(cut_tempered),
    :staff,
    state => save_remake(edit state, none),
  ) == rule
  expect broken_by_recorded_edit(
    with_remake(),
    :staff,
    state => state.orders.put("second", replacement),
  ) == rule
  expect broken_by_recorded_edit(with_remake(), :staff, state => {
    state.orders.put("o", Order { ..remade, replaced_by: "second", revision: 3 })
  }) == rule
}

test "a remake closes an order and opens its replacement" {
  rule = "a remake closes an order and opens its replacement"
  expect broken_by_step(:installer, submitted, Order { ..submitted, replaced_by: "r" }) == rule

  // The order names no replacement, one that's missing, itself, or an order that was already there.
  var before = with_order(cut_tempered)
  before.orders.put("older", replacement)
  replaced_by: Text? = each(none, some("missing"), some("o"), some("older"))
  expect broken_by_recorded_edit(before, :staff, state => {
    state.orders.put("o", Order { ..remade, replaced_by })
    state.debits.put("o", fair_debit)
  }) == rule
}

test "an order's details aren't rewritten as it's remade" {
  before = with_order(cut_annealed)
  expect broken_by_recorded_edit(before, :staff, state => {
    save_remake(edit state, Debit { ..fair_debit, amount: 72.00 })
    var rewritten = Order { ..as_remade(cut_annealed), surveyor: none }
    rewritten.details.opening.location.address = "2 Oak St"
    state.orders.put("o", rewritten)
  }) == "a remake closes an order and opens its replacement"
}

test "a debit is for a remake, to whoever was responsible" {
  rule = "a debit is for a remake, to whoever was responsible"
  unfair = each(
    Debit { ..fair_debit, payer: :person("surveyor") },
    Debit { ..fair_debit, payer: :shop },
    Debit { ..fair_debit, amount: 144.01 },
    Debit { ..fair_debit, cause: :change },
    Debit { ..fair_debit, cause: :miscut, payer: :shop },
    Debit { ..fair_debit, cut_to: size(1001) },
    Debit { ..fair_debit, passes: [to_shop] },
    Debit { ..fair_debit, debited_at: Moment.epoch() + 1s },
    Debit { ..fair_debit, found: Inspection { ..fair_debit.found, opening: size(1200) } },
    Debit { ..fair_debit, found: Inspection { ..fair_debit.found, pane: size(990) } },
  )
  expect broken_by_recorded_edit(
    with_order(cut_tempered),
    :staff,
    state => save_remake(edit state, unfair),
  ) == rule
  expect broken_by_recorded_edit(
    with_order(cut_tempered),
    :staff,
    state => state.debits.put("o", fair_debit),
  ) == rule
  expect broken_by_recorded_edit(with_order(cut_tempered), :installer, state => {
    save_remake(edit state, fair_debit)
    state.orders.put("r", Order { ..replacement, measurers: submitted.measurers })
  }) == rule
}

test broken_by_amount {
  1050, 151.20 => none
  1050, 158.40 => "a debit is for a remake, to whoever was responsible"
  2000, 158.40 => none
  2000, 144.00 => "a debit is for a remake, to whoever was responsible"
  2000, 288.00 => "a debit is for a remake, to whoever was responsible"
  900, 144.00  => "a debit is between its pane's prices as last and first cut"
}

test "a wrong size is debited for the side that's furthest out, or in a tie for the width" {
  cut = as_cut(Order { ..approved, measurers: shops_height })
  before = with_order(cut)
  (height_mm, responsible) =
    each((1299, fair_debit.payer), (1300, fair_debit.payer), (1301, Party.shop))
  payer = each(fair_debit.payer, Party.shop)
  details = window_of(:tempered, 1100, height_mm)
  found = Inspection { ..fair_debit.found, opening: details.opening.size }
  broken = broken_by_recorded_edit(before, :staff, state => {
    state.orders.put("o", as_remade(cut))
    state.orders.put("r", Order { ..replacement, details, measurers: Measurers.both(:shop) })
    state.debits.put("o", Debit { ..fair_debit, payer, found })
  })

  if payer == responsible {
    expect broken is none
  } else {
    expect broken == "a debit is for a remake, to whoever was responsible"
  }
}

test may_debit_for_change {
  window_of(:tempered), false                          => false
  window_of(:tempered), true                           => false
  window_of(:tempered, 1005), false                    => false
  window_of(:tempered, 1100), false                    => false
  window_of(:tempered, 1005), true                     => false
  window_of(:tempered, 1006), true                     => true
  window_of(:tempered, 1100), true                     => true
  window_of(:laminated), false                         => true
  Details { opening: door(), glass: :tempered }, false => true
}

test "a pane that fits may be debited for a change of location" {
  var moved = window_of(:tempered)
  moved.opening.location.sill_mm = 100
  expect may_debit_for_change(moved, false)
}

test "a pane that fits and isn't frozen may not be debited for a change of kind or location" {
  before = with_order(cut_annealed)
  var wanted = cut_annealed.details
  if each(false, true) {
    wanted.opening.kind = :door
  } else {
    wanted.opening.location.sill_mm = 100
  }

  found = Inspection { ..fair_debit.found, opening: size(1000) }
  expect broken_by_recorded_edit(before, :staff, state => {
    state.orders.put("o", as_remade(cut_annealed))
    state.orders.put("r", Order { ..submitted, details: wanted, replaces: "o" })
    state.debits.put("o", Debit { ..fair_debit, amount: 72.00, cause: :change, found })
  }) == "a debit is for a remake, to whoever was responsible"
}
