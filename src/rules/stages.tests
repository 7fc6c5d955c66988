import ../samples { size, window_of }

test "a survey is by a surveyor, of the opening as it is but for a mended address" {
  rule = "a survey is by a surveyor, of the opening as it is but for a mended address"
  expect broken_by_step(:surveyor, submitted, surveyed) is none
  expect broken_by_step(:installer, submitted, surveyed) == rule
  expect broken_by_step(:installer, submitted, Order { ..surveyed, surveyor: "installer" }) == rule
  expect broken_by_step(:installer, surveyed, Order {
    ..surveyed,
    details: window_of(:tempered, 1010),
  }) == rule
}

test "an approval is by the shop, of the surveyed details but for a mended address" {
  rule = "an approval is by the shop, of the surveyed details but for a mended address"
  expect broken_by_step(:staff, surveyed, approved) is none
  expect broken_by_step(:installer, surveyed, approved) == rule
  expect broken_by_step(:staff, Order { ..surveyed, stage: :submitted }, approved) == rule
  expect broken_by_step(:staff, approved, Order { ..approved, details: window_of(:annealed) })
    == rule
}

test "a cut is by the shop, as approved, and its pane outlasts a mended address or a takeover" {
  rule = "a cut is by the shop, as approved, and its pane outlasts a mended address or a takeover"
  pane = pane_of(cut_tempered)
  expect broken_by_step(:staff, approved, cut_tempered) is none
  expect broken_by_step(:installer, approved, cut_tempered) == rule
  expect broken_by_step(:staff, surveyed, cut_tempered) == rule
  expect broken_by_step(:staff, approved, Order {
    ..cut_tempered,
    pane: Pane { ..pane, size: size(990) },
  }) == rule

  misrecorded = each(
    Pane { ..pane, measurers: shops_width },
    Pane { ..pane, measurers: shops_height },
    Pane { ..pane, first_size: size(1001) },
    Pane { ..pane, cutter: "owner" },
    Pane { ..pane, cut_at: Moment.epoch() + 1s },
  )
  expect broken_by_step(:staff, approved, Order { ..cut_tempered, pane: misrecorded }) == rule
  trimmable = Order { ..surveyed, details: window_of(:annealed) }
  expect broken_by_step(:staff, as_cut(trimmable), trimmable) == rule
}

test "a trim keeps the pane's first size" {
  to_trim = Order { ..cut_annealed, stage: :approved, details: window_of(:annealed, 900) }
  expect broken_by_step(:staff, to_trim, as_cut(to_trim)) is none
  expect broken_by_step(:staff, to_trim, as_cut(Order { ..to_trim, pane: none }))
    == "a cut is by the shop, as approved, and its pane outlasts a mended address or a takeover"
}

test "a mended address keeps a survey, an approval or a cut, even in a new hazard zone" {
  order = each(submitted, surveyed, approved, approved_door, as_cut(approved_door))
  expect broken_by_step(each(Role.installer, :staff, :owner), order, mended(order)) is none
}

test "an address isn't mended by a surveyor, once it's frozen or remade, or with a debit" {
  expect broken_by_step(:surveyor, approved, mended(approved))
    == "an approval is by the shop, of the surveyed details but for a mended address"
  expect broken_by_step(:owner, cut_tempered, mended(cut_tempered))
    == "a cut tempered unit's order is frozen"

  closed = Order { ..cut_annealed, stage: :remade, replaced_by: "r" }
  expect broken_by_step(:owner, closed, mended(closed)) == "an order is remade once, with a debit"

  before = with_order(cut_annealed)
  expect broken_by_recorded_edit(before, :staff, state => {
    state.orders.put("o", mended(cut_annealed))
    state.debits.put("o", Debit { ..fair_debit, amount: 72.00 })
  }) == "a debit is for a remake, to whoever was responsible"
}

test "nothing else gets past the rules along with a mended address" {
  pane = pane_of(cut_annealed)
  var lower = cut_annealed.details
  lower.opening.location.sill_mm = 100
  changed = each(
    Order { ..cut_annealed, details: lower },
    Order { ..cut_annealed, details: window_of(:annealed, 990) },
    Order { ..cut_annealed, details: plain_door.details },
    Order { ..cut_annealed, stage: :approved },
    Order { ..cut_annealed, surveyor: "sam" },
    Order { ..cut_annealed, pane: Pane { ..pane, cut_at: Moment.epoch() + 1s } },
  )
  expect broken_by_step(:installer, cut_annealed, mended(changed))
    == "a survey is by a surveyor, of the opening as it is but for a mended address"

  remeasured = Order { ..cut_annealed, measurers: shops_width }
  expect broken_by_step(:staff, cut_annealed, mended(remeasured))
    == "a side's measurer is whoever supplied its figure or took the order over"

  reblamed = Order { ..cut_annealed, pane: Pane { ..pane, measurers: shops_width } }
  expect broken_by_step(:installer, cut_annealed, mended(reblamed))
    == "a pane's side keeps its measurer until it's trimmed or taken over"
}
