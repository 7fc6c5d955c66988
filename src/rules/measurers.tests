import ../samples { size, window_of }

fn all_the_shops(order: Order) -> Order {
  measurers = Measurers.both(:shop)
  Order { ..order, measurers, pane: order.pane.map(pane => Pane { ..pane, measurers }) }
}

test "a side's measurer is whoever supplied its figure or took the order over" {
  rule = "a side's measurer is whoever supplied its figure or took the order over"
  (details, measurers) = each(
    (window_of(:tempered, 1010), shops_width),
    (window_of(:tempered, 1000, 1210), shops_height),
  )
  resized = Order { ..submitted, details }
  expect broken_by_step(:staff, submitted, Order { ..resized, measurers }) is none
  expect broken_by_step(:staff, submitted, resized) == rule
  expect broken_by_step(:staff, submitted, Order { ..resized, measurers: Measurers.both(:shop) })
    == rule
  expect broken_by_step(:installer, submitted, Order { ..submitted, measurers }) == rule
  expect broken_by_step(:installer, none, Order { ..submitted, measurers }) == rule
  expect broken_by_step(:installer, none, Order {
    ..submitted,
    measurers: Measurers.both(:person("bo")),
  }) == rule
}

test "a pane's side keeps its measurer until it's trimmed or taken over" {
  rule = "a pane's side keeps its measurer until it's trimmed or taken over"
  retyped = Order { ..cut_annealed, stage: :approved, measurers: Measurers.both(:shop) }
  expect broken_by_step(:staff, retyped, as_cut(retyped)) == rule

  smaller = Order { ..retyped, details: window_of(:annealed, 999, 1199) }
  expect broken_by_step(:staff, smaller, as_cut(smaller)) is none

  // Just one side is trimmed.
  (details, measurers) =
    each((window_of(:annealed, 999), shops_width), (window_of(:annealed, 1000, 1199), shops_height))
  to_trim = Order { ..retyped, details }
  trimmed = as_cut(to_trim)
  pane = pane_of(trimmed)
  expect broken_by_step(:staff, to_trim, Order { ..trimmed, pane: Pane { ..pane, measurers } })
    is none
  expect broken_by_step(:staff, to_trim, trimmed) == rule
  expect broken_by_step(:staff, to_trim, Order {
    ..trimmed,
    pane: Pane { ..pane, measurers: cut_annealed.measurers },
  }) == "a cut is by the shop, as approved, and its pane outlasts a mended address or a takeover"
}

test "whoever amends an order to another address answers for both sides" {
  rule = "whoever amends an order to another address answers for both sides"
  moved = Order { ..mended(cut_annealed), stage: :submitted, surveyor: none }
  expect broken_by_step(:installer, cut_annealed, moved) is none
  expect broken_by_step(:staff, cut_annealed, moved) == rule
  expect broken_by_step(:staff, cut_annealed, all_the_shops(moved)) is none
}

test "an order is taken over only whole, by its amender, and with its pane otherwise as it was" {
  rule = "a side's measurer is whoever supplied its figure or took the order over"
  taken = all_the_shops(Order { ..mended(cut_annealed), stage: :submitted, surveyor: none })
  pane = pane_of(taken)
  expect broken_by_step(:installer, cut_annealed, taken) == rule

  wrong = each(
    Order { ..taken, details: cut_annealed.details },
    Order { ..taken, measurers: shops_width },
    Order { ..taken, pane: cut_annealed.pane },
    Order { ..taken, pane: none },
    Order { ..taken, pane: Pane { ..pane, first_size: size(2000) } },
    all_the_shops(mended(cut_annealed)),
  )
  expect broken_by_step(:staff, cut_annealed, wrong) == rule
}
