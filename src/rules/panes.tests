import ../samples { window_of }

test "a cut tempered unit's order is frozen" {
  rule = "a cut tempered unit's order is frozen"
  expect broken_by_step(:owner, cut_tempered, Order {
    ..cut_tempered,
    details: window_of(:tempered, 990),
  }) == rule

  expect broken_by_step(:owner, cut_tempered, approved) == rule
}

test "a cut pane never becomes larger or another kind of glass" {
  rule = "a cut pane never becomes larger or another kind of glass"
  amended = Order { ..cut_annealed, stage: :submitted, surveyor: none }
  expect broken_by_step(:installer, cut_annealed, Order {
    ..amended,
    details: window_of(:annealed, 999),
  }) is none

  var taller = window_of(:annealed, 999)
  taller.opening.size.height_mm += 1
  details = each(window_of(:annealed, 1001), taller, window_of(:laminated))
  expect broken_by_step(:installer, cut_annealed, Order { ..amended, details }) == rule

  // Nor is it cut again to such details, or to a size that only the pane's record shows.
  approved_again = Order { ..cut_annealed, stage: :approved, details }
  expect broken_by_step(:staff, approved_again, as_cut(approved_again)) == rule
  expect broken_by_step(:staff, cut_annealed, Order {
    ..cut_annealed,
    pane: as_cut(approved_again).pane,
  }) == rule
}
