import ./glass { Glass }
import ./opening { Side }
import ./samples { size, window, window_of }

// Ann submitted it, and Sue corrected its width to 1000 mm.
fn cut_order(glass: Glass) -> Order {
  var made = order.submit("ann", window_of(glass, 900))
  made.correct(window(1000), "sue")
  made.approve(some([]))
  made.record_cut(some([]), "cy", Moment.epoch())
  made
}

fn remake(
  original: Order,
  wanted: Details,
  pane_mm: Side = 1000,
  opening_was_altered: Bool = false,
) -> Debit {
  found = Inspection { pane: size(pane_mm), opening: wanted.opening.size, opening_was_altered }
  for_remake(original, wanted, found, Moment.epoch())
}

test "the measurer pays for the wasted pane, whatever replaces it" {
  debit = remake(cut_order(:annealed), window_of(:laminated, 2000))
  expect debit.payer == :person("sue") and debit.amount == 72.00
}

test "the shop pays for a miscut" {
  expect remake(cut_order(:tempered), window_of(:tempered), pane_mm: 990).payer == :shop
}

test "the installer pays for a change of glass, or an opening that was altered" {
  original = cut_order(:tempered)
  expect remake(original, window_of(:laminated)).payer == :person("ann")
  altered = remake(original, window_of(:tempered, each(1001, 1100)), opening_was_altered: true)
  expect altered.payer == :person("ann") and altered.cause is :change
}

test "a pane that fits isn't remade for its size" {
  expect remake(cut_order(:tempered), window_of(:tempered, each(1000, 1005))) fails :pane_fits
  expect remake(
    cut_order(:tempered),
    window_of(:tempered),
    opening_was_altered: true,
  ) fails :pane_fits
}

test "only a tempered pane that fits is remade for another kind or location" {
  var moved = window()
  if each(false, true) { moved.kind = :door } else { moved.location.sill_mm = 100 }
  expect remake(cut_order(:tempered), Details { opening: moved, glass: :tempered }).cause is :change

  glass = each(Glass.annealed, :laminated)
  expect remake(cut_order(glass), Details { opening: moved, glass }) fails :pane_fits
}

test "a size that was never cut to doesn't move the blame" {
  var original = cut_order(:annealed)
  original.amend(window_of(:annealed, 990), :person("ann"))
  expect remake(original, window_of(:annealed, 1100)).payer == :person("sue")
}
