import ./glass { Glass }
import ./opening { Side }
import ./samples { size, window, window_of }

// Ann submitted it, and Sue corrected its width to 1000 mm.
fn cut_order(glass: Glass) -> Order {
  var made = order.submit("ann", window_of(glass, 900))
  made.correct(window(1000), "sue")
  made.approve(some([]))
  made.record_cut(some([]), "cy", Moment.epoch())
  made
}

fn remake(
  original: Order,
  wanted: Details,
  pane_mm: Side = 1000,
  opening_was_altered: Bool = false,
) -> Debit {
  found = Inspection { pane: size(pane_mm), opening: wanted.opening.size, opening_was_altered }
  for_remake(original, wanted, found, Moment.epoch())
}

test "the measurer pays for the wasted pane, whatever replaces it" {
  debit = remake(cut_order(:annealed), window_of(:laminated, 2000))
  expect debit.payer == :person("sue") and debit.amount == 72.00
}

test "the shop pays for a miscut" {
  expect remake(cut_order(:tempered), window_of(:tempered), pane_mm: 990).payer == :shop
}

test "the installer pays for a change of glass, or an opening that was altered" {
  original = cut_order(:tempered)
  expect remake(original, window_of(:laminated)).payer == :person("ann")
  altered = remake(original, window_of(:tempered, each(1006, 1100)), opening_was_altered: true)
  expect altered.payer == :person("ann") and altered.cause is :change
}

test "a pane that fits isn't remade for its size" {
  expect remake(cut_order(:tempered), window_of(:tempered, each(1000, 1005))) fails :pane_fits
  expect remake(
    cut_order(:tempered),
    window_of(:tempered, each(1000, 1001, 1005)),
    opening_was_altered: true,
  ) fails :pane_fits
}

test "only a tempered pane that fits is remade for another kind or location" {
  var moved = window()
  if each(false, true) { moved.kind = :door } else { moved.location.sill_mm = 100 }
  expect remake(cut_order(:tempered), Details { opening: moved, glass: :tempered }).cause is :change

  glass = each(Glass.annealed, :laminated)
  expect remake(cut_order(glass), Details { opening: moved, glass }) fails :pane_fits
}

test "a size that was never cut to doesn't move the blame" {
  var original = cut_order(:annealed)
  original.amend(window_of(:annealed, 990), :person("ann"))
  expect remake(original, window_of(:annealed, 1100)).payer == :person("sue")
}

type Typist = ann | sue | sam | shop

// Few lengths are used, so that a side is often repeated or put back.
table Length | mm: Side {
  long       | 1000
  medium     | 995
  short      | 980
}

type CutError = Int where -2 <= it <= 2
type OpeningError = Int where -8 <= it <= 8

// Someone types in a size, and the shop may then cut to it.
data Entry { by: Typist, lengths: [Length; 2], is_cut: Bool }

// A side's length, and who put it in.
data Figure { mm: Side, by: Party }

fn cut_now(edit made: Order) {
  if made.stage is :cut { return }
  if made.stage is :submitted { made.confirm("sue") }
  made.approve(some([]))
  made.record_cut(some([]), "cy", Moment.epoch())
}

// This follows each figure by itself, and never asks the order who its measurers are.
test "a pane that was cut well is debited only to someone whose figure doesn't fit" (
  entries: List<Entry>,
  cut_errors: [CutError; 2],
  opening_errors: [OpeningError; 2],
) {
  var made = order.submit("ann", window_of(:annealed, 1000, 1000))
  var typed = List.filled(2, Figure { mm: 1000, by: :person("ann") })
  var cut_to = List<Figure>()
  for entry in entries {
    by: Party = if entry.by is :shop { :shop } else { :person(entry.by.name) }
    lengths = entry.lengths.map(it => it.mm)
    if cut_to.is_empty() or (lengths[0] <= cut_to[0].mm and lengths[1] <= cut_to[1].mm) {
      wanted = window_of(:annealed, lengths[0], lengths[1])
      if wanted != made.details { made.amend(wanted, by) }
      for side, mm in lengths {
        if mm != typed[side].mm { typed[side] = Figure { mm, by } }
      }
    }

    if not entry.is_cut { continue }
    cut_now(edit made)
    if cut_to.is_empty() { cut_to = copy typed }
    for side, figure in typed {
      if figure.mm != cut_to[side].mm { cut_to[side] = figure }
    }
  }

  if cut_to.is_empty() { return }
  pane = List.filled_by(2, side => cut_to[side].mm + cut_errors[side])
  opening = List.filled_by(2, side => cut_to[side].mm + opening_errors[side])
  wrong_sides = [0, 1].filter(side => (pane[side] - opening[side]).abs() > 5)
  if wrong_sides.is_empty() { return }

  wanted = window_of(:annealed, opening[0], opening[1])
  found = Inspection {
    pane: size(pane[0], pane[1]),
    opening: wanted.opening.size,
    opening_was_altered: false,
  }

  payer = for_remake(made, wanted, found, Moment.epoch()).payer
  expect wrong_sides.map(side => cut_to[side].by).has(payer)
}

fn middle_of(a: Side, b: Side, c: Side) -> Side { [a, b, c].sorted()[1] }

// This follows the cuts by itself, and never asks the order what its pane's size was.
test "whatever the cause, a debit prices the opening's size, between the last cut and the first" (
  first: Dimensions,
  trims: List<Dimensions>,
  opening: Dimensions,
  miscut_to: Dimensions?,
  opening_was_altered: Bool,
) {
  var made = order.submit("ann", window_of(:laminated, first.width_mm, first.height_mm))
  var last = first
  cut_now(edit made)
  for trim in trims {
    last = size(min(last.width_mm, trim.width_mm), min(last.height_mm, trim.height_mm))
    trimmed = window_of(:laminated, last.width_mm, last.height_mm)
    if trimmed != made.details { made.amend(trimmed, :person("ann")) }
    cut_now(edit made)
  }

  // Other glass is wanted, so even a pane that fits is remade.
  wanted = window_of(:tempered, opening.width_mm, opening.height_mm)
  found = Inspection { pane: miscut_to else last, opening, opening_was_altered }
  debit = for_remake(made, wanted, found, Moment.epoch())
  needed = size(
    middle_of(last.width_mm, opening.width_mm, first.width_mm),
    middle_of(last.height_mm, opening.height_mm, first.height_mm),
  )
  expect debit.amount == Glass.laminated.price(needed) and debit.cut_to == last
  expect Glass.laminated.price(last) <= debit.amount <= Glass.laminated.price(first)
}
