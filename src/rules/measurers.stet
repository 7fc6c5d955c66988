// The rules about who answers for each side of an order and of its pane.
//
// A side is normally the responsibility of whoever supplied its figure. The one exception is a
// takeover. Whoever amends an order to another address offers its figures for another opening, and
// so answers for both sides, even those that they didn't change or that were already cut. The first
// two rules allow for that, and the third requires it.
part of state

inline fn enforce_measurers(before: State, after: State, edit tx: Tx) {
  true_measurer = after.orders.all_changes(before.orders, (_, was, now) => {
    has_true_measurer(tx, was else before.original_of(now), now) or takes_over(tx, was, now)
  })

  kept_true_measurer = tx.keeps_rule(
    "a side's measurer is whoever supplied its figure or took the order over",
    true_measurer,
  )
  proved require kept_true_measurer

  same_blame = after.orders.all_changes(
    before.orders,
    (_, was, now) => keeps_blame(was, now) or takes_over(tx, was, now),
  )
  kept_same_blame =
    tx.keeps_rule("a pane's side keeps its measurer until it's trimmed or taken over", same_blame)
  proved require kept_same_blame

  // This goes by the step's entry, which `enforce_histories` has checked.
  taken_over = after.orders.all_changes(before.orders, (id, was, now) => {
    not is_amended_elsewhere(after, id, was, now) or takes_over(tx, was, now)
  })

  kept_taken_over =
    tx.keeps_rule("whoever amends an order to another address answers for both sides", taken_over)
  proved require kept_taken_over
}

fn has_true_measurer(tx: Tx, was: Order?, now: Order?) -> Bool {
  order = now else return true
  caller = caller_as_party(tx)
  Measurers { width, height } = order.measurers
  earlier = was else return width == caller and height == caller
  (from, to) = (earlier.details.opening.size, order.details.opening.size)
  width == (if to.width_mm == from.width_mm { earlier.measurers.width } else { caller })
    and height == (if to.height_mm == from.height_mm { earlier.measurers.height } else { caller })
}

// Nobody takes on the blame for a pane's side by typing in the length that it already has.
fn keeps_blame(was: Order?, now: Order?) -> Bool {
  (earlier, pane) = (was?.pane else return true, now?.pane else return true)
  (from, to) = (earlier.size, pane.size)
  (to.width_mm != from.width_mm or pane.measurers.width == earlier.measurers.width)
    and (to.height_mm != from.height_mm or pane.measurers.height == earlier.measurers.height)
}

// Only its entry tells an amendment that left the measurers alone from a mended address.
fn is_amended_elsewhere(after: State, id: Str, was: Order?, now: Order?) -> Bool {
  (earlier, order) = (was else return false, now else return false)
  order.details.opening.location.address != earlier.details.opening.location.address
    and after.histories.get((id, order.revision))?.step == :amend
}

// The order waits for a survey at another address. The caller is the measurer of both of its sides,
// and of its pane's, and the pane is otherwise as it was.
fn takes_over(tx: Tx, was: Order?, now: Order?) -> Bool {
  (earlier, order) = (was else return false, now else return false)
  measurers = Measurers { width: caller_as_party(tx), height: caller_as_party(tx) }
  order.stage is :submitted
    and order.details.opening.location.address != earlier.details.opening.location.address
    and order.measurers == measurers
    and order.pane == earlier.pane.map(pane => Pane { ..pane, measurers })
}

fn caller_as_party(tx: Tx) -> Party {
  if is_shop(tx) { :shop } else { :person(tx.user_id) }
}
