// The rules about what may still change once an order's pane has been cut.
part of state

inline fn enforce_panes(before: State, after: State, edit tx: Tx) {
  frozen = after.orders.all_changes(before.orders, (_, was, now) => stays_frozen(was, now))
  kept_frozen = tx.keeps_rule("a cut tempered unit's order is frozen", frozen)
  proved require kept_frozen

  // A trim's cut doesn't check the old pane's size, so this rests on `has_trimmable_panes`.
  only_trimmed = after.orders.all_changes(before.orders, (_, was, now) => is_only_trimmed(was, now))
  tx.guard_rule("a cut pane never becomes larger or another kind of glass", only_trimmed)
  if not tx.skips_proof {
    proved require if before.is_valid() { only_trimmed }
  }
}

fn stays_frozen(was: Order?, now: Order?) -> Bool {
  earlier = was else return true
  if earlier.pane?.glass != :tempered { return true }
  now is some(order) and order.details == earlier.details and order.pane == earlier.pane
}

// This covers both what's ordered and what's cut. Other rules keep the two from being removed.
fn is_only_trimmed(was: Order?, now: Order?) -> Bool {
  pane = was?.pane else return true
  order = now else return true
  trimmed = order.pane else pane
  comes_from(pane, order.details.glass, order.details.opening.size)
    and comes_from(pane, trimmed.glass, trimmed.size)
}

fn comes_from(pane: Pane, glass: Glass, size: Dimensions) -> Bool {
  glass == pane.glass
    and size.width_mm <= pane.size.width_mm
    and size.height_mm <= pane.size.height_mm
}

// Whatever is ordered for a pane that has been cut can be trimmed from it, as it was from its first
// size.
spec fn State.has_trimmable_panes(self) -> Bool {
  every id: Text {
    if @orders.row(id) is some(order) and order.pane is some(pane) {
      comes_from(pane, order.details.glass, order.details.opening.size)
        and pane.size.width_mm <= pane.first_size.width_mm
        and pane.size.height_mm <= pane.first_size.height_mm
    }
  }
}
