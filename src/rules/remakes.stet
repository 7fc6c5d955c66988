// The rules about a remake, its replacement and the debit that it makes.
part of state

inline fn enforce_remakes(before: State, after: State, edit tx: Tx) {
  remakes_debited =
    after.orders.all_changes(before.orders, (id, was, now) => is_true_remake(after, id, was, now))
  kept_remakes_debited = tx.keeps_rule("an order is remade once, with a debit", remakes_debited)
  proved require kept_remakes_debited

  replaced = after.orders.all_changes(
    before.orders,
    (id, was, now) => has_true_replacement(before, after, id, was, now),
  )
  kept_replaced = tx.keeps_rule("a remake closes an order and opens its replacement", replaced)
  proved require kept_replaced

  // These two are about a new debit. disputes.stet says what may become of it later.
  right_debits = after.debits.all_changes(before.debits, (id, was, now) => {
    was is not none or is_right_debit(tx, before, after, id, now)
  })

  kept_right_debits =
    tx.keeps_rule("a debit is for a remake, to whoever was responsible", right_debits)
  proved require kept_right_debits

  // A remake doesn't check its pane's first size, so this rests on `has_trimmable_panes`.
  within_prices = after.debits.all_changes(before.debits, (id, was, now) => {
    was is not none or is_within_prices(before.orders.get(id)?.pane, now)
  })

  tx.guard_rule("a debit is between its pane's prices as last and first cut", within_prices)
  if not tx.skips_proof {
    proved require if before.is_valid() { within_prices }
  }
}

// A remade order is final and has a debit, and a replacement comes only from remaking an order.
fn is_true_remake(after: State, id: Str, was: Order?, now: Order?) -> Bool {
  if was?.stage == :remade { return false }
  order = now else return true
  if order.stage is :remade and not after.debits.has(id) { return false }
  if was is some(earlier) { return order.replaces == earlier.replaces }
  order.replaces is none
    or (after.original_of(order) is some(original)
      and original.stage is :remade
      and original.replaced_by == id)
}

// An order is closed as it stood, and names a new order that names it back. The other rules keep
// those two from being removed or parted later.
fn has_true_replacement(before: State, after: State, id: Str, was: Order?, now: Order?) -> Bool {
  order = now else return true
  if order.stage is not :remade { return order.replaced_by == was?.replaced_by }
  replacement_id = order.replaced_by else return false
  was?.details == order.details
    and not before.orders.has(replacement_id)
    and after.orders.get(replacement_id)?.replaces == id
}

// Every field of a new debit follows from the order that's being remade, from its replacement and
// from what was measured. `price` is shared with the routes, and has claims of its own.
fn is_right_debit(tx: Tx, before: State, after: State, id: Str, added: Debit?) -> Bool {
  // A new field won't compile until it's listed here.
  Debit { payer, amount, cause, cut_to, found, debited_at, passes } = added else return false
  order = before.orders.get(id) else return false
  remade = after.orders.get(id) else return false
  if not is_shop(tx) or order.stage is :remade or remade.stage is not :remade { return false }

  pane = order.pane else return false
  replacement = after.orders.get(remade.replaced_by else return false) else return false
  is_height_worse = (found.opening.height_mm - found.pane.height_mm).abs()
    > (found.opening.width_mm - found.pane.width_mm).abs()
  responsible: Party = match cause {
    :miscut => :shop
    :mismeasured => if is_height_worse { pane.measurers.height } else { pane.measurers.width }
    :change => :person(order.installer)
  }

  (last, first) = (pane.size, pane.first_size)
  charged = Dimensions {
    width_mm: charged_mm(found.opening.width_mm, last.width_mm, first.width_mm),
    height_mm: charged_mm(found.opening.height_mm, last.height_mm, first.height_mm),
  }

  cut_to == pane.size
    and found.opening == replacement.details.opening.size
    and true_cause(order.details, replacement.details, pane, found) == cause
    and payer == responsible
    and amount == pane.glass.price(charged)
    and debited_at == tx.now
    and passes.is_empty()
}

// Returns none if the pane fits and can still be used, since there's then nothing to pay for. Only
// a tempered pane is tied to its order's details, which can't have changed since it was cut.
// `cause_of_misfit` is shared with the routes, and has claims of its own.
fn true_cause(ordered: Details, wanted: Details, pane: Pane, found: Inspection) -> Cause? {
  is_changed = wanted.glass != pane.glass
    or (pane.glass is :tempered and wanted.opening.kind != ordered.opening.kind)
    or (pane.glass is :tempered and wanted.opening.location != ordered.opening.location)
  blame.cause_of_misfit(pane.size, found) else if is_changed { Cause.change } else { none }
}

fn charged_mm(needed: Side, last_cut: Side, first_cut: Side) -> Side {
  if needed <= last_cut or first_cut <= last_cut { return last_cut }
  if needed > first_cut { first_cut } else { needed }
}

fn is_within_prices(pane: Pane?, added: Debit?) -> Bool {
  (cut, debit) = (pane else return false, added else return false)
  cut.glass.price(cut.size) <= debit.amount <= cut.glass.price(cut.first_size)
}
