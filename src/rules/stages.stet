// The rules about an order's survey, approval and cut.
//
// Each of those vouches for the details as they were, so changing them normally withdraws it. The
// exception is mending a slip in the address. It's still the same opening, so the order keeps all
// three, even though an installer could give none of them.
part of state

inline fn enforce_stages(before: State, after: State, edit tx: Tx) {
  true_survey = after.orders.all_changes(before.orders, (_, was, now) => {
    has_true_survey(tx, was else before.original_of(now), now) or only_mends_address(tx, was, now)
  })

  kept_true_survey = tx.keeps_rule(
    "a survey is by a surveyor, of the opening as it is but for a mended address",
    true_survey,
  )
  proved require kept_true_survey

  true_approval = after.orders.all_changes(
    before.orders,
    (_, was, now) => has_true_approval(tx, was, now) or only_mends_address(tx, was, now),
  )
  kept_true_approval = tx.keeps_rule(
    "an approval is by the shop, of the surveyed details but for a mended address",
    true_approval,
  )
  proved require kept_true_approval

  // Only a cut changes a pane, except that a takeover changes its measurers (see measurers.stet).
  true_cut = after.orders.all_changes(before.orders, (_, was, now) => {
    has_true_cut(tx, was, now) or only_mends_address(tx, was, now) or takes_over(tx, was, now)
  })

  kept_true_cut = tx.keeps_rule(
    "a cut is by the shop, as approved, and its pane outlasts a mended address or a takeover",
    true_cut,
  )
  proved require kept_true_cut
}

fn has_true_survey(tx: Tx, was: Order?, now: Order?) -> Bool {
  order = now else return true
  surveyor = order.surveyor else return true
  if tx.role == Role.surveyor.rank and surveyor == tx.user_id { return true }
  was is some(earlier)
    and earlier.surveyor == surveyor
    and earlier.details.opening == order.details.opening
}

fn has_true_approval(tx: Tx, was: Order?, now: Order?) -> Bool {
  order = now else return true
  if order.stage is not :approved { return true }
  is_shop(tx)
    and was is some(earlier)
    and earlier.stage is :surveyed
    and earlier.details == order.details
}

fn has_true_cut(tx: Tx, was: Order?, now: Order?) -> Bool {
  order = now else return true
  if order.stage is not :cut { return order.pane == was?.pane }
  (earlier, pane) = (was else return false, order.pane else return false)

  // `keeps_blame` says who the measurer is of a side that isn't trimmed.
  is_same_width = pane.size.width_mm == earlier.pane?.size.width_mm
  is_same_height = pane.size.height_mm == earlier.pane?.size.height_mm
  is_shop(tx)
    and earlier.stage is :approved
    and earlier.details == order.details
    and pane.size == earlier.details.opening.size
    and pane.first_size == (earlier.pane?.first_size else pane.size)
    and pane.glass == earlier.details.glass
    and (pane.measurers.width == earlier.measurers.width or is_same_width)
    and (pane.measurers.height == earlier.measurers.height or is_same_height)
    and pane.cutter == tx.user_id
    and pane.cut_at == tx.now
}

// An installer or the shop changes the order's address and its revision, and nothing else in it.
fn only_mends_address(tx: Tx, was: Order?, now: Order?) -> Bool {
  (earlier, order) = (was else return false, now else return false)
  address = order.details.opening.location.address
  if tx.role == Role.surveyor.rank or address == earlier.details.opening.location.address {
    return false
  }

  var mended = Order { ..earlier, revision: order.revision }
  mended.details.opening.location.address = address
  order == mended
}
