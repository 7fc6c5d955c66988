// The rules about whose an order is, and who may make or change one.
part of state

inline fn enforce_orders(before: State, after: State, edit tx: Tx) {
  own_orders = after.orders.all_changes(
    before.orders,
    (_, was, now) => is_own_order(tx, was else before.original_of(now), now),
  )
  kept_own_orders = tx.keeps_rule("an order stays with its installer", own_orders)
  proved require kept_own_orders

  own_work = after.orders.all_changes(before.orders, (_, was, now) => is_own_work(tx, was, now))
  kept_own_work = tx.keeps_rule("only an installer submits, and a surveyor only surveys", own_work)
  proved require kept_own_work
}

// No order is removed or handed to another installer, and no installer changes another's.
fn is_own_order(tx: Tx, was: Order?, now: Order?) -> Bool {
  order = now else return false
  if was is some(earlier) and earlier.installer != order.installer { return false }
  tx.role != Role.installer.rank or order.installer == tx.user_id
}

// A replacement isn't submitted. remakes.stet says who may open one.
fn is_own_work(tx: Tx, was: Order?, now: Order?) -> Bool {
  order = now else return true
  earlier = was else return order.replaces is not none or tx.role == Role.installer.rank
  tx.role != Role.surveyor.rank
    or (order.surveyor == tx.user_id and order.details.glass == earlier.details.glass)
}
