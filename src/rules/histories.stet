// The rules about an order's revisions, and the record of who took which step.
part of state

inline fn enforce_histories(before: State, after: State, edit tx: Tx) {
  // Otherwise someone could confirm, approve or cut details that changed after they looked.
  revised = after.orders.all_changes(before.orders, (_, was, now) => has_new_revision(was, now))
  kept_revised = tx.keeps_rule("each change to an order raises its revision", revised)
  proved require kept_revised

  recorded =
    after.orders.all_changes(before.orders, (id, was, now) => is_recorded(tx, after, id, was, now))
  kept_recorded = tx.keeps_rule("each step adds a true entry to its order's history", recorded)
  proved require kept_recorded

  // A step doesn't look for an entry at its new revision, so this rests on `has_no_entry_ahead`.
  fixed_entries = after.histories.all_old_rows(before.histories, _ => false)
  tx.guard_rule("an entry is never changed or removed", fixed_entries)
  if not tx.skips_proof {
    proved require if before.is_valid() { fixed_entries }
  }

  only_steps = after.histories.all_changes(
    before.histories,
    (key, _, now) => is_for_step(before, after, key, now),
  )
  kept_only_steps = tx.keeps_rule("nothing but a step adds to a history", only_steps)
  proved require kept_only_steps

  no_name_lost =
    after.orders.all_changes(before.orders, (id, was, now) => keeps_names(after, id, was, now))
  kept_no_name_lost = tx.keeps_rule("a name that's taken off an order is kept", no_name_lost)
  proved require kept_no_name_lost

  true_names = after.former_names.all_changes(
    before.former_names,
    (key, _, now) => now is not none and was_named(before, key.0, key.1),
  )
  kept_true_names = tx.keeps_rule("a former name was on its order, and stays", true_names)
  proved require kept_true_names
}

fn has_new_revision(was: Order?, now: Order?) -> Bool {
  (earlier, order) = (was else return true, now else return true)
  order.revision > earlier.revision
}

// The history has this step at the next revision, and has the revision before it too.
fn is_recorded(tx: Tx, after: State, id: Str, was: Order?, now: Order?) -> Bool {
  order = now else return true
  entry = after.histories.get((id, order.revision)) else return false
  i128(order.revision) == i128(was?.revision else 0) + 1
    and (was is none or after.histories.has((id, order.revision - 1)))
    and is_true_step(tx, was, order, entry.step)
    and entry.by == tx.user_id
    and entry.at == tx.now
    and entry.stage == order.stage
    and entry.details == order.details
}

// An order that's waiting for a survey has nothing to withdraw, so amending only its address does
// the same as mending it.
fn is_true_step(tx: Tx, was: Order?, order: Order, step: Step) -> Bool {
  done = true_step(tx, was, order)
  step == done or (step is :amend and done is :readdress and order.surveyor is none)
}

// Names a step by what it did to the order.
fn true_step(tx: Tx, was: Order?, order: Order) -> Step {
  earlier = was else return if order.replaces is none { :submit } else { :replace }
  if only_mends_address(tx, was, order) { return :readdress }
  match order.stage {
    :approved => :approve
    :cut => :cut
    :remade => :remake
    :submitted | :surveyed if tx.role != Role.surveyor.rank => :amend
    :submitted | :surveyed => if order.details == earlier.details { :confirm } else { :correct }
  }
}

// Besides its own entry, which `is_recorded` checks, a step may add one for the order as it was.
fn is_for_step(before: State, after: State, key: (Text, Int), added: Entry?) -> Bool {
  (id, revision) = key
  (entry, order) = (added else return false, after.orders.get(id) else return false)
  saved = before.orders.get(id) else return revision == order.revision
  if saved.revision == order.revision { return false }
  revision == order.revision
    or (revision == saved.revision
      and entry.step is :earlier
      and entry.by is none
      and entry.at is none
      and entry.stage == saved.stage
      and entry.details == saved.details)
}

// `named` is shared with the routes, and has a claim of its own.
fn keeps_names(after: State, id: Str, was: Order?, now: Order?) -> Bool {
  (earlier, order) = (was else return true, now else return true)
  names = order.named()
  earlier.named().all(who => names.has(who) or after.former_names.has((id, who)))
}

fn was_named(before: State, id: Str, who: Str) -> Bool {
  before.orders.get(id) is some(order) and order.named().has(who)
}

// No history has an entry for a revision that its order hasn't reached.
spec fn State.has_no_entry_ahead(self) -> Bool {
  every key: (Text, Int) {
    if @histories.row(key) is not none {
      @orders.row(key.0) is some(order) and key.1 <= order.revision
    }
  }
}
