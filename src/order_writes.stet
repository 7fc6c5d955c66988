// What each write to an order does, as a function of the stored data and the change's caller. The
// claims say exactly which requests are accepted, since refusing them all would keep `State.rules`.
//
// A panic would refuse a request too. The ones that are let off take a rank that no role has, an
// order's 2^63rd revision, a fault in the store, or a new id that's already in use.
import json { Json }
import server/saved_state { Tx }
import server/store
import ./access
import ./blame { Inspection }
import ./daily_limit
import ./debit
import ./debit_reads { DebitReply }
import ./fit_terms { both_sides_fit }
import ./hazard
import ./history { Step }
import ./opening { Address, Dimensions, Location, Opening }
import ./order { Details, Order }
import ./order_reads { OrderReply, reply_for }
import ./person { Actor, Party, Role }
import ./refusal { Refusal }
import ./state { State }

pub fn submit(edit state: State, edit tx: Tx, details: Details) -> OrderReply {
  claim never panics except [Role.of_rank, store.panic_key_has_wrong_type, store.panic_key_is_taken]
  claim succeeds == (tx.role == Role.installer.rank)
  claim if succeeds {
    shown(state, result) is some(saved)
      and saved.installer == tx.user_id
      and saved.details == details
      and saved.stage is :submitted
      and changes_only(old state, state, result.id)
  }

  installer = access.writer(tx, :submit)
  (id, submitted) = (tx.new_id(), order.submit(installer.id, details))
  save_new_order(edit state, tx, id, :submit, submitted)
  reply_for(state.hazard_rules?.rules, id, submitted)
}

pub data Seen is Json { revision: Int }
pub data Amendment is Json { revision: Int, details: Details }
pub data NewAddress is Json { revision: Int, address: Address }
pub data Correction is Json { revision: Int, opening: Opening }

pub fn amend(edit state: State, tx: Tx, id: Str, body: Amendment) -> OrderReply {
  claim never panics except [Role.of_rank, next_revision, store.panic_key_has_wrong_type]
  claim succeeds
    == (at_revision(old state, id, body.revision) is some(was)
      and may_change(old state, tx, was)
      and may_become(was, body.details))
  claim if succeeds {
    stepped(old state, state, id, result)?.details == body.details
      and state.histories.row((id, result.revision))?.step == :amend
  }

  // Nobody else is left to pay for a figure that they gave for another address.
  claim if succeeds
      and (old state).orders.row(id)?.details.opening.location.address
        != body.details.opening.location.address {
    state.orders.row(id) is some(saved) and is_measured_only_by(tx, saved)
  }

  actor = access.writer(tx, :amend)
  amended = try_step(state, actor, id, body.revision, it => it.amend(body.details, actor.party()))
  daily_limit.count_change(edit state, tx, actor)
  save_step(edit state, tx, id, :amend, amended)
  reply_for(state.hazard_rules?.rules, id, amended)
}

pub fn readdress(edit state: State, tx: Tx, id: Str, body: NewAddress) -> OrderReply {
  claim never panics except [Role.of_rank, next_revision, store.panic_key_has_wrong_type]
  claim succeeds
    == (at_revision(old state, id, body.revision) is some(was)
      and may_change(old state, tx, was)
      and was.stage is not :remade
      and was.pane?.glass != :tempered
      and was.details.opening.location.address != body.address)
  claim if succeeds {
    (old state).orders.row(id) is some(was)
      and stepped(old state, state, id, result) == readdressed(was, body.address, result.revision)
      and result.revision == was.revision + 1
      and state.histories.row((id, result.revision))?.step == :readdress
  }

  // Nobody is debited, or comes to answer for a measurement.
  claim identical(state.debits, (old state).debits)
  claim every any_id: Text {
    state.orders.row(any_id)?.measurers == (old state).orders.row(any_id)?.measurers
      and state.orders.row(any_id)?.pane == (old state).orders.row(any_id)?.pane
  }

  actor = access.writer(tx, :readdress)
  mended = try_step(state, actor, id, body.revision, it => it.readdress(body.address))
  daily_limit.count_change(edit state, tx, actor)
  save_step(edit state, tx, id, :readdress, mended)
  reply_for(state.hazard_rules?.rules, id, mended)
}

pub fn confirm(edit state: State, tx: Tx, id: Str, body: Seen) -> OrderReply {
  claim never panics except [Role.of_rank, next_revision, store.panic_key_has_wrong_type]
  claim succeeds
    == (tx.role == Role.surveyor.rank
      and at_revision(old state, id, body.revision)?.stage == :submitted)
  claim if succeeds {
    stepped(old state, state, id, result) is some(saved)
      and saved.stage is :surveyed
      and (old state).orders.row(id)?.details == saved.details
  }

  surveyor = access.writer(tx, :survey)
  confirmed = try_step(state, surveyor, id, body.revision, it => it.confirm(surveyor.id))
  save_step(edit state, tx, id, :confirm, confirmed)
  reply_for(state.hazard_rules?.rules, id, confirmed)
}

pub fn correct(edit state: State, tx: Tx, id: Str, body: Correction) -> OrderReply {
  claim never panics except [Role.of_rank, next_revision, store.panic_key_has_wrong_type]
  claim succeeds
    == (tx.role == Role.surveyor.rank
      and at_revision(old state, id, body.revision) is some(was)
      and may_become(was, Details { opening: body.opening, glass: was.details.glass }))
  claim if succeeds {
    stepped(old state, state, id, result) is some(saved)
      and saved.stage is :surveyed
      and saved.details.opening == body.opening
  }

  surveyor = access.writer(tx, :survey)
  corrected =
    try_step(state, surveyor, id, body.revision, it => it.correct(body.opening, surveyor.id))
  save_step(edit state, tx, id, :correct, corrected)
  reply_for(state.hazard_rules?.rules, id, corrected)
}

pub fn approve(edit state: State, tx: Tx, id: Str, body: Seen) -> OrderReply {
  claim never panics except [Role.of_rank, next_revision, store.panic_key_has_wrong_type]
  claim succeeds
    == (is_shop(tx)
      and at_revision(old state, id, body.revision) is some(was)
      and was.stage is :surveyed
      and is_safe(state, was.details))
  claim if succeeds { stepped(old state, state, id, result)?.stage == :approved }

  (actor, rules) = (access.writer(tx, :approve), state.hazard_rules?.rules)
  approved = try_step(state, actor, id, body.revision, it => it.approve(rules))
  save_step(edit state, tx, id, :approve, approved)
  reply_for(rules, id, approved)
}

pub fn cut(edit state: State, tx: Tx, id: Str, body: Seen) -> OrderReply {
  claim never panics except [Role.of_rank, next_revision, store.panic_key_has_wrong_type]
  claim succeeds
    == (is_shop(tx)
      and at_revision(old state, id, body.revision) is some(was)
      and was.stage is :approved
      and is_safe(state, was.details))
  claim if succeeds {
    stepped(old state, state, id, result) is some(saved)
      and saved.stage is :cut
      and saved.pane?.cutter == tx.user_id
  }

  (cutter, rules) = (access.writer(tx, :cut), state.hazard_rules?.rules)
  made = try_step(state, cutter, id, body.revision, it => it.record_cut(rules, cutter.id, tx.now))
  save_step(edit state, tx, id, :cut, made)
  reply_for(rules, id, made)
}

// `details` are the replacement's, so their size is the one that the opening really takes.
pub data RemakeRequest is Json {
  revision: Int,
  details: Details,
  measured_pane: Dimensions,
  opening_was_altered: Bool = false,
}

pub data RemakeReply is Json { replacement: OrderReply, debit: DebitReply }

pub fn remake(edit state: State, edit tx: Tx, id: Str, body: RemakeRequest) -> RemakeReply {
  claim never panics except [
    Role.of_rank,
    next_revision,
    store.panic_key_has_wrong_type,
    store.panic_key_is_taken,
  ]
  claim succeeds
    == (is_shop(tx)
      and at_revision(old state, id, body.revision) is some(was)
      and was.stage is not :remade
      and has_unusable_pane(was, body))
  claim if succeeds {
    state.orders.row(id)?.replaced_by == result.replacement.id
      and shown(state, result.replacement)?.details == body.details
      and state.debits.row(id) is some(charge)
      and charge.found.pane == body.measured_pane
      and charge.found.opening_was_altered == body.opening_was_altered
      and result.debit == debit_reads.reply_for(id, charge, state.disputes.row(id))
  }

  // Nothing else changes. `State.rules` says just what's added to the histories.
  claim if succeeds {
    identical(state, State {
      ..old state,
      orders: state.orders,
      histories: state.histories,
      debits: state.debits,
    })
      and state.debits.differs_only_at((old state).debits, id)
      and every other: Text {
        other == id
          or other == result.replacement.id
          or state.orders.row(other) == (old state).orders.row(other)
      }
  }

  RemakeRequest { revision, details, measured_pane, opening_was_altered } = body
  found = Inspection { pane: measured_pane, opening: details.opening.size, opening_was_altered }
  var original = next_revision(state, access.writer(tx, :remake), id, revision)
  replacement_id = tx.new_id()
  replacement = original.close_for_remake(id, replacement_id, details)
  charge = debit.for_remake(original, details, found, tx.now) catch refusal { fail refusal.error() }

  save_step(edit state, tx, id, :remake, original)
  save_new_order(edit state, tx, replacement_id, :replace, replacement)
  state.debits.insert(id, charge)
  RemakeReply {
    replacement: reply_for(state.hazard_rules?.rules, replacement_id, replacement),
    debit: debit_reads.reply_for(id, charge, state.disputes.get(id)),
  }
}

// Returns an order's next revision, for the caller to change and save. They name the one that they
// looked at, so that nobody vouches for, or cuts to, details that have since been changed.
fn next_revision(state: State, actor: Actor, id: Str, seen: Int) -> Order {
  // Every step begins here, so none can take a remade order for one whose work is done.
  claim if at_revision(state, id, seen) is some(was)
      and was.stage is :remade
      and (actor.role != :installer or was.installer == actor.id) {
    fails Refusal.error(:already_remade)
  }

  current = access.find_order(state, actor, id)
  if current.revision != seen { fail Refusal.stale_revision.error() }
  if current.stage is :remade { fail Refusal.already_remade.error() }
  Order { ..current, revision: seen + 1 }
}

// Returns an order as it would be after a step, or fails with the step's refusal. It saves nothing.
fn try_step(
  state: State,
  actor: Actor,
  id: Str,
  seen: Int,
  change: fn(edit Order) fails Refusal,
) -> Order {
  var changed = next_revision(state, actor, id, seen)
  change(edit changed) catch refusal { fail refusal.error() }
  changed
}

// Saves an order as a step left it, along with the records of that step.
fn save_step(edit state: State, tx: Tx, id: Str, step: Step, take changed: Order) {
  record(edit state, tx, id, step, changed)
  keep_former_names(edit state, id, changed)
  state.orders.put(id, changed)
}

// Saves a submission or a replacement, and begins its history.
fn save_new_order(edit state: State, tx: Tx, id: Str, step: Step, take opened: Order) {
  record(edit state, tx, id, step, opened)
  state.orders.insert(id, opened)
}

// Adds a step to an order's history. `changed` is the order that's about to be saved.
fn record(edit state: State, tx: Tx, id: Str, step: Step, changed: Order) {
  if state.orders.get(id) is some(saved) and not state.histories.has((id, saved.revision)) {
    state.histories.put((id, saved.revision), history.earlier(saved))
  }

  state.histories.put((id, changed.revision), history.entry(step, tx.user_id, tx.now, changed))
}

// Keeps the names that a step takes off an order.
fn keep_former_names(edit state: State, id: Str, changed: Order) {
  saved = state.orders.get(id) else return
  (names, left) = (saved.named(), changed.named())
  for done, who in names {
    invariant every i in 0..done {
      left.has(names[i]) or state.former_names.row((id, names[i])) is not none
    }

    if not left.has(who) { state.former_names.put((id, who), ()) }
  }
}

// The claims' terms are written from README.md. They share only `is_hazard_zone`, `reply_for` and
// `utc_day` with the code, so that one slip can't be in both.

spec fn is_shop(tx: Tx) -> Bool { tx.role == Role.staff.rank or tx.role == Role.owner.rank }

// Returns none if the order is missing, or has changed since that revision.
spec fn at_revision(state: State, id: Str, revision: Int) -> Order? {
  if state.orders.row(id)?.revision == revision { state.orders.row(id) } else { none }
}

// The shop has no limit, and an installer is held only to their own count.
spec fn may_change(state: State, tx: Tx, order: Order) -> Bool {
  is_shop(tx)
    or (tx.role == Role.installer.rank
      and order.installer == tx.user_id
      and (state.change_counts.row((tx.user_id, daily_limit.utc_day(tx.now))) else 0) < 1_000)
}

spec fn may_become(order: Order, details: Details) -> Bool {
  if order.stage is :remade or details == order.details { return false }
  pane = order.pane else return true
  pane.glass != :tempered
    and details.glass == pane.glass
    and details.opening.size.width_mm <= pane.size.width_mm
    and details.opening.size.height_mm <= pane.size.height_mm
}

spec fn is_measured_only_by(tx: Tx, order: Order) -> Bool {
  caller = if is_shop(tx) { Party.shop } else { Party.person(tx.user_id) }
  order.measurers.width == caller
    and order.measurers.height == caller
    and (order.pane is none or order.pane?.measurers == order.measurers)
}

spec fn readdressed(order: Order, address: Address, revision: Int) -> Order {
  Details { opening, glass } = order.details
  location = Location { ..opening.location, address }
  Order { ..order, details: Details { opening: Opening { ..opening, location }, glass }, revision }
}

spec fn is_safe(state: State, details: Details) -> Bool {
  state.hazard_rules?.rules is some(rules)
    and (details.glass is :tempered | :laminated
      or not hazard.is_hazard_zone(rules, details.opening))
}

// A pane has been cut, and it doesn't fit or can't be used after a change.
spec fn has_unusable_pane(order: Order, body: RemakeRequest) -> Bool {
  pane = order.pane else return false
  (ordered, wanted) = (order.details.opening, body.details.opening)
  found = Inspection {
    pane: body.measured_pane,
    opening: wanted.size,
    opening_was_altered: body.opening_was_altered,
  }

  not both_sides_fit(found)
    or body.details.glass != pane.glass
    or (pane.glass is :tempered and wanted.kind != ordered.kind)
    or (pane.glass is :tempered and wanted.location != ordered.location)
}

// Returns the saved order that this reply shows, or none if it shows anything else.
spec fn shown(state: State, reply: OrderReply) -> Order? {
  saved = state.orders.row(reply.id) else return none
  if reply == reply_for(state.hazard_rules?.rules, reply.id, saved) { saved } else { none }
}

// The same, if the reply is about the order `id` and nothing else has changed.
spec fn stepped(before: State, after: State, id: Str, reply: OrderReply) -> Order? {
  if reply.id == id and changes_only(before, after, id) { shown(after, reply) } else { none }
}

// `State.rules` says just what's added to the histories, the former names and the counts.
spec fn changes_only(before: State, after: State, id: Str) -> Bool {
  identical(after, State {
    ..before,
    orders: after.orders,
    histories: after.histories,
    former_names: after.former_names,
    change_counts: after.change_counts,
  }) and after.orders.differs_only_at(before.orders, id)
}
