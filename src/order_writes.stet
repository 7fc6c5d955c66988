// What each write to an order does, as a function of the stored data and the change's caller.
import json { Json }
import server/saved_state { Tx }
import ./access
import ./blame { Inspection }
import ./debit
import ./debit_reads { DebitReply }
import ./opening { Dimensions, Opening }
import ./order { Details, Order }
import ./order_reads { OrderReply, reply_for }
import ./person { Actor }
import ./refusal { Refusal }
import ./state { State }

pub fn submit(edit state: State, edit tx: Tx, details: Details) -> OrderReply {
  installer = access.writer(tx, :submit)
  (id, submitted) = (tx.new_id(), order.submit(installer.id, details))
  state.orders.insert(id, submitted)
  reply_for(state.hazard_rules, id, submitted)
}

pub data Seen is Json { revision: Int }
pub data Amendment is Json { revision: Int, details: Details }
pub data Correction is Json { revision: Int, opening: Opening }

pub fn amend(edit state: State, tx: Tx, id: Str, body: Amendment) -> OrderReply {
  actor = access.writer(tx, :amend)
  take_step(edit state, actor, id, body.revision, it => it.amend(body.details, actor.party()))
}

pub fn confirm(edit state: State, tx: Tx, id: Str, body: Seen) -> OrderReply {
  surveyor = access.writer(tx, :survey)
  take_step(edit state, surveyor, id, body.revision, it => it.confirm(surveyor.id))
}

pub fn correct(edit state: State, tx: Tx, id: Str, body: Correction) -> OrderReply {
  surveyor = access.writer(tx, :survey)
  take_step(edit state, surveyor, id, body.revision, it => it.correct(body.opening, surveyor.id))
}

pub fn approve(edit state: State, tx: Tx, id: Str, body: Seen) -> OrderReply {
  (actor, rules) = (access.writer(tx, :approve), state.hazard_rules)
  take_step(edit state, actor, id, body.revision, it => it.approve(rules))
}

pub fn cut(edit state: State, tx: Tx, id: Str, body: Seen) -> OrderReply {
  (cutter, rules) = (access.writer(tx, :cut), state.hazard_rules)
  take_step(edit state, cutter, id, body.revision, it => it.record_cut(rules, cutter.id, tx.now))
}

// `details` are the replacement's, so their size is the one that the opening really takes.
pub data RemakeRequest is Json {
  revision: Int,
  details: Details,
  measured_pane: Dimensions,
  opening_was_altered: Bool = false,
}

pub data RemakeReply is Json { replacement: OrderReply, debit: DebitReply }

pub fn remake(edit state: State, edit tx: Tx, id: Str, body: RemakeRequest) -> RemakeReply {
  RemakeRequest { revision, details, measured_pane, opening_was_altered } = body
  found = Inspection { pane: measured_pane, opening: details.opening.size, opening_was_altered }
  var original = next_revision(state, access.writer(tx, :remake), id, revision)
  replacement_id = tx.new_id()
  replacement = original.close_for_remake(id, replacement_id, details) catch refusal {
    fail refusal.error()
  }

  charge = debit.for_remake(original, details, found, tx.now) catch refusal { fail refusal.error() }

  state.orders.put(id, original)
  state.orders.insert(replacement_id, replacement)
  state.debits.insert(id, charge)
  RemakeReply {
    replacement: reply_for(state.hazard_rules, replacement_id, replacement),
    debit: debit_reads.reply_for(id, charge, state.disputes.get(id)),
  }
}

// Returns an order's next revision, for the caller to change and save. They name the one that they
// looked at, so that nobody vouches for, or cuts to, details that have since been changed.
fn next_revision(state: State, actor: Actor, id: Str, seen: Int) -> Order {
  current = access.find_order(state, actor, id)
  if current.revision != seen { fail Refusal.stale_revision.error() }
  Order { ..current, revision: seen + 1 }
}

// Takes one step with an order, saves it and returns its reply.
fn take_step(
  edit state: State,
  actor: Actor,
  id: Str,
  revision: Int,
  step: fn(edit Order) fails Refusal,
) -> OrderReply {
  var changed = next_revision(state, actor, id, revision)
  step(edit changed) catch refusal { fail refusal.error() }
  state.orders.put(id, changed)
  reply_for(state.hazard_rules, id, changed)
}
