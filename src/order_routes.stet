// The routes that take an order from its submission to its cutting, and remake it.
import json { Json }
import server/http { Request, Response, SignedIn }
import server/verbs { Verbs }
import ./access
import ./blame { Inspection }
import ./debit
import ./debit_reads { DebitReply }
import ./opening { Dimensions, Opening }
import ./order { Details, Order }
import ./order_reads { OrderReply, reply_for, WantedOrders }
import ./paging { Page }
import ./person { Actor }
import ./refusal { Refusal }
import ./state { database, State }

pub fn add_routes(edit router: http.Router<Text>) {
  router.read("GET /orders", list)
  router.read("GET /orders/:id", show)
  router.write("POST /orders", submit)
  router.write("POST /orders/:id/amend", amend)
  router.write("POST /orders/:id/confirm", confirm)
  router.write("POST /orders/:id/correct", correct)
  router.write("POST /orders/:id/approve", approve)
  router.write("POST /orders/:id/cut", cut)
  router.write("POST /orders/:id/remake", remake)
}

fn list(caller: SignedIn<Text>, request: Request, wanted: WantedOrders) -> Page<OrderReply> {
  database.read(request, state => order_reads.list(state, caller, wanted))
}

fn show(caller: SignedIn<Text>, request: Request, id: Str) -> OrderReply {
  database.read(request, state => order_reads.show(state, caller, id))
}

fn submit(caller: SignedIn<Text>, request: Request, details: Details) -> Response {
  database.write(request, caller, (state, tx) => {
    installer = access.writer(tx, :submit)
    (id, submitted) = (tx.new_id(), order.submit(installer.id, details))
    state.orders.insert(id, submitted)
    http.json_of(201, reply_for(state.hazard_rules, id, submitted))
  })
}

// Returns an order's next revision, for the caller to change and save. They name the one that they
// looked at, so that nobody vouches for, or cuts to, details that have since been changed.
fn next_revision(state: State, actor: Actor, id: Str, seen: Int) -> Order {
  current = access.find_order(state, actor, id)
  if current.revision != seen { fail Refusal.stale_revision.error() }
  Order { ..current, revision: seen + 1 }
}

// Takes one step with an order, saves it and responds with it.
fn take_step(
  edit state: State,
  actor: Actor,
  id: Str,
  revision: Int,
  step: fn(edit Order) fails Refusal,
) -> Response {
  var changed = next_revision(state, actor, id, revision)
  step(edit changed) catch refusal { fail refusal.error() }
  state.orders.put(id, changed)
  http.json_of(200, reply_for(state.hazard_rules, id, changed))
}

data Seen is Json { revision: Int }
data Amendment is Json { revision: Int, details: Details }
data Correction is Json { revision: Int, opening: Opening }

fn amend(caller: SignedIn<Text>, request: Request, id: Str, body: Amendment) -> Response {
  database.write(request, caller, (state, tx) => {
    actor = access.writer(tx, :amend)
    take_step(edit state, actor, id, body.revision, it => it.amend(body.details, actor.party()))
  })
}

fn confirm(caller: SignedIn<Text>, request: Request, id: Str, body: Seen) -> Response {
  database.write(request, caller, (state, tx) => {
    surveyor = access.writer(tx, :survey)
    take_step(edit state, surveyor, id, body.revision, it => it.confirm(surveyor.id))
  })
}

fn correct(caller: SignedIn<Text>, request: Request, id: Str, body: Correction) -> Response {
  database.write(request, caller, (state, tx) => {
    surveyor = access.writer(tx, :survey)
    take_step(edit state, surveyor, id, body.revision, it => it.correct(body.opening, surveyor.id))
  })
}

fn approve(caller: SignedIn<Text>, request: Request, id: Str, body: Seen) -> Response {
  database.write(request, caller, (state, tx) => {
    (actor, rules) = (access.writer(tx, :approve), state.hazard_rules)
    take_step(edit state, actor, id, body.revision, it => it.approve(rules))
  })
}

fn cut(caller: SignedIn<Text>, request: Request, id: Str, body: Seen) -> Response {
  database.write(request, caller, (state, tx) => {
    (cutter, rules) = (access.writer(tx, :cut), state.hazard_rules)
    take_step(edit state, cutter, id, body.revision, it => it.record_cut(rules, cutter.id, tx.now))
  })
}

// `details` are the replacement's, so their size is the one that the opening really takes.
data RemakeRequest is Json {
  revision: Int,
  details: Details,
  measured_pane: Dimensions,
  opening_was_altered: Bool = false,
}

data RemakeReply is Json { replacement: OrderReply, debit: DebitReply }

fn remake(caller: SignedIn<Text>, request: Request, id: Str, body: RemakeRequest) -> Response {
  RemakeRequest { revision, details, measured_pane, opening_was_altered } = body
  found = Inspection { pane: measured_pane, opening: details.opening.size, opening_was_altered }
  database.write(request, caller, (state, tx) => {
    var original = next_revision(state, access.writer(tx, :remake), id, revision)
    replacement_id = tx.new_id()
    replacement = original.close_for_remake(id, replacement_id, details) catch refusal {
      fail refusal.error()
    }

    charge = debit.for_remake(original, details, found, tx.now) catch refusal {
      fail refusal.error()
    }

    state.orders.put(id, original)
    state.orders.insert(replacement_id, replacement)
    state.debits.insert(id, charge)
    http.json_of(201, RemakeReply {
      replacement: reply_for(state.hazard_rules, replacement_id, replacement),
      debit: debit_reads.reply_for(id, charge, state.disputes.get(id)),
    })
  })
}
