// The routes that take an order from its submission to its cutting, and remake it.
import json { Json }
import server/http { Request, Response, SignedIn }
import server/verbs { Verbs }
import ./access
import ./blame { Inspection }
import ./debit
import ./debit_routes { DebitReply }
import ./glass { Money }
import ./hazard
import ./opening { Dimensions, Opening }
import ./order { Details, Order, Pane, Stage }
import ./paging { Page, PageSize }
import ./person { Actor }
import ./refusal { Refusal }
import ./state { database, State }

pub fn add_routes(edit router: http.Router<Text>) {
  router.read("GET /orders", list)
  router.read("GET /orders/:id", show)
  router.write("POST /orders", submit)
  router.write("POST /orders/:id/amend", amend)
  router.write("POST /orders/:id/confirm", confirm)
  router.write("POST /orders/:id/correct", correct)
  router.write("POST /orders/:id/approve", approve)
  router.write("POST /orders/:id/cut", cut)
  router.write("POST /orders/:id/remake", remake)
}

data PaneReply is Json { size: Dimensions, measurer: Text, cutter: Text, cut_at: Moment }

fn pane_reply(pane: Pane) -> PaneReply {
  PaneReply {
    size: pane.size,
    measurer: pane.measurer.id(),
    cutter: pane.cutter,
    cut_at: pane.cut_at,
  }
}

data OrderReply is Json {
  id: Text,
  revision: Int,
  stage: Stage,
  installer: Text,
  details: Details,
  price: Money,
  measurer: Text,
  surveyor: Text?,
  hazards: List<Text>,  // under the rules as they are now
  pane: PaneReply?,
  replaces: Text?,
  replaced_by: Text?,
}

fn reply_for(state: State, id: Str, shown: Order) -> OrderReply {
  OrderReply {
    id,
    revision: shown.revision,
    stage: shown.stage,
    installer: shown.installer,
    details: shown.details,
    price: shown.details.glass.price(shown.details.opening.size),
    measurer: shown.measurer.id(),
    surveyor: shown.surveyor,
    hazards: hazard.names_of_hazards(state.hazard_rules else [], shown.details.opening),
    pane: shown.pane.map(pane_reply),
    replaces: shown.replaces,
    replaced_by: shown.replaced_by,
  }
}

data WantedOrders is http.Query { stage: Stage?, from: Text = "", limit: PageSize = 50 }

fn list(caller: SignedIn<Text>, request: Request, wanted: WantedOrders) -> Page<OrderReply> {
  actor = access.reader(caller, :see_orders)
  WantedOrders { stage, from, limit } = wanted
  database.read(request, state => {
    page = match (access.only_orders_of(actor), stage) {
      (none, none) => state.orders.all().page(from, limit, (id, row) => reply_for(state, id, row))
      (none, some(at)) => state.orders
        .all_with_key(it => it.stage, at.name)
        .page(from, limit, (id, row) => reply_for(state, id, row))
      (some(installer), none) => state.orders
        .all_with_key(it => it.installer, installer)
        .page(from, limit, (id, row) => reply_for(state, id, row))
      (some(installer), some(at)) => state.orders
        .all_with_key(it => it.installer_and_stage, (installer, at.name))
        .page(from, limit, (id, row) => reply_for(state, id, row))
    }

    Page { items: page.items, next: page.next }
  })
}

fn show(caller: SignedIn<Text>, request: Request, id: Str) -> OrderReply {
  actor = access.reader(caller, :see_orders)
  database.read(request, state => reply_for(state, id, access.find_order(state, actor, id)))
}

fn submit(caller: SignedIn<Text>, request: Request, details: Details) -> Response {
  database.write(request, caller, (state, tx) => {
    installer = access.writer(tx, :submit)
    (id, submitted) = (tx.new_id(), order.submit(installer.id, details))
    state.orders.insert(id, submitted)
    http.json_of(201, reply_for(state, id, submitted))
  })
}

// Returns an order's next revision, for the caller to change and save. They name the one that they
// looked at, so that nobody vouches for, or cuts to, details that have since been changed.
fn next_revision(state: State, actor: Actor, id: Str, seen: Int) -> Order {
  current = access.find_order(state, actor, id)
  if current.revision != seen { fail Refusal.stale_revision.error() }
  Order { ..current, revision: seen + 1 }
}

// Takes one step with an order, saves it and responds with it.
fn take_step(
  edit state: State,
  actor: Actor,
  id: Str,
  revision: Int,
  step: fn(edit Order) fails Refusal,
) -> Response {
  var changed = next_revision(state, actor, id, revision)
  step(edit changed) catch refusal { fail refusal.error() }
  state.orders.put(id, changed)
  http.json_of(200, reply_for(state, id, changed))
}

data Seen is Json { revision: Int }
data Amendment is Json { revision: Int, details: Details }
data Correction is Json { revision: Int, opening: Opening }

fn amend(caller: SignedIn<Text>, request: Request, id: Str, body: Amendment) -> Response {
  database.write(request, caller, (state, tx) => {
    actor = access.writer(tx, :amend)
    take_step(edit state, actor, id, body.revision, it => it.amend(body.details, actor.party()))
  })
}

fn confirm(caller: SignedIn<Text>, request: Request, id: Str, body: Seen) -> Response {
  database.write(request, caller, (state, tx) => {
    surveyor = access.writer(tx, :survey)
    take_step(edit state, surveyor, id, body.revision, it => it.confirm(surveyor.id))
  })
}

fn correct(caller: SignedIn<Text>, request: Request, id: Str, body: Correction) -> Response {
  database.write(request, caller, (state, tx) => {
    surveyor = access.writer(tx, :survey)
    take_step(edit state, surveyor, id, body.revision, it => it.correct(body.opening, surveyor.id))
  })
}

fn approve(caller: SignedIn<Text>, request: Request, id: Str, body: Seen) -> Response {
  database.write(request, caller, (state, tx) => {
    (actor, rules) = (access.writer(tx, :approve), state.hazard_rules)
    take_step(edit state, actor, id, body.revision, it => it.approve(rules))
  })
}

fn cut(caller: SignedIn<Text>, request: Request, id: Str, body: Seen) -> Response {
  database.write(request, caller, (state, tx) => {
    (cutter, rules) = (access.writer(tx, :cut), state.hazard_rules)
    take_step(edit state, cutter, id, body.revision, it => it.record_cut(rules, cutter.id, tx.now))
  })
}

// `details` are the replacement's, so their size is the one that the opening really takes.
data RemakeRequest is Json {
  revision: Int,
  details: Details,
  measured_pane: Dimensions,
  opening_was_altered: Bool = false,
}

data RemakeReply is Json { replacement: OrderReply, debit: DebitReply }

fn remake(caller: SignedIn<Text>, request: Request, id: Str, body: RemakeRequest) -> Response {
  RemakeRequest { revision, details, measured_pane, opening_was_altered } = body
  found = Inspection { pane: measured_pane, opening: details.opening.size, opening_was_altered }
  database.write(request, caller, (state, tx) => {
    var original = next_revision(state, access.writer(tx, :remake), id, revision)
    replacement_id = tx.new_id()
    replacement = original.close_for_remake(id, replacement_id, details) catch refusal {
      fail refusal.error()
    }

    charge = debit.for_remake(original, details, found, tx.now) catch refusal {
      fail refusal.error()
    }

    state.orders.put(id, original)
    state.orders.insert(replacement_id, replacement)
    state.debits.insert(id, charge)
    http.json_of(201, RemakeReply {
      replacement: reply_for(state, replacement_id, replacement),
      debit: debit_routes.reply_for(state, id, charge),
    })
  })
}
