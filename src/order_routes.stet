// The routes that take an order from its submission to its cutting.
import json { Json }
import server/http { Request, Response, SignedIn }
import server/verbs { Verbs }
import ./access
import ./glass { Money }
import ./hazard
import ./opening { Dimensions, Opening }
import ./order { Details, Order, Pane, Stage }
import ./paging { Page, PageSize }
import ./person { Actor }
import ./refusal { Refusal }
import ./state { database, State }

pub fn add_routes(edit router: http.Router<Text>) {
  router.read("GET /orders", list)
  router.read("GET /orders/:id", show)
  router.write("POST /orders", submit)
  router.write("POST /orders/:id/amend", amend)
  router.write("POST /orders/:id/confirm", confirm)
  router.write("POST /orders/:id/correct", correct)
  router.write("POST /orders/:id/approve", approve)
  router.write("POST /orders/:id/cut", cut)
}

data PaneReply is Json { size: Dimensions, measurer: Text, cutter: Text, cut_at: Moment }

fn pane_reply(pane: Pane) -> PaneReply {
  PaneReply {
    size: pane.size,
    measurer: pane.measurer.id(),
    cutter: pane.cutter,
    cut_at: pane.cut_at,
  }
}

data OrderReply is Json {
  id: Text,
  revision: Int,
  stage: Stage,
  installer: Text,
  details: Details,
  price: Money,
  measurer: Text,
  surveyor: Text?,
  hazards: List<Text>,  // under the rules as they are now
  pane: PaneReply?,
}

fn reply_for(state: State, id: Str, shown: Order) -> OrderReply {
  OrderReply {
    id,
    revision: shown.revision,
    stage: shown.stage,
    installer: shown.installer,
    details: shown.details,
    price: shown.details.glass.price(shown.details.opening.size),
    measurer: shown.measurer.id(),
    surveyor: shown.surveyor,
    hazards: hazard.names_of_hazards(state.hazard_rules else [], shown.details.opening),
    pane: shown.pane.map(pane_reply),
  }
}

data WantedOrders is http.Query { stage: Stage?, from: Text = "", limit: PageSize = 50 }

fn list(caller: SignedIn<Text>, request: Request, wanted: WantedOrders) -> Page<OrderReply> {
  actor = access.reader(caller, :see_orders)
  WantedOrders { stage, from, limit } = wanted
  database.read(request, state => {
    page = match (access.only_orders_of(actor), stage) {
      (none, none) => state.orders.all().page(from, limit, (id, row) => reply_for(state, id, row))
      (none, some(at)) => state.orders
        .all_with_key(it => it.stage, at.name)
        .page(from, limit, (id, row) => reply_for(state, id, row))
      (some(installer), none) => state.orders
        .all_with_key(it => it.installer, installer)
        .page(from, limit, (id, row) => reply_for(state, id, row))
      (some(installer), some(at)) => state.orders
        .all_with_key(it => it.installer_and_stage, (installer, at.name))
        .page(from, limit, (id, row) => reply_for(state, id, row))
    }

    Page { items: page.items, next: page.next }
  })
}

fn show(caller: SignedIn<Text>, request: Request, id: Str) -> OrderReply {
  actor = access.reader(caller, :see_orders)
  database.read(request, state => reply_for(state, id, access.find_order(state, actor, id)))
}

fn submit(caller: SignedIn<Text>, request: Request, details: Details) -> Response {
  database.write(request, caller, (state, tx) => {
    installer = access.writer(tx, :submit)
    (id, submitted) = (tx.new_id(), order.submit(installer.id, details))
    state.orders.insert(id, submitted)
    http.json_of(201, reply_for(state, id, submitted))
  })
}

// Takes one step with an order, saves it and returns it. The caller names the revision that they
// looked at, so that nobody vouches for, or cuts to, details that have since been changed.
fn take_step(
  edit state: State,
  actor: Actor,
  id: Str,
  revision: Int,
  step: fn(edit Order) fails Refusal,
) -> Response {
  var changed = access.find_order(state, actor, id)
  if changed.revision != revision { fail Refusal.stale_revision.error() }
  step(edit changed) catch refusal { fail refusal.error() }
  changed.revision += 1
  state.orders.put(id, changed)
  http.json_of(200, reply_for(state, id, changed))
}

data Seen is Json { revision: Int }
data Amendment is Json { revision: Int, details: Details }
data Correction is Json { revision: Int, opening: Opening }

fn amend(caller: SignedIn<Text>, request: Request, id: Str, body: Amendment) -> Response {
  database.write(request, caller, (state, tx) => {
    actor = access.writer(tx, :amend)
    take_step(edit state, actor, id, body.revision, it => it.amend(body.details, actor.party()))
  })
}

fn confirm(caller: SignedIn<Text>, request: Request, id: Str, body: Seen) -> Response {
  database.write(request, caller, (state, tx) => {
    surveyor = access.writer(tx, :survey)
    take_step(edit state, surveyor, id, body.revision, it => it.confirm(surveyor.id))
  })
}

fn correct(caller: SignedIn<Text>, request: Request, id: Str, body: Correction) -> Response {
  database.write(request, caller, (state, tx) => {
    surveyor = access.writer(tx, :survey)
    take_step(edit state, surveyor, id, body.revision, it => it.correct(body.opening, surveyor.id))
  })
}

fn approve(caller: SignedIn<Text>, request: Request, id: Str, body: Seen) -> Response {
  database.write(request, caller, (state, tx) => {
    (actor, rules) = (access.writer(tx, :approve), state.hazard_rules)
    take_step(edit state, actor, id, body.revision, it => it.approve(rules))
  })
}

fn cut(caller: SignedIn<Text>, request: Request, id: Str, body: Seen) -> Response {
  database.write(request, caller, (state, tx) => {
    (cutter, rules) = (access.writer(tx, :cut), state.hazard_rules)
    take_step(edit state, cutter, id, body.revision, it => it.record_cut(rules, cutter.id, tx.now))
  })
}
