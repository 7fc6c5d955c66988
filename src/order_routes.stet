// The routes that take an order from its submission to its cutting, and remake it. A claim can't
// see through `database`, so keep their logic in order_reads.stet and order_writes.stet.
import server/http { Request, Response, SignedIn }
import server/verbs { Verbs }
import ./order { Details }
import ./order_reads { EntryReply, OrderReply, WantedOrders }
import ./order_writes { Amendment, Correction, NewAddress, RemakeRequest, Seen }
import ./paging { Page, Wanted }
import ./state { database }

pub fn add_routes(edit router: http.Router<Text>) {
  router.read("GET /orders", list)
  router.read("GET /orders/:id", show)
  router.read("GET /orders/:id/history", list_history)
  router.write("POST /orders", submit)
  router.write("POST /orders/:id/amend", amend)
  router.write("POST /orders/:id/readdress", readdress)
  router.write("POST /orders/:id/confirm", confirm)
  router.write("POST /orders/:id/correct", correct)
  router.write("POST /orders/:id/approve", approve)
  router.write("POST /orders/:id/cut", cut)
  router.write("POST /orders/:id/remake", remake)
}

fn list(caller: SignedIn<Text>, request: Request, wanted: WantedOrders) -> Page<OrderReply> {
  database.read(request, state => order_reads.list(state, caller, wanted))
}

fn show(caller: SignedIn<Text>, request: Request, id: Str) -> OrderReply {
  database.read(request, state => order_reads.show(state, caller, id))
}

fn list_history(
  caller: SignedIn<Text>,
  request: Request,
  id: Str,
  wanted: Wanted,
) -> Page<EntryReply> {
  database.read(request, state => order_reads.list_history(state, caller, id, wanted))
}

fn submit(caller: SignedIn<Text>, request: Request, details: Details) -> Response {
  database.write(request, caller, (state, tx) => {
    http.json_of(201, order_writes.submit(edit state, edit tx, details))
  })
}

fn amend(caller: SignedIn<Text>, request: Request, id: Str, body: Amendment) -> Response {
  database.write(request, caller, (state, tx) => {
    http.json_of(200, order_writes.amend(edit state, tx, id, body))
  })
}

fn readdress(caller: SignedIn<Text>, request: Request, id: Str, body: NewAddress) -> Response {
  database.write(request, caller, (state, tx) => {
    http.json_of(200, order_writes.readdress(edit state, tx, id, body))
  })
}

fn confirm(caller: SignedIn<Text>, request: Request, id: Str, body: Seen) -> Response {
  database.write(request, caller, (state, tx) => {
    http.json_of(200, order_writes.confirm(edit state, tx, id, body))
  })
}

fn correct(caller: SignedIn<Text>, request: Request, id: Str, body: Correction) -> Response {
  database.write(request, caller, (state, tx) => {
    http.json_of(200, order_writes.correct(edit state, tx, id, body))
  })
}

fn approve(caller: SignedIn<Text>, request: Request, id: Str, body: Seen) -> Response {
  database.write(request, caller, (state, tx) => {
    http.json_of(200, order_writes.approve(edit state, tx, id, body))
  })
}

fn cut(caller: SignedIn<Text>, request: Request, id: Str, body: Seen) -> Response {
  database.write(request, caller, (state, tx) => {
    http.json_of(200, order_writes.cut(edit state, tx, id, body))
  })
}

fn remake(caller: SignedIn<Text>, request: Request, id: Str, body: RemakeRequest) -> Response {
  database.write(request, caller, (state, tx) => {
    http.json_of(201, order_writes.remake(edit state, edit tx, id, body))
  })
}
