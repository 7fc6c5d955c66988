// The routes that show what remakes have cost, and whom, and that settle disputes. A claim can't
// see through `database`, so keep their logic in debit_reads.stet and dispute_writes.stet.
import server/http { Request, Response, SignedIn }
import server/verbs { Verbs }
import ./debit_reads { AccountReply, DebitReply }
import ./dispute_writes { Decision, Objection }
import ./paging { Page, Wanted }
import ./state { database }

pub fn add_routes(edit router: http.Router<Text>) {
  router.read("GET /debits/:id", show)
  router.read("GET /accounts/:id", show_account)
  router.read("GET /accounts/:id/debits", list)
  router.read("GET /disputes", list_unsettled)
  router.write("POST /debits/:id/dispute", open_dispute)
  router.write("POST /debits/:id/ruling", settle_dispute)
}

fn show(caller: SignedIn<Text>, request: Request, id: Str) -> DebitReply {
  database.read(request, state => debit_reads.show(state, caller, id))
}

fn list(caller: SignedIn<Text>, request: Request, id: Str, wanted: Wanted) -> Page<DebitReply> {
  database.read(request, state => debit_reads.list(state, caller, id, wanted))
}

fn show_account(caller: SignedIn<Text>, request: Request, id: Str) -> AccountReply {
  database.read(request, state => debit_reads.show_account(state, caller, id))
}

fn list_unsettled(caller: SignedIn<Text>, request: Request, wanted: Wanted) -> Page<DebitReply> {
  database.read(request, state => debit_reads.list_unsettled(state, caller, wanted))
}

fn open_dispute(caller: SignedIn<Text>, request: Request, id: Str, body: Objection) -> Response {
  database.write(request, caller, (state, tx) => {
    http.json_of(200, dispute_writes.open(edit state, tx, id, body))
  })
}

fn settle_dispute(caller: SignedIn<Text>, request: Request, id: Str, body: Decision) -> Response {
  database.write(request, caller, (state, tx) => {
    http.json_of(200, dispute_writes.settle(edit state, tx, id, body))
  })
}
