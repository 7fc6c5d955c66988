// The routes that show what remakes have cost, and whom, and that settle disputes.
import json { Json }
import server/http { Request, Response, SignedIn }
import server/verbs { Verbs }
import ./access
import ./debit_reads { AccountReply, DebitReply, reply_for }
import ./dispute { Dispute, Reason, Ruling }
import ./paging { Page, Wanted }
import ./refusal { Refusal }
import ./state { database }

pub fn add_routes(edit router: http.Router<Text>) {
  router.read("GET /debits/:id", show)
  router.read("GET /accounts/:id", show_account)
  router.read("GET /accounts/:id/debits", list)
  router.read("GET /disputes", list_unsettled)
  router.write("POST /debits/:id/dispute", open_dispute)
  router.write("POST /debits/:id/ruling", settle_dispute)
}

fn show(caller: SignedIn<Text>, request: Request, id: Str) -> DebitReply {
  database.read(request, state => debit_reads.show(state, caller, id))
}

fn list(caller: SignedIn<Text>, request: Request, id: Str, wanted: Wanted) -> Page<DebitReply> {
  database.read(request, state => debit_reads.list(state, caller, id, wanted))
}

fn show_account(caller: SignedIn<Text>, request: Request, id: Str) -> AccountReply {
  database.read(request, state => debit_reads.show_account(state, caller, id))
}

fn list_unsettled(caller: SignedIn<Text>, request: Request, wanted: Wanted) -> Page<DebitReply> {
  database.read(request, state => debit_reads.list_unsettled(state, caller, wanted))
}

data Objection is Json { reason: Reason }

fn open_dispute(caller: SignedIn<Text>, request: Request, id: Str, body: Objection) -> Response {
  database.write(request, caller, (state, tx) => {
    disputed = access.find_debit(state, access.writer(tx, :dispute), id)
    if state.disputes.has(id) { fail Refusal.already_disputed.error() }
    state.disputes.insert(id, Dispute { reason: body.reason })
    http.json_of(200, reply_for(id, disputed, state.disputes.get(id)))
  })
}

data Decision is Json { ruling: Ruling }

fn settle_dispute(caller: SignedIn<Text>, request: Request, id: Str, body: Decision) -> Response {
  database.write(request, caller, (state, tx) => {
    disputed = access.find_debit(state, access.writer(tx, :rule_on_disputes), id)
    objection = state.disputes.get(id) else fail Refusal.not_disputed.error()
    if objection.ruling is not none { fail Refusal.already_ruled.error() }
    state.disputes.put(id, Dispute { ..objection, ruling: body.ruling })
    http.json_of(200, reply_for(id, disputed, state.disputes.get(id)))
  })
}
