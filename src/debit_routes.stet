// The routes that show what remakes have cost, and whom, and that settle disputes.
import json { Json }
import server/http { Request, Response, SignedIn }
import server/verbs { Verbs }
import ./access
import ./blame { Cause, Inspection }
import ./debit { Debit }
import ./dispute { Dispute, Reason, Ruling }
import ./glass { Money }
import ./opening { Dimensions }
import ./paging { Page, Wanted }
import ./refusal { Refusal }
import ./state { database, State }

pub fn add_routes(edit router: http.Router<Text>) {
  router.read("GET /debits/:id", show)
  router.read("GET /accounts/:id", show_account)
  router.read("GET /accounts/:id/debits", list)
  router.read("GET /disputes", list_unsettled)
  router.write("POST /debits/:id/dispute", open_dispute)
  router.write("POST /debits/:id/ruling", settle_dispute)
}

pub data DebitReply {
  id: Text,  // that of the order which was remade
  payer: Text,
  amount: Money,
  cause: Cause,
  cut_to: Dimensions,
  found: Inspection,
  debited_at: Moment,
  dispute: Dispute?,
}

pub DebitReply is Json

pub fn reply_for(state: State, id: Str, shown: Debit) -> DebitReply {
  Debit { payer, amount, cause, cut_to, found, debited_at } = shown
  DebitReply {
    id,
    payer: payer.id(),
    amount,
    cause,
    cut_to,
    found,
    debited_at,
    dispute: state.disputes.get(id),
  }
}

fn show(caller: SignedIn<Text>, request: Request, id: Str) -> DebitReply {
  actor = access.reader(caller, :see_debits)
  database.read(request, state => reply_for(state, id, access.find_debit(state, actor, id)))
}

fn list(caller: SignedIn<Text>, request: Request, id: Str, wanted: Wanted) -> Page<DebitReply> {
  actor = access.reader(caller, :see_debits)
  database.read(request, state => {
    rows = state.debits.all_with_key(it => it.payer, access.find_payer(state, actor, id).id())
    page = rows.page(wanted.from, wanted.limit, (key, row) => reply_for(state, key, row))
    Page { items: page.items, next: page.next }
  })
}

// `total` leaves out the debits that were waived.
data AccountReply is Json { id: Text, total: Money, waived: Money }

fn show_account(caller: SignedIn<Text>, request: Request, id: Str) -> AccountReply {
  actor = access.reader(caller, :see_debits)
  database.read(request, state => {
    var account = AccountReply { id, total: 0, waived: 0 }
    for row in state.debits.all_with_key(it => it.payer, access.find_payer(state, actor, id).id()) {
      amount = row.value().amount
      if state.disputes.get(row.key())?.ruling == :waived {
        account.waived += amount
      } else {
        account.total += amount
      }
    }

    account
  })
}

fn list_unsettled(caller: SignedIn<Text>, request: Request, wanted: Wanted) -> Page<DebitReply> {
  _ = access.reader(caller, :rule_on_disputes)
  database.read(request, state => {
    page = state.disputes.all_by(it => it.unsettled).page(wanted.from, wanted.limit, (id, _) => {
      reply_for(state, id, state.debits.get(id) else panic("a dispute is about a debit"))
    })

    Page { items: page.items, next: page.next }
  })
}

data Objection is Json { reason: Reason }

fn open_dispute(caller: SignedIn<Text>, request: Request, id: Str, body: Objection) -> Response {
  database.write(request, caller, (state, tx) => {
    disputed = access.find_debit(state, access.writer(tx, :dispute), id)
    if state.disputes.has(id) { fail Refusal.already_disputed.error() }
    state.disputes.insert(id, Dispute { reason: body.reason })
    http.json_of(200, reply_for(state, id, disputed))
  })
}

data Decision is Json { ruling: Ruling }

fn settle_dispute(caller: SignedIn<Text>, request: Request, id: Str, body: Decision) -> Response {
  database.write(request, caller, (state, tx) => {
    disputed = access.find_debit(state, access.writer(tx, :rule_on_disputes), id)
    objection = state.disputes.get(id) else fail Refusal.not_disputed.error()
    if objection.ruling is not none { fail Refusal.already_ruled.error() }
    state.disputes.put(id, Dispute { ..objection, ruling: body.ruling })
    http.json_of(200, reply_for(state, id, disputed))
  })
}
