// The routes that show what remakes have cost, and whom.
import json { Json }
import server/http { Request, SignedIn }
import server/verbs { Verbs }
import ./access
import ./blame { Cause, Inspection }
import ./debit { Debit }
import ./glass { Money }
import ./opening { Dimensions }
import ./paging { Page, Wanted }
import ./state { database }

pub fn add_routes(edit router: http.Router<Text>) {
  router.read("GET /debits/:id", show)
  router.read("GET /accounts/:id", show_account)
  router.read("GET /accounts/:id/debits", list)
}

pub data DebitReply {
  id: Text,  // that of the order which was remade
  payer: Text,
  amount: Money,
  cause: Cause,
  cut_to: Dimensions,
  found: Inspection,
  debited_at: Moment,
}

pub DebitReply is Json

pub fn reply_for(id: Str, shown: Debit) -> DebitReply {
  Debit { payer, amount, cause, cut_to, found, debited_at } = shown
  DebitReply { id, payer: payer.id(), amount, cause, cut_to, found, debited_at }
}

fn show(caller: SignedIn<Text>, request: Request, id: Str) -> DebitReply {
  actor = access.reader(caller, :see_debits)
  database.read(request, state => reply_for(id, access.find_debit(state, actor, id)))
}

fn list(caller: SignedIn<Text>, request: Request, id: Str, wanted: Wanted) -> Page<DebitReply> {
  actor = access.reader(caller, :see_debits)
  database.read(request, state => {
    rows = state.debits.all_with_key(it => it.payer, access.find_payer(state, actor, id).id())
    page = rows.page(wanted.from, wanted.limit, (key, row) => reply_for(key, row))
    Page { items: page.items, next: page.next }
  })
}

data AccountReply is Json { id: Text, total: Money }

fn show_account(caller: SignedIn<Text>, request: Request, id: Str) -> AccountReply {
  actor = access.reader(caller, :see_debits)
  database.read(request, state => {
    var account = AccountReply { id, total: 0 }
    for row in state.debits.all_with_key(it => it.payer, access.find_payer(state, actor, id).id()) {
      account.total += row.value().amount
    }

    account
  })
}
