// What each GET of debits, accounts and disputes replies, as a function of the stored data and the
// caller.
import error
import json { Json }
import server/http { SignedIn }
import ./access
import ./blame { Cause, Inspection }
import ./debit { Debit, Pass }
import ./dispute { Dispute }
import ./glass { Money }
import ./opening { Dimensions }
import ./paging { Page, Wanted }
import ./person { Party, Role }
import ./state { State }

pub data PassReply { from: Text, to: Text, at: Moment, reason: Text }

fn pass_reply(pass: Pass) -> PassReply {
  PassReply { from: pass.from.id(), to: pass.to.id(), at: pass.at, reason: pass.reason }
}

pub data DebitReply {
  id: Text,  // that of the order which was remade
  payer: Text,
  amount: Money,
  cause: Cause,
  cut_to: Dimensions,
  found: Inspection,
  debited_at: Moment,
  passes: List<PassReply>,
  dispute: Dispute?,
}

pub DebitReply is Json

// This isn't given the State, so it can't show anything of another debit.
pub fn reply_for(id: Str, shown: Debit, dispute: Dispute?) -> DebitReply {
  Debit { payer, amount, cause, cut_to, found, debited_at, passes } = shown
  DebitReply {
    id,
    payer: payer.id(),
    amount,
    cause,
    cut_to,
    found,
    debited_at,
    passes: passes.map(pass_reply),
    dispute,
  }
}

// This doesn't call access.stet, or a slip there would change the claims along with the code.
spec fn may_see(caller: SignedIn<Text>, payer: Party) -> Bool {
  caller.role == Role.staff.rank or caller.role == Role.owner.rank or payer == :person(caller.id)
}

spec fn may_see_account(state: State, caller: SignedIn<Text>, id: Str) -> Bool {
  if id == "shop" {
    may_see(caller, :shop)
  } else {
    state.people.row(id) is not none and may_see(caller, :person(id))
  }
}

pub fn show(state: State, caller: SignedIn<Text>, id: Str) -> DebitReply {
  // A debit that has never been theirs gets the very refusal that a missing one does.
  claim if state.debits.row(id) is some(row)
      and (may_see(caller, row.payer) or row.passes.any(pass => pass.from == :person(caller.id))) {
    succeeds and result == reply_for(id, row, state.disputes.row(id))
  } else {
    fails error.not_found()
  }

  actor = access.reader(caller, :see_debits)
  reply_for(id, access.find_debit(state, actor, id), state.disputes.get(id))
}

pub fn list(state: State, caller: SignedIn<Text>, id: Str, wanted: Wanted) -> Page<DebitReply> {
  claim if may_see_account(state, caller, id) { succeeds } else { fails error.not_found() }
  claim if succeeds {
    every item in result.items {
      state.debits.row(item.id) is some(row)
        and may_see(caller, row.payer)
        and item.payer == id
        and item == reply_for(item.id, row, state.disputes.row(item.id))
    }
  }

  payer = access.find_payer(state, access.reader(caller, :see_debits), id)
  page = state.debits
    .all_with_key(it => it.payer, payer.id())
    .page(wanted.from, wanted.limit, (key, row) => reply_for(key, row, state.disputes.get(key)))
  Page { items: page.items, next: page.next }
}

// `total` leaves out the debits that were waived.
pub data AccountReply { id: Text, total: Money, waived: Money }
pub AccountReply is Json

pub fn show_account(state: State, caller: SignedIn<Text>, id: Str) -> AccountReply {
  spec own = state.debits.rows_with(it => it.payer, id)
  claim if may_see_account(state, caller, id) { succeeds } else { fails error.not_found() }
  claim if succeeds {
    result.id == id
      and result.total.units == cents_of(state, own, waived: false)
      and result.waived.units == cents_of(state, own, waived: true)
  }

  // The index has all of that payer's debits, and none that the caller may not see.
  claim if succeeds {
    every key: Text {
      if state.debits.row(key) is some(row) and row.payer.id() == id {
        own.get(key) == row and may_see(caller, row.payer)
      } else {
        not own.has(key)
      }
    }
  }

  payer = access.find_payer(state, access.reader(caller, :see_debits), id)
  var account = AccountReply { id, total: 0, waived: 0 }
  spec var left = own  // the debits that haven't been added yet
  for row in state.debits.all_with_key(it => it.payer, payer.id()) {
    invariant account.id == id
    invariant every key: Text { left.get(key) == _rest.rows_left().get(key) }
    invariant account.total.units == cents_of(state, own, false) - cents_of(state, left, false)
    invariant account.waived.units == cents_of(state, own, true) - cents_of(state, left, true)

    proof cents_without(state, left, row.key(), false)
    proof cents_without(state, left, row.key(), true)
    spec left = left.without(row.key())

    amount = row.value().amount
    if state.disputes.get(row.key())?.ruling == :waived {
      account.waived += amount
    } else {
      account.total += amount
    }
  }

  prove left.is_empty()
  account
}

// The sum of those debits that were waived, or of those that weren't.
spec fn cents_of(state: State, debits: SpecMap<Text, Debit>, waived: Bool) -> Int {
  debits.entry_list().sum(entry => share_of(state, entry.key, entry.value, waived))
}

spec fn share_of(state: State, id: Text, debit: Debit, waived: Bool) -> Int {
  if (state.disputes.row(id)?.ruling == :waived) == waived { debit.amount.units } else { 0 }
}

// Taking a debit out of a sum lowers it by that debit's share.
proof fn cents_without(state: State, debits: SpecMap<Text, Debit>, id: Text, waived: Bool) {
  claim if debits.get(id) is some(debit) {
    cents_of(state, debits.without(id), waived)
      == cents_of(state, debits, waived) - share_of(state, id, debit, waived)
  }
}

pub fn list_unsettled(state: State, caller: SignedIn<Text>, wanted: Wanted) -> Page<DebitReply> {
  claim succeeds == (caller.role == Role.owner.rank)

  _ = access.reader(caller, :rule_on_disputes)
  page = state.disputes
    .all_by(it => it.unsettled)
    .page(wanted.from, wanted.limit, (id, dispute) => {
      reply_for(id, state.debits.get(id) else panic("a dispute is about a debit"), dispute)
    })

  Page { items: page.items, next: page.next }
}
