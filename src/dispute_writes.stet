// What each write to a dispute does, as a function of the stored data and the change's caller.
// order_writes.stet says why the claims let some panics off.
import json { Json }
import server/saved_state { Tx }
import server/store
import ./access
import ./debit_reads { DebitReply, reply_for }
import ./dispute { Dispute, Reason, Ruling }
import ./involvement
import ./person { Party, Role }
import ./refusal { Refusal }
import ./state { State }

pub data Objection is Json { reason: Reason }

pub fn open(edit state: State, tx: Tx, id: Str, body: Objection) -> DebitReply {
  claim never panics except [Role.of_rank, store.panic_key_has_wrong_type]
  claim succeeds
    == ((tx.role == Role.installer.rank or tx.role == Role.surveyor.rank)
      and state.debits.row(id) is some(row)
      and row.payer == :person(tx.user_id)
      and not row.passes.any(pass => pass.from == :person(tx.user_id))
      and (old state).disputes.row(id) is none)
  claim if succeeds {
    state.disputes.row(id) == Dispute { reason: body.reason }
      and shows(state, id, result)
      and changes_only(old state, state, id)
  }

  objector = access.writer(tx, :dispute)
  disputed = access.find_debit(state, objector, id)
  if state.disputes.has(id) or disputed.was_passed_from(objector.party()) {
    fail Refusal.already_disputed.error()
  }

  state.disputes.insert(id, Dispute { reason: body.reason })
  reply_for(id, disputed, state.disputes.get(id))
}

pub type Verdict = upheld | waived | passed
pub Verdict is Json

pub data Decision { ruling: Verdict, to: Text? }
  where (ruling is :passed) == (to is not none),
    "must have `to` if the ruling is passed, and not otherwise"

pub Decision is Json { null_is_none = false }

pub fn settle(edit state: State, tx: Tx, id: Str, body: Decision) -> DebitReply {
  claim never panics except [Role.of_rank, store.panic_key_has_wrong_type]
  claim succeeds
    == (tx.role == Role.owner.rank
      and (old state).debits.row(id) is some(row)
      and (old state).disputes.row(id) is some(was)
      and was.ruling is none
      and if body.to is some(to) {
        party_with_id(to) != row.payer
          and involvement.is_listed(old state, id, row, party_with_id(to))
      })

  claim if succeeds { shows(state, id, result) }
  claim if succeeds and body.ruling is not :passed {
    (state.disputes.row(id)?.ruling == :upheld) == (body.ruling is :upheld)
      and (state.disputes.row(id)?.ruling == :waived) == (body.ruling is :waived)
      and changes_only(old state, state, id)
  }

  // `State.rules` says what becomes of the rest of the debit.
  claim if succeeds and body.to is some(to) {
    state.debits.row(id)?.payer == party_with_id(to)
      and state.disputes.row(id) is none
      and state.debits.differs_only_at((old state).debits, id)
      and changes_only(State { ..old state, debits: state.debits }, state, id)
  }

  var disputed = access.find_debit(state, access.writer(tx, :rule_on_disputes), id)
  objection = state.disputes.get(id) else fail Refusal.not_disputed.error()
  if objection.ruling is not none { fail Refusal.already_ruled.error() }
  if body.to is some(to) {
    payer = Party.of_id(to)
    if payer == disputed.payer { fail Refusal.already_payer.error() }
    if not involvement.may_bear(state, id, disputed, payer) { fail Refusal.not_involved.error() }
    disputed.pass_to(payer, objection.reason, tx.now)
    state.debits.put(id, disputed)
    state.disputes.remove(id)
  } else {
    ruling: Ruling = if body.ruling is :waived { :waived } else { :upheld }
    state.disputes.put(id, Dispute { ..objection, ruling })
  }

  reply_for(id, disputed, state.disputes.get(id))
}

spec fn party_with_id(id: Str) -> Party {
  if id == "shop" { :shop } else { :person(id) }
}

spec fn shows(state: State, id: Str, reply: DebitReply) -> Bool {
  state.debits.row(id) is some(row) and reply == reply_for(id, row, state.disputes.row(id))
}

spec fn changes_only(before: State, after: State, id: Str) -> Bool {
  identical(after, State { ..before, disputes: after.disputes })
    and after.disputes.differs_only_at(before.disputes, id)
}
