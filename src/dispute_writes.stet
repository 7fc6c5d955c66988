// What each write to a dispute does, as a function of the stored data and the change's caller.
// order_writes.stet says why the claims let some panics off.
import json { Json }
import server/saved_state { Tx }
import server/store
import ./access
import ./debit_reads { DebitReply, reply_for }
import ./dispute { Dispute, Reason, Ruling }
import ./person { Role }
import ./refusal { Refusal }
import ./state { State }

pub data Objection is Json { reason: Reason }

pub fn open(edit state: State, tx: Tx, id: Str, body: Objection) -> DebitReply {
  claim never panics except [Role.of_rank, store.panic_key_has_wrong_type]
  claim succeeds
    == ((tx.role == Role.installer.rank or tx.role == Role.surveyor.rank)
      and state.debits.row(id)?.payer == :person(tx.user_id)
      and (old state).disputes.row(id) is none)
  claim if succeeds {
    state.disputes.row(id) == Dispute { reason: body.reason }
      and shows(state, id, result)
      and changes_only(old state, state, id)
  }

  disputed = access.find_debit(state, access.writer(tx, :dispute), id)
  if state.disputes.has(id) { fail Refusal.already_disputed.error() }
  state.disputes.insert(id, Dispute { reason: body.reason })
  reply_for(id, disputed, state.disputes.get(id))
}

pub data Decision is Json { ruling: Ruling }

pub fn settle(edit state: State, tx: Tx, id: Str, body: Decision) -> DebitReply {
  claim never panics except [Role.of_rank, store.panic_key_has_wrong_type]
  claim succeeds
    == (tx.role == Role.owner.rank
      and state.debits.row(id) is not none
      and (old state).disputes.row(id) is some(was)
      and was.ruling is none)
  claim if succeeds {
    state.disputes.row(id)?.ruling == body.ruling
      and shows(state, id, result)
      and changes_only(old state, state, id)
  }

  disputed = access.find_debit(state, access.writer(tx, :rule_on_disputes), id)
  objection = state.disputes.get(id) else fail Refusal.not_disputed.error()
  if objection.ruling is not none { fail Refusal.already_ruled.error() }
  state.disputes.put(id, Dispute { ..objection, ruling: body.ruling })
  reply_for(id, disputed, state.disputes.get(id))
}

spec fn shows(state: State, id: Str, reply: DebitReply) -> Bool {
  state.debits.row(id) is some(row) and reply == reply_for(id, row, state.disputes.row(id))
}

spec fn changes_only(before: State, after: State, id: Str) -> Bool {
  identical(after, State { ..before, disputes: after.disputes })
    and after.disputes.differs_only_at(before.disputes, id)
}
