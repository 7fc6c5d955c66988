// What each write to a dispute does, as a function of the stored data and the change's caller.
import json { Json }
import server/saved_state { Tx }
import ./access
import ./debit_reads { DebitReply, reply_for }
import ./dispute { Dispute, Reason, Ruling }
import ./refusal { Refusal }
import ./state { State }

pub data Objection is Json { reason: Reason }

pub fn open(edit state: State, tx: Tx, id: Str, body: Objection) -> DebitReply {
  disputed = access.find_debit(state, access.writer(tx, :dispute), id)
  if state.disputes.has(id) { fail Refusal.already_disputed.error() }
  state.disputes.insert(id, Dispute { reason: body.reason })
  reply_for(id, disputed, state.disputes.get(id))
}

pub data Decision is Json { ruling: Ruling }

pub fn settle(edit state: State, tx: Tx, id: Str, body: Decision) -> DebitReply {
  disputed = access.find_debit(state, access.writer(tx, :rule_on_disputes), id)
  objection = state.disputes.get(id) else fail Refusal.not_disputed.error()
  if objection.ruling is not none { fail Refusal.already_ruled.error() }
  state.disputes.put(id, Dispute { ..objection, ruling: body.ruling })
  reply_for(id, disputed, state.disputes.get(id))
}
