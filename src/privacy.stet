// Proves that the reply to an installer's write, even a refusal, gives away nothing about anyone
// else's orders or debits. Nothing calls this code. The GETs' claims are in the `*_reads` modules.
import error
import server/saved_state { Tx }
import ./daily_limit
import ./debit { Debit }
import ./debit_reads { DebitReply }
import ./dispute { Dispute }
import ./dispute_writes { Decision, Objection }
import ./order { Details, Order }
import ./order_reads { OrderReply }
import ./order_writes { Amendment, Correction, NewAddress, RemakeReply, RemakeRequest, Seen }
import ./person { Role }
import ./state { State }

// Every route that writes an order or a dispute, with its inputs. Add a case for each new one.
pub type Write =
  | submit(Details)
  | amend(Text, Amendment)
  | readdress(Text, NewAddress)
  | confirm(Text, Seen)
  | correct(Text, Correction)
  | approve(Text, Seen)
  | cut(Text, Seen)
  | remake(Text, RemakeRequest)
  | dispute(Text, Objection)
  | settle(Text, Decision)

type Outcome = order(OrderReply) | remake(RemakeReply) | debit(DebitReply) | refused(error.Error)

fn reply_to(edit state: State, edit tx: Tx, write: Write) -> Outcome {
  match write {
    :submit(details) => :order(order_writes.submit(edit state, edit tx, details))
    :amend(id, body) => :order(order_writes.amend(edit state, tx, id, body))
    :readdress(id, body) => :order(order_writes.readdress(edit state, tx, id, body))
    :confirm(id, body) => :order(order_writes.confirm(edit state, tx, id, body))
    :correct(id, body) => :order(order_writes.correct(edit state, tx, id, body))
    :approve(id, body) => :order(order_writes.approve(edit state, tx, id, body))
    :cut(id, body) => :order(order_writes.cut(edit state, tx, id, body))
    :remake(id, body) => :remake(order_writes.remake(edit state, edit tx, id, body))
    :dispute(id, body) => :debit(dispute_writes.open(edit state, tx, id, body))
    :settle(id, body) => :debit(dispute_writes.settle(edit state, tx, id, body))
  }
}

fn outcome_of(edit state: State, edit tx: Tx, write: Write) -> Outcome {
  reply_to(edit state, edit tx, write) catch refusal { :refused(refusal) }
}

// The same write is made in two states that may differ in anything but the hazard rules and what's
// the installer's own. `fails nothing` makes sure that refusals are caught and compared too.
pub fn others_data_changes_no_reply(
  edit a: State,
  edit b: State,
  edit tx_a: Tx,
  edit tx_b: Tx,
  write: Write,
) -> ProofOnly<Bool> fails nothing {
  claim result

  spec today = (tx_a.user_id, daily_limit.utc_day(tx_a.now))
  spec look_alike = tx_a.role == Role.installer.rank
    and identical(tx_a, tx_b)
    and a.hazard_rules == b.hazard_rules
    and a.change_counts.row(today) == b.change_counts.row(today)
    and every id: Text {
      own_order(a, tx_a.user_id, id) == own_order(b, tx_a.user_id, id)
        and own_debit(a, tx_a.user_id, id) == own_debit(b, tx_a.user_id, id)
    }

  in_a = outcome_of(edit a, edit tx_a, write)
  in_b = outcome_of(edit b, edit tx_b, write)

  // The writes that read the count are proved apart, which keeps each search short.
  prove if look_alike and write is :amend(_, _) { identical(in_a, in_b) }
  prove if look_alike and write is :readdress(_, _) { identical(in_a, in_b) }
  proof_only(not look_alike or identical(in_a, in_b))
}

spec fn own_order(state: State, installer: Str, id: Str) -> Order? {
  if state.orders.row(id)?.installer == installer { state.orders.row(id) } else { none }
}

// One that has been passed on from them is still theirs to read.
spec fn own_debit(state: State, installer: Str, id: Str) -> (Debit, Dispute?)? {
  debit = state.debits.row(id) else return none
  is_theirs =
    debit.payer == :person(installer) or debit.passes.any(pass => pass.from == :person(installer))
  if is_theirs { (debit, state.disputes.row(id)) } else { none }
}
