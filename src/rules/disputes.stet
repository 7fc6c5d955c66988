// The rules about what becomes of a debit once it's made.
part of state

inline fn enforce_disputes(before: State, after: State, edit tx: Tx) {
  fixed_debits = after.debits.all_changes(before.debits, (_, was, now) => is_same_debit(was, now))
  kept_fixed_debits =
    tx.keeps_rule("a debit is never removed, and only its payer and passes change", fixed_debits)
  proved require kept_fixed_debits

  fair_passes = after.debits.all_changes(
    before.debits,
    (id, was, now) => is_fair_pass(tx, before, after, id, was, now),
  )
  kept_fair_passes = tx.keeps_rule(
    "a debit moves only by the owner's ruling on a dispute, to someone involved",
    fair_passes,
  )
  proved require kept_fair_passes

  fair_disputes = after.disputes.all_changes(
    before.disputes,
    (id, was, now) => is_fair_dispute(tx, before.debits.get(id), after.debits.get(id), was, now),
  )
  kept_fair_disputes =
    tx.keeps_rule("a payer disputes once, and the owner rules once", fair_disputes)
  proved require kept_fair_disputes
}

fn is_same_debit(was: Debit?, now: Debit?) -> Bool {
  (earlier, debit) = (was else return true, now else return false)
  debit == Debit { ..earlier, payer: debit.payer, passes: debit.passes }
}

// A pass uses up an open dispute, and is added to the debit's record. `may_bear` is shared with the
// routes, and has claims of its own.
fn is_fair_pass(tx: Tx, before: State, after: State, id: Str, was: Debit?, now: Debit?) -> Bool {
  (earlier, debit) = (was else return true, now else return true)
  dispute = before.disputes.get(id) else return false
  pass = Pass { from: earlier.payer, to: debit.payer, at: tx.now, reason: dispute.reason }
  tx.role == Role.owner.rank
    and dispute.ruling is none
    and not after.disputes.has(id)
    and debit.payer != earlier.payer
    and debit.passes == earlier.passes + [pass]
    and involvement.may_bear(before, id, earlier, debit.payer)
}

// A dispute is removed only as its debit is passed on, which leaves a record of who had made it.
fn is_fair_dispute(tx: Tx, debit_was: Debit?, debit: Debit?, was: Dispute?, now: Dispute?) -> Bool {
  dispute = now else return debit?.payer != debit_was?.payer
  caller = Party.person(tx.user_id)
  earlier = was
    else return debit is some(disputed)
      and disputed.payer == caller
      and disputed.passes.all(pass => pass.from != caller)
      and dispute.ruling is none

  tx.role == Role.owner.rank and earlier.ruling is none and dispute.reason == earlier.reason
}
