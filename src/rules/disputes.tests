// Returns the rule that's broken if the debit becomes this one, and its dispute is removed.
fn broken_by_passing(role: Role, dispute: Dispute?, debit: Debit) -> Text? {
  var before = with_remake()
  if dispute is some(made) { before.disputes.put("o", made) }
  broken_by_recorded_edit(before, role, state => {
    state.debits.put("o", debit)
    state.disputes.remove("o")
  })
}

test "a debit is never removed, and only its payer and passes change" {
  rule = "a debit is never removed, and only its payer and passes change"
  expect broken_by_recorded_edit(with_remake(), :owner, state => state.debits.remove("o")) == rule
  expect broken_by_recorded_edit(with_remake(), :owner, state => state.debits.put("o", Debit {
    ..fair_debit,
    amount: 288.00,
  })) == rule
}

test "a debit moves only by the owner's ruling on a dispute, to someone involved" {
  rule = "a debit moves only by the owner's ruling on a dispute, to someone involved"
  (open, passed) =
    (Dispute { reason: "no" }, Debit { ..fair_debit, payer: :shop, passes: [to_shop] })
  expect broken_by_passing(:owner, open, passed) is none
  expect broken_by_passing(:staff, open, passed) == rule
  expect broken_by_passing(:owner, none, passed) == rule
  expect broken_by_passing(:owner, Dispute { ..open, ruling: :upheld }, passed) == rule

  for payer in [fair_debit.payer, :person("surveyor")] {
    moved = Debit { ..fair_debit, payer, passes: [Pass { ..to_shop, to: payer }] }
    expect broken_by_passing(:owner, open, moved) == rule
  }

  misrecorded: List<List<Pass>> = [
    [],
    [to_shop, to_shop],
    [Pass { ..to_shop, from: :shop }],
    [Pass { ..to_shop, to: fair_debit.payer }],
    [Pass { ..to_shop, at: Moment.epoch() + 1s }],
    [Pass { ..to_shop, reason: "other" }],
  ]
  for passes in misrecorded {
    expect broken_by_passing(:owner, open, Debit { ..passed, passes }) == rule
  }

  // The dispute is left open.
  var before = with_remake()
  before.disputes.put("o", open)
  expect broken_by_recorded_edit(before, :owner, state => state.debits.put("o", passed)) == rule
}

test "a payer disputes once, and the owner rules once" {
  rule = "a payer disputes once, and the owner rules once"
  (open, waived) = (Dispute { reason: "no" }, Dispute { reason: "no", ruling: :waived })
  var before = with_remake()
  expect broken_by_recorded_edit(before, :installer, state => state.disputes.put("o", open)) is none
  expect broken_by_recorded_edit(before, :surveyor, state => state.disputes.put("o", open)) == rule
  expect broken_by_recorded_edit(before, :installer, state => state.disputes.put("o", waived))
    == rule

  before.disputes.put("o", open)
  expect broken_by_recorded_edit(before, :owner, state => state.disputes.put("o", waived)) is none
  expect broken_by_recorded_edit(before, :staff, state => state.disputes.put("o", waived)) == rule
  expect broken_by_recorded_edit(before, :owner, state => state.disputes.remove("o")) == rule

  before.disputes.put("o", waived)
  expect broken_by_recorded_edit(before, :owner, state => state.disputes.put("o", open)) == rule
}

test "a payer can't dispute a debit again when it's passed back" {
  back = Pass { ..to_shop, from: :shop, to: fair_debit.payer }
  var before = with_remake()
  before.debits.put("o", Debit { ..fair_debit, passes: [to_shop, back] })
  expect broken_by_recorded_edit(before, :installer, state => state.disputes.put("o", Dispute {
    reason: "no",
  })) == "a payer disputes once, and the owner rules once"
}
