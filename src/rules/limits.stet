// The limits on how much one installer can store.
part of state

inline fn enforce_limits(before: State, after: State, edit tx: Tx) {
  // `utc_day` is shared with the routes, and has a claim of its own.
  today = (tx.user_id, daily_limit.utc_day(tx.now))
  own_count = after.change_counts.all_changes(
    before.change_counts,
    (key, _, _) => tx.role == Role.installer.rank and key == today,
  )
  kept_own_count = tx.keeps_rule("a count changes only by its installer, on its day", own_count)
  proved require kept_own_count

  // This goes by the entries, so no route can make such a step without its being counted. It rests
  // on `has_no_entry_ahead`, which says that a step's entry takes the place of no other.
  made = after.histories.total_change(before.histories, entry => {
    if entry.step is :amend | :readdress { 1 } else { 0 }
  })

  count_was = before.change_counts.get(today) else 0
  count = after.change_counts.get(today) else 0
  true_count = tx.role != Role.installer.rank or i128(count) == i128(count_was) + made
  tx.guard_rule("just an installer's amendments and readdresses are counted", true_count)
  if not tx.skips_proof {
    proved require if before.is_valid() { true_count }
  }

  few_changes = count == count_was or count <= 1_000
  kept_few_changes =
    tx.keeps_rule("an installer has 1,000 amendments and readdresses a day", few_changes)
  proved require kept_few_changes

  // A request may break this rule, so it has a message and isn't proved.
  tx.guard_rule(
    "an installer can't add to 10,000 orders that are waiting for a survey",
    is_within_quota(tx, before, after),
    message: "You have too many orders waiting for a survey.",
  )
}

fn is_within_quota(tx: Tx, before: State, after: State) -> Bool {
  if tx.role != Role.installer.rank or after.orders.size() == before.orders.size() { return true }
  after.orders.count_by(it => it.installer_and_stage, (tx.user_id, Stage.submitted.name)) <= 10_000
}
