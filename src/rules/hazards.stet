// The rules about the shop's list of hazard rules, and the safety glass that it calls for.
part of state

inline fn enforce_hazards(before: State, after: State, edit tx: Tx) {
  by_shop = is_shop(tx) or after.hazard_rules == before.hazard_rules
  kept_by_shop = tx.keeps_rule("only the shop sets the hazard rules", by_shop)
  proved require kept_by_shop

  // Otherwise someone could replace rules that changed after they looked.
  rules_revised = has_next_revision(before.hazard_rules, after.hazard_rules)
  kept_rules_revised =
    tx.keeps_rule("each change to the hazard rules raises their revision by one", rules_revised)
  proved require kept_rules_revised

  // New hazard rules recall nothing, so an order that's already approved or cut may break them.
  // Mending its address neither approves nor cuts it, and so is still allowed.
  safe = after.orders.all_changes(before.orders, (_, was, now) => {
    has_safe_glass(after.hazard_rules?.rules, now) or only_mends_address(tx, was, now)
  })

  kept_safe =
    tx.keeps_rule("a hazard zone gets safety glass, except as its address is mended", safe)
  proved require kept_safe

  // Otherwise a step could get past that rule by changing the hazard rules.
  rules_apart = after.hazard_rules == before.hazard_rules
    or after.orders.all_changes(before.orders, (_, _, _) => false)
  kept_rules_apart = tx.keeps_rule("the hazard rules never change with an order", rules_apart)
  proved require kept_rules_apart
}

fn has_next_revision(was: RuleList?, now: RuleList?) -> Bool {
  if now == was { return true }
  list = now else return false
  i128(list.revision) == i128(was?.revision else 0) + 1
}

// `is_hazard_zone` is shared with the routes, and has claims of its own.
fn has_safe_glass(rules: HazardRules?, now: Order?) -> Bool {
  order = now else return true
  if order.stage is not :approved | :cut { return true }
  known = rules else return false
  order.details.glass is :tempered | :laminated
    or not hazard.is_hazard_zone(known, order.details.opening)
}
