// The rules about people.
part of state

inline fn enforce_people(before: State, after: State, edit tx: Tx) {
  by_owner = after.people.all_changes(before.people, (_, _, _) => tx.role == Role.owner.rank)
  kept_by_owner = tx.keeps_rule("only the owner manages people", by_owner)
  proved require kept_by_owner

  same_roles = after.people.all_changes(before.people, (_, was, now) => has_same_role(was, now))
  kept_same_roles = tx.keeps_rule("a person is never removed or given another role", same_roles)
  proved require kept_same_roles
}

fn has_same_role(was: Person?, now: Person?) -> Bool { was is none or was?.role == now?.role }
