// Who may do what. Handlers don't test the caller themselves.
import error
import server/saved_state { Tx }
import ./person { Actor, Role }

pub type Action = manage_people

table may(role: Role, action: Action) -> Bool {
  :owner | :manage_people => true
  _      | _              => false
}

// Returns who a change is for, or fails with 403 if their role may not take this action.
pub fn writer(tx: Tx, action: Action) -> Actor { permit(tx.user_id, tx.role, action) }

fn permit(id: Str, rank: Int, action: Action) -> Actor {
  role = Role.of_rank(rank)
  if not may(role, action) {
    fail error.forbidden("Your role can't do that.", code: "wrong_role")
  }

  Actor { id, role }
}
