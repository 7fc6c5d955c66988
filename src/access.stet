// Who may do what. Handlers don't test the caller themselves.
import error
import server/http { SignedIn }
import server/saved_state { Tx }
import ./person { Actor, Role }

pub type Action = see_people | manage_people

table may(role: Role, action: Action) -> Bool {
  :staff or :owner | :see_people    => true
  :owner           | :manage_people => true
  _                | _              => false
}

// Returns who is asking, or fails with 403 if their role may not take this action.
pub fn reader(caller: SignedIn<Text>, action: Action) -> Actor {
  permit(caller.id, caller.role, action)
}

// The same inside a change, where a proof of the rules knows only what `tx` says of the caller.
pub fn writer(tx: Tx, action: Action) -> Actor { permit(tx.user_id, tx.role, action) }

fn permit(id: Str, rank: Int, action: Action) -> Actor {
  role = Role.of_rank(rank)
  if not may(role, action) {
    fail error.forbidden("Your role can't do that.", code: "wrong_role")
  }

  Actor { id, role }
}
