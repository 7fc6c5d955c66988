// Who may do what. Handlers don't test the caller themselves.
import error
import server/http { SignedIn }
import server/saved_state { Tx }
import ./order { Order }
import ./person { Actor, Role }
import ./state { State }

pub type Action =
  | see_people
  | manage_people
  | see_orders
  | submit
  | amend
  | survey
  | approve
  | cut
  | remake
  | see_hazard_rules
  | set_hazard_rules

table may(role: Role, action: Action) -> Bool {
  :staff or :owner               | :see_people       => true
  :owner                         | :manage_people    => true
  :installer                     | :submit           => true
  _                              | :see_orders       => true
  :installer or :staff or :owner | :amend            => true
  :surveyor                      | :survey           => true
  _                              | :see_hazard_rules => true
  :staff or :owner               | :set_hazard_rules or :approve or :cut or :remake => true
  _                              | _                 => false
}

// Returns who is asking, or fails with 403 if their role may not take this action.
pub fn reader(caller: SignedIn<Text>, action: Action) -> Actor {
  permit(caller.id, caller.role, action)
}

// The same inside a change, where a proof of the rules knows only what `tx` says of the caller.
pub fn writer(tx: Tx, action: Action) -> Actor { permit(tx.user_id, tx.role, action) }

fn permit(id: Str, rank: Int, action: Action) -> Actor {
  role = Role.of_rank(rank)
  if not may(role, action) {
    fail error.forbidden("Your role can't do that.", code: "wrong_role")
  }

  Actor { id, role }
}

// Returns the installer to whose orders this caller is limited, or none if they may see them all.
pub fn only_orders_of(actor: Actor) -> Text? {
  if actor.role is :installer { actor.id } else { none }
}

// Another installer's order gets 404, as if it didn't exist.
pub fn find_order(state: State, actor: Actor, id: Str) -> Order {
  claim if succeeds and actor.role is :installer { result.installer == actor.id }

  found = error.found(state.orders.get(id))
  if only_orders_of(actor) is some(installer) and found.installer != installer {
    fail error.not_found()
  }

  found
}
