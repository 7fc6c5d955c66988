// Who may do what. Handlers don't test the caller themselves.
import error
import server/http { SignedIn }
import server/saved_state { Tx }
import ./debit { Debit }
import ./order { Order }
import ./person { Actor, Party, Role }
import ./state { State }

pub type Action =
  | see_people
  | manage_people
  | see_orders
  | submit
  | amend
  | readdress
  | survey
  | approve
  | cut
  | remake
  | see_debits
  | dispute
  | rule_on_disputes
  | see_hazard_rules
  | set_hazard_rules

table may(role: Role, action: Action) -> Bool {
  :staff or :owner               | :see_people                         => true
  :owner                         | :manage_people or :rule_on_disputes => true
  :installer                     | :submit                             => true
  _                              | :see_orders or :see_debits          => true
  :installer or :staff or :owner | :amend or :readdress                => true
  :surveyor                      | :survey                             => true
  :installer or :surveyor        | :dispute                            => true
  _                              | :see_hazard_rules                   => true
  :staff or :owner               | :set_hazard_rules or :approve or :cut or :remake => true
  _                              | _                                   => false
}

// Returns who is asking, or fails with 403 if their role may not take this action.
pub fn reader(caller: SignedIn<Text>, action: Action) -> Actor {
  permit(caller.id, caller.role, action)
}

// The same inside a change, where a proof of the rules knows only what `tx` says of the caller.
pub fn writer(tx: Tx, action: Action) -> Actor { permit(tx.user_id, tx.role, action) }

fn permit(id: Str, rank: Int, action: Action) -> Actor {
  role = Role.of_rank(rank)
  if not may(role, action) {
    fail error.forbidden("Your role can't do that.", code: "wrong_role")
  }

  Actor { id, role }
}

// Returns the installer to whose orders this caller is limited, or none if they may see them all.
pub fn only_orders_of(actor: Actor) -> Text? {
  if actor.role is :installer { actor.id } else { none }
}

// Another installer's order gets 404, as if it didn't exist.
pub fn find_order(state: State, actor: Actor, id: Str) -> Order {
  claim if succeeds and actor.role is :installer { result.installer == actor.id }

  found = error.found(state.orders.get(id))
  if only_orders_of(actor) is some(installer) and found.installer != installer {
    fail error.not_found()
  }

  found
}

// The shop sees every payer's debits, and anyone else sees only their own.
fn may_see_debits_of(actor: Actor, payer: Party) -> Bool {
  actor.party() is :shop or actor.party() == payer
}

// A debit's former payers may see it too.
pub fn find_debit(state: State, actor: Actor, id: Str) -> Debit {
  claim if succeeds and actor.role is :installer | :surveyor {
    result.payer == :person(actor.id) or result.passes.any(pass => pass.from == :person(actor.id))
  }

  found = error.found(state.debits.get(id))
  if not may_see_debits_of(actor, found.payer) and not found.was_passed_from(actor.party()) {
    fail error.not_found()
  }

  found
}

// Returns the payer with this id. One whom the caller may not ask about gets 404.
pub fn find_payer(state: State, actor: Actor, id: Str) -> Party {
  claim if succeeds and actor.role is :installer | :surveyor { result == :person(actor.id) }

  payer = Party.of_id(id)
  is_known = payer is :shop or state.people.has(id)
  if not is_known or not may_see_debits_of(actor, payer) { fail error.not_found() }
  payer
}
