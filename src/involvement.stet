// To whom a debit may be passed on.
import ./blame { Inspection }
import ./debit { Debit }
import ./fit_terms { height_fits, width_fits }
import ./order { Order, Pane }
import ./person { Party }
import ./state { State }

// `id` is that of the debit, and so of the order that was remade.
pub fn may_bear(state: State, id: Str, debit: Debit, party: Party) -> Bool {
  claim result == is_listed(state, id, debit, party)

  // No other installer ever pays, and nor does anyone who acts for the shop.
  claim if result and party is :person(who) and state.orders.row(id)?.installer != who {
    state.people.row(who)?.role == :surveyor
  }

  // A surveyor never pays for a miscut, or for a wrong size if each side that they measured fits.
  claim if result
      and debit.cause != :change
      and party is :person(who)
      and state.orders.row(id) is some(remade)
      and remade.installer != who {
    debit.cause == :mismeasured
      and remade.pane is some(pane)
      and (pane.measurers.width == party or pane.measurers.height == party)
      and (pane.measurers.width == party or not height_fits(debit.found))
      and (pane.measurers.height == party or not width_fits(debit.found))
  }

  :person(who) = party else return true
  remade = state.orders.get(id) else return false
  if who == remade.installer { return true }
  if state.people.get(who)?.role != :surveyor { return false }
  match debit.cause {
    :miscut => false
    :mismeasured => remade.pane is some(pane) and measured_a_misfit(party, pane, debit.found)
    :change => took_part(state, id, who)
  }
}

fn measured_a_misfit(party: Party, pane: Pane, found: Inspection) -> Bool {
  gaps = found.gaps()
  (pane.measurers.width == party and not blame.fits(gaps.width_mm))
    or (pane.measurers.height == party and not blame.fits(gaps.height_mm))
}

// Whether they took part in this order or in one that it replaces, however far back.
fn took_part(state: State, id: Str, who: Str) -> Bool {
  claim result == is_in_chain(state, id, who, state.orders.size())

  var at = Text(id)
  for done in 0..state.orders.size() {  // No chain is longer than that.
    invariant is_in_chain(state, id, who, state.orders.size())
      == is_in_chain(state, at, who, state.orders.size() - done)

    order = state.orders.get(at) else return false
    if order.named().has(who) or state.former_names.has((at, who)) { return true }
    at = order.replaces else return false
  }

  false
}

// The claims' terms are written from README.md, and share nothing with the code.

pub spec fn is_listed(state: State, id: Str, debit: Debit, party: Party) -> Bool {
  :person(who) = party else return true
  remade = state.orders.row(id) else return false
  is_surveyor = state.people.row(who)?.role == :surveyor
  who == remade.installer
    or (is_surveyor
      and debit.cause == :mismeasured
      and ((remade.pane?.measurers.width == party and not width_fits(debit.found))
        or (remade.pane?.measurers.height == party and not height_fits(debit.found))))
    or (is_surveyor and debit.cause == :change and is_in_chain(state, id, who, state.orders.size()))
}

// This looks at `depth` orders at most.
spec fn is_in_chain(state: State, id: Str, who: Str, depth: Int) -> Bool {
  if depth <= 0 { return false }
  order = state.orders.row(id) else return false
  is_named(order, who)
    or state.former_names.row((id, who)) is not none
    or (order.replaces is some(older) and is_in_chain(state, older, who, depth - 1))
}

spec fn is_named(order: Order, who: Str) -> Bool {
  order.surveyor == who
    or order.measurers.width == :person(who)
    or order.measurers.height == :person(who)
    or order.pane?.measurers.width == :person(who)
    or order.pane?.measurers.height == :person(who)
}
