// The stored data, and the rules that every change to it has to follow.
//
// Each subject's rules are in a part of their own, in rules/. There, `before` and `after` are the
// whole state around a change, and `was` and `now` are one row, or none if it's missing. Except
// where they say so, the rules share no code or constant with the routes, so that one slip can't be
// in both.
part rules/people
part rules/orders
part rules/histories
part rules/panes
part rules/measurers
part rules/stages
part rules/hazards
part rules/remakes
part rules/disputes
part rules/limits

import error
import server/saved_state { Tx }
import server/store
import ./blame { Cause, Inspection }
import ./daily_limit
import ./debit { Debit, Pass }
import ./dispute { Dispute }
import ./glass { Glass }
import ./hazard { HazardRules, RuleList }
import ./history { Entry, Step }
import ./involvement
import ./opening { Dimensions, Side }
import ./order { Details, Measurers, Order, Pane, Stage }
import ./person { Party, Person, Role }

pub data PersonIndexes { token_hash: store.Index<Text> }

pub PersonIndexes is store.Indexes<Text, Person> {
  fn add_keys(edit self, _id: Text, person: Person) {
    if person.token_hash is some(hash) { @token_hash.add_unique(hash) }
  }
}

pub data OrderIndexes {
  installer: store.Index<Text>,
  stage: store.Index<Text>,
  installer_and_stage: store.Index<(Text, Text)>,
}

pub OrderIndexes is store.Indexes<Text, Order> {
  fn add_keys(edit self, _id: Text, order: Order) {
    @installer.add(order.installer)
    @stage.add(order.stage.name)
    @installer_and_stage.add((order.installer, order.stage.name))
  }
}

pub data DebitIndexes { payer: store.Index<Text> }

pub DebitIndexes is store.Indexes<Text, Debit> {
  fn add_keys(edit self, _id: Text, debit: Debit) { @payer.add(debit.payer.id()) }
}

pub data DisputeIndexes { unsettled: store.Index<Text> }

pub DisputeIndexes is store.Indexes<Text, Dispute> {
  fn add_keys(edit self, id: Text, dispute: Dispute) {
    if dispute.ruling is none { @unsettled.add(id) }
  }
}

pub type State {
  pub people: store.Table<Text, Person, store.InMemory, PersonIndexes> = store.Table(),
  pub orders: store.Table<Text, Order, store.InMemory, OrderIndexes> = store.Table(),
  // An entry's key is its order's id and the revision that its step made. An order that was saved
  // before histories were kept has no entries here until its next step.
  pub histories: store.Table<(Text, Int), Entry> = store.Table(),
  // An order's id, and that of someone whose name a step took off it. A surveyor's step always puts
  // their name on, so this and the order have everyone who took part, without reading its history.
  pub former_names: store.Table<(Text, Text), ()> = store.Table(),
  // How many amendments and readdresses were accepted, by their installer's id and their UTC day.
  pub change_counts: store.Table<(Text, Int), Int> = store.Table(),
  // A debit's key is the id of the order that was remade, so there can't be two.
  pub debits: store.Table<Text, Debit, store.InMemory, DebitIndexes> = store.Table(),
  // A dispute has its debit's key, and is by that debit's present payer.
  pub disputes: store.Table<Text, Dispute, store.InMemory, DisputeIndexes> = store.Table(),
  // This is none until the shop supplies its rules.
  pub hazard_rules: RuleList? = none,
}

pub State is store.Tables

pub const database = saved_state.Database<State>.new()

pub State is saved_state.Stored {
  // A token may be revoked after its request has signed in.
  fn check_caller(self, user: saved_state.AppUser, _now: Moment) {
    hash = user.key_hash else return
    if @people.get(user.id)?.token_hash != hash { fail error.new(401, code: "token_revoked") }
  }

  // This runs after every change, and nothing is saved if a rule is broken. The functions that it
  // calls are `inline`, so that their rules are proved of each route's own change.
  fn rules(before: State, after: State, edit tx: Tx) {
    // A new table won't compile until it's listed here, as a reminder to give it rules.
    State {
      people: _,
      orders: _,
      histories: _,
      former_names: _,
      change_counts: _,
      debits: _,
      disputes: _,
      hazard_rules: _,
    } = after

    enforce_people(before, after, edit tx)
    enforce_orders(before, after, edit tx)
    enforce_histories(before, after, edit tx)
    enforce_panes(before, after, edit tx)
    enforce_measurers(before, after, edit tx)
    enforce_stages(before, after, edit tx)
    enforce_hazards(before, after, edit tx)
    enforce_remakes(before, after, edit tx)
    enforce_disputes(before, after, edit tx)
    enforce_limits(before, after, edit tx)

    if not tx.skips_proof {
      proved require if before.is_valid() { after.is_valid() }
    }
  }
}

// What's true of any data that this program saved. A few rules are proved only for such data.
spec fn State.is_valid(self) -> Bool { @has_trimmable_panes() and @has_no_entry_ahead() }

pub proof fn new_state_is_valid() { claim State {}.is_valid() }

// A remake's new order is judged as a change to the one that it replaces.
fn State.original_of(self, order: Order?) -> Order? { @orders.get(try order?.replaces) }

fn is_shop(tx: Tx) -> Bool { tx.role == Role.staff.rank or tx.role == Role.owner.rank }
