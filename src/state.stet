// The stored data, and the rules that every change to it has to follow.
part rules/people
part rules/orders
part rules/histories
part rules/panes
part rules/measurers
part rules/stages
part rules/hazards
part rules/remakes

import error
import server/saved_state { Tx }
import server/store
import ./blame { Cause, Inspection }
import ./debit { Debit, Pass }
import ./dispute { Dispute }
import ./glass { Glass }
import ./hazard { HazardRules, RuleList }
import ./history { Entry, Step }
import ./involvement
import ./opening { Dimensions, Side }
import ./order { Details, Measurers, Order, Pane, Stage }
import ./person { Party, Person, Role }

pub data PersonIndexes { token_hash: store.Index<Text> }

pub PersonIndexes is store.Indexes<Text, Person> {
  fn add_keys(edit self, _id: Text, person: Person) {
    if person.token_hash is some(hash) { @token_hash.add_unique(hash) }
  }
}

pub data OrderIndexes {
  installer: store.Index<Text>,
  stage: store.Index<Text>,
  installer_and_stage: store.Index<(Text, Text)>,
}

pub OrderIndexes is store.Indexes<Text, Order> {
  fn add_keys(edit self, _id: Text, order: Order) {
    @installer.add(order.installer)
    @stage.add(order.stage.name)
    @installer_and_stage.add((order.installer, order.stage.name))
  }
}

pub data DebitIndexes { payer: store.Index<Text> }

pub DebitIndexes is store.Indexes<Text, Debit> {
  fn add_keys(edit self, _id: Text, debit: Debit) { @payer.add(debit.payer.id()) }
}

pub data DisputeIndexes { unsettled: store.Index<Text> }

pub DisputeIndexes is store.Indexes<Text, Dispute> {
  fn add_keys(edit self, id: Text, dispute: Dispute) {
    if dispute.ruling is none { @unsettled.add(id) }
  }
}

pub type State {
  pub people: store.Table<Text, Person, store.InMemory, PersonIndexes> = store.Table(),
  pub orders: store.Table<Text, Order, store.InMemory, OrderIndexes> = store.Table(),
  // An entry's key is its order's id and the revision that its step made. An order that was saved
  // before histories were kept has no entries here until its next step.
  pub histories: store.Table<(Text, Int), Entry> = store.Table(),
  // An order's id, and that of someone whose name a step took off it. A surveyor's step always puts
  // their name on, so this and the order have everyone who took part, without reading its history.
  pub former_names: store.Table<(Text, Text), ()> = store.Table(),
  // How many amendments and readdresses were accepted, by their installer's id and their UTC day.
  pub change_counts: store.Table<(Text, Int), Int> = store.Table(),
  // A debit's key is the id of the order that was remade, so there can't be two.
  pub debits: store.Table<Text, Debit, store.InMemory, DebitIndexes> = store.Table(),
  // A dispute has its debit's key, and is by that debit's present payer.
  pub disputes: store.Table<Text, Dispute, store.InMemory, DisputeIndexes> = store.Table(),
  // This is none until the shop supplies its rules.
  pub hazard_rules: RuleList? = none,
}

pub State is store.Tables

pub const database = saved_state.Database<State>.new()

pub State is saved_state.Stored {
  // A token may be revoked after its request has signed in.
  fn check_caller(self, user: saved_state.AppUser, _now: Moment) {
    hash = user.key_hash else return
    if @people.get(user.id)?.token_hash != hash { fail error.new(401, code: "token_revoked") }
  }

  // This runs after every change, and nothing is saved if a rule is broken.
  fn rules(before: State, after: State, edit tx: Tx) {
    // A new table won't compile until it's listed here.
    State {
      people: _,
      orders,
      histories,
      former_names: _,
      change_counts,
      debits,
      disputes,
      hazard_rules: _,
    } = after

    enforce_people(before, after, edit tx)
    enforce_orders(before, after, edit tx)
    enforce_histories(before, after, edit tx)
    enforce_panes(before, after, edit tx)
    enforce_measurers(before, after, edit tx)
    enforce_stages(before, after, edit tx)
    enforce_hazards(before, after, edit tx)
    enforce_remakes(before, after, edit tx)

    fixed_debits = debits.all_changes(before.debits, (_, was, now) => is_same_debit(was, now))
    kept_fixed_debits =
      tx.keeps_rule("a debit is never removed, and only its payer and passes change", fixed_debits)
    proved require kept_fixed_debits

    fair_passes = debits.all_changes(
      before.debits,
      (id, was, now) => is_fair_pass(tx, before, after, id, was, now),
    )
    kept_fair_passes = tx.keeps_rule(
      "a debit moves only by the owner's ruling on a dispute, to someone involved",
      fair_passes,
    )
    proved require kept_fair_passes

    fair_disputes = disputes.all_changes(
      before.disputes,
      (id, was, now) => is_fair_dispute(tx, before.debits.get(id), debits.get(id), was, now),
    )
    kept_fair_disputes =
      tx.keeps_rule("a payer disputes once, and the owner rules once", fair_disputes)
    proved require kept_fair_disputes

    today = (tx.user_id, history.utc_day(tx.now))
    own_count = change_counts.all_changes(
      before.change_counts,
      (key, _, _) => tx.role == Role.installer.rank and key == today,
    )
    kept_own_count = tx.keeps_rule("a count changes only by its installer, on its day", own_count)
    proved require kept_own_count

    // This goes by the entries, so no route can make such a step without its being counted.
    made = histories.total_change(before.histories, entry => {
      if entry.step is :amend | :readdress { 1 } else { 0 }
    })

    (count_was, count) = (before.change_counts.get(today) else 0, change_counts.get(today) else 0)
    true_count = tx.role != Role.installer.rank or i128(count) == i128(count_was) + made
    tx.guard_rule("just an installer's amendments and readdresses are counted", true_count)

    few_changes = count == count_was or count <= 1_000
    kept_few_changes =
      tx.keeps_rule("an installer has 1,000 amendments and readdresses a day", few_changes)
    proved require kept_few_changes

    // A request may break this rule, so it has a message and isn't proved.
    within_quota = tx.role != Role.installer.rank
      or orders.size() == before.orders.size()
      or orders.count_by(it => it.installer_and_stage, (tx.user_id, Stage.submitted.name)) <= 10_000
    tx.guard_rule(
      "an installer can't add to 10,000 orders that are waiting for a survey",
      within_quota,
      message: "You have too many orders waiting for a survey.",
    )

    // A trim's cut doesn't check the old pane's size, nor a remake its first size, nor a step for
    // an entry at its new revision. So their proofs rest on the changes before them.
    if not tx.skips_proof {
      proved require if before.is_valid() { after.is_valid() }
      proved require if before.is_valid() { true_count }
    }
  }
}

spec fn State.is_valid(self) -> Bool { @has_trimmable_panes() and @has_no_entry_ahead() }

pub proof fn new_state_is_valid() { claim State {}.is_valid() }

// A remake's new order is judged as a change to the one that it replaces.
fn State.original_of(self, order: Order?) -> Order? { @orders.get(try order?.replaces) }

// The functions below are each given a row as it `was` before a change and as it is `now`, with
// none for a row that's missing. Except where one says so, they share no code with the routes, so
// that one slip can't be in both.

fn is_same_debit(was: Debit?, now: Debit?) -> Bool {
  (earlier, debit) = (was else return true, now else return false)
  debit == Debit { ..earlier, payer: debit.payer, passes: debit.passes }
}

// A pass uses up an open dispute, and is added to the debit's record. `may_bear` is shared with the
// routes, and has claims of its own.
fn is_fair_pass(tx: Tx, before: State, after: State, id: Str, was: Debit?, now: Debit?) -> Bool {
  (earlier, debit) = (was else return true, now else return true)
  dispute = before.disputes.get(id) else return false
  pass = Pass { from: earlier.payer, to: debit.payer, at: tx.now, reason: dispute.reason }
  tx.role == Role.owner.rank
    and dispute.ruling is none
    and not after.disputes.has(id)
    and debit.payer != earlier.payer
    and debit.passes == earlier.passes + [pass]
    and involvement.may_bear(before, id, earlier, debit.payer)
}

// A dispute is removed only as its debit is passed on, which leaves a record of who had made it.
fn is_fair_dispute(tx: Tx, debit_was: Debit?, debit: Debit?, was: Dispute?, now: Dispute?) -> Bool {
  dispute = now else return debit?.payer != debit_was?.payer
  caller = Party.person(tx.user_id)
  earlier = was
    else return debit is some(disputed)
      and disputed.payer == caller
      and disputed.passes.all(pass => pass.from != caller)
      and dispute.ruling is none

  tx.role == Role.owner.rank and earlier.ruling is none and dispute.reason == earlier.reason
}

fn is_shop(tx: Tx) -> Bool { tx.role == Role.staff.rank or tx.role == Role.owner.rank }
