// Fixtures and helpers for the tests in rules/, which break each rule in `State.rules` on purpose.
// The routes never do, so nothing else would notice if a rule were weakened or removed.
import ./hazard { HazardRule }
import ./samples { at_address, door, measured_by, size, window_of }

// Orders

const submitted = Order {
  installer: "installer",
  details: window_of(:tempered),
  measurers: Measurers.both(:person("installer")),
}

const surveyed = Order { ..submitted, stage: :surveyed, surveyor: "surveyor" }
const approved = Order { ..surveyed, stage: :approved }
const cut_tempered = as_cut(approved)
const cut_annealed = as_cut(Order { ..approved, details: window_of(:annealed) })
const remade = as_remade(cut_tempered)

// Ordinary glass in a door, which `door_rules` forbid.
const plain_door = Order { ..surveyed, details: Details { opening: door(), glass: :annealed } }
const approved_door = Order { ..plain_door, stage: :approved }
const door_rules = RuleList { revision: 1, rules: [HazardRule { name: "door", kind: :door }] }

const shops_width = measured_by(:shop, :person("installer"))
const shops_height = measured_by(:person("installer"), :shop)

fn as_cut(order: Order) -> Order {
  Details { opening, glass } = order.details
  pane = Pane {
    size: opening.size,
    first_size: order.pane?.first_size else opening.size,
    glass,
    measurers: order.measurers,
    cutter: "staff",
    cut_at: Moment.epoch(),
  }

  Order { ..order, stage: :cut, pane }
}

fn as_remade(cut: Order) -> Order {
  Order { ..cut, stage: :remade, replaced_by: "r", revision: 2 }
}

fn mended(order: Order) -> Order {
  Order { ..order, details: at_address("1A Elm St", order.details), revision: order.revision + 1 }
}

fn pane_of(order: Order) -> Pane { order.pane else panic("it was cut") }

// A remake of the order "o", whose replacement is "r"

const replacement = Order {
  ..submitted,
  details: window_of(:tempered, 1100),
  measurers: shops_width,
  replaces: "o",
}

// The installer's 1000 mm pane was cut well, and the opening takes 1100 mm.
const fair_debit = Debit {
  payer: :person("installer"),
  amount: 144.00,
  cause: :mismeasured,
  cut_to: size(1000),
  found: Inspection { pane: size(1000), opening: size(1100), opening_was_altered: false },
  debited_at: Moment.epoch(),
}

const to_shop = Pass { from: fair_debit.payer, to: :shop, at: Moment.epoch(), reason: "no" }

fn save_remake(edit state: State, debit: Debit?) {
  state.orders.put("o", remade)
  state.orders.put("r", replacement)
  if debit is some(charge) { state.debits.put("o", charge) }
}

// States

fn with_order(order: Order) -> State {
  var state = State {}
  state.orders.put("o", order)
  state
}

fn with_remake() -> State {
  var state = with_order(cut_tempered)
  save_remake(edit state, fair_debit)
  state
}

// Making a change

// Each role's name is also its user's id, and every change is made on day 0.
fn tx_of(role: Role) -> Tx { saved_state.fake_tx(role.name, Moment.epoch(), role.rank) }

// Adds the entry for the step that led to `now`, and counts that step if it's one that's counted.
fn add_entry_and_count(edit state: State, role: Role, id: Str, step: Step, now: Order) {
  state.histories.put((id, now.revision), history.entry(step, role.name, Moment.epoch(), now))
  if role is :installer and step is :amend | :readdress {
    today = (role.name, 0)
    state.change_counts.put(today, (state.change_counts.get(today) else 0) + 1)
  }
}

fn add_former_names(edit state: State, id: Str, was: Order) {
  for who in was.named() { state.former_names.put((id, who), ()) }
}

// Returns the name of the first rule that this edit breaks, with nothing added to it.
fn broken_by_raw_edit(before: State, role: Role, make_edit: fn(edit State)) -> Text? {
  var after = copy before, tx = tx_of(role)
  make_edit(edit after)
  saved_state.run_rules(before, after, edit tx)
  tx.broken_rule.map(broken => "{broken.text()}")
}

// Returns the name of the first rule that this edit breaks, once each order that it changes has
// been given the entries, the count and the former names that a route would save with it.
fn broken_by_recorded_edit(before: State, role: Role, make_edit: fn(edit State)) -> Text? {
  broken_by_raw_edit(before, role, state => {
    make_edit(edit state)
    for (id, order) in state.orders.all().to_list() {
      was = before.orders.get(id)
      if was == order { continue }
      if was is some(saved) {
        state.histories.put((id, saved.revision), history.earlier(saved))
        add_former_names(edit state, id, saved)
      }

      add_entry_and_count(edit state, role, id, true_step(tx_of(role), was, order), order)
    }
  })
}

// Returns the name of the first rule that's broken if one order goes from `was` to `now`, under
// `door_rules`. None stands for a missing order. The step is recorded, at the next revision.
fn broken_by_step(role: Role, was: Order?, now: Order?) -> Text? {
  var before = State { hazard_rules: door_rules }
  if was is some(earlier) { before.orders.put("o", earlier) }
  broken_by_recorded_edit(before, role, state => {
    later = now else return state.orders.remove("o")
    state.orders.put("o", Order { ..later, revision: (was?.revision else 0) + 1 })
  })
}
