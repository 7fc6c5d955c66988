import ./blame { Cause }
import ./opening { Dimensions }
import ./person { Person, Role }
import ./samples { measured_by, size, window_of }
import ./order { Measurers }

const sue = Party.person("sue")
const anns = Measurers.both(:person("ann"))

const plain_pane = Pane {
  size: size(1000),
  first_size: size(1000),
  glass: :annealed,
  measurers: anns,
  cutter: "cy",
  cut_at: Moment.epoch(),
}

const plain = Order {
  installer: "ann",
  details: window_of(:annealed),
  measurers: anns,
  stage: :remade,
  pane: plain_pane,
}

fn with_order(remade: Order) -> State {
  var state = State {}
  for (name, role) in [
    ("ann", Role.installer),
    ("bo", :installer),
    ("sue", :surveyor),
    ("cy", :staff),
  ] {
    state.people.put(name, Person { name, role, token_hash: none })
  }

  state.orders.put("o", remade)
  state
}

// Everyone who may bear a debit for the order "o", whose 1000 x 1200 pane was cut exactly.
fn bearers(state: State, cause: Cause, opening: Dimensions = size(1000)) -> List<Text> {
  found = Inspection { pane: size(1000), opening, opening_was_altered: false }
  debit = Debit {
    payer: :shop,
    amount: 72.00,
    cause,
    cut_to: size(1000),
    found,
    debited_at: Moment.epoch(),
  }

  people = ["ann", "bo", "sue", "cy", "owner", "nobody"].map(who => Party.person(who))
  (people + [Party.shop]).filter(party => may_bear(state, "o", debit, party)).map(it => it.id())
}

const usual: List<Text> = ["ann", "shop"]
const with_sue: List<Text> = ["ann", "sue", "shop"]

test "a wrong size may go to a surveyor only for their own side of the pane, if it doesn't fit" {
  (measurers, fits, misfit) = each(
    (measured_by(sue, :shop), size(1005, 1300), size(1006, 1300)),
    (measured_by(sue, :shop), size(995, 1300), size(994, 1300)),
    (measured_by(:shop, sue), size(1100, 1205), size(1100, 1206)),
    (measured_by(:shop, sue), size(1100, 1195), size(1100, 1194)),
  )
  state = with_order(Order { ..plain, pane: Pane { ..plain_pane, measurers } })
  expect bearers(state, :mismeasured, fits) == usual
  expect bearers(state, :mismeasured, misfit) == with_sue
  expect bearers(state, :miscut, misfit) == usual

  // Her figure was never cut to.
  uncut = with_order(Order { ..plain, measurers, surveyor: "sue" })
  expect bearers(uncut, :mismeasured, misfit) == usual
}

test "a change may go to a surveyor whom the order or its pane names, or once named" {
  naming_sue = each(
    Order { ..plain, surveyor: "sue" },
    Order { ..plain, measurers: measured_by(sue, :shop) },
    Order { ..plain, measurers: measured_by(:shop, sue) },
    Order { ..plain, pane: Pane { ..plain_pane, measurers: measured_by(sue, :shop) } },
    Order { ..plain, pane: Pane { ..plain_pane, measurers: measured_by(:shop, sue) } },
  )
  expect bearers(with_order(naming_sue), :change) == with_sue

  var state = with_order(plain)
  expect bearers(state, :change) == usual
  state.former_names.put(("o", "sue"), ())
  expect bearers(state, :change) == with_sue
}

test "a change may go to a surveyor of any order that it replaces, and of no other" {
  var state = with_order(Order { ..plain, replaces: "1", replaced_by: "next" })
  for i in 1..50 {
    state.orders.put("{i}", Order { ..plain, replaces: "{i + 1}" })
  }

  state.orders.put("50", plain)
  state.orders.put("next", Order { ..plain, replaces: "o" })

  for other in ["next", "500"] { state.former_names.put((other, "sue"), ()) }
  expect bearers(state, :change) == usual
  state.former_names.put((each("o", "1", "50"), "sue"), ())
  expect bearers(state, :change) == with_sue
}
