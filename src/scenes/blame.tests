// Who answers for each side of a pane, and so is debited for a wrong size.
import server/scenarios { wait }
import ../main { with_server }
import ../samples { size, window, window_at, window_of }
import ./helpers {
  debit_in, door_rule, hire, low_rule, measurers_in, open_shop, pass, refusal, Shop, total_of,
}

with scenarios

test "a surveyor who corrects only the width doesn't pay for the installer's height" {
  with_server(() => {
    shop = open_shop(door_rule)
    Shop { ann, sue, cy, .. } = shop
    id = shop.corrected_order(window_of(:tempered, 800), size(810))
    shop.approve_and_cut(id)
    shown = ann.order(id)
    expect measurers_in(shown) == [sue.id, ann.id]
      and measurers_in(shown, "pane.") == [sue.id, ann.id]
    expect not shown.body.contains(`"measurer"`)

    remade = cy.remake(id, window_of(:tempered, 810, 1250), size(810, 1200))
    expect remade.text_at("debit.cause") == "mismeasured"
    expect [total_of(ann.id), total_of(sue.id)] == ["116.64", "0.00"]
    expect measurers_in(remade, "replacement.") == [sue.id, "shop"]
  })
}

test "a wrong size is debited for the side that's furthest out, unless the shop miscut" {
  with_server(() => {
    shop = open_shop(door_rule)
    Shop { ann, sue, cy, .. } = shop
    for (pane, opening, cause, payer) in [
      (size(810, 1200), size(830, 1200), "mismeasured", sue.id),
      (size(810, 1200), size(830, 1230), "mismeasured", ann.id),
      (size(810, 1200), size(830, 1220), "mismeasured", sue.id),  // a tie
      (size(812, 1198), size(817, 1204), "mismeasured", ann.id),  // The width fits.
      (size(810, 1203), size(900, 1200), "miscut", "shop"),
    ] {
      id = shop.corrected_order(window_of(:tempered, 800), size(810))
      shop.approve_and_cut(id)
      wanted = window_of(:tempered, opening.width_mm, opening.height_mm)
      remade = cy.remake(id, wanted, pane)
      expect remade.text_at("debit.cause") == cause and remade.text_at("debit.payer") == payer
      expect remade.json_at("debit.amount") == "116.64"
    }
  })
}

test "each remake in a chain is charged for its own mistake" {
  with_server(() => {
    shop = open_shop(door_rule)
    Shop { sue, cy, .. } = shop
    first = cy.remake(shop.cut_order(window_of(:tempered)), window_of(:tempered), size(990))
    expect first.text_at("debit.payer") == "shop" and first.text_at("debit.cause") == "miscut"

    id = first.text_at("replacement.id")
    _ = sue.correct(id, window(1050))
    shop.approve_and_cut(id)
    expect cy.remake(id, window_of(:tempered), size(1050)).text_at("debit.payer") == sue.id
  })
}

test "a replacement's pane has its own first size, and the shop answers for its new width" {
  with_server(() => {
    shop = open_shop("[]")
    Shop { ann, cy, .. } = shop
    id = shop.cut_order(window_of(:laminated, 2000, 2000))
    shop.trim(id, window_of(:laminated, 200, 2000))
    first = cy.remake(id, window_of(:laminated, 1000, 2000), size(200, 2000))
    expect debit_in(first) == [ann.id, "280.00", "mismeasured"]

    replacement_id = first.text_at("replacement.id")
    shop.confirm_and_cut(replacement_id)
    second = cy.remake(replacement_id, window_of(:laminated, 2000, 2000), size(1000, 2000))
    expect debit_in(second) == ["shop", "280.00", "mismeasured"]
  })
}

test "an installer who undoes an amendment doesn't pay for the size that a surveyor had cut" {
  with_server(() => {
    shop = open_shop(door_rule)
    Shop { ann, sue, cy, .. } = shop
    id = shop.corrected_order(window_of(:annealed, 1100), size(1000))
    shop.approve_and_cut(id)

    // The order goes through its stages again, though there's nothing to trim.
    for width in [990, 1000] {
      expect ann.amend(id, window_of(:annealed, width)).status() == 200
    }

    shop.confirm_and_cut(id)

    expect cy.remake(id, window_of(:annealed, 1100), size(1000)).status() == 201
    expect [total_of(ann.id), total_of(sue.id)] == ["0.00", "72.00"]
  })
}

test "an installer who has the width trimmed doesn't pay for the surveyor's height" {
  with_server(() => {
    shop = open_shop(door_rule)
    Shop { ann, sue, cy, .. } = shop
    id = shop.corrected_order(window_of(:annealed, 800, 1200), size(820, 1220))
    shop.approve_and_cut(id)

    _ = ann.amend(id, window_of(:annealed, 820, 1210))
    _ = ann.amend(id, window_of(:annealed, 810, 1220))
    shop.confirm_and_cut(id)
    expect measurers_in(ann.order(id)) == [ann.id, ann.id]
    expect measurers_in(ann.order(id), "pane.") == [ann.id, sue.id]

    expect cy.remake(id, window_of(:annealed, 810, 1260), size(810, 1220)).status() == 201
    expect [total_of(ann.id), total_of(sue.id)] == ["0.00", "59.30"]
  })
}

test "a surveyor doesn't pay for her figure once it's been amended to another address" {
  with_server(() => {
    shop = open_shop(low_rule)
    Shop { ann, sue, cy, .. } = shop
    id = shop.corrected_order(window_of(:annealed, 800), size(810))
    (amender, payer) = if each(true, false) { (ann, ann.id) } else { (cy, Text("shop")) }
    amended = amender.amend(id, window_at("99 Oak Ave", :annealed, 810))
    expect hire("sam", "surveyor").step(id, "confirm").status() == 200
    shop.approve_and_cut(id)

    remade = cy.remake(id, window_at("99 Oak Ave", :annealed, 900), size(810))
    expect [total_of(sue.id), total_of(payer)] == ["0.00", "58.32"]
    expect remade.text_at("debit.cause") == "mismeasured"
    expect measurers_in(amended) == [payer, payer]
    if payer == ann.id {
      expect ann.dispute(id).status() == 200 and refusal(pass(id, sue.id)) == "409 not_involved"
    }
  })
}

test "whoever amends a cut order to another address answers for its pane at once" {
  with_server(() => {
    shop = open_shop(low_rule)
    Shop { ann, sue, cy, .. } = shop
    id = shop.corrected_order(window_of(:annealed, 800), size(810))
    _ = cy.step(id, "approve")
    cut = cy.step(id, "cut")
    wait(3h)
    elsewhere = window_at(each("99 Oak Ave", "1 elm St", "1 Elm St "), :annealed, 700)
    amended = ann.amend(id, elsewhere)

    expect cy.remake(id, elsewhere, size(810)).text_at("debit.cause") == "mismeasured"
    expect [total_of(sue.id), total_of(ann.id)] == ["0.00", "58.32"]
    for at in ["", "pane."] { expect measurers_in(amended, at) == [ann.id, ann.id] }
    expect amended.json_at("pane") == cut.json_at("pane").replace(sue.id, ann.id)
  })
}

test "the shop still answers for an order that it amended elsewhere once it's readdressed back" {
  with_server(() => {
    shop = open_shop("[]")
    Shop { ann, cy, .. } = shop
    id = shop.corrected_order(window_of(:annealed, 800), size(810))
    shop.approve_and_cut(id)
    expect cy.amend(id, window_at("99 Oak Ave", :annealed, 810)).status() == 200

    back = ann.readdress(id, "1 Elm St")
    expect back.text_at("stage") == "submitted"
    for at in ["", "pane."] { expect measurers_in(back, at) == ["shop", "shop"] }

    remade = cy.remake(id, window_of(:annealed, 900), size(810))
    expect debit_in(remade) == ["shop", "58.32", "mismeasured"]
  })
}

test "another address in a readdress, a correction or a remake makes nobody a measurer" {
  with_server(() => {
    shop = open_shop(low_rule)
    Shop { ann, sue, cy, .. } = shop
    id = shop.corrected_order(window_of(:annealed, 800), size(810))
    moved = if each(true, false) {
      ann.readdress(id, "99 Oak Ave")
    } else {
      hire("sam", "surveyor").correct(id, window_at("99 Oak Ave", :annealed, 810).opening)
    }

    expect measurers_in(moved) == [sue.id, ann.id]
    shop.approve_and_cut(id)
    remade = cy.remake(id, window_at("7 Ash Rd", :annealed, 900), size(810))
    expect total_of(sue.id) == "58.32" and measurers_in(remade, "replacement.") == ["shop", ann.id]
  })
}
