// When a pane is remade, what that costs, and what becomes of its order.
import json
import tasks
import server/scenarios { kill, start }
import ../glass { Glass }
import ../main { with_server }
import ../samples { size, window, window_of, with_sill }
import ./helpers { door_rule, hire, open_shop, owner, refusal, remake_body, Shop, total_of }

with scenarios

test "a wrong size is debited once, and its replacement starts from the survey" {
  with_server(() => {
    shop = open_shop(door_rule)
    Shop { ann, sue, cy, .. } = shop
    (id, wider) = (shop.approved_order(window_of(:tempered)), window_of(:tempered, 1100))
    expect refusal(cy.remake(id, wider, size(1000))) == "409 not_cut"
    _ = cy.step(id, "cut")
    expect refusal(cy.remake(id, window_of(:tempered), size(1000))) == "409 pane_fits"
    expect ann.remake(id, wider, size(990)).status() == 403
    expect sue.remake(id, wider, size(990)).status() == 403

    remade = cy.remake(id, wider, size(1000))
    expect remade.text_at("debit.payer") == ann.id and remade.json_at("debit.amount") == "144.00"
    expect refusal(cy.remake(id, wider, size(1000))) == "409 already_remade"

    expect ann.order(id).json_at("details") == json.encode(window_of(:tempered))
    replacement = ann.order(ann.order(id).text_at("replaced_by"))
    expect replacement.text_at("stage") == "submitted" and replacement.text_at("replaces") == id
  })
}

test "a pane that fits isn't debited because its opening was altered" {
  with_server(() => {
    shop = open_shop(door_rule)
    Shop { ann, cy, .. } = shop
    glass = each(Glass.all)
    id = shop.cut_order(window_of(glass, 800))
    orders = cy.client.get("/orders").body
    for wanted in [window_of(glass, 801), window_of(glass, 805, 1195)] {
      reply = cy.remake(id, wanted, size(800), was_altered: true)
      expect total_of(ann.id) == "0.00" and refusal(reply) == "409 pane_fits"
    }

    expect cy.client.get("/orders").body == orders and ann.history(id).size == 4
  })
}

test "an altered opening is a change if the pane doesn't fit it, or can't be used there" {
  with_server(() => {
    shop = open_shop(door_rule)
    for (glass, wanted, amount) in [
      (Glass.annealed, window_of(:annealed, 806), "57.60"),
      (Glass.annealed, window_of(:laminated, 801), "57.60"),
      (Glass.tempered, with_sill(700, :tempered, 801), "115.20"),
    ] {
      id = shop.cut_order(window_of(glass, 800))
      remade = shop.cy.remake(id, wanted, size(800), was_altered: true)
      expect remade.text_at("debit.cause") == "change" and remade.json_at("debit.amount") == amount
      expect remade.text_at("debit.payer") == shop.ann.id
    }
  })
}

test "nobody pays for a pane that fits because the shop changed its address and put it back" {
  with_server(() => {
    shop = open_shop(door_rule)
    Shop { ann, cy, .. } = shop
    details = window_of(each(:annealed, :laminated))
    id = shop.cut_order(details)
    var elsewhere = copy details
    elsewhere.opening.location.address = "2 Oak St"
    expect cy.amend(id, elsewhere).status() == 200

    reply = cy.remake(id, details, size(1000))
    expect total_of(ann.id) == "0.00" and refusal(reply) == "409 pane_fits"
    expect cy.amend(id, details).status() == 200
  })
}

test "glass that was trimmed off is debited so far as the opening needs it" {
  with_server(() => {
    shop = open_shop(door_rule)
    for (width, height, amount) in [
      (2000, 2000, "560.00"),
      (2500, 2000, "560.00"),
      (1200, 1990, "336.00"),
      (150, 2000, "56.00"),
    ] {
      id = shop.cut_order(window_of(:laminated, 2000, 2000))
      shop.trim(id, window_of(:laminated, 200, 2000))
      remade = shop.cy.remake(id, window_of(:laminated, width, height), size(200, 2000))
      expect remade.json_at("debit.amount") == amount
      expect remade.text_at("debit.payer") == shop.ann.id
      expect remade.text_at("debit.cause") == "mismeasured"
      expect remade.json_at("debit.cut_to") == json.encode(size(200, 2000))
    }
  })
}

test "a pane's first size outlasts two trims and a crash, and counts for a miscut too" {
  with_server(() => {
    shop = open_shop(door_rule)
    id = shop.cut_order(window_of(:annealed, 1000, 1500))
    shop.trim(id, window_of(:annealed, 900, 1500))
    kill()
    start([])
    shop.trim(id, window_of(:annealed, 900, 1400))

    remade = shop.cy.remake(id, window_of(:annealed, 950, 1600), size(890, 1400))
    expect remade.text_at("debit.cause") == "miscut" and total_of("shop") == "85.50"
  })
}

test "an order that has been remade is closed" {
  with_server(() => {
    shop = open_shop(door_rule)
    Shop { ann, sue, cy, .. } = shop
    id = shop.cut_order(window_of(:annealed))
    expect cy.remake(id, window_of(:annealed), size(990)).status() == 201
    for reply in [
      cy.remake(id, window_of(:annealed), size(990)),
      cy.amend(id, window_of(:annealed, 990)),
      ann.readdress(id, "99 Oak Ave"),
      sue.correct(id, window(990)),
    ] {
      expect refusal(reply) == "409 already_remade"
    }
  })
}

test "a remade order says so, and not that it's already surveyed, approved or cut" {
  with_server(() => {
    shop = open_shop(door_rule)
    id = shop.cut_order(window_of(:annealed, 800))
    steps = [
      (shop.sue, "confirm", "409 already_surveyed"),
      (shop.cy, "approve", "409 already_approved"),
      (shop.cy, "cut", "409 already_cut"),
    ]
    for (who, step, expected) in steps { expect refusal(who.step(id, step)) == expected }

    expect shop.cy.remake(id, window_of(:annealed, 900), size(800)).status() == 201
    for (who, step, _) in steps {
      path = "/orders/{id}/{step}"
      expect refusal(who.client.post(path, `{"revision":5}`)) == "409 already_remade"
      expect refusal(who.client.post(path, `{"revision":4}`)) == "409 stale_revision"
    }
  })
}

// `simulate(only: [], …)` runs many times with no faults, in different orders of the server's
// tasks.
test "when several staff order the same remake at once, it's debited once" {
  with_server(() => {
    shop = open_shop(door_rule)
    id = shop.cut_order(window_of(:tempered))
    body = remake_body(id, window_of(:tempered, 1100), size(1000))
    staff = [shop.cy.client, hire("di", "staff").client, owner()]
    statuses = simulate(
      only: [],
      () => tasks.map(staff, it => it.post("/orders/{id}/remake", body).status()),
    )
    expect statuses.sorted() == [201, 409, 409]
    expect total_of(shop.ann.id) == "144.00" and owner().get("/orders").int_at("items.size") == 2
  })
}

// This runs with a crash, a power loss, a full disk or a failed sync at each write in turn.
test "whatever fails, a remake and its debit are saved together, and a retry doesn't repeat them" {
  set_time_limit(120s)
  with_server(() => {
    shop = open_shop(door_rule)
    id = shop.cut_order(window_of(:tempered))
    body = remake_body(id, window_of(:tempered, 1100), size(1000))
    client = shop.cy.client.with_header("idempotency-key", "k")
    reply = simulate(() => client.post("/orders/{id}/remake", body))

    is_remade = shop.ann.order(id).text_at("stage") == "remade"
    if reply.end is :status(201) { expect is_remade }
    expect total_of(shop.ann.id) == if is_remade { "144.00" } else { "0.00" }
    expect shop.ann.history(id).size == if is_remade { 5 } else { 4 }

    expect client.post("/orders/{id}/remake", body).status() == 201
    expect shop.ann.history(id).size == 5
    expect total_of(shop.ann.id) == "144.00" and owner().get("/orders").int_at("items.size") == 2
  })
}
