// Mending a slip in an address. blame.tests has who pays once an order is at another one.
import json
import tasks
import server/scenarios { Reply, kill, start, wait }
import ../main { with_server }
import ../samples { size, window_at }
import ./helpers {
  address_body, door_rule, entry, hire, low_rule, measurers_in, open_shop, owner, refusal, seen,
  Shop, total_of,
}

with scenarios

fn address_in(reply: Reply) -> Text { reply.text_at("details.opening.location.address") }

test "a mended address keeps the approval, and the history shows both addresses" {
  with_server(() => {
    shop = open_shop(low_rule)
    Shop { ann, sue, cy, .. } = shop
    (typed, meant) = (window_at("1 Elm Sr", :annealed), window_at("1 Elm St", :annealed))
    id = shop.approved_order(typed)
    mended = ann.readdress(id, "1 Elm St")
    expect mended.status() == 200 and mended.body == ann.order(id).body
    expect mended.int_at("revision") == 4 and mended.text_at("stage") == "approved"
    expect mended.text_at("surveyor") == sue.id and measurers_in(mended) == [ann.id, ann.id]
    expect cy.step(id, "cut").status() == 200

    kill()
    start([])
    expect ann.history(id) == [
      entry(1, "submit", ann.id, "submitted", typed),
      entry(2, "confirm", sue.id, "surveyed", typed),
      entry(3, "approve", cy.id, "approved", typed),
      entry(4, "readdress", ann.id, "approved", meant),
      entry(5, "cut", cy.id, "cut", meant),
    ]
  })
}

test "only the installer or the shop mends an address, to a valid new one, at the latest revision" {
  with_server(() => {
    Shop { ann, bo, sue, .. } = open_shop(low_rule)
    id = ann.submit(window_at("1 Elm Sr", :tempered))
    path = "/orders/{id}/readdress"
    expect refusal(sue.readdress(id, "1 Elm St")) == "403 wrong_role"
    hidden = bo.readdress(id, "1 Elm St")
    missing = bo.client.post("/orders/missing/readdress", address_body(1, "1 Elm St"))
    expect hidden.status() == 404 and hidden.body == missing.body

    for body in [
      address_body(1, ""),
      address_body(1, " "),
      address_body(1, "a".repeat(501)),
      `{"revision":1,"address":"1 Elm St","sill_mm":900}`,
      `{"revision":1}`,
      `{"address":"1 Elm St"}`,
    ] {
      expect ann.client.post(path, body).status() == 400
    }

    for address in ["1 Elm St", "1 Elm Sr"] {
      expect refusal(ann.client.post(path, address_body(2, address))) == "409 stale_revision"
    }

    expect refusal(ann.readdress(id, "1 Elm Sr")) == "409 unchanged"
    expect ann.history(id).size == 1
  })
}

test "an address is taken just as it's sent, and mending it is no survey" {
  with_server(() => {
    Shop { ann, sue, cy, .. } = open_shop(low_rule)
    id = ann.submit(window_at("1 Elm Sr", :tempered))
    address: Text = each("1 elm sr", " 1 Elm Sr ", "1  Elm Sr", "🪟".repeat(500))
    mended = owner().post("/orders/{id}/readdress", address_body(1, address))
    expect address_in(mended) == address and mended.int_at("revision") == 2
    expect mended.text_at("stage") == "submitted" and not mended.body.contains("surveyor")
    expect measurers_in(mended) == [ann.id, ann.id]

    expect refusal(cy.step(id, "approve")) == "409 not_surveyed"
    path = "/orders/{id}/confirm"
    expect refusal(sue.client.post(path, `{"revision":1}`)) == "409 stale_revision"
    expect sue.client.post(path, `{"revision":2}`).status() == 200
  })
}

test "mending a cut order's address keeps its pane, debits nobody and moves no blame" {
  with_server(() => {
    shop = open_shop(low_rule)
    Shop { ann, bo, sue, cy } = shop
    id = shop.corrected_order(window_at("1 Elm Sr", :annealed), size(810))
    shop.approve_and_cut(id)
    cut = ann.order(id)
    wait(3h)
    expect cy.readdress(id, "1 Elm St").body
      == cut.body.replace("1 Elm Sr", "1 Elm St").replace(`"revision":4`, `"revision":5`)
    for payer in [ann.id, bo.id, sue.id, cy.id, "shop"] { expect total_of(payer) == "0.00" }

    remade = cy.remake(id, window_at("1 Elm St", :annealed, 830), size(810))
    expect remade.text_at("debit.cause") == "mismeasured" and total_of(sue.id) == "58.32"
  })
}

test "a remade order keeps its address, even when its replacement's is mended" {
  with_server(() => {
    shop = open_shop(low_rule)
    Shop { ann, cy, .. } = shop
    id = shop.corrected_order(window_at("1 Elm Sr", :annealed), size(810))
    shop.approve_and_cut(id)
    _ = cy.readdress(id, "1 Elm St")
    remade = cy.remake(id, window_at("1 Elm St", :annealed, 830), size(810))
    path = "/orders/{id}/readdress"
    for address in ["1A Elm St", "1 Elm St"] {
      expect refusal(ann.client.post(path, address_body(5, address))) == "409 stale_revision"
      expect refusal(ann.client.post(path, address_body(6, address))) == "409 already_remade"
    }

    replacement_id = remade.text_at("replacement.id")
    mended = ann.readdress(replacement_id, "1A Elm St")
    expect address_in(mended) == "1A Elm St" and measurers_in(mended) == ["shop", ann.id]
    expect ann.history(replacement_id).map(it => it.step) == ["replace", "readdress"]
    expect address_in(ann.order(id)) == "1 Elm St"
    expect cy.client.get("/debits/{id}").body == remade.json_at("debit")
  })
}

test "an order that's waiting for a trim keeps its pane when its address is mended" {
  with_server(() => {
    shop = open_shop(low_rule)
    Shop { ann, sue, cy, .. } = shop
    id = shop.cut_order(window_at("1 Elm Sr", :laminated))
    _ = ann.amend(id, window_at("1 Elm Sr", :laminated, 790))
    _ = sue.step(id, "confirm")
    mended = ann.readdress(id, "1 Elm St")
    expect mended.int_at("revision") == 7 and mended.text_at("stage") == "surveyed"
    expect mended.json_at("pane.size") == json.encode(size(800))

    _ = cy.step(id, "approve")
    expect cy.step(id, "cut").json_at("pane.size") == json.encode(size(790))
  })
}

test "amending or correcting only the address still withdraws what was agreed" {
  with_server(() => {
    shop = open_shop(low_rule)
    Shop { ann, sue, .. } = shop
    (typed, meant) = (window_at("1 Elm Sr", :laminated), window_at("1 Elm St", :laminated))
    (amended_id, corrected_id) = (shop.approved_order(typed), shop.approved_order(typed))

    // The second time there's nothing left to withdraw, and each step still has its own name.
    for details in [meant, typed] {
      amended = ann.amend(amended_id, details)
      expect amended.text_at("stage") == "submitted" and not amended.body.contains("surveyor")
      expect ann.history(amended_id).last()?.step == "amend"
      expect sue.correct(corrected_id, details.opening).text_at("stage") == "surveyed"
      expect ann.history(corrected_id).last()?.step == "correct"
    }
  })
}

test "a tempered unit's address can be mended until it's cut, and is then frozen" {
  with_server(() => {
    shop = open_shop(low_rule)
    Shop { ann, cy, .. } = shop
    id = shop.approved_order(window_at("1 Elm Sr", :tempered))
    expect ann.readdress(id, "1 Elm St").text_at("stage") == "approved"
    cut = cy.step(id, "cut")
    for client in [ann.client, cy.client, owner()] {
      expect refusal(client.post("/orders/{id}/readdress", address_body(5, "1A Elm St")))
        == "409 frozen"
    }

    expect refusal(ann.readdress(id, "1 Elm St")) == "409 unchanged"
    expect ann.order(id).body == cut.body

    _ = cy.remake(id, window_at("1 Elm St", :tempered), size(790))
    expect refusal(ann.readdress(id, "1A Elm St")) == "409 already_remade"
  })
}

test "a new hazard rule doesn't stop an address from being mended, and still stops the cut" {
  with_server(() => {
    shop = open_shop(low_rule)
    typed = window_at("1 Elm Sr", :annealed)
    (approved_id, cut_id) = (shop.approved_order(typed), shop.cut_order(typed))
    _ = shop.cy.set_rules(`[{"name":"low","max_sill_mm":900}]`)
    expect shop.ann.readdress(approved_id, "1 Elm St").text_at("stage") == "approved"
    expect shop.ann.readdress(cut_id, "1 Elm St").text_at("stage") == "cut"
    expect refusal(shop.cy.step(approved_id, "cut")) == "409 needs_safety_glass"
  })
}

test "when two mended addresses race with a tempered unit's cut, just one is taken" {
  with_server(() => {
    shop = open_shop(door_rule)
    id = shop.approved_order(window_at("1 Elm Sr", :tempered))
    calls = [
      (shop.cy, "cut", seen(id).finish()),
      (shop.ann, "readdress", address_body(3, "1 Elm St")),
      (hire("di", "staff"), "readdress", address_body(3, "1A Elm St")),
    ]
    statuses = simulate(only: [], () => {
      tasks.map(calls, ((who, step, body)) => who.client.post("/orders/{id}/{step}", body).status())
    })

    expect statuses.sorted() == [200, 409, 409]

    winner = statuses.find(200) else panic("one was taken")
    shown = shop.ann.order(id)
    expect shown.text_at("stage") == ["cut", "approved", "approved"][winner]
    expect address_in(shown) == ["1 Elm Sr", "1 Elm St", "1A Elm St"][winner]
    expect shop.ann.history(id).map(it => it.step)
      == ["submit", "confirm", "approve", calls[winner].1]
  })
}

test "whatever fails, a mended address is saved with its entry, and a retry doesn't repeat it" {
  set_time_limit(120s)
  with_server(() => {
    ann = hire("ann", "installer")
    id = ann.submit(window_at("1 Elm Sr", :annealed))
    (client, body) = (ann.client.with_header("idempotency-key", "k"), address_body(1, "1 Elm St"))
    reply = simulate(() => client.post("/orders/{id}/readdress", body))

    is_mended = address_in(ann.order(id)) == "1 Elm St"
    if reply.end is :status(200) { expect is_mended }
    expect ann.history(id).size == if is_mended { 2 } else { 1 }

    expect address_in(client.post("/orders/{id}/readdress", body)) == "1 Elm St"
    expect ann.history(id).map(it => it.step) == ["submit", "readdress"]
  })
}
