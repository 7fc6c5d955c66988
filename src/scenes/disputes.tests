// Accounts, disputes, and the owner's rulings on them.
import json
import tasks
import server/scenarios { kill, start, wait }
import ../main { with_server }
import ../samples { size, window, window_of, with_sill }
import ./helpers {
  debit_in, door_rule, hire, Hired, ids_in, low_rule, open_shop, owner, pass, pass_body, refusal,
  rehire, send_ruling, Shop, total_of, uphold_body, waive, waive_body, waived_of,
}

with scenarios

test "debits add up in their payer's account, which only they and the shop see" {
  with_server(() => {
    shop = open_shop(door_rule)
    Shop { ann, bo, sue, cy } = shop
    (id, _) = (shop.debit(ann), shop.debit(ann))
    _ = cy.remake(shop.cut_order(window_of(:annealed)), window_of(:annealed), size(990))
    expect [total_of(ann.id), total_of(sue.id), total_of("shop")] == ["288.00", "0.00", "72.00"]
    expect ann.client.get("/accounts/{ann.id}/debits").int_at("items.size") == 2

    for path in ["/debits/{id}", "/accounts/{ann.id}", "/accounts/{ann.id}/debits"] {
      expect [ann, cy, bo, sue].map(it => it.client.get(path).status()) == [200, 200, 404, 404]
    }

    expect ann.client.get("/accounts/shop").status() == 404
    expect cy.client.get("/accounts/nobody").status() == 404
  })
}

test "a payer disputes a debit once, and the owner upholds or waives it" {
  with_server(() => {
    (decision, ruling, total, waived) =
      each((uphold_body, "upheld", "144.00", "0.00"), (waive_body, "waived", "0.00", "144.00"))
    shop = open_shop(door_rule)
    Shop { ann, bo, cy, .. } = shop
    id = shop.debit(ann)
    expect refusal(send_ruling(owner(), id, decision)) == "409 not_disputed"

    expect [bo, cy, ann].map(it => it.dispute(id, "The frame was moved.").status())
      == [404, 403, 200]
    expect refusal(ann.dispute(id, "The frame was moved.")) == "409 already_disputed"
    expect owner().get("/disputes").text_at("items.0.dispute.reason") == "The frame was moved."
    expect bo.client.get("/disputes").status() == 403
    expect total_of(ann.id) == "144.00"

    for other in [ann, cy] {
      expect send_ruling(other.client, id, decision).status() == 403
    }

    expect send_ruling(owner(), id, decision).text_at("dispute.ruling") == ruling
    expect refusal(send_ruling(owner(), id, decision)) == "409 already_ruled"
    expect owner().get("/disputes").int_at("items.size") == 0
    expect total_of(ann.id) == total and total_of("shop") == "0.00"
    expect ann.client.get("/accounts/{ann.id}").json_at("waived") == waived
  })
}

test "a debit isn't passed without an open dispute, or to anyone who wasn't involved" {
  with_server(() => {
    shop = open_shop(low_rule)
    Shop { ann, bo, sue, cy } = shop
    (id, sam) = (shop.remake_for_sues_sill(), hire("sam", "surveyor"))
    for to in [ann.id, sue.id, "nobody"] { expect refusal(pass(id, to)) == "409 not_disputed" }
    expect pass("missing", sue.id).status() == 404

    disputed = ann.dispute(id, "I gave 700")
    expect disputed.text_at("payer") == ann.id and disputed.json_at("amount") == "57.60"
    expect disputed.text_at("cause") == "change" and disputed.json_at("passes") == "[]"
    for to in [sam.id, bo.id, cy.id, "owner", "nobody", ""] {
      expect refusal(pass(id, to)) == "409 not_involved"
    }

    expect refusal(pass(id, ann.id)) == "409 already_payer"
    for body in [
      `{"ruling":"passed"}`,
      `{"ruling":"passed","to":null}`,
      `{"ruling":"waived","to":null}`,
      pass_body(sue.id).replace("passed", "waived"),
      pass_body(sue.id).replace("passed", "upheld"),
    ] {
      expect send_ruling(owner(), id, body).status() == 400
    }

    for other in [cy, ann, sue] {
      expect send_ruling(other.client, id, pass_body(sue.id)).status() == 403
    }

    expect owner().get("/disputes").json_at("items") == "[{disputed.body}]"
  })
}

test "a debit that's passed on changes accounts, and its former payer can still read it" {
  with_server(() => {
    shop = open_shop(low_rule)
    Shop { ann, bo, sue, cy } = shop
    (id, sam) = (shop.remake_for_sues_sill(), hire("sam", "surveyor"))
    (debit, orders) = (ann.client.get("/debits/{id}"), cy.client.get("/orders"))
    _ = ann.dispute(id, "I gave 700")
    wait(3h)

    passed = pass(id, sue.id)
    expect passed.status() == 200 and passed.is_time_near("passes.0.at", 0s)
    record = json.object()
      .put("from", ann.id)
      .put("to", sue.id)
      .put("at", passed.text_at("passes.0.at"))
      .put("reason", "I gave 700")
      .finish()
    expect passed.body == debit.body.replace(ann.id, sue.id).replace("[]", "[{record}]")
    expect cy.client.get("/orders").body == orders.body and ann.history(id).size == 5

    expect [total_of(ann.id), waived_of(ann.id), total_of(sue.id)] == ["0.00", "0.00", "57.60"]
    expect ids_in(ann.client, "/accounts/{ann.id}/debits?").is_empty()
    expect ids_in(sue.client, "/accounts/{sue.id}/debits?") == [id]
    for reader in [ann, sue] { expect reader.client.get("/debits/{id}").body == passed.body }
    for other in [sam, bo] { expect other.client.get("/debits/{id}").status() == 404 }
    expect ann.client.get("/accounts/{sue.id}/debits").status() == 404

    expect ids_in(owner(), "/disputes?").is_empty()
    expect refusal(waive(id)) == "409 not_disputed"
      and refusal(pass(id, "shop")) == "409 not_disputed"
    expect refusal(ann.dispute(id)) == "409 already_disputed"
  })
}

test "a debit's new payer may dispute it, and it's then upheld, waived or passed again" {
  with_server(() => {
    shop = open_shop(low_rule)
    Shop { ann, sue, .. } = shop
    id = shop.remake_for_sues_sill()
    _ = ann.dispute(id, "I gave 700")
    _ = pass(id, sue.id)
    disputed = sue.dispute(id, "It was 900")
    kill()
    start([])
    expect owner().get("/disputes").json_at("items") == "[{disputed.body}]"
    expect disputed.text_at("dispute.reason") == "It was 900"
      and disputed.int_at("passes.size") == 1
    expect ann.client.get("/debits/{id}").body == disputed.body

    // The totals are Ann's, Sue's and the shop's.
    (body, totals, sues_waived, passes, next_refusal) = each(
      (Text(waive_body), ["0.00", "0.00", "0.00"], "57.60", 1, "409 already_ruled"),
      (Text(uphold_body), ["0.00", "57.60", "0.00"], "0.00", 1, "409 already_ruled"),
      (pass_body(ann.id), ["57.60", "0.00", "0.00"], "0.00", 2, "409 not_disputed"),
      (pass_body("shop"), ["0.00", "0.00", "57.60"], "0.00", 2, "409 not_disputed"),
    )
    ruled = send_ruling(owner(), id, body)
    expect ruled.int_at("passes.size") == passes and ruled.text_at("passes.0.from") == ann.id
    if passes == 2 { expect ruled.text_at("passes.1.reason") == "It was 900" }
    for at, payer in [ann.id, sue.id, "shop"] { expect total_of(payer) == totals[at] }
    expect waived_of(sue.id) == sues_waived and waived_of(ann.id) == "0.00"

    for payer in [ann, sue] { expect refusal(payer.dispute(id)) == "409 already_disputed" }
    expect shop.cy.dispute(id).status() == 403
    expect refusal(pass(id, ann.id)) == next_refusal
  })
}

test "a wrong size may be passed to the installer, or to a surveyor whose side didn't fit" {
  with_server(() => {
    shop = open_shop(door_rule)
    Shop { ann, sue, cy, .. } = shop
    var ids = List<Text>()
    for (width, height, payer) in [(815, 1230, ann), (816, 1230, ann), (830, 1200, sue)] {
      id = shop.corrected_order(window_of(:tempered, 800), size(810))
      shop.approve_and_cut(id)
      remade = cy.remake(id, window_of(:tempered, width, height), size(810))
      expect remade.text_at("debit.payer") == payer.id and payer.dispute(id).status() == 200
      ids.push(id)
    }

    expect refusal(pass(ids[0], sue.id)) == "409 not_involved"
    expect pass(ids[1], sue.id).status() == 200 and pass(ids[2], ann.id).status() == 200
    expect [total_of(ann.id), total_of(sue.id)] == ["233.28", "116.64"]
  })
}

test "a change may be passed to a surveyor whose name a later step took off the order" {
  with_server(() => {
    shop = open_shop(low_rule)
    Shop { ann, sue, cy, .. } = shop
    sam = hire("sam", "surveyor")
    id = ann.submit(window_of(:annealed))
    survey = if each(false, true) { sue.step(id, "confirm") } else { sue.correct(id, window(1010)) }
    expect survey.status() == 200 and sam.correct(id, window(1020)).status() == 200
    shop.approve_and_cut(id)
    expect cy.remake(id, window_of(:tempered, 1020), size(1020)).status() == 201
    expect not ann.order(id).contains(sue.id)

    _ = ann.dispute(id)
    expect pass(id, sue.id).text_at("payer") == sue.id
  })
}

test "a change may be passed to the surveyor of an earlier order, even one without a token" {
  with_server(() => {
    shop = open_shop(low_rule)
    Shop { ann, sue, cy, .. } = shop
    sam = hire("sam", "surveyor")
    first = ann.submit(with_sill(700))
    _ = sam.correct(first, with_sill(900).opening)
    shop.approve_and_cut(first)
    wider = cy.remake(first, window_of(:annealed, 820), size(800))
    expect wider.text_at("debit.cause") == "mismeasured" and total_of(ann.id) == "57.60"

    second = wider.text_at("replacement.id")
    shop.confirm_and_cut(second)
    var lower = with_sill(700, :tempered)
    lower.opening.size = size(820)
    expect cy.remake(second, lower, size(820)).text_at("debit.cause") == "change"

    for id in [first, second] { expect ann.dispute(id).status() == 200 }
    for to in [sam, sue] { expect refusal(pass(first, to.id)) == "409 not_involved" }
    if each(false, true) {
      expect owner().delete("/people/{sam.id}/token").status() == 204
    }

    expect pass(second, sam.id).status() == 200
    expect [total_of(ann.id), total_of(sam.id)] == ["57.60", "59.04"]
  })
}

test "a passed debit takes its place in its new payer's list by its id" {
  with_server(() => {
    shop = open_shop("[]")
    Shop { ann, sue, cy, .. } = shop
    older_id = shop.cut_order(window_of(:annealed, 800))
    changed = cy.remake(older_id, window_of(:tempered, 800), size(800))
    expect debit_in(changed) == [ann.id, "57.60", "change"]

    newer_id = shop.corrected_order(window_of(:annealed, 800), size(810))
    shop.approve_and_cut(newer_id)
    wider = cy.remake(newer_id, window_of(:annealed, 900), size(810))
    expect debit_in(wider) == [sue.id, "58.32", "mismeasured"]

    expect ann.dispute(older_id).status() == 200 and pass(older_id, sue.id).status() == 200
    expect ids_in(sue.client, "/accounts/{sue.id}/debits?") == [older_id, newer_id]
    expect total_of(sue.id) == "115.92"
  })
}

test "a mistyped pane debits the shop for good, since nobody can dispute that" {
  with_server(() => {
    shop = open_shop("[]")
    id = shop.cut_order(window_of(:annealed, 800))
    remade = shop.cy.remake(id, window_of(:annealed, 830), size(1200, 800))
    expect debit_in(remade) == ["shop", "57.60", "miscut"]

    expect refusal(Hired { id: "owner", client: owner() }.dispute(id)) == "403 wrong_role"
    expect refusal(pass(id, shop.ann.id)) == "409 not_disputed"
  })
}

test "a payer whose token was revoked needs a new one before their debit can be waived" {
  with_server(() => {
    shop = open_shop("[]")
    Shop { bo, cy, .. } = shop
    id = bo.submit(window_of(:annealed, 800))
    shop.confirm_and_cut(id)
    expect owner().delete("/people/{bo.id}/token").status() == 204

    remade = cy.remake(id, window_of(:annealed, 830), size(800))
    expect debit_in(remade) == [bo.id, "57.60", "mismeasured"]
    expect bo.dispute(id).status() == 401 and refusal(waive(id)) == "409 not_disputed"

    expect rehire("bo", bo.id).dispute(id).status() == 200 and waive(id).status() == 200
    expect [total_of(bo.id), waived_of(bo.id)] == ["0.00", "57.60"]
  })
}

test "when rulings on one dispute race, just one is taken" {
  with_server(() => {
    shop = open_shop(low_rule)
    id = shop.remake_for_sues_sill()
    _ = shop.ann.dispute(id)
    bodies = [pass_body(shop.sue.id), pass_body("shop"), uphold_body]
    statuses = simulate(only: [], () => {
      tasks.map(bodies, body => send_ruling(owner(), id, body).status())
    })

    expect statuses.sorted() == [200, 409, 409]
    for at, payer in [shop.sue.id, "shop", shop.ann.id] {
      expect total_of(payer) == if statuses[at] == 200 { "57.60" } else { "0.00" }
    }
  })
}

test "whatever fails, a debit that's being passed is in one account, and a retry moves it once" {
  set_time_limit(120s)
  with_server(() => {
    shop = open_shop(low_rule)
    Shop { ann, sue, .. } = shop
    id = shop.remake_for_sues_sill()
    _ = ann.dispute(id)
    client = owner().with_header("idempotency-key", "k")
    reply = simulate(() => send_ruling(client, id, pass_body(sue.id)))

    is_passed = ids_in(owner(), "/disputes?").is_empty()
    if reply.end is :status(200) { expect is_passed }
    expect total_of(ann.id) == if is_passed { "0.00" } else { "57.60" }
    expect total_of(sue.id) == if is_passed { "57.60" } else { "0.00" }

    expect send_ruling(client, id, pass_body(sue.id)).int_at("passes.size") == 1
    expect [total_of(ann.id), total_of(sue.id)] == ["0.00", "57.60"]
  })
}
