// The record of an order's steps.
import json
import server/scenarios { kill, start, wait }
import ../main { with_server }
import ../samples { window_of, with_sill }
import ./helpers { entry, hire, history_pages, low_rule, open_shop, owner, refusal, seen, Shop }

with scenarios

test "an order's history shows each of its steps to whoever may see the order" {
  with_server(() => {
    shop = open_shop(low_rule)
    Shop { ann, bo, sue, cy } = shop
    sam = hire("sam", "surveyor")
    id = shop.remake_for_sues_sill()
    replacement_id = ann.order(id).text_at("replaced_by")
    kill()
    start([])

    steps = [
      entry(1, "submit", ann.id, "submitted", with_sill(700)),
      entry(2, "correct", sue.id, "surveyed", with_sill(900)),
      entry(3, "approve", "owner", "approved", with_sill(900)),
      entry(4, "cut", cy.id, "cut", with_sill(900)),
      entry(5, "remake", cy.id, "remade", with_sill(900)),
    ]
    for reader in [ann, sam, cy] {
      expect reader.history(id) == steps
      expect reader.history(replacement_id)
        == [entry(1, "replace", cy.id, "submitted", with_sill(700, :tempered))]
    }

    pages = history_pages(owner(), id, 2)
    expect pages.map(page => page.size) == [2, 2, 1] and pages.flat_map(page => page) == steps

    missing = ann.client.get("/orders/missing/history")
    for hidden in [id, replacement_id] {
      reply = bo.client.get("/orders/{hidden}/history")
      expect reply.status() == 404 and reply.body == missing.body
    }
  })
}

test "an entry has its step's own time, and no other fields" {
  with_server(() => {
    Shop { ann, sue, .. } = open_shop()
    id = ann.submit(window_of(:annealed))
    wait(3h)
    _ = sue.step(id, "confirm")

    reply = ann.client.get("/orders/{id}/history")
    expect reply.is_time_near("items.0.at", -3h) and reply.is_time_near("items.1.at", 0s)
    expect reply.json_at("items.1")
      == json.object()
        .put("revision", 2)
        .put("step", "confirm")
        .put("by", sue.id)
        .put("at", reply.text_at("items.1.at"))
        .put("stage", "surveyed")
        .put("details", window_of(:annealed))
        .finish()
  })
}

test "a refused request or a retry adds nothing to a history" {
  with_server(() => {
    Shop { ann, bo, cy, .. } = open_shop()
    id = ann.submit(window_of(:annealed))
    expect refusal(ann.amend(id, window_of(:annealed))) == "409 unchanged"
    expect bo.amend(id, window_of(:tempered)).status() == 404
    expect ann.step(id, "confirm").status() == 403

    client = cy.client.with_header("idempotency-key", "k")
    body = seen(id).put("details", window_of(:tempered)).finish()
    for _ in 0..2 {
      expect client.post("/orders/{id}/amend", body).status() == 200
    }

    expect ann.history(id) == [
      entry(1, "submit", ann.id, "submitted", window_of(:annealed)),
      entry(2, "amend", cy.id, "submitted", window_of(:tempered)),
    ]
  })
}
