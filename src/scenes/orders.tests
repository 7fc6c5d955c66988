// An order's way from its submission to its cut, and who may see it or take each step.
import json
import tasks
import server/scenarios { wait }
import ../blame { Inspection }
import ../glass { Money }
import ../main { with_server }
import ../opening { Opening }
import ../order { Details }
import ../samples { door, size, window, window_of }
import ./helpers { door_rule, hire, measurers_in, open_shop, owner, refusal, seen, Shop }

with scenarios

test "an order is seen by its installer, surveyors and the shop, and by nobody else" {
  with_server(() => {
    Shop { ann, bo, sue, cy } = open_shop()
    id = ann.submit(window_of(:annealed))
    expect ann.order(id).json_at("details") == json.encode(window_of(:annealed))
    expect measurers_in(ann.order(id)) == [ann.id, ann.id]
    expect ann.order(id).json_at("price") == "72.00"

    list = each("/orders", "/orders?stage=submitted")
    for client in [ann.client, sue.client, cy.client, owner()] {
      expect client.get("/orders/{id}").text_at("stage") == "submitted"
      expect client.get(list).text_at("items.0.id") == id
    }

    expect bo.order(id).status() == 404 and bo.order(id).body == bo.order("missing").body
    expect bo.client.get(list).int_at("items.size") == 0
  })
}

test "only an installer submits an order, and it has to be complete and in range" {
  with_server(() => {
    Shop { ann, sue, cy, .. } = open_shop()
    body = json.encode(window_of(:annealed))
    for client in [sue.client, cy.client, owner()] {
      expect client.post("/orders", body).status() == 403
    }

    for (good, bad) in [
      ("1000", "0"),
      ("1000", "20001"),
      ("900", "-1"),
      (`"sill_mm":900,`, ""),
      ("annealed", "wired"),
    ] {
      expect ann.client.post("/orders", body.replace(good, bad)).status() == 400
    }
  })
}

test "only a surveyor confirms or corrects, and only the installer or the shop amends" {
  with_server(() => {
    Shop { ann, bo, sue, cy } = open_shop()
    id = ann.submit(window_of(:annealed))
    for other in [ann, cy] {
      expect other.step(id, "confirm").status() == 403
      expect other.correct(id, window(1010)).status() == 403
    }

    expect sue.step(id, "confirm").text_at("surveyor") == sue.id
    expect sue.client.get("/orders?stage=submitted").int_at("items.size") == 0
    expect measurers_in(sue.correct(id, window(1010))) == [sue.id, ann.id]

    expect sue.amend(id, window_of(:laminated)).status() == 403
    expect bo.amend(id, window_of(:laminated)).status() == 404
    expect measurers_in(cy.amend(id, window_of(:laminated, 1020))) == ["shop", ann.id]
    expect measurers_in(ann.amend(id, window_of(:laminated))) == [ann.id, ann.id]
  })
}

test "a surveyor can't confirm measurements that changed after they looked" {
  with_server(() => {
    Shop { ann, sue, .. } = open_shop()
    id = ann.submit(window_of(:annealed))
    expect ann.amend(id, window_of(:annealed, 1010)).int_at("revision") == 2
    expect refusal(sue.client.post("/orders/{id}/confirm", `{"revision":1}`))
      == "409 stale_revision"
  })
}

test "an order is approved by the shop, once it's surveyed and there are hazard rules" {
  with_server(() => {
    Shop { ann, sue, cy, .. } = open_shop()
    id = ann.submit(window_of(:annealed))
    expect refusal(cy.step(id, "approve")) == "409 not_surveyed"
    _ = sue.step(id, "confirm")
    expect refusal(cy.step(id, "approve")) == "409 no_hazard_rules"
    _ = cy.set_rules(door_rule)
    expect ann.step(id, "approve").status() == 403 and sue.step(id, "approve").status() == 403
    expect cy.step(id, "approve").text_at("stage") == "approved"
  })
}

test "the shop records a cut, which freezes a tempered unit's order for everyone" {
  with_server(() => {
    shop = open_shop(door_rule)
    Shop { ann, sue, cy, .. } = shop
    id = shop.approved_order(window_of(:tempered))
    expect ann.step(id, "cut").status() == 403 and sue.step(id, "cut").status() == 403
    expect cy.step(id, "cut").text_at("pane.cutter") == cy.id

    expect refusal(ann.amend(id, window_of(:tempered, 990))) == "409 frozen"
    expect refusal(cy.amend(id, window_of(:laminated))) == "409 frozen"
    expect refusal(sue.correct(id, door())) == "409 frozen"
  })
}

// The claims share `reply_for` with the code, so they wouldn't notice a field in the wrong place.
// No two people, sizes or times here are the same.
test "the replies show every field of an order and of its debit" {
  with_server(() => {
    Shop { ann, sue, cy, .. } = open_shop(door_rule)
    (sam, sid) = (hire("sam", "surveyor"), hire("sid", "surveyor"))
    id = ann.submit(window_of(:laminated, 900))
    _ = sue.correct(id, window(1000))
    _ = cy.step(id, "approve")
    expect cy.step(id, "cut").is_time_near("pane.cut_at", 0s)

    wait(3h)
    trimmed = Details { opening: Opening { ..door(), size: size(990, 1190) }, glass: :laminated }
    _ = cy.amend(id, window_of(:laminated, 990))
    _ = sid.correct(id, window(990, 1190))
    _ = sam.correct(id, trimmed.opening)
    remade = cy.remake(id, window_of(:tempered, 1100), size(1001))

    shown = ann.order(id)
    expect shown.is_time_near("pane.cut_at", -3h)
    pane = json.object()
      .put("size", size(1000))
      .put("width_measurer", sue.id)
      .put("height_measurer", ann.id)
      .put("cutter", cy.id)
      .put("cut_at", shown.text_at("pane.cut_at"))
    expect shown.body
      == json.object()
        .put("id", id)
        .put("revision", 8)
        .put("stage", "remade")
        .put("installer", ann.id)
        .put("details", trimmed)
        .put("price", Money(164.94))
        .put("width_measurer", "shop")
        .put("height_measurer", sid.id)
        .put("surveyor", sam.id)
        .put("hazards", ["door"])
        .object("pane", pane)
        .put("replaced_by", remade.text_at("replacement.id"))
        .finish()

    expect remade.is_time_near("debit.debited_at", 0s)
    found = Inspection { pane: size(1001), opening: size(1100), opening_was_altered: false }
    expect remade.json_at("debit")
      == json.object()
        .put("id", id)
        .put("payer", sue.id)
        .put("amount", Money(168.00))
        .put("cause", "mismeasured")
        .put("cut_to", size(1000))
        .put("found", found)
        .put("debited_at", remade.text_at("debit.debited_at"))
        .put("passes", List<Text>())
        .finish()
    expect sue.client.get("/debits/{id}").body == remade.json_at("debit")
  })
}

test "when a cut races with an amendment and a correction, just one is taken" {
  with_server(() => {
    shop = open_shop(door_rule)
    id = shop.approved_order(window_of(:tempered))
    calls = [
      (shop.cy, "cut", seen(id).finish()),
      (shop.ann, "amend", seen(id).put("details", window_of(:tempered, 1010)).finish()),
      (shop.sue, "correct", seen(id).put("opening", window(1020)).finish()),
    ]
    statuses = simulate(only: [], () => {
      tasks.map(calls, ((who, step, body)) => who.client.post("/orders/{id}/{step}", body).status())
    })

    expect statuses.sorted() == [200, 409, 409]

    winner = statuses.find(200) else panic("one was taken")
    expect shop.ann.order(id).text_at("stage") == ["cut", "submitted", "surveyed"][winner]
    expect shop.ann.order(id).int_at("details.opening.size.width_mm") == [1000, 1010, 1020][winner]
    expect shop.ann.history(id).map(it => it.step)
      == ["submit", "confirm", "approve", calls[winner].1]
  })
}
