// The limit on an installer's amendments and readdresses.
import json
import tasks
import server/scenarios { kill, move_clock, start, wait }
import ../main { with_server }
import ../samples { window, window_of }
import ./helpers { address_body, low_rule, open_shop, refusal, Shop }

with scenarios

test "an installer has 1,000 amendments and readdresses in a UTC day, and holds up nobody else" {
  set_time_limit(120s)
  with_server(() => {
    shop = open_shop(low_rule)
    Shop { ann, bo, sue, cy } = shop
    readdressed_id = ann.readdress_often(600)
    expect refusal(ann.readdress(readdressed_id, "600 Oak Ave")) == "409 unchanged"

    id = ann.submit(window_of(:annealed))
    path = "/orders/{id}/amend"
    for revision in 1..=400 {
      client = ann.client.with_header("idempotency-key", "{revision}")
      body = json.object()
        .put("revision", revision)
        .put("details", window_of(:annealed, revision))
        .finish()
      first = client.post(path, body)
      expect first.status() == 200
      if revision is 1 | 400 { expect client.post(path, body).body == first.body }
    }

    for restarts in [false, true] {
      if restarts {
        kill()
        start([])
      }

      for any_id in [readdressed_id, id, ann.submit(window_of(:annealed))] {
        saved = ann.order(any_id)
        expect refusal(ann.amend(any_id, window_of(:tempered))) == "409 too_many_changes"
        expect refusal(ann.readdress(any_id, "7 Ash Rd")) == "409 too_many_changes"
        expect ann.order(any_id).body == saved.body
        expect ann.history(any_id).size == saved.int_at("revision")
      }
    }

    // Any other refusal comes first.
    stale = ann.client.post("/orders/{id}/readdress", address_body(1, "7 Ash Rd"))
    expect refusal(stale) == "409 stale_revision"
    expect refusal(ann.readdress(id, "1 Elm St")) == "409 unchanged"
    expect refusal(ann.amend(shop.cut_order(window_of(:tempered)), window_of(:annealed)))
      == "409 frozen"

    expect ann.dispute(shop.debit(ann)).status() == 200
    expect cy.readdress(id, "7 Ash Rd").status() == 200
    expect sue.correct(id, window(810)).status() == 200
    expect bo.amend(bo.submit(window_of(:annealed)), window_of(:tempered)).status() == 200

    wait(14h + 59m)  // The scene began at 09:00.
    expect refusal(ann.amend(id, window_of(:tempered))) == "409 too_many_changes"
    wait(1m)
    expect ann.amend(id, window_of(:tempered)).status() == 200

    // A clock that's set back doesn't give her the first day again.
    move_clock(-1h)
    expect refusal(ann.amend(id, window_of(:laminated))) == "409 too_many_changes"
  })
}

// This runs in one order only, since reaching the limit is slow. test/run.py races for it too.
test "when an installer's changes race for the day's last one, just one is taken" {
  set_time_limit(120s)
  with_server(() => {
    Shop { ann, bo, cy, .. } = open_shop()
    _ = ann.readdress_often(999)
    amendment = json.object().put("revision", 1).put("details", window_of(:tempered)).finish()
    mending = address_body(1, "7 Ash Rd")
    calls = [
      (cy, ann.submit(window_of(:annealed)), "readdress", mending),
      (bo, bo.submit(window_of(:annealed)), "amend", amendment),
      (ann, ann.submit(window_of(:annealed)), "amend", amendment),
      (ann, ann.submit(window_of(:annealed)), "readdress", mending),
      (ann, ann.submit(window_of(:annealed)), "readdress", mending),
    ]
    statuses = tasks.map(calls, ((who, id, step, body)) => {
      who.client.post("/orders/{id}/{step}", body).status()
    })

    expect statuses[..2] == [200, 200] and statuses[2..].sorted() == [200, 409, 409]
  })
}
