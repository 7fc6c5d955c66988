// A search for requests that break a rule, whatever their subject.
import json
import server/access_test { Customer }
import server/request_search
import server/scenarios
import ../main { with_server }
import ../samples { size, window, window_of }
import ./helpers { door_rule, hire, owner, pass, waive }

with scenarios

// The search replays this many times, so it takes just one order through every step.
fn set_up_every_role(name: Str) -> Customer {
  (ann, sue, cy) =
    (hire(name, "installer"), hire("{name}-sue", "surveyor"), hire("{name}-cy", "staff"))
  _ = cy.set_rules(door_rule)
  id = ann.submit(window_of(:annealed))
  steps = [
    (ann, "amend", json.object().put("details", window_of(:tempered))),
    (sue, "confirm", json.object()),
    (sue, "correct", json.object().put("opening", window(1010))),
    (cy, "approve", json.object()),
    (ann, "readdress", json.object().put("address", "2 Oak St")),
    (cy, "cut", json.object()),
    (
      cy,
      "remake",
      json.object().put("details", window_of(:tempered)).put("measured_pane", size(1010)),
    ),
  ]
  for done, (who, step, body) in steps {
    expect who.client.post("/orders/{id}/{step}", body.put("revision", done + 1).finish()).status()
      < 300
  }

  _ = sue.dispute(id)
  _ = pass(id, ann.id)
  _ = ann.dispute(id)
  _ = waive(id)
  Customer { people: [owner(), cy.client, sue.client, ann.client] }
}

// This sends generated requests, as every role, and fails if one panics or gets a 500.
test "no sequence of requests breaks a rule" (seed: request_search.Seed) {
  set_time_limit(5m)
  request_search.run(with_server, seed, set_up_every_role)
}
