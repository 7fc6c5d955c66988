// The shop's hazard rules, and the safety glass that they call for.
import json
import tasks
import server/scenarios { kill, start }
import ../main { with_server }
import ../order { Details }
import ../samples { door, size, window_of }
import ./helpers { add_rule, debit_in, door_rule, hire, open_shop, owner, refusal, Shop }

with scenarios

type Editor = Int where 0 <= it <= 2
type RulesEdit = reads(Editor) | adds(Editor) | resends(Editor) | crash
type RulesEdits = List<RulesEdit> where it.size <= 20

test "the shop supplies the hazard rules, and an order shows which ones cover it" {
  with_server(() => {
    Shop { ann, sue, cy, .. } = open_shop()
    id = ann.submit(window_of(:annealed))
    expect ann.client.get("/hazard-rules").status() == 404
    expect ann.set_rules("[]").status() == 403 and sue.set_rules("[]").status() == 403
    expect cy.set_rules(`[{"name":"low","max_sil_mm":800}]`).status() == 400

    expect cy.set_rules(door_rule).status() == 200
    expect ann.client.get("/hazard-rules").json_at("rules") == door_rule
    expect ann.order(id).json_at("hazards") == "[]"
    expect sue.correct(id, door()).json_at("hazards") == `["door"]`
  })
}

test "a hazard zone isn't approved without safety glass" {
  with_server(() => {
    Shop { ann, sue, cy, .. } = open_shop(door_rule)
    id = ann.submit(window_of(:annealed))
    _ = sue.correct(id, door())
    expect refusal(cy.step(id, "approve")) == "409 needs_safety_glass"

    _ = ann.amend(id, Details { opening: door(), glass: each(:tempered, :laminated) })
    expect cy.step(id, "approve").text_at("stage") == "approved"
  })
}

test "a new hazard rule stops an approved order from being cut in ordinary glass" {
  with_server(() => {
    shop = open_shop(door_rule)
    id = shop.approved_order(window_of(:annealed))
    _ = shop.cy.set_rules(`[{"name":"low","max_sill_mm":900}]`)
    expect refusal(shop.cy.step(id, "cut")) == "409 needs_safety_glass"
  })
}

test "a new hazard rule recalls no cut pane, and the installer pays if it's remade for that" {
  with_server(() => {
    shop = open_shop("[]")
    Shop { ann, cy, .. } = shop
    var bathroom = window_of(:annealed, 800)
    bathroom.opening.location.setting = :bathroom
    id = shop.cut_order(bathroom)
    expect cy.set_rules(`[{"name":"wet","setting":"bathroom"}]`).status() == 200

    shown = ann.order(id)
    expect shown.text_at("stage") == "cut" and shown.int_at("revision") == 4
    expect shown.json_at("hazards") == `["wet"]`

    remade = cy.remake(id, Details { ..bathroom, glass: :tempered }, size(800))
    expect debit_in(remade) == [ann.id, "57.60", "change"]
    expect remade.text_at("replacement.stage") == "surveyed"
    expect cy.step(remade.text_at("replacement.id"), "approve").text_at("stage") == "approved"
  })
}

test "new hazard rules replace all of the old ones, and each of them applies" {
  with_server(() => {
    Shop { ann, sue, cy, .. } = open_shop()
    id = ann.submit(window_of(:annealed))
    _ = sue.step(id, "confirm")
    _ = cy.set_rules(`[{"name":"everywhere"}]`)

    // Only the last of these covers the window.
    rules = `[{"name":"door","kind":"door"},{"name":"wet","setting":"bathroom"},`
      + `{"name":"large","max_sill_mm":900,"max_door_distance_mm":3000,"min_area_cm2":12000}]`
    expect cy.set_rules(rules).status() == 200
    kill()
    start([])
    expect ann.client.get("/hazard-rules").json_at("rules") == rules
    expect ann.order(id).json_at("hazards") == `["large"]`
    expect refusal(cy.step(id, "approve")) == "409 needs_safety_glass"

    expect cy.set_rules("[]").status() == 200
    expect cy.step(id, "approve").text_at("stage") == "approved"
  })
}

test "a list of hazard rules has to name their latest revision, which starts at 0" {
  with_server(() => {
    Shop { ann, cy, .. } = open_shop()
    expect cy.client.put("/hazard-rules", "\{\"rules\":{door_rule}}").status() == 400
    early = cy.put_rules(1, door_rule)
    expect refusal(early) == "409 stale_revision"
    expect early.text_at("message") == "That isn't the latest revision of the hazard rules."
    expect cy.client.get("/hazard-rules").status() == 404

    // The same list again raises it too.
    for latest in [0, 1] {
      expect cy.put_rules(latest, door_rule).int_at("revision") == latest + 1
    }

    for other in [Int.min_value(), -1, 0, 1, 3, 9, Int.max_value()] {
      expect refusal(cy.put_rules(other, "[]")) == "409 stale_revision"
      expect refusal(ann.put_rules(other, "[]")) == "403 wrong_role"
    }

    expect ann.client.get("/hazard-rules").body == "\{\"revision\":2,\"rules\":{door_rule}}"
  })
}

test "a hazard rule isn't lost when two people add to the list that they both read" {
  with_server(() => {
    Shop { ann, sue, cy, .. } = open_shop(door_rule)
    both_read = cy.client.get("/hazard-rules").body
    first = add_rule(cy.client, both_read, `{"name":"low","max_sill_mm":800}`)
    second = add_rule(owner(), both_read, `{"name":"wet","setting":"bathroom"}`)
    kill()
    start([])

    var low = window_of(:annealed)
    low.opening.location.sill_mm = 300
    id = ann.submit(low)
    _ = sue.step(id, "confirm")
    approval = cy.step(id, "approve")
    expect [first, second, approval].map(it => it.status()) == [200, 409, 409]
    expect refusal(second) == "409 stale_revision" and refusal(approval) == "409 needs_safety_glass"
    expect ann.client.get("/hazard-rules").body == first.body and first.int_at("revision") == 2
  })
}

// This counts no revisions. Each editor just sends back what they last read.
test "a list of hazard rules is replaced only by someone who has seen it" (edits: RulesEdits) {
  with_server(() => {
    editors = [hire("cy", "staff").client, hire("di", "staff").client, owner()]
    var last_read = List.filled(3, hire("ed", "staff").set_rules(door_rule).body)
    var is_up_to_date = [true; 3], acknowledged: List<Text> = ["door"]
    for at, step in edits {
      match step {
        :reads(who) => {
          last_read[who] = editors[who].get("/hazard-rules").body
          is_up_to_date[who] = true
        }
        :adds(who) | :resends(who) => {
          reply = if step is :adds(_) {
            add_rule(editors[who], last_read[who], json.object().put("name", "{at}").finish())
          } else {
            editors[who].put("/hazard-rules", last_read[who])
          }

          if reply.status() == 200 and step is :adds(_) { acknowledged.push("{at}") }
          saved = json.parse(owner().get("/hazard-rules").body)
          expect saved.at("rules").items().map(rule => rule.at("name").text()) == acknowledged
          expect reply.status() == if is_up_to_date[who] { 200 } else { 409 }
          if reply.status() == 200 { is_up_to_date = [false; 3] }
        }
        :crash => {
          kill()
          start([])
        }
      }
    }
  })
}

test "when several staff add a hazard rule at once, just one list is taken" {
  with_server(() => {
    Shop { cy, .. } = open_shop()
    all_read = cy.set_rules(door_rule).body
    staff = [cy.client, hire("di", "staff").client, owner()]
    replies = simulate(only: [], () => tasks.map_index(3, i => {
      add_rule(staff[i], all_read, json.object().put("name", "{i}").finish())
    }))

    statuses = replies.map(it => it.status())
    expect statuses.sorted() == [200, 409, 409]
    winner = statuses.find(200) else panic("one was taken")
    expect owner().get("/hazard-rules").text_at("rules.1.name") == "{winner}"
  })
}
