// These tests run the real server on a simulated network, disk and clock.
import json
import server/access_test { Customer }
import server/request_search
import server/scenarios { Reply, anonymous, kill, start }
import server/two_worlds
import ./glass { Glass }
import ./opening { Opening, Setting }
import ./order { Details }
import ./samples { at_address, size, window, window_of }
import ./scenes/helpers {
  door_rule, entry, hire, ids_in, measurers_in, open_shop, owner, pass, pass_body, send_ruling,
  server_settings, Shop, total_of, uphold, waive, waived_of,
}
import ./scenes/model { Appeal, Done, Length, Model, Owed, Sides, Step, Wish }

with scenarios

pub fn with_server(scene: fn()) { scenarios.run(main, settings: server_settings, scene) }

// Starts the server on a data folder that has these files.
pub fn with_data(saved: [(Str, [u8])], scene: fn()) {
  paths = saved.map(((name, _)) => "data/{name}")
  files = List.filled_by(paths.size, i => (paths[i][..], saved[i].1))
  scenarios.run(main, settings: server_settings, files: files, scene)
}

// The customers that have to be kept apart are the installers. This gives one an order that has
// been through every step, and leaves work for each route to do.
fn set_up_installer(name: Str) -> Customer {
  installer = hire(name, "installer")
  (sue, cy) = (hire("surveyor", "surveyor"), hire("cutter", "staff"))
  shop = Shop { ann: installer, bo: installer, sue, cy }
  var details = window_of(:annealed)
  details.opening.location.address = "{name}'s site"

  var wider = copy details
  wider.opening.size = size(1100)
  debits = List.filled_by(
    4,
    _ => cy.remake(shop.cut_order(details), wider, size(1000)).text_at("debit.id"),
  )
  for id in debits[1..] { _ = installer.dispute(id, name) }

  _ = uphold(debits[2])
  expect pass(debits[3], "shop").status() == 200
  id = installer.submit(details)
  _ = sue.correct(id, wider.opening)
  _ = installer.amend(id, details)
  expect installer.readdress(id, "{name}'s yard").status() == 200

  // The test can't make up a step's revision, so it needs a working one with each choice in it.
  for setting in Setting.all {
    var varied = copy details
    varied.opening.location.setting = setting
    expect sue.correct(id, Opening { ..varied.opening, kind: :door }).status() == 200
    expect installer.amend(id, varied).status() == 200
  }

  for glass in [Glass.laminated, :tempered, :annealed] {
    expect installer.amend(id, Details { ..details, glass }).status() == 200
  }

  Customer {
    people: [installer.client],
    staff: [owner(), cy.client, sue.client],
    staff_only: [
      "/people/*",
      "/disputes",
      "/debits/:id/ruling",
      "PUT /hazard-rules",
      "POST /orders/:id/* except /orders/:id/amend /orders/:id/readdress",
    ],
  }
}

// This notes two things as not tested, and neither can be set up. An account has no text in it (its
// claims are in debit_reads.stet), and nobody can be added as an owner.
test "each route keeps installers apart" {
  set_time_limit(5m)

  // Each installer's set-up has to send the same requests, so it can't name the rules' revision.
  access_test.run(
    scene => with_server(() => {
      _ = open_shop(door_rule)
      scene()
    }),
    set_up_installer,
    [:shared_reply("GET /hazard-rules")],
  )
}

// This sends generated requests, as every role, and fails if one panics or gets a 500.
test "no sequence of requests breaks a rule" (seed: request_search.Seed) {
  set_time_limit(5m)
  request_search.run(with_server, seed, set_up_every_role)
}

// The search replays this many times, so it takes just one order through every step.
fn set_up_every_role(name: Str) -> Customer {
  (ann, sue, cy) =
    (hire(name, "installer"), hire("{name}-sue", "surveyor"), hire("{name}-cy", "staff"))
  _ = cy.set_rules(door_rule)
  id = ann.submit(window_of(:annealed))
  steps = [
    (ann, "amend", json.object().put("details", window_of(:tempered))),
    (sue, "confirm", json.object()),
    (sue, "correct", json.object().put("opening", window(1010))),
    (cy, "approve", json.object()),
    (ann, "readdress", json.object().put("address", "2 Oak St")),
    (cy, "cut", json.object()),
    (
      cy,
      "remake",
      json.object().put("details", window_of(:tempered)).put("measured_pane", size(1010)),
    ),
  ]
  for done, (who, step, body) in steps {
    expect who.client.post("/orders/{id}/{step}", body.put("revision", done + 1).finish()).status()
      < 300
  }

  _ = sue.dispute(id)
  _ = pass(id, ann.id)
  _ = ann.dispute(id)
  _ = waive(id)
  Customer { people: [owner(), cy.client, sue.client, ann.client] }
}

test "one installer can't tell that another has an order or a debit" {
  two_worlds.run(with_server, worlds => {
    shop = open_shop(door_rule)
    id = shop.bo.submit(window_of(:annealed))
    expect shop.bo.amend(id, window_of(:laminated)).status() == 200
    expect shop.bo.readdress(id, "2 Oak St").status() == 200
    expect send_ruling(shop.bo.client, id, pass_body("shop")).status() == 403
    _ = worlds.secretly(
      owner: shop.ann.client,
      outsiders: [shop.bo.client, anonymous()],
      () => shop.ann.order(shop.debit(shop.ann)),
    )
  })
}

// The proofs don't say which rows are on which page. Ann's rows come between and after Bo's, so a
// page or a cursor that was made before hers were skipped would differ.
test "an installer's pages and cursors don't depend on another's orders, debits or disputes" {
  set_time_limit(120s)
  bo_has_a_later_row = each(false, true)
  two_worlds.run(with_server, worlds => {
    shop = open_shop(door_rule)
    Shop { ann, bo, .. } = shop
    open_id = bo.order(shop.debit(bo)).text_at("replaced_by")
    expect bo.amend(open_id, window_of(:laminated)).status() == 200
    expect bo.readdress(open_id, "2 Oak St").status() == 200
    expect send_ruling(bo.client, open_id, pass_body("shop")).status() == 403
    _ = worlds.secretly(
      owner: ann.client,
      outsiders: [bo.client],
      () => ann.dispute(shop.debit(ann)),
    )

    if bo_has_a_later_row { _ = shop.debit(bo) }
    worlds.also_get([
      "/orders?limit=2",
      "/orders?limit=3",
      "/orders?stage=remade&limit=1",
      "/orders/{open_id}/history?limit=1",
      "/accounts/{bo.id}/debits?limit=1",
    ])
  })
}

fn details_of(wish: Wish) -> Details {
  var details = window_of(wish.glass, wish.sides[0].mm, wish.sides[1].mm)
  if wish.is_door { details.opening.kind = :door }
  at_address(wish.street.name, details)
}

fn send(shop: Shop, id: Str, ordered: Wish, step: Step) -> Reply {
  match step {
    :installer_amends(wish) => shop.ann.amend(id, details_of(wish))
    :shop_amends(wish) => shop.cy.amend(id, details_of(wish))
    :installer_readdresses(street) => shop.ann.readdress(id, street.name)
    :shop_readdresses(street) => shop.cy.readdress(id, street.name)
    :correct(sides, is_door) =>
      shop.sue.correct(id, details_of(Wish { ..ordered, sides, is_door }).opening)
    :confirm => shop.sue.step(id, "confirm")
    :approve => shop.cy.step(id, "approve")
    :cut => shop.cy.step(id, "cut")
    :make_doors_hazards(are_hazards) =>
      shop.cy.set_rules(if are_hazards { door_rule } else { "[]" })
    :remake(wish, measured, was_altered) =>
      shop.cy.remake(id, details_of(wish), size(measured[0].mm, measured[1].mm), was_altered)
  }
}

// Chance seldom takes an order as far as its cutting, so a move may try that before its own step.
data Move { cuts_first: Bool, step: Step }
type Moves = List<Move> where it.size <= 12

// Chance seldom has the right person dispute a debit, so they may try that before each appeal.
type Appeals = List<(Bool, Appeal)> where it.size <= 4

fn send_appeal(shop: Shop, id: Str, appeal: Appeal) -> Reply {
  match appeal {
    :dispute(:ann) => shop.ann.dispute(id)
    :dispute(:sue) => shop.sue.dispute(id)
    :dispute(:shop) => shop.cy.dispute(id)
    :uphold => uphold(id)
    :waive => waive(id)
    :pass(:ann) => pass(id, shop.ann.id)
    :pass(:sue) => pass(id, shop.sue.id)
    :pass(:shop) => pass(id, "shop")
  }
}

// Makes the appeals of both the server's debit and the model's.
fn appeal_both(shop: Shop, id: Str, edit owed: Owed, appeals: Appeals) {
  for (disputes_first, last) in appeals {
    tried: List<Appeal> = if disputes_first {
      [:dispute(:ann), :dispute(:sue), last]
    } else {
      [last]
    }

    for appeal in tried {
      expect (send_appeal(shop, id, appeal).status() == 200) == owed.apply(appeal)
    }

    expect owner().get("/debits/{id}").int_at("passes.size") == owed.passes
  }
}

fn as_money(cents: Int) -> Text { "{cents / 100}.{(cents % 100).zero_pad(2)}" }

test "the server agrees with a plain model" (
  moves: Moves,
  width: Length,
  needed: Wish?,
  appeals: Appeals,
) {
  with_server(() => {
    shop = open_shop(door_rule)
    ids = Map.of_pairs([
      ("ann", shop.ann.id),
      ("sue", shop.sue.id),
      ("cy", shop.cy.id),
      ("shop", Text("shop")),
    ])
    var expected = Model(), id = shop.ann.submit(details_of(expected.wish))

    // Chance seldom cuts a pane well whose sides have different measurers, so a run may begin so.
    var first_moves = List<Move>()
    if needed is some(wish) {
      corrected: Sides = [width, :middle]
      first_moves.push(Move { cuts_first: false, step: :correct(corrected, false) })
      first_moves.push(Move { cuts_first: true, step: :remake(wish, corrected, false) })
    }

    for move in first_moves + moves {
      steps: List<Step> = if move.cuts_first {
        [:confirm, :approve, :cut, move.step]
      } else {
        [move.step]
      }

      for step in steps {
        reply = send(shop, id, expected.wish, step)
        success = if step is :remake(_, _, _) { 201 } else { 200 }
        expect reply.status() == if expected.apply(step) { success } else { 409 }
        if reply.status() == 201 { id = reply.text_at("replacement.id") }
      }

      shown = shop.ann.order(id)
      expect shown.text_at("stage") == expected.stage()
      expect measurers_in(shown) == expected.measurers.map(name => ids[name])
      if expected.pane is some(pane) {
        expect measurers_in(shown, "pane.") == pane.measurers.map(name => ids[name])
      }

      expect shown.json_at("details") == json.encode(details_of(expected.wish))
    }

    order_ids = ids_in(shop.ann.client, "/orders?")
    var debits = copy expected.debits
    for at in 0..debits.size {
      expect owner().get("/debits/{order_ids[at]}").text_at("payer") == ids[debits[at].payer]
      appeal_both(shop, order_ids[at], edit debits[at], appeals)
    }

    kill()
    start([])
    for payer in ["ann", "sue", "shop"] {
      own = debits.filter(it => it.payer == payer)
      expect total_of(ids[payer])
        == as_money(own.filter(it => not it.is_waived).sum(it => it.cents))
      expect waived_of(ids[payer]) == as_money(own.filter(it => it.is_waived).sum(it => it.cents))
    }

    histories = order_ids.map(order_id => shop.ann.history(order_id))
    expect histories == expected.histories.map(steps => List.filled_by(steps.size, at => {
      Done { step, by, stage, wish } = steps[at]
      entry(at + 1, step, ids[by], stage, details_of(wish))
    }))
  })
}
