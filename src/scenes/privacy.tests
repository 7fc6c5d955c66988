// What one installer can learn of another's orders and debits, or do to them.
import server/access_test { Customer }
import server/scenarios { anonymous }
import server/two_worlds
import ../glass { Glass }
import ../main { with_server }
import ../opening { Opening, Setting }
import ../order { Details }
import ../samples { size, window_of }
import ./helpers { door_rule, hire, open_shop, owner, pass, pass_body, send_ruling, Shop, uphold }

with scenarios

// The customers that have to be kept apart are the installers. This gives one an order that has
// been through every step, and leaves work for each route to do.
fn set_up_installer(name: Str) -> Customer {
  installer = hire(name, "installer")
  (sue, cy) = (hire("surveyor", "surveyor"), hire("cutter", "staff"))
  shop = Shop { ann: installer, bo: installer, sue, cy }  // It has no other installer.
  var details = window_of(:annealed)
  details.opening.location.address = "{name}'s site"

  var wider = copy details
  wider.opening.size = size(1100)
  debits = List.filled_by(
    4,
    _ => cy.remake(shop.cut_order(details), wider, size(1000)).text_at("debit.id"),
  )
  for id in debits[1..] { _ = installer.dispute(id, name) }

  _ = uphold(debits[2])
  expect pass(debits[3], "shop").status() == 200
  id = installer.submit(details)
  _ = sue.correct(id, wider.opening)
  _ = installer.amend(id, details)
  expect installer.readdress(id, "{name}'s yard").status() == 200

  // The test can't make up a step's revision, so it needs a working one with each choice in it.
  for setting in Setting.all {
    var varied = copy details
    varied.opening.location.setting = setting
    expect sue.correct(id, Opening { ..varied.opening, kind: :door }).status() == 200
    expect installer.amend(id, varied).status() == 200
  }

  for glass in [Glass.laminated, :tempered, :annealed] {
    expect installer.amend(id, Details { ..details, glass }).status() == 200
  }

  Customer {
    people: [installer.client],
    staff: [owner(), cy.client, sue.client],
    staff_only: [
      "/people/*",
      "/disputes",
      "/debits/:id/ruling",
      "PUT /hazard-rules",
      "POST /orders/:id/* except /orders/:id/amend /orders/:id/readdress",
    ],
  }
}

// This notes two things as not tested, and neither can be set up. An account has no text in it (its
// claims are in debit_reads.stet), and nobody can be added as an owner.
test "each route keeps installers apart" {
  set_time_limit(5m)

  // Each installer's set-up has to send the same requests, so it can't name the rules' revision.
  access_test.run(
    scene => with_server(() => {
      _ = open_shop(door_rule)
      scene()
    }),
    set_up_installer,
    [:shared_reply("GET /hazard-rules")],
  )
}

test "one installer can't tell that another has an order or a debit" {
  two_worlds.run(with_server, worlds => {
    shop = open_shop(door_rule)
    id = shop.bo.submit(window_of(:annealed))
    expect shop.bo.amend(id, window_of(:laminated)).status() == 200
    expect shop.bo.readdress(id, "2 Oak St").status() == 200
    expect send_ruling(shop.bo.client, id, pass_body("shop")).status() == 403
    _ = worlds.secretly(
      owner: shop.ann.client,
      outsiders: [shop.bo.client, anonymous()],
      () => shop.ann.order(shop.debit(shop.ann)),
    )
  })
}

// The proofs don't say which rows are on which page. Ann's rows come between and after Bo's, so a
// page or a cursor that was made before hers were skipped would differ.
test "an installer's pages and cursors don't depend on another's orders, debits or disputes" {
  set_time_limit(120s)
  bo_has_a_later_row = each(false, true)
  two_worlds.run(with_server, worlds => {
    shop = open_shop(door_rule)
    Shop { ann, bo, .. } = shop
    open_id = bo.order(shop.debit(bo)).text_at("replaced_by")
    expect bo.amend(open_id, window_of(:laminated)).status() == 200
    expect bo.readdress(open_id, "2 Oak St").status() == 200
    expect send_ruling(bo.client, open_id, pass_body("shop")).status() == 403
    _ = worlds.secretly(
      owner: ann.client,
      outsiders: [bo.client],
      () => ann.dispute(shop.debit(ann)),
    )

    if bo_has_a_later_row { _ = shop.debit(bo) }
    worlds.also_get([
      "/orders?limit=2",
      "/orders?limit=3",
      "/orders?stage=remade&limit=1",
      "/orders/{open_id}/history?limit=1",
      "/accounts/{bo.id}/debits?limit=1",
    ])
  })
}
