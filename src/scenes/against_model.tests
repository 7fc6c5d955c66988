// Takes generated steps with both the server and the model in model.tests, and compares them.
import json
import server/scenarios { Reply, kill, start }
import ../main { with_server }
import ../order { Details }
import ../samples { at_address, size, window_of }
import ./helpers {
  door_rule, entry, ids_in, measurers_in, open_shop, owner, pass, Shop, total_of, uphold, waive,
  waived_of,
}
import ./model { Appeal, Done, Length, Model, Owed, Sides, Step, Wish }

with scenarios

// Chance seldom takes an order as far as its cutting, so a move may try that before its own step.
data Move { cuts_first: Bool, step: Step }
type Moves = List<Move> where it.size <= 12

// Chance seldom has the right person dispute a debit, so they may try that before each appeal.
type Appeals = List<(Bool, Appeal)> where it.size <= 4

fn details_of(wish: Wish) -> Details {
  var details = window_of(wish.glass, wish.sides[0].mm, wish.sides[1].mm)
  if wish.is_door { details.opening.kind = :door }
  at_address(wish.street.name, details)
}

fn as_money(cents: Int) -> Text { "{cents / 100}.{(cents % 100).zero_pad(2)}" }

fn send(shop: Shop, id: Str, ordered: Wish, step: Step) -> Reply {
  match step {
    :installer_amends(wish) => shop.ann.amend(id, details_of(wish))
    :shop_amends(wish) => shop.cy.amend(id, details_of(wish))
    :installer_readdresses(street) => shop.ann.readdress(id, street.name)
    :shop_readdresses(street) => shop.cy.readdress(id, street.name)
    :correct(sides, is_door) =>
      shop.sue.correct(id, details_of(Wish { ..ordered, sides, is_door }).opening)
    :confirm => shop.sue.step(id, "confirm")
    :approve => shop.cy.step(id, "approve")
    :cut => shop.cy.step(id, "cut")
    :make_doors_hazards(are_hazards) =>
      shop.cy.set_rules(if are_hazards { door_rule } else { "[]" })
    :remake(wish, measured, was_altered) =>
      shop.cy.remake(id, details_of(wish), size(measured[0].mm, measured[1].mm), was_altered)
  }
}

fn send_appeal(shop: Shop, id: Str, appeal: Appeal) -> Reply {
  match appeal {
    :dispute(:ann) => shop.ann.dispute(id)
    :dispute(:sue) => shop.sue.dispute(id)
    :dispute(:shop) => shop.cy.dispute(id)
    :uphold => uphold(id)
    :waive => waive(id)
    :pass(:ann) => pass(id, shop.ann.id)
    :pass(:sue) => pass(id, shop.sue.id)
    :pass(:shop) => pass(id, "shop")
  }
}

// Makes the appeals of both the server's debit and the model's.
fn appeal_both(shop: Shop, id: Str, edit owed: Owed, appeals: Appeals) {
  for (disputes_first, last) in appeals {
    tried: List<Appeal> = if disputes_first {
      [:dispute(:ann), :dispute(:sue), last]
    } else {
      [last]
    }

    for appeal in tried {
      expect (send_appeal(shop, id, appeal).status() == 200) == owed.apply(appeal)
    }

    expect owner().get("/debits/{id}").int_at("passes.size") == owed.passes
  }
}

test "the server agrees with a plain model" (
  moves: Moves,
  width: Length,
  needed: Wish?,
  appeals: Appeals,
) {
  with_server(() => {
    shop = open_shop(door_rule)
    ids = Map.of_pairs([
      ("ann", shop.ann.id),
      ("sue", shop.sue.id),
      ("cy", shop.cy.id),
      ("shop", Text("shop")),
    ])
    var expected = Model(), id = shop.ann.submit(details_of(expected.wish))

    // Chance seldom cuts a pane well whose sides have different measurers, so a run may begin so.
    var first_moves = List<Move>()
    if needed is some(wish) {
      corrected: Sides = [width, :middle]
      first_moves.push(Move { cuts_first: false, step: :correct(corrected, false) })
      first_moves.push(Move { cuts_first: true, step: :remake(wish, corrected, false) })
    }

    for move in first_moves + moves {
      steps: List<Step> = if move.cuts_first {
        [:confirm, :approve, :cut, move.step]
      } else {
        [move.step]
      }

      for step in steps {
        reply = send(shop, id, expected.wish, step)
        success = if step is :remake(_, _, _) { 201 } else { 200 }
        expect reply.status() == if expected.apply(step) { success } else { 409 }
        if reply.status() == 201 { id = reply.text_at("replacement.id") }
      }

      shown = shop.ann.order(id)
      expect shown.text_at("stage") == expected.stage()
      expect measurers_in(shown) == expected.measurers.map(name => ids[name])
      if expected.pane is some(pane) {
        expect measurers_in(shown, "pane.") == pane.measurers.map(name => ids[name])
      }

      expect shown.json_at("details") == json.encode(details_of(expected.wish))
    }

    order_ids = ids_in(shop.ann.client, "/orders?")
    var debits = copy expected.debits
    for at in 0..debits.size {
      expect owner().get("/debits/{order_ids[at]}").text_at("payer") == ids[debits[at].payer]
      appeal_both(shop, order_ids[at], edit debits[at], appeals)
    }

    kill()
    start([])
    for payer in ["ann", "sue", "shop"] {
      own = debits.filter(it => it.payer == payer)
      expect total_of(ids[payer])
        == as_money(own.filter(it => not it.is_waived).sum(it => it.cents))
      expect waived_of(ids[payer]) == as_money(own.filter(it => it.is_waived).sum(it => it.cents))
    }

    histories = order_ids.map(order_id => shop.ann.history(order_id))
    expect histories == expected.histories.map(steps => List.filled_by(steps.size, at => {
      Done { step, by, stage, wish } = steps[at]
      entry(at + 1, step, ids[by], stage, details_of(wish))
    }))
  })
}
