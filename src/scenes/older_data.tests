// Data that earlier releases saved, oldest first.
import json
import server/scenarios { kill, start }
import ../blame { Inspection }
import ../glass { Money }
import ../main { with_data }
import ../samples { size, window_at, window_of, with_sill }
import ./helpers {
  door_rule, entry, hire, ids_in, measurers_in, open_shop, owner, pass, refusal, rehire, Shop,
  total_of, waived_of,
}

with scenarios

// The program saved this when a size had one measurer and the hazard rules had no revision. It has
// `door_rule`, and two tempered orders that Sue corrected from 800 x 1200 to 810 x 1200. Both were
// cut, and the first was remade at 810 x 1250.
const before_side_measurers = embed "../../test/before_side_measurers/"

// The program saved this before it kept histories. It has three runs of `remake_for_sues_sill`,
// which Ann disputed, and an annealed window that Sue corrected from 800 x 1200 to 810 x 1200.
const before_histories = embed "../../test/before_histories/"
const old_ann_id = "066464931aac900b62ce2ddf52c4df9f"
const old_sue_id = "066464931ab4605109ab2bb1fb83c58b"
const old_corrected_id = "066464931aeb107ecdc95961900c6a0b"
const old_disputed_id = "066464931ac7e87f35c63edea71934bd"
const old_upheld_id = "066464931af2e09120619946d7400e92"
const old_waived_id = "066464931b19f05ffb7fc48603f79f95"

// The program saved this before a pane had a first size. It has three laminated orders that were
// cut to 2000 x 2000. Two were trimmed to 200 x 2000, and one of those was remade.
const before_first_sizes = embed "../../test/before_first_sizes/"

test "a saved order's one measurer has both sides, saved rules have revision 1, and debits stay" {
  with_data(before_side_measurers, () => {
    (cy, sue_id) = (hire("cy", "staff"), "0664619b8811189ddbeeb530cbfa74cb")
    (remade_id, id) = ("0664619b8824a096820ea1ec05b8799a", "0664619b883c108ed6af3e8c6723e9b6")
    expect cy.client.get("/hazard-rules").body == "\{\"revision\":1,\"rules\":{door_rule}}"
    expect cy.client.get("/debits/{remade_id}").body
      == json.object()
        .put("id", remade_id)
        .put("payer", sue_id)
        .put("amount", Money(116.64))
        .put("cause", "mismeasured")
        .put("cut_to", size(810))
        .put("found", Inspection {
          pane: size(810),
          opening: size(810, 1250),
          opening_was_altered: false,
        })
        .put("debited_at", "2027-01-06T07:24:04.265Z")
        .put("passes", List<Text>())
        .finish()

    for at in ["", "pane."] { expect measurers_in(cy.order(id), at) == [sue_id, sue_id] }
    remade = cy.remake(id, window_of(:tempered, 810, 1250), size(810))
    expect remade.text_at("debit.payer") == sue_id and remade.json_at("debit.amount") == "116.64"
    expect refusal(cy.put_rules(0, "[]")) == "409 stale_revision"
    expect cy.put_rules(1, "[]").status() == 200

    // The disk now has rows of both kinds.
    kill()
    start([])
    expect cy.client.get("/hazard-rules").int_at("revision") == 2 and total_of(sue_id) == "233.28"
    expect measurers_in(cy.order(remade_id)) == [sue_id, sue_id]
    expect cy.history(id).map(it => it.step) == ["earlier", "remake"]
    expect measurers_in(cy.order(remade.text_at("replacement.id"))) == [sue_id, "shop"]
  })
}

test "an order that was saved without a history begins with one entry, which then stays" {
  with_data(before_histories, () => {
    (ann, id) = (rehire("ann", old_ann_id), old_corrected_id)
    earlier = entry(2, "earlier", none, "surveyed", window_of(:annealed, 810))
    first = ann.client.get("/orders/{id}/history").json_at("items.0")
    expect ann.history(id) == [earlier] and first == json.encode(earlier)
    expect ann.history(old_disputed_id) == [entry(5, "earlier", none, "remade", with_sill(900))]
    expect hire("bo", "installer").client.get("/orders/{id}/history").status() == 404

    for width in [820, 830] {
      expect ann.amend(id, window_of(:annealed, width)).status() == 200
    }

    kill()
    start([])
    expect ann.client.get("/orders/{id}/history").json_at("items.0") == first
    expect ann.history(id) == [
      earlier,
      entry(3, "amend", ann.id, "submitted", window_of(:annealed, 820)),
      entry(4, "amend", ann.id, "submitted", window_of(:annealed, 830)),
    ]
  })
}

test "an order that was saved without a history keeps its old address there when it's mended" {
  with_data(before_histories, () => {
    (ann, id) = (rehire("ann", old_ann_id), old_corrected_id)
    expect ann.readdress(id, "1A Elm St").text_at("surveyor") == old_sue_id
    kill()
    start([])
    expect ann.history(id) == [
      entry(2, "earlier", none, "surveyed", window_at("1 Elm St", :annealed, 810)),
      entry(3, "readdress", ann.id, "surveyed", window_at("1A Elm St", :annealed, 810)),
    ]
  })
}

test "a saved dispute can be passed if it's open, and stays settled if it isn't" {
  with_data(before_histories, () => {
    expect ids_in(owner(), "/disputes?") == [old_disputed_id]
    expect owner().get("/debits/{old_disputed_id}").json_at("passes") == "[]"
    expect pass(old_disputed_id, old_sue_id).text_at("passes.0.reason") == "I gave 700"
    kill()
    start([])

    ann = rehire("ann", old_ann_id)
    for id in [old_upheld_id, old_waived_id] {
      expect refusal(pass(id, old_sue_id)) == "409 already_ruled"
      expect refusal(ann.dispute(id)) == "409 already_disputed"
    }

    expect [total_of(ann.id), waived_of(ann.id), total_of(old_sue_id)]
      == ["57.60", "57.60", "57.60"]
  })
}

test "a surveyor of a saved order still took part once it no longer names her" {
  with_data(before_histories, () => {
    (ann, id) = (rehire("ann", old_ann_id), old_corrected_id)
    (shop, sam) = (open_shop(), hire("sam", "surveyor"))
    _ = ann.amend(id, window_of(:annealed, 820))
    _ = sam.step(id, "confirm")
    shop.approve_and_cut(id)
    expect shop.cy.remake(id, window_of(:tempered, 820), size(820)).status() == 201
    expect not ann.order(id).contains(old_sue_id)

    _ = ann.dispute(id)
    expect pass(id, old_sue_id).text_at("payer") == old_sue_id
  })
}

test "a saved pane counts as first cut at its saved size, and a saved debit stays as it is" {
  with_data(before_first_sizes, () => {
    shop = Shop { ..open_shop(), ann: rehire("ann", "066469690bed883d40b4af702b86b265") }
    remade_id = "066469690c08e0da39ade78796ded9e6"
    trimmed_id = "066469690c10b0b3aa808bae202b1531"
    whole_id = "066469690c14986a9a159ae281e2b9aa"
    expect owner().get("/debits/{remade_id}").json_at("amount") == "56.00"

    shop.trim(whole_id, window_of(:laminated, 200, 2000))
    kill()
    start([])
    for (id, amount) in [(trimmed_id, "56.00"), (whole_id, "560.00")] {
      remade = shop.cy.remake(id, window_of(:laminated, 2000, 2000), size(200, 2000))
      expect remade.json_at("debit.amount") == amount
    }

    expect total_of(shop.ann.id) == "672.00"
  })
}
