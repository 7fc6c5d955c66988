// Lists and their pages.
import server/scenarios
import ../main { with_server }
import ../samples { window_of }
import ./helpers { door_rule, ids_in, open_shop, owner, Shop, waive }

with scenarios

test "each list has all of its rows, in order, across its pages" {
  with_server(() => {
    shop = open_shop(door_rule)
    Shop { ann, bo, sue, cy } = shop
    debits = [ann, bo, ann, ann].map(installer => shop.debit(installer))
    replacements = debits.map(id => cy.order(id).text_at("replaced_by"))
    (anns, bos) = ([debits[0], debits[2], debits[3]], [debits[1]])
    for id in anns { _ = ann.dispute(id) }
    _ = waive(anns[1])

    expect ids_in(sue.client, "/orders?") == (debits + replacements).sorted()
    expect ids_in(sue.client, "/orders?stage=submitted&") == replacements
    expect ids_in(bo.client, "/orders?") == [debits[1], replacements[1]]
    expect ids_in(ann.client, "/orders?stage=remade&") == anns
    expect ids_in(ann.client, "/accounts/{ann.id}/debits?") == anns
    expect ids_in(cy.client, "/accounts/{bo.id}/debits?") == bos
    expect ids_in(owner(), "/disputes?") == [anns[0], anns[2]]
  })
}

test "a page has 50 rows, unless it's asked for 1 to 200" {
  with_server(() => {
    Shop { ann, .. } = open_shop("[]")
    for _ in 0..51 { _ = ann.submit(window_of(:annealed, 800)) }

    first = ann.client.get("/orders")
    expect first.int_at("items.size") == 50
    last = ann.client.get("/orders?from={first.text_at("next")}")
    expect last.int_at("items.size") == 1 and not last.body.contains(`"next"`)

    expect ann.client.get("/orders?limit=200").int_at("items.size") == 51
    for limit in [0, 201] {
      expect ann.client.get("/orders?limit={limit}").status() == 400
    }
  })
}
