// Lists and their pages.
import server/scenarios
import ../main { with_server }
import ./helpers { door_rule, ids_in, open_shop, owner, Shop, waive }

with scenarios

test "each list has all of its rows, in order, across its pages" {
  with_server(() => {
    shop = open_shop(door_rule)
    Shop { ann, bo, sue, cy } = shop
    debits = [ann, bo, ann, ann].map(installer => shop.debit(installer))
    replacements = debits.map(id => cy.order(id).text_at("replaced_by"))
    (anns, bos) = ([debits[0], debits[2], debits[3]], [debits[1]])
    for id in anns { _ = ann.dispute(id) }
    _ = waive(anns[1])

    expect ids_in(sue.client, "/orders?") == (debits + replacements).sorted()
    expect ids_in(sue.client, "/orders?stage=submitted&") == replacements
    expect ids_in(bo.client, "/orders?") == [debits[1], replacements[1]]
    expect ids_in(ann.client, "/orders?stage=remade&") == anns
    expect ids_in(ann.client, "/accounts/{ann.id}/debits?") == anns
    expect ids_in(cy.client, "/accounts/{bo.id}/debits?") == bos
    expect ids_in(owner(), "/disputes?") == [anns[0], anns[2]]
  })
}
