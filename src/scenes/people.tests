// People and their tokens.
import json
import tasks
import server/scenarios { anonymous, kill, set_disk_fault, start, wait }
import ../main { with_server }
import ../samples { window_of }
import ./helpers { hire, owner, refusal, with_token }

with scenarios

test "only the owner adds people, whose tokens outlast a crash" {
  with_server(() => {
    hired = hire("ann", each("installer", "surveyor", "staff"))
    kill()
    start([])

    body = `{"name":"bo","role":"staff"}`
    expect refusal(hired.client.post("/people", body)) == "403 wrong_role"
    expect anonymous().post("/people", body).status() == 401
    expect with_token("eve", "a-token-that-was-never-issued").post("/people", body).status() == 401
    expect owner().post("/people", body).status() == 201
  })
}

test "a person needs a name, and can't be a second owner" {
  with_server(() => {
    expect owner().post("/people", `{"name":" ","role":"staff"}`).status() == 400
    expect owner().post("/people", `{"name":"bo","role":"owner"}`).status() == 400
  })
}

test "a retry doesn't add a person again, or show their token again" {
  with_server(() => {
    (client, body) = (owner().with_header("idempotency-key", "k"), `{"name":"Di","role":"staff"}`)
    added = client.post("/people", body)
    expect added.status() == 201 and refusal(client.post("/people", body)) == "409 already_done"

    listed = with_token("di", added.text_at("token")).get("/people")
    expect listed.int_at("items.size") == 1 and listed.text_at("items.0.name") == "Di"
  })
}

test "a token stops working once it's replaced or revoked" {
  with_server(() => {
    cy = hire("cy", "staff")
    expect cy.client.get("/people").text_at("items.0.id") == cy.id
    expect cy.client.post("/people/{cy.id}/token", "").status() == 403
    expect cy.client.delete("/people/{cy.id}/token").status() == 403

    renewed = with_token("cy", owner().post("/people/{cy.id}/token", "").text_at("token"))
    expect cy.client.get("/people").status() == 401
    expect renewed.get("/people").status() == 200

    expect owner().delete("/people/{cy.id}/token").status() == 204
    expect renewed.get("/people").status() == 401
    expect owner().get("/people").json_at("items.0.has_token") == "false"
    expect owner().delete("/people/nobody/token").status() == 404
  })
}

test "people are listed in pages, for the shop alone" {
  with_server(() => {
    (ann, sue) = (hire("ann", "installer"), hire("sue", "surveyor"))
    first = owner().get("/people?limit=1")
    expect first.int_at("items.size") == 1 and first.text_at("items.0.name") == "ann"
    expect owner().get("/people?from={first.text_at("next")}").text_at("items.0.name") == "sue"
    expect ann.client.get("/people").status() == 403 and sue.client.get("/people").status() == 403
  })
}

test "a write that races with its token's revocation is saved only if it's acknowledged" {
  with_server(() => {
    ann = hire("ann", "installer")
    statuses = simulate(only: [], () => tasks.map_index(2, i => match i {
      0 => owner().delete("/people/{ann.id}/token").status()
      else => ann.client.post("/orders", json.encode(window_of(:annealed))).status()
    }))

    saved = owner().get("/orders").int_at("items.size")
    expect statuses[0] == 204 and (statuses[1], saved) is (201, 1) | (401, 0)
  })
}

// Sign-in goes by what has been saved, so it lets Ann in, and only `check_caller` can stop her.
test "a write is refused if it signs in while its token is being revoked or replaced" {
  with_server(() => {
    (method, status) = each(("DELETE", 204), ("POST", 201))
    (ann, bo) = (hire("ann", "installer"), hire("bo", "installer"))
    set_disk_fault(:slow(200ms))
    replies = tasks.map_index(3, i => {
      if i == 0 { return owner().call(method, "/people/{ann.id}/token", "") }
      wait(100ms)
      [ann, bo][i - 1].client.post("/orders", json.encode(window_of(:annealed)))
    })

    expect replies[0].status() == status and replies[2].status() == 201
    expect refusal(replies[1]) == "401 token_revoked"
    saved = owner().get("/orders")
    expect saved.int_at("items.size") == 1 and saved.text_at("items.0.installer") == bo.id
  })
}
