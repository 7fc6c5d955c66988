// These tests run the real server on a simulated network, disk and clock.
import server/scenarios { anonymous, kill, start }
import ./scenes { hire, owner, refusal, server_settings, with_token }

with scenarios

fn with_server(scene: fn()) { scenarios.run(main, settings: server_settings, scene) }

test "only the owner adds people, whose tokens outlast a crash" {
  with_server(() => {
    hired = hire("ann", each("installer", "surveyor", "staff"))
    kill()
    start([])

    body = `{"name":"bo","role":"staff"}`
    expect refusal(hired.client.post("/people", body)) == "403 wrong_role"
    expect anonymous().post("/people", body).status() == 401
    expect with_token("eve", "a-token-that-was-never-issued").post("/people", body).status() == 401
    expect owner().post("/people", body).status() == 201
  })
}

test "a person needs a name, and can't be a second owner" {
  with_server(() => {
    expect owner().post("/people", `{"name":" ","role":"staff"}`).status() == 400
    expect owner().post("/people", `{"name":"bo","role":"owner"}`).status() == 400
  })
}

test "a token stops working once it's replaced or revoked" {
  with_server(() => {
    cy = hire("cy", "staff")
    expect cy.client.get("/people").text_at("items.0.id") == cy.id
    expect cy.client.post("/people/{cy.id}/token", "").status() == 403
    expect cy.client.delete("/people/{cy.id}/token").status() == 403

    renewed = with_token("cy", owner().post("/people/{cy.id}/token", "").text_at("token"))
    expect cy.client.get("/people").status() == 401
    expect renewed.get("/people").status() == 200

    expect owner().delete("/people/{cy.id}/token").status() == 204
    expect renewed.get("/people").status() == 401
    expect owner().get("/people").json_at("items.0.has_token") == "false"
    expect owner().delete("/people/nobody/token").status() == 404
  })
}

test "people are listed in pages, for the shop alone" {
  with_server(() => {
    (ann, sue) = (hire("ann", "installer"), hire("sue", "surveyor"))
    first = owner().get("/people?limit=1")
    expect first.int_at("items.size") == 1 and first.text_at("items.0.name") == "ann"
    expect owner().get("/people?from={first.text_at("next")}").text_at("items.0.name") == "sue"
    expect ann.client.get("/people").status() == 403 and sue.client.get("/people").status() == 403
  })
}
