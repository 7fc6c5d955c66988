// These tests run the real server on a simulated network, disk and clock.
import server/scenarios { anonymous, kill, start }
import ./scenes { hire, owner, refusal, server_settings, with_token }

with scenarios

fn with_server(scene: fn()) { scenarios.run(main, settings: server_settings, scene) }

test "only the owner adds people, whose tokens outlast a crash" {
  with_server(() => {
    hired = hire("ann", each("installer", "surveyor", "staff"))
    kill()
    start([])

    body = `{"name":"bo","role":"staff"}`
    expect refusal(hired.client.post("/people", body)) == "403 wrong_role"
    expect anonymous().post("/people", body).status() == 401
    expect with_token("eve", "a-token-that-was-never-issued").post("/people", body).status() == 401
    expect owner().post("/people", body).status() == 201
  })
}

test "a person needs a name, and can't be a second owner" {
  with_server(() => {
    expect owner().post("/people", `{"name":" ","role":"staff"}`).status() == 400
    expect owner().post("/people", `{"name":"bo","role":"owner"}`).status() == 400
  })
}
