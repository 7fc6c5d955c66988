// Helpers for the tests that run the real server on a simulated network, disk and clock. One that
// only a single subject needs is at the top of that subject's file.
import json { Json }
import server/scenarios { Reply, TestClient, as_user }
import ../opening { Dimensions, Opening }
import ../order { Details }
import ../samples { size, window_of, with_sill }

const owner_token = "a-long-token-for-the-owner"
pub const server_settings: List<Text> = ["OWNER_TOKEN={owner_token}"]

pub const door_rule = `[{"name":"door","kind":"door"}]`
pub const low_rule = `[{"name":"low","max_sill_mm":800}]`

// People

pub fn with_token(name: Str, token: Str) -> TestClient {
  as_user(name).with_header("authorization", "Bearer {token}")
}

pub fn owner() -> TestClient { with_token("owner", owner_token) }

pub data Hired { id: Text, client: TestClient }

pub fn hire(name: Str, role: Str) -> Hired {
  reply = owner().post("/people", json.object().put("name", name).put("role", role).finish())
  Hired { id: reply.text_at("id"), client: with_token(name, reply.text_at("token")) }
}

// Gives someone who was hired earlier a new token.
pub fn rehire(name: Str, id: Str) -> Hired {
  Hired { id, client: with_token(name, owner().post("/people/{id}/token", "").text_at("token")) }
}

pub data Shop { ann: Hired, bo: Hired, sue: Hired, cy: Hired }

// Ann and Bo install, Sue surveys, and Cy cuts. Cy supplies `rules` as the first hazard rules.
pub fn open_shop(rules: Str? = none) -> Shop {
  shop = Shop {
    ann: hire("ann", "installer"),
    bo: hire("bo", "installer"),
    sue: hire("sue", "surveyor"),
    cy: hire("cy", "staff"),
  }

  if rules is some(list) { expect shop.cy.put_rules(0, list).status() == 200 }
  shop
}

// Replies

// The status and the error's code, as in "409 frozen".
pub fn refusal(reply: Reply) -> Text { "{reply.status()} {reply.text_at("error")}" }

// The measurers of the width and the height, of the order or the pane whose fields begin with `at`.
pub fn measurers_in(reply: Reply, at: Str = "") -> List<Text> {
  [reply.text_at("{at}width_measurer"), reply.text_at("{at}height_measurer")]
}

// The payer, the amount and the cause of the debit in a remake's reply.
pub fn debit_in(remade: Reply) -> List<Text> {
  [remade.text_at("debit.payer"), remade.json_at("debit.amount"), remade.text_at("debit.cause")]
}

// Follows a list's cursors to its end, with one item on each page.
pub fn ids_in(client: TestClient, path: Str) -> List<Text> {
  var ids = List<Text>(), from = ""
  loop {
    page = json.parse(client.get("{path}limit=1&from={from}").body)
    expect page.at("items").items().count() <= 1
    for item in page.at("items").items() { ids.push(item.at("id").text()) }
    from = page.at("next").opt_text() else return ids
  }
}

// Hazard rules

pub fn Hired.put_rules(self, revision: Int, rules: Str) -> Reply {
  @client.put("/hazard-rules", "\{\"revision\":{revision},\"rules\":{rules}}")
}

// Replaces the rules, naming their latest revision.
pub fn Hired.set_rules(self, rules: Str) -> Reply {
  shown = owner().get("/hazard-rules")
  @put_rules(if shown.status() == 404 { 0 } else { shown.int_at("revision") }, rules)
}

// Sends back the reply to an earlier GET of the hazard rules, with one more rule in its list.
pub fn add_rule(client: TestClient, read_earlier: Str, rule: Str) -> Reply {
  client.put("/hazard-rules", read_earlier.replace("]", ",{rule}]"))
}

// Single steps with an order

// Returns the new order's id.
pub fn Hired.submit(self, details: Details) -> Text {
  @client.post("/orders", json.encode(details)).text_at("id")
}

pub fn Hired.order(self, id: Str) -> Reply { @client.get("/orders/{id}") }

// Starts a request's body with the order's latest revision.
pub fn seen(id: Str) -> json.Writer {
  json.object().put("revision", owner().get("/orders/{id}").int_at("revision"))
}

// Takes a step that needs only the revision, such as "confirm".
pub fn Hired.step(self, id: Str, name: Str) -> Reply {
  @client.post("/orders/{id}/{name}", seen(id).finish())
}

pub fn Hired.amend(self, id: Str, details: Details) -> Reply {
  @client.post("/orders/{id}/amend", seen(id).put("details", details).finish())
}

pub fn address_body(revision: Int, address: Str) -> Text {
  json.object().put("revision", revision).put("address", address).finish()
}

pub fn Hired.readdress(self, id: Str, address: Str) -> Reply {
  @client.post("/orders/{id}/readdress", seen(id).put("address", address).finish())
}

pub fn Hired.correct(self, id: Str, opening: Opening) -> Reply {
  @client.post("/orders/{id}/correct", seen(id).put("opening", opening).finish())
}

pub fn remake_body(
  id: Str,
  details: Details,
  measured_pane: Dimensions,
  was_altered: Bool? = none,
) -> Text {
  body = seen(id).put("details", details).put("measured_pane", measured_pane)
  flag = was_altered else return body.finish()
  body.put("opening_was_altered", flag).finish()
}

// `was_altered` is sent as `opening_was_altered`, which is left out if it's none.
pub fn Hired.remake(
  self,
  id: Str,
  details: Details,
  measured_pane: Dimensions,
  was_altered: Bool? = none,
) -> Reply {
  @client.post("/orders/{id}/remake", remake_body(id, details, measured_pane, was_altered))
}

// Several steps, each of which has to be accepted

// Cy takes a surveyed order to its cut.
pub fn Shop.approve_and_cut(self, id: Str) {
  for step in ["approve", "cut"] { expect @cy.step(id, step).status() == 200 }
}

// Sue and Cy take a submitted order to its cut.
pub fn Shop.confirm_and_cut(self, id: Str) {
  expect @sue.step(id, "confirm").status() == 200
  @approve_and_cut(id)
}

// Ann submits an order, and Sue corrects its size. Returns its id.
pub fn Shop.corrected_order(self, details: Details, corrected: Dimensions) -> Text {
  id = @ann.submit(details)
  expect @sue.correct(id, Opening { ..details.opening, size: corrected }).status() == 200
  id
}

// Takes a new order of Ann's as far as its approval, and returns its id.
pub fn Shop.approved_order(self, details: Details) -> Text {
  id = @ann.submit(details)
  expect @sue.step(id, "confirm").status() == 200
  expect @cy.step(id, "approve").status() == 200
  id
}

// Takes a new order of Ann's as far as its cut, and returns its id.
pub fn Shop.cut_order(self, details: Details) -> Text {
  id = @ann.submit(details)
  @confirm_and_cut(id)
  id
}

// Ann amends a cut order to these details, and it goes through its stages again.
pub fn Shop.trim(self, id: Str, details: Details) {
  expect @ann.amend(id, details).status() == 200
  @confirm_and_cut(id)
}

// Submits an order, readdresses it this many times, and returns its id.
pub fn Hired.readdress_often(self, times: Int) -> Text {
  id = @submit(window_of(:annealed))
  for revision in 1..=times {
    reply = @client.post("/orders/{id}/readdress", address_body(revision, "{revision} Oak Ave"))
    expect reply.status() == 200
  }

  id
}

// Remakes a new order that this installer measured wrong, which costs them 144.00. Returns the id
// of the order and its debit.
pub fn Shop.debit(self, installer: Hired) -> Text {
  id = installer.submit(window_of(:tempered))
  @confirm_and_cut(id)
  @cy.remake(id, window_of(:tempered, 1100), size(1000)).text_at("debit.id")
}

// Sue corrects Ann's true sill of 700 to 900, which takes it out of `low_rule`. So annealed glass
// is cut, and remade in tempered. That costs Ann 57.60. Returns the id of the order and its debit.
pub fn Shop.remake_for_sues_sill(self) -> Text {
  id = @ann.submit(with_sill(700))
  expect @cy.step(id, "approve").status() == 409
  expect @sue.correct(id, with_sill(900).opening).status() == 200
  expect owner().post("/orders/{id}/approve", seen(id).finish()).status() == 200
  expect @cy.step(id, "cut").status() == 200
  expect @cy.remake(id, with_sill(700, :tempered), size(800)).status() == 201
  id
}

// Histories

// An entry in an order's history, apart from its time.
pub data SeenEntry is Json { revision: Int, step: Text, by: Text?, stage: Text, details: Details }

pub fn entry(revision: Int, step: Str, by: Text?, stage: Str, details: Details) -> SeenEntry {
  SeenEntry { revision, step, by, stage, details }
}

// Follows a history's cursors to its end.
pub fn history_pages(client: TestClient, id: Str, limit: Int) -> List<List<SeenEntry>> {
  var pages = List<List<SeenEntry>>(), from = ""
  loop {
    page = json.parse(client.get("/orders/{id}/history?limit={limit}&from={from}").body)
    pages.push(page.at("items").decode<List<SeenEntry>>())
    from = page.at("next").opt_text() else return pages
  }
}

pub fn Hired.history(self, id: Str) -> List<SeenEntry> {
  history_pages(@client, id, 200).flat_map(page => page)
}

// Accounts and disputes

pub fn total_of(payer_id: Str) -> Text { owner().get("/accounts/{payer_id}").json_at("total") }

pub fn waived_of(payer_id: Str) -> Text { owner().get("/accounts/{payer_id}").json_at("waived") }

pub fn Hired.dispute(self, id: Str, reason: Str = "It was right.") -> Reply {
  @client.post("/debits/{id}/dispute", json.object().put("reason", reason).finish())
}

pub const uphold_body = `{"ruling":"upheld"}`
pub const waive_body = `{"ruling":"waived"}`
pub fn pass_body(to: Str) -> Text { json.object().put("ruling", "passed").put("to", to).finish() }

pub fn send_ruling(client: TestClient, id: Str, body: Str) -> Reply {
  client.post("/debits/{id}/ruling", body)
}

// The owner's three rulings.
pub fn uphold(id: Str) -> Reply { send_ruling(owner(), id, uphold_body) }
pub fn waive(id: Str) -> Reply { send_ruling(owner(), id, waive_body) }
pub fn pass(id: Str, to: Str) -> Reply { send_ruling(owner(), id, pass_body(to)) }
