// The routes by which the shop supplies its hazard rules.
import error
import json { Json }
import server/http { Request, Response, SignedIn }
import server/saved_state { Tx }
import server/verbs { Verbs }
import ./access
import ./hazard { HazardRules, RuleList }
import ./person { Role }
import ./refusal { Refusal }
import ./state { database, State }

pub fn add_routes(edit router: http.Router<Text>) {
  router.read("GET /hazard-rules", show)

  // allow(mass-assignment): the shop sets every field of a rule.
  router.write("PUT /hazard-rules", replace_all)
}

fn show(caller: SignedIn<Text>, request: Request) -> RuleList {
  _ = access.reader(caller, :see_hazard_rules)
  database.read(request, state => error.found(state.hazard_rules))
}

// `revision` is the one that its sender looked at, or 0 if the shop had supplied no rules.
data NewRules is Json { revision: Int, rules: HazardRules }

fn replace_all(caller: SignedIn<Text>, request: Request, body: NewRules) -> Response {
  database.write(request, caller, (state, tx) => {
    http.json_of(200, save_rules(edit state, tx, body))
  })
}

// The proofs about safety glass go by the saved rules, so they wouldn't notice one that was lost.
fn save_rules(edit state: State, tx: Tx, body: NewRules) -> RuleList {
  claim succeeds
    == ((tx.role == Role.staff.rank or tx.role == Role.owner.rank)
      and body.revision == ((old state).hazard_rules?.revision else 0))
  claim if succeeds {
    result.rules == body.rules
      and result.revision == body.revision + 1
      and identical(state, State { ..old state, hazard_rules: result })
  }

  _ = access.writer(tx, :set_hazard_rules)
  latest = state.hazard_rules?.revision else 0
  if body.revision != latest { fail Refusal.stale_rules.error() }
  saved = RuleList { revision: latest + 1, rules: body.rules }
  state.hazard_rules = saved
  saved
}
