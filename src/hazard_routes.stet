// The routes by which the shop supplies its hazard rules.
import error
import json { Json }
import server/http { Request, Response, SignedIn }
import server/saved_state { Tx }
import server/verbs { Verbs }
import ./access
import ./hazard { HazardRules }
import ./person { Role }
import ./state { database, State }

pub fn add_routes(edit router: http.Router<Text>) {
  router.read("GET /hazard-rules", show)

  // allow(mass-assignment): the shop sets every field of a rule.
  router.write("PUT /hazard-rules", replace_all)
}

data RuleList is Json { rules: HazardRules }

fn show(caller: SignedIn<Text>, request: Request) -> RuleList {
  _ = access.reader(caller, :see_hazard_rules)
  database.read(request, state => RuleList { rules: error.found(state.hazard_rules) })
}

fn replace_all(caller: SignedIn<Text>, request: Request, list: RuleList) -> Response {
  database.write(request, caller, (state, tx) => {
    save_rules(edit state, tx, list)
    http.json_of(200, list)
  })
}

// The proofs about safety glass go by the saved rules, so they wouldn't notice one that was lost.
fn save_rules(edit state: State, tx: Tx, list: RuleList) {
  claim succeeds == (tx.role == Role.staff.rank or tx.role == Role.owner.rank)
  claim if succeeds {
    identical(state, State { ..old state, hazard_rules: list.rules })
  }

  _ = access.writer(tx, :set_hazard_rules)
  state.hazard_rules = list.rules
}
