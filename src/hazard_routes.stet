// The routes by which the shop supplies its hazard rules.
import error
import json { Json }
import server/http { Request, Response, SignedIn }
import server/verbs { Verbs }
import ./access
import ./hazard { HazardRules }
import ./state { database }

pub fn add_routes(edit router: http.Router<Text>) {
  router.read("GET /hazard-rules", show)

  // allow(mass-assignment): the shop sets every field of a rule.
  router.write("PUT /hazard-rules", replace_all)
}

data RuleList is Json { rules: HazardRules }

fn show(caller: SignedIn<Text>, request: Request) -> RuleList {
  _ = access.reader(caller, :see_hazard_rules)
  database.read(request, state => RuleList { rules: error.found(state.hazard_rules) })
}

fn replace_all(caller: SignedIn<Text>, request: Request, list: RuleList) -> Response {
  database.write(request, caller, (state, tx) => {
    _ = access.writer(tx, :set_hazard_rules)
    state.hazard_rules = list.rules
    http.json_of(200, list)
  })
}
