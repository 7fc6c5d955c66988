// Signing in, and the routes by which the owner gives out tokens.
import codec
import error
import json { Json }
import server/auth
import server/config
import server/http { Request, Response, SignedIn }
import server/verbs { Verbs }
import ./access
import ./paging { Page, Wanted }
import ./person { HiredRole, Name, Person, Role }
import ./state { database }

pub fn add_routes(edit router: http.Router<Text>) {
  router.read("GET /people", list)
  router.write("POST /people", add)
  router.write("POST /people/:id/token", replace_token)
  router.write("DELETE /people/:id/token", revoke_token)
}

pub fn sign_in(owner_token: config.Tokens, request: http.SignInRequest) -> auth.SignIn<Text> {
  if auth.verify_token(request.bearer(), owner_token) is some(proof) {
    return auth.by_proof(proof, Role.owner.rank)
  }

  auth.by_hash(request.bearer(), hash => {
    (id, holder) =
      database.state().people.find(it => it.token_hash, codec.hex(hash)) else return :unknown
    :found(id, holder.role.rank)
  })
}

data NewPerson is Json { name: Name, role: HiredRole }
data PersonReply is Json { id: Text, name: Text, role: Role, has_token: Bool }

fn reply_for(id: Str, person: Person) -> PersonReply {
  PersonReply { id, name: person.name, role: person.role, has_token: person.token_hash is not none }
}

fn list(caller: SignedIn<Text>, request: Request, wanted: Wanted) -> Page<PersonReply> {
  _ = access.reader(caller, :see_people)
  database.read(request, state => {
    page = state.people.all().page(wanted.from, wanted.limit, (id, person) => reply_for(id, person))
    Page { items: page.items, next: page.next }
  })
}

fn add(caller: SignedIn<Text>, request: Request, new: NewPerson) -> Response {
  database.write(request, caller, (state, tx) => {
    _ = access.writer(tx, :manage_people)
    (id, token) = (tx.new_id(), auth.new_token())
    added = Person { name: new.name, role: new.role, token_hash: codec.hex(token.hash) }
    state.people.insert(id, added)
    http.json_of(201, reply_for(id, added)).with_token("token", token)
  })
}

// The person keeps their id, and so their orders and debits.
fn replace_token(caller: SignedIn<Text>, request: Request, id: Str) -> Response {
  database.write(request, caller, (state, tx) => {
    _ = access.writer(tx, :manage_people)
    token = auth.new_token()
    changed = Person { ..error.found(state.people.get(id)), token_hash: codec.hex(token.hash) }
    state.people.put(id, changed)
    http.json_of(201, reply_for(id, changed)).with_token("token", token)
  })
}

fn revoke_token(caller: SignedIn<Text>, request: Request, id: Str) -> Response {
  database.write(request, caller, (state, tx) => {
    _ = access.writer(tx, :manage_people)
    state.people.put(id, Person { ..error.found(state.people.get(id)), token_hash: none })
    http.empty(204)
  })
}
