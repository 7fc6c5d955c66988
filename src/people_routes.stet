// Signing in, and the routes by which the owner gives out tokens.
import codec
import json { Json }
import server/auth
import server/config
import server/http { Request, Response, SignedIn }
import server/verbs { Verbs }
import ./access
import ./person { HiredRole, Name, Person, Role }
import ./state { database }

pub fn add_routes(edit router: http.Router<Text>) { router.write("POST /people", add) }

pub fn sign_in(owner_token: config.Tokens, request: http.SignInRequest) -> auth.SignIn<Text> {
  if auth.verify_token(request.bearer(), owner_token) is some(proof) {
    return auth.by_proof(proof, Role.owner.rank)
  }

  auth.by_hash(request.bearer(), hash => {
    (id, holder) =
      database.state().people.find(it => it.token_hash, codec.hex(hash)) else return :unknown
    :found(id, holder.role.rank)
  })
}

data NewPerson is Json { name: Name, role: HiredRole }
data PersonReply is Json { id: Text, name: Text, role: Role, has_token: Bool }

fn reply_for(id: Str, person: Person) -> PersonReply {
  PersonReply { id, name: person.name, role: person.role, has_token: person.token_hash is not none }
}

fn add(caller: SignedIn<Text>, request: Request, new: NewPerson) -> Response {
  database.write(request, caller, (state, tx) => {
    _ = access.writer(tx, :manage_people)
    (id, token) = (tx.new_id(), auth.new_token())
    added = Person { name: new.name, role: new.role, token_hash: codec.hex(token.hash) }
    state.people.insert(id, added)
    http.json_of(201, reply_for(id, added)).with_token("token", token)
  })
}
