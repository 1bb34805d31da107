// The routes by which coordinators let hosts and kitchen staff in.
import codec
import error
import json { Json }
import server/auth
import server/http { Created, Reply, Request, Response, SignedIn }
import server/verbs { Verbs }
import ./access
import ./role { Role }
import ./state { database, Name, Person }

pub fn add_routes(edit router: http.Router<Text>) { router.write("POST /people", add) }

data PersonResponse is Json { id: Text, name: Text, role: Role, has_token: Bool }

fn describe(id: Str, person: Person) -> PersonResponse {
  Person { name, role, token_hash } = person
  PersonResponse { id, name, role, has_token: token_hash is not none }
}

data NewPerson is Json { name: Name, role: Role }

fn add(caller: SignedIn<Text>, request: Request, new: NewPerson) -> Response {
  token = auth.new_token()
  database.write(request, caller, (state, tx) => {
    _ = access.writer_for(tx, :manage_people)
    if new.role is :coordinator { fail error.bad_request("the role must be host or kitchen") }

    id = tx.new_id()
    person = Person { name: new.name, role: new.role, token_hash: codec.hex(token.hash) }
    state.people.insert(id, person)
    Created(describe(id, person)).respond().with_token("token", token)
  })
}
