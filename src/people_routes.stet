// The routes by which coordinators let hosts and kitchen staff in.
import codec
import error
import json { Json }
import server/auth
import server/http { Created, Reply, Request, Response, SignedIn }
import server/saved_state { Tx }
import server/verbs { Verbs }
import ./access
import ./inputs
import ./name { NewName }
import ./paging { PageQuery }
import ./role { Role }
import ./state { database, Person, State }

pub fn add_routes(edit router: http.Router<Text>) {
  router.write("POST /people", add)
  router.read("GET /people", list)
  router.write("POST /people/:id/token", replace_token)
  router.write("DELETE /people/:id/token", revoke_token)
}

// The router can't tell src/inputs.stet what each handler reads, so this does.
pub const takes: List<(Text, inputs.Takes)> = [
  ("POST /people", inputs.json_body),
  ("GET /people", inputs.query_of<PageQuery>()),
]

data PersonResponse is Json { id: Text, name: Text, role: Role, has_token: Bool }

fn describe(id: Str, person: Person) -> PersonResponse {
  Person { name, role, token_hash } = person
  PersonResponse { id, name, role, has_token: token_hash is not none }
}

data NewPerson is Json { name: NewName, role: Role }

fn add(caller: SignedIn<Text>, request: Request, new: NewPerson) -> Response {
  token = auth.new_token()
  database.write(request, caller, (state, tx) => {
    _ = access.writer_for(tx, :manage_people)
    if new.role is :coordinator { fail error.bad_request("the role must be host or kitchen") }

    id = tx.new_id()
    person = Person { name: new.name, role: new.role, token_hash: codec.hex(token.hash) }
    state.people.insert(id, person)
    Created(describe(id, person)).respond().with_token("token", token)
  })
}

data PeopleResponse { people: List<PersonResponse>, next: Text? }
PeopleResponse is Json { writes_null = true }

fn list(caller: SignedIn<Text>, request: Request, query: PageQuery) -> PeopleResponse {
  database.read(request, state => {
    _ = access.viewer_for(caller, :manage_people)
    rows = state.people.all()
    page = rows.page(query.cursor, query.limit, (id, person) => some(describe(id, person)))
    PeopleResponse { people: page.items, next: page.next }
  })
}

// The person keeps their id, and so their events. Their old token stops working.
fn replace_token(caller: SignedIn<Text>, request: Request, id: Str) -> Response {
  token = auth.new_token()
  database.write(request, caller, (state, tx) => {
    _ = access.writer_for(tx, :manage_people)
    var person = error.found(state.people.get(id))
    person.token_hash = codec.hex(token.hash)
    state.people.put(id, person)
    Created(describe(id, person)).respond().with_token("token", token)
  })
}

fn revoke_token(caller: SignedIn<Text>, request: Request, id: Str) -> Response {
  database.write(request, caller, (state, tx) => {
    _ = access.writer_for(tx, :manage_people)
    end_token(edit state, edit tx, id)
    http.empty(204)
  })
}

fn end_token(edit state: State, edit tx: Tx, id: Str) {
  // A full disk mustn't keep a stolen token alive.
  claim Tx.allow_when_full called

  tx.allow_when_full()
  if not state.people.update(id, person => { person.token_hash = none }) { fail error.not_found() }
}
