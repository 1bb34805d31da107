// Who is calling, and what they may do. Handlers don't test the caller themselves.
import codec
import error
import server/auth
import server/config
import server/http
import server/private_rows { Private }
import server/saved_state { Tx }
import ./event { Event }
import ./late_request { LateRequest }
import ./role as roles { Role }
import ./state { database, event_in, request_in, State }
import ./totals { Totals }

// This keeps a coordinator's name apart from a stored person's id.
const coordinator_prefix = "coordinator:"

pub fn coordinator_name(id: Str) -> Text {
  id.strip_prefix(coordinator_prefix) else panic("it's a coordinator's id")
}

// Coordinators' tokens come from a setting, and everyone else's are in the store.
pub fn sign_in(coordinators: config.Tokens, request: http.SignInRequest) -> auth.SignIn<Text> {
  if auth.verify_token(request.bearer(), coordinators) is some(proof) {
    return auth.by_proof_lookup(
      proof,
      it => :found("{coordinator_prefix}{it.id}", Role.coordinator.rank),
    )
  }

  auth.by_hash(request.bearer(), hash => {
    found = database.state().people.find(it => it.token_hash, codec.hex(hash))
    (id, person) = found else return :unknown
    :found(id, person.role.rank)
  })
}

pub type Action =
  | manage_people
  | plan_event
  | see_event
  | revise_guests
  | see_totals
  | see_request
  | decide_request
  | withdraw_request

table may(role: Role, action: Action) -> Bool {
  :coordinator             | :manage_people or :plan_event       => true
  :coordinator             | :decide_request                     => true
  :coordinator or :host    | :see_event or :see_request          => true
  :host                    | :revise_guests or :withdraw_request => true
  :coordinator or :kitchen | :see_totals                         => true
  _                        | _                                   => false
}

// Who is asking. The fields are private, so that handlers can't test a role themselves.
pub check Viewer { id: Text, role: Role }

// Fails with 403 unless the caller's role allows the action.
pub fn viewer_for(caller: http.SignedIn<Text>, action: Action) -> Viewer {
  claim if succeeds { result.id == caller.id and result.role.rank == caller.role }

  admit(caller.id, caller.role, action)
}

// The same inside a change, so that a proof of the rules knows who it's for.
pub fn writer_for(tx: Tx, action: Action) -> Viewer { admit(tx.user_id, tx.role, action) }

fn admit(id: Str, rank: Int, action: Action) -> Viewer {
  role = roles.of_rank(rank) else panic("sign_in only gives out the ranks of roles")
  if not may(role, action) {
    fail error.forbidden("your role may not do that", code: "wrong_role")
  }

  Viewer { id, role }
}

// The host whose events the viewer is limited to, or none for the venue's own staff.
pub fn Viewer.only_host(self) -> Str? {
  if @role is :host { some(@id[..]) } else { none }
}

// Who may see a whole event. It doesn't use `may`, so that a slip there can't change it too.
pub spec fn sees_event(id: Str, rank: Int, stored: Private<Event>) -> Bool {
  rank == Role.coordinator.rank or (rank == Role.host.rank and id == stored.owner)
}

pub spec fn sees_totals(rank: Int) -> Bool {
  rank == Role.coordinator.rank or rank == Role.kitchen.rank
}

// Returns none if the viewer may not see this event.
pub fn read_event(viewer: Viewer, stored: Private<Event>) -> Event? {
  claim (result is not none)
    == (viewer.role is :coordinator or (viewer.role is :host and viewer.id == stored.owner))
  claim if result is some(event) { event == event_in(stored) }

  match viewer.role {
    :host => stored.read(private_rows.read_as(viewer.id))
    :coordinator => stored.read(private_rows.read_as(stored.owner))
    :kitchen => none
  }
}

// Returns none unless the viewer works for the venue.
pub fn read_totals(viewer: Viewer, id: Str, stored: Private<Event>) -> Totals? {
  claim (result is not none) == (viewer.role is :kitchen | :coordinator)
  claim if result is some(shown) { shown == totals.totals_of(id, event_in(stored)) }

  if not may(viewer.role, :see_totals) { return none }
  totals.totals_of(id, try stored.read(private_rows.read_as(stored.owner)))
}

pub data Booking { host: Text, event: Event }

// Another host's event gets 404, as if it didn't exist.
pub fn booking(state: State, viewer: Viewer, id: Str) -> Booking {
  claim succeeds
    == (state.events.row(id) is some(row) and sees_event(viewer.id, viewer.role.rank, row))
  claim if succeeds {
    state.events.row(id) is some(row) and result.host == row.owner and result.event == event_in(row)
  }

  stored = error.found(state.events.get(id))
  Booking { host: stored.owner, event: error.found(read_event(viewer, stored)) }
}

// Who may see a request. Like `sees_event`, it doesn't use `may`.
pub spec fn sees_request(id: Str, rank: Int, stored: Private<LateRequest>) -> Bool {
  rank == Role.coordinator.rank or (rank == Role.host.rank and id == stored.owner)
}

// Returns none if the viewer may not see this request.
pub fn read_request(viewer: Viewer, stored: Private<LateRequest>) -> LateRequest? {
  claim (result is not none) == sees_request(viewer.id, viewer.role.rank, stored)
  claim if result is some(request) { request == request_in(stored) }

  match viewer.role {
    :host => stored.read(private_rows.read_as(viewer.id))
    :coordinator => stored.read(private_rows.read_as(stored.owner))
    :kitchen => none
  }
}

pub data Filing { asker: Text, request: LateRequest }

// A host gets 404 for a request that they didn't make, as if it didn't exist.
pub fn filing(state: State, viewer: Viewer, id: Str) -> Filing {
  claim succeeds
    == (state.requests.row(id) is some(row) and sees_request(viewer.id, viewer.role.rank, row))
  claim if succeeds {
    state.requests.row(id) is some(row)
      and result.asker == row.owner
      and result.request == request_in(row)
  }

  stored = error.found(state.requests.get(id))
  Filing { asker: stored.owner, request: error.found(read_request(viewer, stored)) }
}
