// Proves that asking for one event, its totals or one request gives away nothing that's hidden from
// the caller, even by a refusal. Nothing calls this code. Each proof makes the replies, changes the
// secret and makes them again. A proof can't compare two walks of an index, so privacy.tests has
// the lists and the writes.
import error
import server/http { SignedIn }
import server/private_rows { Private }
import ./event { Event }
import ./event_routes { EventResponse }
import ./kitchen_routes
import ./late_request { LateRequest }
import ./request_routes { RequestResponse }
import ./role { Role }
import ./state { event_in, State }
import ./totals { Totals }

type Outcome<T> = replied(T) | refused(error.Error)

fn outcome<T>(reply: fn() -> T fails error.Error) -> Outcome<T> {
  :replied(reply() catch refusal { return :refused(refusal) })
}

// What the caller gets from `GET /events/:id`, `GET /events/:id/totals` and `GET /requests/:id`.
fn replies(
  state: State,
  caller: SignedIn<Text>,
  id: Str,
) -> (Outcome<EventResponse>, Outcome<Totals>, Outcome<RequestResponse>) {
  (
    outcome(() => event_routes.event_reply(state, caller, id)),
    outcome(() => kitchen_routes.totals_reply(state, caller, id)),
    outcome(() => request_routes.request_reply(state, caller, id)),
  )
}

// Everything but the guarantee and the first two cutoffs.
spec fn is_same_job(a: Event, b: Event) -> Bool {
  a.name == b.name
    and a.stage == b.stage
    and a.schedule.diets_close_at == b.schedule.diets_close_at
    and a.schedule.starts_at == b.schedule.starts_at
    and a.guests == b.guests
    and a.staff == b.staff
    and a.late_changes == b.late_changes
}

// The kitchen is told the same if an event has another host and another guarantee.
pub fn kitchen_learns_no_host_or_guarantee(
  edit state: State,
  caller: SignedIn<Text>,
  asked_id: Str,
  id: Str,
  other: Private<Event>,
) -> ProofOnly<Bool> fails nothing {
  claim result

  if caller.role != Role.kitchen.rank { return proof_only(true) }
  stored = state.events.get(id) else return proof_only(true)
  spec looks_alike = is_same_job(event_in(stored), event_in(other))

  before = replies(state, caller, asked_id)
  state.events.put(id, other)
  after = replies(state, caller, asked_id)
  proof_only(not looks_alike or identical(before, after))
}

// A host is told the same if another host's event isn't there at all.
pub fn host_learns_nothing_of_anothers_event(
  edit state: State,
  caller: SignedIn<Text>,
  asked_id: Str,
  id: Str,
) -> ProofOnly<Bool> fails nothing {
  claim result

  if caller.role != Role.host.rank { return proof_only(true) }
  stored = state.events.get(id) else return proof_only(true)
  if stored.owner == caller.id { return proof_only(true) }

  before = replies(state, caller, asked_id)
  state.events.remove(id)
  after = replies(state, caller, asked_id)
  proof_only(identical(before, after))
}

// The kitchen is told the same whatever a request says, and whoever made it.
pub fn kitchen_learns_no_reason_or_asker(
  edit state: State,
  caller: SignedIn<Text>,
  asked_id: Str,
  id: Str,
  other: Private<LateRequest>,
) -> ProofOnly<Bool> fails nothing {
  claim result

  if caller.role != Role.kitchen.rank { return proof_only(true) }

  before = replies(state, caller, asked_id)
  state.requests.put(id, other)
  after = replies(state, caller, asked_id)
  proof_only(identical(before, after))
}

// A host is told the same if a request that they didn't make isn't there at all.
pub fn host_learns_nothing_of_anothers_request(
  edit state: State,
  caller: SignedIn<Text>,
  asked_id: Str,
  id: Str,
) -> ProofOnly<Bool> fails nothing {
  claim result

  if caller.role != Role.host.rank { return proof_only(true) }
  stored = state.requests.get(id) else return proof_only(true)
  if stored.owner == caller.id { return proof_only(true) }

  before = replies(state, caller, asked_id)
  state.requests.remove(id)
  after = replies(state, caller, asked_id)
  proof_only(identical(before, after))
}
