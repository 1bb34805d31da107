// The routes by which late changes are asked for and settled. Here `request` is always a late one.
import error
import json { Json }
import server/http { Created, Reply, Request, Response, SignedIn }
import server/private_rows { Private }
import server/saved_state { Tx }
import server/store
import server/verbs { Verbs }
import ./access
import ./difference { Difference, MealChanges, Shift }
import ./event { LateChange, Part, RequestRefusal }
import ./inputs
import ./late_request { Decision, LateRequest, Status }
import ./name { NewName }
import ./paging { PageSize }
import ./state { database, event_in, request_in, State }

pub fn add_routes(edit router: http.Router<Text>) {
  router.write("POST /events/:id/guests/requests", ask_for_guests)
  router.write("POST /events/:id/staff/requests", ask_for_staff)
  router.write("POST /requests/:id/approve", approve)
  router.write("POST /requests/:id/decline", decline)
  router.write("POST /requests/:id/withdraw", withdraw)
  router.read("GET /requests", list)
  router.read("GET /requests/:id", show)
}

// The router can't tell src/inputs.stet what each handler reads, so this does.
pub const takes: List<(Text, inputs.Takes)> = [
  ("POST /events/:id/guests/requests", inputs.json_body),
  ("POST /events/:id/staff/requests", inputs.json_body),
  ("GET /requests", inputs.query_of<RequestsQuery>()),
]

pub data RequestResponse {
  id: Text,
  event: Text,
  part: Part,
  count_change: Int,
  meal_changes: MealChanges,
  reason: Text,
  status: Status,
  asked_at: Moment,
  settled_at: Moment?,
  settled_by: Text?,
}

RequestResponse is Json { writes_null = true }

fn describe(id: Str, request: LateRequest) -> RequestResponse {
  claim result.id == id and result.event == request.event and result.part == request.part
  claim result.count_change == request.difference.count
  claim result.meal_changes == request.difference.meals
  claim result.reason == request.reason and result.status == request.status
  claim result.asked_at == request.asked_at and result.settled_at == request.settled_at

  RequestResponse {
    id,
    event: request.event,
    part: request.part,
    count_change: request.difference.count,
    meal_changes: request.difference.meals,
    reason: request.reason,
    status: request.status,
    asked_at: request.asked_at,
    settled_at: request.settled_at,
    settled_by: request.settled_by.map(by => access.coordinator_name(by)),
  }
}

fn explain(refusal: RequestRefusal) -> error.Error {
  match refusal {
    :not_late => error.conflict("that changes nothing that's closed", code: "not_late")
    :does_not_fit => error.conflict(
      "that would take a diet below 0, or the count above 1,000,000",
      code: "does_not_fit",
    )
  }
}

data NewRequest is Json { count_change: Shift, meal_changes: MealChanges, reason: NewName }

fn NewRequest.difference(self) -> Difference {
  difference.difference_of(@count_change, @meal_changes) else fail error.new(
    422,
    "the meal changes add up to {@meal_changes.total()}, but the count change is {@count_change}",
    code: "meals_mismatch",
  )
}

fn ask_for_guests(
  caller: SignedIn<Text>,
  http_request: Request,
  id: Str,
  new: NewRequest,
) -> Response {
  database.write(http_request, caller, (state, tx) => {
    make_request(edit state, edit tx, access.writer_for(tx, :revise_guests), id, :guests, new)
  })
}

fn ask_for_staff(
  caller: SignedIn<Text>,
  http_request: Request,
  id: Str,
  new: NewRequest,
) -> Response {
  database.write(http_request, caller, (state, tx) => {
    make_request(edit state, edit tx, access.writer_for(tx, :plan_event), id, :staff, new)
  })
}

fn check_room(state: State, event_id: Str, part: Part) {
  made = state.requests.count_by(it => it.event_and_part, (event_id, part.name))
  if made >= late_request.max_per_part {
    fail error.conflict("the event has too many requests for that", code: "too_many_requests")
  }
}

fn make_request(
  edit state: State,
  edit tx: Tx,
  viewer: access.Viewer,
  event_id: Str,
  part: Part,
  new: NewRequest,
) -> Response {
  // It edits `tx` only to get an id. No proof needs this claim, but the claims below and the
  // store's rules read `tx` as it's left, so it shows that they go by the call's own time and
  // caller.
  claim tx.now == old tx.now and tx.user_id == old tx.user_id and tx.role == old tx.role

  // Asking changes no event, except to save the cutoffs that this one has passed.
  claim if succeeds { state.events.differs_only_at(old state.events, event_id) }
  claim if succeeds {
    (old state).events.row(event_id) is some(was)
      and state.events.row(event_id) is some(row)
      and row.owner == was.owner
      and identical(event_in(row), event_in(was).at(tx.now))
  }

  // The only reason that it saves is the one that was sent. The proof of the store's rule against
  // control characters needs this, to know that the reason was read as a NewName.
  claim if succeeds {
    every id: Text {
      if state.requests.row(id) is some(row) and (old state).requests.row(id) is none {
        request_in(row).reason == new.reason
      }
    }
  }

  booking = access.booking(state, viewer, event_id)
  difference = new.difference()
  booking.event.check_request(part, difference, tx.now) catch refusal { fail explain(refusal) }
  check_room(state, event_id, part)

  // The cutoff is saved with the request. Otherwise a clock that's set back could reopen the event,
  // which could then be removed, or take an approved change into its guarantee.
  state.events.put(event_id, Private(booking.host, booking.event.at(tx.now)))

  id = tx.new_id()
  request = LateRequest { event: event_id, part, difference, reason: new.reason, asked_at: tx.now }
  state.requests.insert(id, Private(tx.user_id, request))
  Created(describe(id, request)).respond()
}

// If the request no longer fits, the whole change fails, and so it stays pending.
fn approve(caller: SignedIn<Text>, http_request: Request, id: Str) -> Response {
  database.write(http_request, caller, (state, tx) => {
    viewer = access.writer_for(tx, :decide_request)
    approved = settle(edit state, viewer, id, :approve(tx.user_id), tx.now)
    change = LateChange {
      request: id,
      at: tx.now,
      part: approved.part,
      difference: approved.difference,
    }

    booking = access.booking(state, viewer, approved.event)
    event = booking.event.with_late_change(change) catch refusal { fail explain(refusal) }

    state.events.put(approved.event, Private(booking.host, event))
    http.json_of(200, describe(id, approved))
  })
}

fn decline(caller: SignedIn<Text>, http_request: Request, id: Str) -> Response {
  database.write(http_request, caller, (state, tx) => {
    viewer = access.writer_for(tx, :decide_request)
    http.json_of(200, describe(id, settle(edit state, viewer, id, :decline(tx.user_id), tx.now)))
  })
}

fn withdraw(caller: SignedIn<Text>, http_request: Request, id: Str) -> Response {
  database.write(http_request, caller, (state, tx) => {
    viewer = access.writer_for(tx, :withdraw_request)
    http.json_of(200, describe(id, settle(edit state, viewer, id, :withdraw, tx.now)))
  })
}

// Saves the decision, and returns the request as it's saved.
fn settle(
  edit state: State,
  viewer: access.Viewer,
  id: Str,
  decision: Decision,
  now: Moment,
) -> LateRequest {
  filing = access.filing(state, viewer, id)
  settled = filing.request.settled(decision, now)
    else fail error.conflict("the request is already settled", code: "not_pending")
  state.requests.put(id, Private(filing.asker, settled))
  settled
}

fn show(caller: SignedIn<Text>, http_request: Request, id: Str) -> RequestResponse {
  database.read(http_request, state => request_reply(state, caller, id))
}

pub fn request_reply(state: State, caller: SignedIn<Text>, id: Str) -> RequestResponse {
  claim succeeds
    == (state.requests.row(id) is some(row) and access.sees_request(caller.id, caller.role, row))
  claim if succeeds {
    state.requests.row(id) is some(row) and result == describe(id, request_in(row))
  }

  describe(id, access.filing(state, access.viewer_for(caller, :see_request), id).request)
}

// `paging.PageQuery` says why its two fields are named again here.
data RequestsQuery is http.Query {
  status: Status?,
  event: Text?,
  cursor: Text = paging.first_page,
  limit: PageSize = paging.default_size,
}

fn RequestsQuery.matches(self, request: LateRequest) -> Bool {
  (@status is none or @status == request.status) and (@event is none or @event == request.event)
}

data RequestsResponse { requests: List<RequestResponse>, next: Text? }
RequestsResponse is Json { writes_null = true }

fn list(caller: SignedIn<Text>, http_request: Request, query: RequestsQuery) -> RequestsResponse {
  database.read(http_request, state => list_reply(state, caller, query))
}

fn list_reply(state: State, caller: SignedIn<Text>, query: RequestsQuery) -> RequestsResponse {
  claim if succeeds {
    every listed in result.requests {
      state.requests.row(listed.id) is some(row)
        and access.sees_request(caller.id, caller.role, row)
        and listed == describe(listed.id, request_in(row))
        and query.matches(request_in(row))
    }
  }

  page = page_for(state, access.viewer_for(caller, :see_request), query)
  RequestsResponse { requests: page.items.map(it => describe(it.id, it.request)), next: page.next }
}

data Match { id: Text, request: LateRequest }

// Each of these walks is in order of id, which is oldest first. An index only makes it shorter.
fn page_for(state: State, viewer: access.Viewer, query: RequestsQuery) -> store.Page<Match> {
  claim every found in result.items {
    state.requests.row(found.id) is some(row)
      and match_for(viewer, query, found.id, row) == some(found)
  }

  RequestsQuery { cursor, limit, .. } = query
  if query.event is some(event) {
    rows = state.requests.all_with_key(it => it.event, event)
    rows.page(cursor, limit, (id, stored) => match_for(viewer, query, id, stored))
  } else if viewer.only_host() is some(host) {
    rows = state.requests.all_with_key(it => it.asker, host)
    rows.page(cursor, limit, (id, stored) => match_for(viewer, query, id, stored))
  } else if query.status is some(status) {
    rows = state.requests.all_with_key(it => it.status, status.name)
    rows.page(cursor, limit, (id, stored) => match_for(viewer, query, id, stored))
  } else {
    rows = state.requests.all()
    rows.page(cursor, limit, (id, stored) => match_for(viewer, query, id, stored))
  }
}

fn match_for(
  viewer: access.Viewer,
  query: RequestsQuery,
  id: Str,
  stored: Private<LateRequest>,
) -> Match? {
  claim if result is some(found) { found.id == id }

  request = try access.read_request(viewer, stored)
  if query.matches(request) { Match { id, request } } else { none }
}
