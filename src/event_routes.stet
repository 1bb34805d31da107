// The routes by which coordinators plan events, and hosts revise them.
import error
import json { Json }
import server/http { Created, Reply, Request, Response, SignedIn }
import server/jobs
import server/private_rows { Private }
import server/saved_state { Tx }
import server/verbs { Verbs }
import ./access
import ./event { DaysLater, Event, is_days_after, Refusal }
import ./inputs
import ./meals { Count, Meals, Party }
import ./name { NewName }
import ./paging { PageQuery }
import ./role { Role }
import ./schedule { is_too_far_ahead, Schedule, Stage }
import ./state { database, event_in, State }

pub fn add_routes(edit router: http.Router<Text>) {
  router.write("POST /events", book)
  router.read("GET /events", list)
  router.read("GET /events/:id", show)
  router.write("PUT /events/:id/guests", revise_guests)
  router.write("PUT /events/:id/staff", revise_staff)
  router.write("PUT /events/:id/schedule", reschedule)
  router.write("POST /events/:id/postpone", postpone)
  router.write("DELETE /events/:id", remove)
  router.background(() => {
    jobs.when_due(database, state => state.events.times(it => it.next_cutoff), State.pass_cutoffs)
  })
}

// The router can't tell src/inputs.stet what each handler reads, so this does.
pub const takes: List<(Text, inputs.Takes)> = [
  ("POST /events", inputs.json_body),
  ("GET /events", inputs.query_of<PageQuery>()),
  ("PUT /events/:id/guests", inputs.json_body),
  ("PUT /events/:id/staff", inputs.json_body),
  ("PUT /events/:id/schedule", inputs.json_body),
  ("POST /events/:id/postpone", inputs.json_body),
]

// A Party as it's sent and received. One that's received may not add up.
data Headcount is Json { count: Count, meals: Meals }

fn headcount(party: Party) -> Headcount { Headcount { count: party.count, meals: party.meals } }

fn Headcount.party(self) -> Party {
  meals.party_of(@count, @meals) else fail error.new(
    422,
    "the meals add up to {@meals.total()}, but the count is {@count}",
    code: "meals_mismatch",
  )
}

pub data EventResponse {
  id: Text,
  name: Text,
  host: Text,
  schedule: Schedule,
  stage: Stage,
  guests: Headcount,
  staff: Headcount,
  guarantee: Int?,
  billable_guests: Int,
}

EventResponse is Json { writes_null = true }

fn describe(id: Str, host: Str, event: Event) -> EventResponse {
  claim result.id == id and result.host == host and result.name == event.name
  claim result.schedule == event.schedule and result.stage == event.stage
  claim result.guests.count == event.guests.count and result.guests.meals == event.guests.meals
  claim result.staff.count == event.staff.count and result.staff.meals == event.staff.meals
  claim result.guarantee == event.guarantee
  claim result.billable_guests == max(event.guarantee else 0, event.guests.count)

  EventResponse {
    id,
    name: event.name,
    host,
    schedule: event.schedule,
    stage: event.stage,
    guests: headcount(event.guests),
    staff: headcount(event.staff),
    guarantee: event.guarantee,
    billable_guests: event.billable_guests(),
  }
}

fn explain(refusal: Refusal) -> error.Error {
  match refusal {
    :cutoff_in_past => error.new(422, "a cutoff has to be in the future", code: "cutoff_in_past")
    :cutoff_passed => error.conflict("a cutoff that has passed can't move", code: "cutoff_passed")
    :start_in_past => error.new(422, "a new start has to be in the future", code: "start_in_past")
    :count_closed => error.conflict("the guest count is closed", code: "count_closed")
    :diets_closed => error.conflict("meals are closed", code: "diets_closed")
    :too_far_ahead =>
      error.new(422, "an event has to start before the year 10000 in UTC", code: "too_far_ahead")
    :already_started =>
      error.conflict("a banquet that has started can't be postponed", code: "already_started")
  }
}

// A schedule that's sent is checked by its handler, since this refusal comes ahead of a 404 and of
// any from an Event. `Event.postponed` has its own check, since its start comes from the saved one.
fn check_year(schedule: Schedule) {
  if is_too_far_ahead(schedule.starts_at) { fail explain(:too_far_ahead) }
}

data NewEvent is Json { name: NewName, host: Text, schedule: Schedule }

fn book(caller: SignedIn<Text>, request: Request, new: NewEvent) -> Response {
  database.write(request, caller, (state, tx) => {
    _ = access.writer_for(tx, :plan_event)
    if state.people.get(new.host)?.role != Role.host {
      fail error.new(422, "no host has that id", code: "unknown_host")
    }

    check_year(new.schedule)
    event = Event.book(new.name, new.schedule, tx.now) catch refusal { fail explain(refusal) }
    id = tx.new_id()
    state.events.insert(id, Private(new.host, event))
    Created(describe(id, new.host, event)).respond()
  })
}

fn show(caller: SignedIn<Text>, request: Request, id: Str) -> EventResponse {
  database.read(request, state => event_reply(state, caller, id))
}

pub fn event_reply(state: State, caller: SignedIn<Text>, id: Str) -> EventResponse {
  claim succeeds
    == (state.events.row(id) is some(row) and access.sees_event(caller.id, caller.role, row))
  claim if succeeds {
    state.events.row(id) is some(row) and result == describe(id, row.owner, event_in(row))
  }

  booking = access.booking(state, access.viewer_for(caller, :see_event), id)
  describe(id, booking.host, booking.event)
}

data EventsResponse { events: List<EventResponse>, next: Text? }
EventsResponse is Json { writes_null = true }

fn list(caller: SignedIn<Text>, request: Request, query: PageQuery) -> EventsResponse {
  database.read(request, state => list_reply(state, caller, query))
}

fn list_reply(state: State, caller: SignedIn<Text>, query: PageQuery) -> EventsResponse {
  claim if succeeds {
    every listed in result.events {
      state.events.row(listed.id) is some(row)
        and access.sees_event(caller.id, caller.role, row)
        and listed == describe(listed.id, row.owner, event_in(row))
    }
  }

  viewer = access.viewer_for(caller, :see_event)
  page = if viewer.only_host() is some(host) {
    rows = state.events.all_by(it => it.host_and_start).under(host)
    rows.page(query.cursor, query.limit, (id, stored) => describe_to(viewer, id, stored))
  } else {
    rows = state.events.all_by(it => it.start)
    rows.page(query.cursor, query.limit, (id, stored) => describe_to(viewer, id, stored))
  }

  EventsResponse { events: page.items, next: page.next }
}

fn describe_to(viewer: access.Viewer, id: Str, stored: Private<Event>) -> EventResponse? {
  describe(id, stored.owner, try access.read_event(viewer, stored))
}

// Reads an event, changes it and saves it in one transaction, and responds with the result.
fn revise(
  edit state: State,
  viewer: access.Viewer,
  id: Str,
  change: fn(Event) -> Event fails Refusal | error.Error,
) -> Response {
  booking = access.booking(state, viewer, id)
  event = change(booking.event) catch Refusal(refusal) { fail explain(refusal) }
  state.events.put(id, Private(booking.host, event))
  http.json_of(200, describe(id, booking.host, event))
}

fn revise_guests(caller: SignedIn<Text>, request: Request, id: Str, guests: Headcount) -> Response {
  database.write(request, caller, (state, tx) => {
    viewer = access.writer_for(tx, :revise_guests)
    revise(edit state, viewer, id, event => event.with_guests(guests.party(), tx.now))
  })
}

fn revise_staff(caller: SignedIn<Text>, request: Request, id: Str, staff: Headcount) -> Response {
  database.write(request, caller, (state, tx) => {
    viewer = access.writer_for(tx, :plan_event)
    revise(edit state, viewer, id, event => event.with_staff(staff.party(), tx.now))
  })
}

fn reschedule(caller: SignedIn<Text>, request: Request, id: Str, schedule: Schedule) -> Response {
  database.write(request, caller, (state, tx) => {
    viewer = access.writer_for(tx, :plan_event)
    check_year(schedule)
    revise(edit state, viewer, id, event => event.with_schedule(schedule, tx.now))
  })
}

data Postponement is Json { days: DaysLater }

fn postpone(caller: SignedIn<Text>, request: Request, id: Str, asked: Postponement) -> Response {
  database.write(request, caller, (state, tx) => postpone_event(edit state, tx, id, asked.days))
}

fn postpone_event(edit state: State, tx: Tx, id: Str, days: DaysLater) -> Response {
  claim if fails { identical(state, old state) }
  claim if succeeds { tx.role == Role.coordinator.rank }
  claim if succeeds { state.events.differs_only_at(old state.events, id) }
  claim if succeeds {
    (old state).events.row(id) is some(was)
      and state.events.row(id) is some(row)
      and is_days_after(event_in(row).schedule.starts_at, event_in(was).schedule.starts_at, days)
      and event_in(row).guests == event_in(was).guests
      and event_in(row).staff == event_in(was).staff
  }

  // Meals that have been served never come back into the kitchen's list.
  claim if succeeds {
    (old state).events.row(id) is some(was) and tx.now < event_in(was).schedule.starts_at
  }

  viewer = access.writer_for(tx, :plan_event)
  revise(edit state, viewer, id, event => event.postponed(days, tx.now))
}

// This is for a booking that was a mistake or fell through. Once there's a guarantee, the host owes
// it, so the event stays.
fn remove(caller: SignedIn<Text>, request: Request, id: Str) -> Response {
  database.write(request, caller, (state, tx) => {
    booking = access.booking(state, access.writer_for(tx, :plan_event), id)
    if booking.event.is_guaranteed(tx.now) {
      fail error.conflict("an event with a guarantee can't be removed", code: "guaranteed")
    }

    state.events.remove(id)
    http.empty(204)
  })
}
