// Compares the server with a model that's written from the spec, and calls none of its code. The
// model keeps every count that was accepted, and looks the guarantee up in that history.
import json
import server/scenarios { Reply, TestClient, day, power_loss, start, wait }
import ./venue { add_person, coordinator, cutoffs, day_at, with_server }

const diets = ["standard", "vegetarian", "vegan", "gluten_free", "halal", "kosher"]
const stages = ["open", "guaranteed", "count_closed", "diets_closed"]

table Caller | role: Str {
  ann        | "host"
  bo         | "host"
  kit        | "kitchen"
  cora       | "coordinator"
  dan        | "coordinator"
}

type Few = Int where 0 <= it <= 3
type Shift = Int where -3 <= it <= 3
type Diet = Int where 0 <= it <= 5

// Plates for each of `diets`. The count that's sent is one more than the plates if `is_short`.
data Revision { plates: List<Int> = [0, 0, 0, 0, 0, 0], is_short: Bool = false }

fn Revision.count(self) -> Int {
  @plates.sum() + (if @is_short { 1 } else { 0 })
}

fn meals_json(plates: [Int]) -> json.Writer {
  var meals = json.object()
  for i, diet in diets { meals = meals.put(diet, plates[i]) }
  meals
}

fn Revision.to_json(self) -> json.Writer {
  json.object().put("count", @count()).object("meals", meals_json(@plates))
}

// Plates that are drawn afresh seldom have the same count, so `rotate` changes only their diets.
type Meals = fresh([Few; 6]) | rotate(Diet) | short([Few; 6])

fn Meals.after(self, current: Revision) -> Revision {
  match self {
    :fresh(plates) | :short(plates) => Revision {
      plates: plates.map(it => Int(it)),
      is_short: self is :short(_),
    }
    :rotate(by) => Revision { plates: current.plates[by..] + current.plates[..by] }
  }
}

// An event's four times are the days of its three cutoffs and of its start.
type Move = one(Few, Shift) | onward(Few, Shift) | all([Shift; 4])

fn Move.after(self, days: [Int]) -> List<Int> {
  List.filled_by(
    4,
    i => days[i] + match self {
      :one(which, shift) => if i == which { shift } else { 0 }
      :onward(first, shift) => if i >= first { shift } else { 0 }
      :all(shifts) => shifts[i]
    },
  )
}

fn schedule_json(days: [Int]) -> Text { cutoffs(days[0], days[1], days[2], days[3]) }

fn is_in_order(days: [Int]) -> Bool { days[0] < days[1] < days[2] <= days[3] }

// A late request's change to each of `diets`. The count that's sent is one more if `is_short`.
type Late = one(Diet, Shift) | swap(from: Diet, to: Diet) | all([Shift; 6]) | short(Diet)

fn Late.change(self) -> Revision {
  plates = List.filled_by(diets.size, i => match self {
    :one(diet, shift) => if i == diet { shift } else { 0 }
    :swap(from, to) => (if i == to { 1 } else { 0 }) - (if i == from { 1 } else { 0 })
    :all(shifts) => shifts[i]
    :short(diet) => if i == diet { 1 } else { 0 }
  })

  Revision { plates, is_short: self is :short(_) }
}

fn Revision.plus(self, change: Revision) -> Revision? {
  plates = List.filled_by(diets.size, i => @plates[i] + change.plates[i])
  if plates.all(it => it >= 0) { Revision { plates } } else { none }
}

// `event` is a position in the venue's events. The id and the times are taken from replies.
data Request {
  id: Text,
  event: Int,
  asker: Caller,
  part: Text,
  change: Revision,
  reason: Text,
  asked_at: Text,
  status: Text = "pending",
  settled_at: Text? = none,
  settled_by: Text? = none,
}

fn Request.is_seen_by(self, caller: Caller) -> Bool {
  caller.role == "coordinator" or caller == @asker
}

table Verb | role: Str     | status: Str {
  approve  | "coordinator" | "approved"
  decline  | "coordinator" | "declined"
  withdraw | "host"        | "withdrawn"
}

// Calls are made shortly before the time of day of the cutoffs, so a cutoff on `today` is still
// ahead.
type Banquet {
  id: Text,
  name: Text,
  host: Caller,
  days: List<Int>,
  counts_by_day: List<(Int, Int)> = [],
  guests: Revision = Revision {},
  staff: Revision = Revision {},
  is_removed: Bool = false,
  approved: List<Request> = [],
}

fn Banquet.has_passed(self, cutoff: Int, today: Int) -> Bool { @days[cutoff] < today }

fn Banquet.stage(self, today: Int) -> Str { stages[@days[..3].count(it => it < today)] }

fn Banquet.guarantee(self, today: Int) -> Int? {
  if not @has_passed(0, today) { return none }
  @counts_by_day.last_where(((sent, _)) => sent <= @days[0]).map(it => it.1) else 0
}

fn Banquet.is_seen_by(self, caller: Caller) -> Bool {
  not @is_removed and (caller.role != "host" or caller == @host)
}

// Each of these returns the `outcome` that the server should respond with.
fn Banquet.revise_guests(edit self, caller: Caller, new: Revision, today: Int) -> Literal {
  if caller.role != "host" { return "403 wrong_role" }
  if not @is_seen_by(caller) { return "404 not_found" }
  if new.is_short { return "422 meals_mismatch" }
  if @has_passed(1, today) and new.count() != @guests.count() { return "409 count_closed" }
  if @has_passed(2, today) and new != @guests { return "409 diets_closed" }
  @guests = new
  @counts_by_day.push((today, new.count()))
  "200"
}

fn Banquet.revise_staff(edit self, caller: Caller, new: Revision, today: Int) -> Literal {
  if caller.role != "coordinator" { return "403 wrong_role" }
  if @is_removed { return "404 not_found" }
  if new.is_short { return "422 meals_mismatch" }
  if @has_passed(2, today) and new != @staff { return "409 diets_closed" }
  @staff = new
  "200"
}

fn Banquet.reschedule(edit self, caller: Caller, days: [Int], today: Int) -> Literal {
  if not is_in_order(days) { return "400 bad_request" }
  if caller.role != "coordinator" { return "403 wrong_role" }
  if @is_removed { return "404 not_found" }
  moved = [0, 1, 2].filter(cutoff => days[cutoff] != @days[cutoff])
  if moved.any(cutoff => @has_passed(cutoff, today)) { return "409 cutoff_passed" }
  if moved.any(cutoff => days[cutoff] < today) { return "422 cutoff_in_past" }
  if days[3] != @days[3] and days[3] < today { return "422 start_in_past" }
  @days = copy days
  "200"
}

// No run is long enough to reach the year 9999.
fn Banquet.postpone(edit self, caller: Caller, days: Int, today: Int) -> Literal {
  if days < 1 or days > 365 { return "400 bad_request" }
  if caller.role != "coordinator" { return "403 wrong_role" }
  if @is_removed { return "404 not_found" }
  if @days[3] < today { return "409 already_started" }
  for cutoff in 0..3 {
    if not @has_passed(cutoff, today) { @days[cutoff] += days }
  }

  @days[3] += days
  "200"
}

fn Banquet.remove(edit self, caller: Caller, today: Int) -> Literal {
  if caller.role != "coordinator" { return "403 wrong_role" }
  if @is_removed { return "404 not_found" }
  if @has_passed(0, today) { return "409 guaranteed" }
  @is_removed = true
  "204"
}

// `made` is how many requests the part has. No run is long enough to reach the limit on a count.
fn Banquet.asking_outcome(
  self,
  caller: Caller,
  part: Str,
  change: Revision,
  made: Int,
  today: Int,
) -> Literal {
  is_guests = part == "guests"
  if caller.role != (if is_guests { "host" } else { "coordinator" }) { return "403 wrong_role" }
  if not @is_seen_by(caller) { return "404 not_found" }
  if change.is_short { return "422 meals_mismatch" }

  changes_closed_count = is_guests and @has_passed(1, today) and change.count() != 0
  changes_closed_meal = @has_passed(2, today) and change.plates.any(it => it != 0)
  if not changes_closed_count and not changes_closed_meal { return "409 not_late" }
  if (if is_guests { @guests } else { @staff }).plus(change) is none { return "409 does_not_fit" }
  if made >= 100 { return "409 too_many_requests" }
  "201"
}

fn Banquet.settle(
  edit self,
  caller: Caller,
  verb: Verb,
  edit request: Request,
  at: Text?,
) -> Literal {
  if caller.role != verb.role { return "403 wrong_role" }
  if not request.is_seen_by(caller) { return "404 not_found" }
  if request.status != "pending" { return "409 not_pending" }
  if verb is :approve {
    edit party = if request.part == "guests" { @guests } else { @staff }
    party = party.plus(request.change) else return "409 does_not_fit"
  }

  request.status = verb.status
  request.settled_at = at
  if verb is not :withdraw { request.settled_by = caller.name }
  if verb is :approve { @approved.push(request) }
  "200"
}

fn booking_outcome(caller: Caller, host: Caller, days: [Int], today: Int) -> Literal {
  if not is_in_order(days) { return "400 bad_request" }
  if caller.role != "coordinator" { return "403 wrong_role" }
  if host.role != "host" { return "422 unknown_host" }
  if days[0] < today { return "422 cutoff_in_past" }
  "201"
}

fn outcome(reply: Reply) -> Text {
  if reply.status() < 400 { "{reply.status()}" } else { venue.refusal(reply) }
}

// The model, and the people who call the server. `events` and `requests` are oldest first.
type Venue {
  people: List<venue.Member>,
  events: List<Banquet> = [],
  requests: List<Request> = [],
  today: Int = 0,
}

fn Venue.client(self, caller: Caller) -> TestClient { @people[Int(caller)].client }

fn Venue.event_json(self, event: Banquet) -> Text {
  guarantee = event.guarantee(@today)
  json.object()
    .put("id", event.id)
    .put("name", event.name)
    .put("host", @people[Int(event.host)].id)
    .put("schedule", json.decode<json.RawJson>(schedule_json(event.days)))
    .put("stage", event.stage(@today))
    .object("guests", event.guests.to_json())
    .object("staff", event.staff.to_json())
    .put("guarantee", guarantee)
    .put("billable_guests", max(guarantee else 0, event.guests.count()))
    .finish()
}

fn Venue.totals_json(self, event: Banquet) -> Text {
  plates = List.filled_by(diets.size, i => event.guests.plates[i] + event.staff.plates[i])
  late_changes = event.approved.map(
    request => json.object()
      .put("at", request.settled_at)
      .put("part", request.part)
      .put("count_change", request.change.count())
      .object("meal_changes", meals_json(request.change.plates))
      .finish()
  )

  json.object()
    .put("id", event.id)
    .put("name", event.name)
    .put("starts_at", day_at(event.days[3]))
    .put("diets_close_at", day_at(event.days[2]))
    .put("stage", event.stage(@today))
    .put("guest_seats", event.guests.count())
    .put("staff_plates", event.staff.count())
    .object("meals", meals_json(plates))
    .put("total_meals", event.guests.count() + event.staff.count())
    .put("late_changes", json.decode<json.RawJson>("[{late_changes.join(",")}]"))
    .finish()
}

fn Venue.request_json(self, request: Request) -> Text {
  json.object()
    .put("id", request.id)
    .put("event", @events[request.event].id)
    .put("part", request.part)
    .put("count_change", request.change.count())
    .object("meal_changes", meals_json(request.change.plates))
    .put("reason", request.reason)
    .put("status", request.status)
    .put("asked_at", request.asked_at)
    .put("settled_at", request.settled_at)
    .put("settled_by", request.settled_by)
    .finish()
}

fn Venue.check_requests(self) {
  for caller in [Caller.ann, :bo, :dan] {
    seen = @requests.filter(request => request.is_seen_by(caller))
    bodies = seen.map(request => @request_json(request))
    expect @client(caller).get("/requests?limit=200").json_at("requests") == "[{bodies.join(",")}]"
  }
}

// Compares every field of every event, in each list and by itself.
fn Venue.check_reads(self) {
  for caller in [Caller.ann, :bo, :dan, :kit] {
    seen = @events.filter(event => event.is_seen_by(caller)).sorted_by(event => event.days[3])
    (list, suffix) = if caller is :kit { ("totals", "/totals") } else { ("events", "") }
    bodies = seen.map(it => if caller is :kit { @totals_json(it) } else { @event_json(it) })
    expect @client(caller).get("/{list}?limit=200").json_at(list) == "[{bodies.join(",")}]"
    if caller is :dan { continue }

    for i, event in seen {
      expect @client(caller).get("/events/{event.id}{suffix}").body == bodies[i]
    }
  }
}

fn Venue.book(edit self, caller: Caller, host: Caller, days: [Int]) {
  name = "Gala {@events.size}"
  body = venue.booking(@people[Int(host)].id, schedule_json(days), name)
  reply = @client(caller).post("/events", body)
  expect outcome(reply) == booking_outcome(caller, host, days, @today)
  if reply.status() != 201 { return }

  event = Banquet { id: reply.text_at("id"), name, host, days: copy days }
  expect reply.body == @event_json(event)
  @events.push(event)
}

type Write = guests(Meals) | staff(Meals) | reschedule(Move) | postpone(days: Few) | remove

fn Venue.write(edit self, caller: Caller, at: Int, write: Write) {
  (client, path, today) = (@client(caller), "/events/{@events[at].id}", @today)
  edit event = @events[at]
  (reply, expected) = match write {
    :guests(meals) => {
      new = meals.after(event.guests)
      (client.put("{path}/guests", new.to_json().finish()), event.revise_guests(caller, new, today))
    }
    :staff(meals) => {
      new = meals.after(event.staff)
      (client.put("{path}/staff", new.to_json().finish()), event.revise_staff(caller, new, today))
    }
    :reschedule(move) => {
      days = move.after(event.days)
      (client.put("{path}/schedule", schedule_json(days)), event.reschedule(caller, days, today))
    }
    :postpone(days) => (venue.postpone(client, path, days), event.postpone(caller, days, today))
    :remove => (client.delete(path), event.remove(caller, today))
  }

  expect outcome(reply) == expected
  if expected == "200" { expect reply.body == @event_json(@events[at]) }
}

fn Venue.ask(edit self, caller: Caller, at: Int, part: Str, late: Late) {
  (change, reason) = (late.change(), "Reason {@requests.size}")
  body = json.object()
    .put("count_change", change.count())
    .object("meal_changes", meals_json(change.plates))
    .put("reason", reason)
  reply = @client(caller).post("/events/{@events[at].id}/{part}/requests", body.finish())
  made = @requests.count(it => it.event == at and it.part == part)
  expect outcome(reply) == @events[at].asking_outcome(caller, part, change, made, @today)
  if reply.status() != 201 { return }

  (id, asked_at) = (reply.text_at("id"), reply.text_at("asked_at"))
  request = Request { id, event: at, asker: caller, part, change, reason, asked_at }
  expect reply.body == @request_json(request) and reply.is_time_near("asked_at", 0s)
  @requests.push(request)
}

// With no `by`, the request's host withdraws it, or `planner` decides it.
fn Venue.settle(edit self, by: Caller?, planner: Caller, back: Few, verb: Verb) {
  if @requests.is_empty() { return }
  at = @requests.size - 1 - back % @requests.size
  var request = @requests[at]
  caller = by else (if verb is :withdraw { @events[request.event].host } else { planner })

  reply = @client(caller).post("/requests/{request.id}/{verb.name}", "")
  settled_at = if reply.status() == 200 { some(reply.text_at("settled_at")) } else { none }
  expect outcome(reply) == @events[request.event].settle(caller, verb, edit request, settled_at)
  if reply.status() != 200 { return }

  expect reply.body == @request_json(request) and reply.is_time_near("settled_at", 0s)
  @requests[at] = request
}

// A Few picks an event or a request, counting back from the latest. Most steps are taken by someone
// who may take them, and the `any_` ones by anyone.
type Step =
  | guests(Few, Meals)
  | staff(Few, Meals)
  | reschedule(Few, Move)
  | postpone(back: Few, days: Few)
  | remove(Few)
  | book(is_anns: Bool, move: Move)
  | any_write(Caller, Few, Write)
  | any_booking(by: Caller, host: Caller)
  | late_guests(Few, Late)
  | late_staff(Few, Late)
  | settle(Few, Verb)
  | any_request(Caller, Few, is_guests: Bool, late: Late)
  | any_settling(Caller, Few, Verb)
  | days_pass(Few)
  | lose_power

fn Venue.pick(self, back: Few) -> Int { @events.size - 1 - back % @events.size }

fn Venue.take_step(edit self, step: Step, planner: Caller) {
  usual_days = [0, 2, 4, 5].map(days => @today + days)
  match step {
    :guests(back, meals) => @write(@events[@pick(back)].host, @pick(back), :guests(meals))
    :staff(back, meals) => @write(planner, @pick(back), :staff(meals))
    :reschedule(back, move) => @write(planner, @pick(back), :reschedule(move))
    :postpone(back, days) => @write(planner, @pick(back), :postpone(days))
    :remove(back) => @write(planner, @pick(back), :remove)
    :book(is_anns, move) => @book(planner, if is_anns { :ann } else { :bo }, move.after(usual_days))
    :any_write(caller, back, write) => @write(caller, @pick(back), write)
    :any_booking(by, host) => @book(by, host, usual_days)
    :late_guests(back, late) => @ask(@events[@pick(back)].host, @pick(back), "guests", late)
    :late_staff(back, late) => @ask(planner, @pick(back), "staff", late)
    :settle(back, verb) => @settle(none, planner, back, verb)
    :any_request(caller, back, is_guests, late) => {
      @ask(caller, @pick(back), if is_guests { "guests" } else { "staff" }, late)
    }
    :any_settling(caller, back, verb) => @settle(caller, planner, back, verb)
    :days_pass(days) => {
      wait(day * days)
      @today += days
    }
    :lose_power => {
      power_loss()
      start([])
    }
  }
}

fn compare(steps: [Step]) {
  with_server(() => {
    people = Caller.all.map(caller => if caller.role == "coordinator" {
      venue.Member { id: "coordinator:{caller.name}", client: coordinator(caller.name) }
    } else {
      add_person(caller.name, caller.role)
    })

    // It starts with two events that have guests, so that a short run has guarantees to keep.
    var model = Venue { people }
    model.book(:cora, :ann, [0, 1, 2, 4])
    model.book(:dan, :bo, [1, 3, 5, 5])
    model.write(:ann, 0, :guests(:fresh([3, 2, 1, 0, 1, 2])))
    model.write(:bo, 1, :guests(:fresh([0, 1, 2, 3, 1, 0])))

    for i, step in steps {
      model.take_step(step, planner: if i % 2 == 0 { :cora } else { :dan })
      model.check_reads()
      model.check_requests()
    }
  })
}

test "the server agrees with the model" (steps: List<Step>) with scenarios {
  set_time_limit(5m)
  compare(steps)
}

// Ann's diets have closed, and Bo's count. Both have asked for something, and so has a coordinator.
test "the server agrees with the model once requests are pending" (steps: List<Step>)
    with scenarios {
  set_time_limit(5m)
  opening: List<Step> = [
    :days_pass(2),
    :days_pass(2),
    :late_guests(0, :one(3, -2)),
    :late_guests(1, :swap(2, 3)),
    :late_guests(1, :one(2, -1)),
    :late_staff(1, :one(5, 2)),
  ]

  compare(opening + steps)
}

// Ann's banquet was yesterday, and Bo's is about to start. Coordinators try to move both.
test "the server agrees with the model once a banquet has started" (steps: List<Step>)
    with scenarios {
  set_time_limit(5m)
  opening: List<Step> = [
    :days_pass(3),
    :days_pass(2),
    :postpone(1, 3),
    :reschedule(1, :one(3, -1)),
    :postpone(0, 1),
  ]

  compare(opening + steps)
}
