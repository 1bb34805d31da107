// Helpers for the scenes, which run the real server on a simulated network, disk and clock.
import json { Json }
import time
import server/scenarios { Reply, TestClient, as_user, wait }
import ./main

fn token_of(name: Str) -> Text { "a-long-token-for-the-coordinator-{name}" }

// The coordinators are cora and dan.
pub fn with_server(scene: fn()) { with_data([], scene) }

// The same, with these files in the data folder.
pub fn with_data(saved: [(Str, [u8])], scene: fn()) {
  paths = saved.map(((name, _)) => "data/{name}")
  files = List.filled_by(saved.size, i => (paths[i][..], saved[i].1))
  tokens = "cora:{token_of("cora")},dan:{token_of("dan")}"
  scenarios.run(main.main, settings: ["COORDINATOR_TOKENS={tokens}"], files: files, scene)
}

pub fn coordinator(name: Str = "cora") -> TestClient {
  as_user(name).with_header("authorization", "Bearer {token_of(name)}")
}

pub data Member { id: Text, client: TestClient }

pub fn add_person(name: Str, role: Str) -> Member {
  reply = coordinator().post("/people", json.object().put("name", name).put("role", role).finish())
  expect reply.status() == 201
  Member { id: reply.text_at("id"), client: as_user(name).with_login(reply) }
}

pub fn with_key(client: TestClient, key: Str = "key") -> TestClient {
  client.with_header("idempotency-key", key)
}

// A refusal's status and code, as in "409 count_closed".
pub fn refusal(reply: Reply) -> Text { "{reply.status()} {reply.text_at("error")}" }

// A time in a scene, which begins an hour or so before `day_at(0)`.
pub fn day_at(day: Int) -> Moment {
  (time.parse("2027-03-01T10:00:00Z") else panic("it's a time")) + 24h * day
}

// A schedule as JSON. Each time is a Moment, or text that's sent just as it's written.
pub fn schedule_of(
  guarantee: any Json,
  count: any Json,
  diets: any Json,
  starts: any Json,
) -> Text {
  json.object()
    .put("guarantee_at", guarantee)
    .put("count_closes_at", count)
    .put("diets_close_at", diets)
    .put("starts_at", starts)
    .finish()
}

// A schedule whose cutoffs fall on these days.
pub fn cutoffs(guarantee: Int, count: Int, diets: Int, starts: Int = 40) -> Text {
  schedule_of(day_at(guarantee), day_at(count), day_at(diets), day_at(starts))
}

// A schedule whose cutoffs fall on these dates at 12:00, and its start at 18:00.
pub fn dates(year: Int, guarantee: Str, count: Str, diets: Str, starts: Str) -> Text {
  noons = [guarantee, count, diets].map(date => "{year}-{date}T12:00:00.000Z")
  schedule_of(noons[0], noons[1], noons[2], "{year}-{starts}T18:00:00.000Z")
}

// The usual schedule, with another start.
pub fn starting(at: any Json) -> Text { schedule_of(day_at(10), day_at(20), day_at(30), at) }

const usual_schedule = cutoffs(10, 20, 30)
pub const may_schedule = dates(2040, "05-01", "05-08", "05-12", "05-15")

// The body of a booking.
pub fn booking(host_id: Str, schedule: Str, name: Str = "Gala") -> Text {
  "\{\"name\":{json.quote(name)},\"host\":{json.quote(host_id)},\"schedule\":{schedule}}"
}

pub fn try_booking(host_id: Str, schedule: Str, name: Str = "Gala") -> Reply {
  coordinator().post("/events", booking(host_id, schedule, name))
}

// Books an event, and returns its path. Usually its cutoffs are on days 10, 20 and 30, and it
// starts on day 40.
pub fn book(host: Member, name: Str = "Gala", schedule: Str = usual_schedule) -> Text {
  reply = try_booking(host.id, schedule, name)
  expect reply.status() == 201
  "/events/{reply.text_at("id")}"
}

// Books an event with 100 guests, of whom 10 are vegan, and 8 staff plates.
pub fn book_and_fill(host: Member, schedule: Str = usual_schedule) -> Text {
  event = book(host, "Gala", schedule)
  expect host.client.put("{event}/guests", revision(90, 10)).status() == 200
  expect coordinator().put("{event}/staff", revision(8)).status() == 200
  event
}

// Brings an event's cutoffs forward, and waits the few seconds until they've all passed.
pub fn close_now(event: Str) {
  now = Clock.now()
  soon = schedule_of(now + 1s, now + 2s, now + 3s, day_at(40))
  expect coordinator().put("{event}/schedule", soon).status() == 200
  wait(5s)
}

pub fn postpone(client: TestClient, event: Str, days: Int) -> Reply {
  client.post("{event}/postpone", json.object().put("days", days).finish())
}

// The body of a revision whose meals add up.
pub fn revision(standard: Int, vegan: Int = 0) -> Text {
  meals = json.object().put("standard", standard).put("vegan", vegan)
  json.object().put("count", standard + vegan).object("meals", meals).finish()
}

// Follows the cursor through a list, and returns a field of each item on each page.
pub fn pages(
  client: TestClient,
  list: Str,
  query: Str = "",
  field: Str = "name",
) -> List<List<Text>> {
  var found = List<List<Text>>(), cursor = ""
  loop {
    page = client.get("/{list}?cursor={cursor}&{query}")
    found.push(List.filled_by(page.int_at("{list}.size"), i => page.text_at("{list}.{i}.{field}")))
    if page.json_at("next") == "null" { return found }
    cursor = page.text_at("next")
  }
}

// The total meals of each banquet that hasn't started, page by page.
pub fn meals_to_come(cook: TestClient) -> List<List<Text>> {
  pages(cook, "totals", "from={Clock.now()}", field: "total_meals")
}

// The body of a late request whose meal changes add up.
pub fn late(standard: Int, vegan: Int = 0, reason: Str = "Two cousins") -> Text {
  json.object()
    .put("count_change", standard + vegan)
    .object("meal_changes", json.object().put("standard", standard).put("vegan", vegan))
    .put("reason", reason)
    .finish()
}

// Makes a late request for "guests" or "staff", and returns its path.
pub fn ask(client: TestClient, event: Str, part: Str, body: Str) -> Text {
  reply = client.post("{event}/{part}/requests", body)
  expect reply.status() == 201
  "/requests/{reply.text_at("id")}"
}
