// A short check of the built server, for what a simulation can't show: real sockets, files and
// time. It takes the largest event that's allowed through its cutoffs, all the late requests that
// it may have, the longest postponement and two kills.
import exec
import json { Json }
import settings
import web

const coordinator_token: Literal = "a-long-token-for-the-coordinator"
const most = 1_000_000

data Added is Json { id: Text, token: Text = "" }
data Bill is Json { guarantee: Int?, billable_guests: Int }
data LateChange is Json { count_change: Int }
data Totals is Json { starts_at: Moment, total_meals: Int, late_changes: List<LateChange> }
data Listed is Json { requests: List<Added> }

// Starts the server, and waits until it says that it's ready.
fn start() -> exec.Child {
  program = settings.program("PROGRAM") else panic("PROGRAM isn't set")
  options = exec.Start {
    output: :pipe,
    error: :inherit,
    settings: [exec.EnvVar { name: "COORDINATOR_TOKENS", value: "cora:{coordinator_token}" }],
    overrides: exec.any_environment(),
  }

  :started(server) = exec.start(program, options) else panic("the server didn't start")
  if Exec.stream(server, :output)?.next() is none { panic("the server didn't start") }
  server
}

fn client(token: Str) -> web.Client {
  url = settings.url("URL") else panic("URL isn't set")
  web.Client { site: web.site(url), auth: web.bearer_from_secret(copy token, url) }
}

fn put_count(by: web.Client, id: Str, part: Str, count: Int) {
  body = json.object().put("count", count).object("meals", json.object().put("vegan", count))
  _ = by.request("/events/{id}/{part}", web.Request { method: "PUT", body: :json(body.finish()) })
}

fn ask(by: web.Client, id: Str, part: Str, change: Int) -> Text {
  body = json.object()
    .put("count_change", change)
    .object("meal_changes", json.object().put("vegan", change))
    .put("reason", "🍰".repeat(200))
  by.post_json<Added>("/events/{id}/{part}/requests", body.finish()).id
}

// The start is a day after the last cutoff, so that a slow run can still postpone the event.
fn schedule(guarantee_at: Moment, gap: Duration = 24h) -> json.Writer {
  json.object()
    .put("guarantee_at", guarantee_at)
    .put("count_closes_at", guarantee_at + gap)
    .put("diets_close_at", guarantee_at + gap * 2)
    .put("starts_at", guarantee_at + gap * 2 + 24h)
}

fn main() {
  var server = start()
  (coordinator, longest_name) = (client(coordinator_token), "🍰".repeat(200))
  person = json.object().put("name", longest_name).put("role", "host").finish()
  added = coordinator.post_json<Added>("/people", person)
  host = client(added.token)

  booking = json.object()
    .put("name", longest_name)
    .put("host", added.id)
    .object("schedule", schedule(Clock.now() + 1h))
  id = coordinator.post_json<Added>("/events", booking.finish()).id
  put_count(host, id, "guests", most)
  put_count(coordinator, id, "staff", most)

  guarantee_at = Clock.now() + 5s
  soon = schedule(guarantee_at).finish()
  _ = coordinator.request("/events/{id}/schedule", web.Request { method: "PUT", body: :json(soon) })
  _ = Timer.sleep(6s)
  put_count(host, id, "guests", 10)

  _ = exec.stop(server, :kill, 0s)
  server = start()
  if host.get_json<Bill>("/events/{id}") != (Bill { guarantee: most, billable_guests: most }) {
    panic("the guarantee is wrong")
  }

  if coordinator.get_json<Totals>("/events/{id}/totals").total_meals != most + 10 {
    panic("the totals are wrong")
  }

  gap = Clock.now() + 5s - guarantee_at
  closing = schedule(guarantee_at, gap).finish()
  _ = coordinator.request("/events/{id}/schedule", web.Request {
    method: "PUT",
    body: :json(closing),
  })

  _ = Timer.sleep(guarantee_at + gap * 2 + 1s - Clock.now())

  // The guests swing between 10 and the limit, and the staff between the limit and 0.
  for i in 0..100 {
    sign = if i % 2 == 0 { 1 } else { -1 }
    guests = ask(host, id, "guests", sign * (most - 10))
    staff = ask(coordinator, id, "staff", -sign * most)
    for asked in [guests, staff] {
      _ = coordinator.request("/requests/{asked}/approve", web.Request { method: "POST" })
    }
  }

  _ = coordinator.post_json<Added>("/events/{id}/postpone", `{"days":365}`)
  _ = exec.stop(server, :kill, 0s)
  server = start()
  totals = coordinator.get_json<Totals>("/events/{id}/totals")
  approved = coordinator.get_json<Listed>("/requests?status=approved&limit=200").requests
  if totals.total_meals != most + 10 or totals.late_changes.size != 200 or approved.size != 200 {
    panic("the late changes are wrong")
  }

  if totals.starts_at != guarantee_at + gap * 2 + 24h * 366 { panic("the start is wrong") }
  if exec.stop(server, :term, 10s) is not :exited(0) { panic("the server didn't stop cleanly") }
}
