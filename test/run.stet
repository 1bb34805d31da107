// A short check of the built server, for what a simulation can't show: real sockets, files and
// time. It takes the largest event that's allowed through a cutoff and a kill.
import exec
import json { Json }
import settings
import web

const coordinator_token: Literal = "a-long-token-for-the-coordinator"
const most = 1_000_000

data Added is Json { id: Text, token: Text = "" }
data Bill is Json { guarantee: Int?, billable_guests: Int }
data Totals is Json { total_meals: Int }

// Starts the server, and waits until it says that it's ready.
fn start() -> exec.Child {
  program = settings.program("PROGRAM") else panic("PROGRAM isn't set")
  options = exec.Start {
    output: :pipe,
    error: :inherit,
    settings: [exec.EnvVar { name: "COORDINATOR_TOKENS", value: "cora:{coordinator_token}" }],
    overrides: exec.any_environment(),
  }

  :started(server) = exec.start(program, options) else panic("the server didn't start")
  if Exec.stream(server, :output)?.next() is none { panic("the server didn't start") }
  server
}

fn client(token: Str) -> web.Client {
  url = settings.url("URL") else panic("URL isn't set")
  web.Client { site: web.site(url), auth: web.bearer_from_secret(copy token, url) }
}

fn put_count(by: web.Client, id: Str, part: Str, count: Int) {
  body = json.object().put("count", count).object("meals", json.object().put("vegan", count))
  _ = by.request("/events/{id}/{part}", web.Request { method: "PUT", body: :json(body.finish()) })
}

fn schedule(guarantee_at: Moment) -> json.Writer {
  json.object()
    .put("guarantee_at", guarantee_at)
    .put("count_closes_at", guarantee_at + 24h)
    .put("diets_close_at", guarantee_at + 48h)
    .put("starts_at", guarantee_at + 72h)
}

fn main() {
  var server = start()
  (coordinator, longest_name) = (client(coordinator_token), "🍰".repeat(200))
  person = json.object().put("name", longest_name).put("role", "host").finish()
  added = coordinator.post_json<Added>("/people", person)
  host = client(added.token)

  booking = json.object()
    .put("name", longest_name)
    .put("host", added.id)
    .object("schedule", schedule(Clock.now() + 1h))
  id = coordinator.post_json<Added>("/events", booking.finish()).id
  put_count(host, id, "guests", most)
  put_count(coordinator, id, "staff", most)

  soon = schedule(Clock.now() + 5s).finish()
  _ = coordinator.request("/events/{id}/schedule", web.Request { method: "PUT", body: :json(soon) })
  _ = Timer.sleep(6s)
  put_count(host, id, "guests", 10)

  _ = exec.stop(server, :kill, 0s)
  server = start()
  if host.get_json<Bill>("/events/{id}") != (Bill { guarantee: most, billable_guests: most }) {
    panic("the guarantee is wrong")
  }

  if coordinator.get_json<Totals>("/events/{id}/totals").total_meals != most + 10 {
    panic("the totals are wrong")
  }

  if exec.stop(server, :term, 10s) is not :exited(0) { panic("the server didn't stop cleanly") }
}
