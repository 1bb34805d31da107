// What a route doesn't take is refused. These tests ask the server for its routes, so they cover
// one that's added later.
import json
import server/scenarios { Call, TestClient, anonymous, served_routes, stored_rows }
import ./venue {
  with_key, add_person, ask, book, coordinator, cutoffs, late, revision, with_server,
}

with scenarios

// A host and a coordinator, and the paths of the host's open event, their closed one and a pending
// request.
data Props { host: venue.Member, cora: TestClient, open: Text, closed: Text, request: Text }

fn props() -> Props {
  host = add_person("ann", "host")
  (open, closed) = (book(host), book(host))
  venue.close_now(closed)
  request = ask(host.client, closed, "guests", late(1))
  Props { host, cora: coordinator(), open, closed, request }
}

// The same, but every call has this Idempotency-Key.
fn Props.keyed(self, key: Str) -> Props {
  host = venue.Member { ..@host, client: with_key(@host.client, key) }
  Props { ..self, host, cora: with_key(@cora, key) }
}

// A call that the route accepts.
fn Props.good_call(self, method: Str, pattern: Str) -> Call {
  (host, cora) = (@host.client, @cora)
  (client, body) = match "{method} {pattern}" {
    "POST /people" => (cora, copy `{"name":"Bo","role":"host"}`)
    "POST /events" => (cora, venue.booking(@host.id, cutoffs(10, 20, 30)))
    "PUT /events/:id/guests" => (host, revision(5))
    "PUT /events/:id/staff" => (cora, revision(5))
    "PUT /events/:id/schedule" => (cora, cutoffs(11, 21, 31))
    "POST /events/:id/postpone" => (cora, copy `{"days":7}`)
    "POST /events/:id/guests/requests" => (host, late(1))
    "POST /events/:id/staff/requests" => (cora, late(1))
    "POST /requests/:id/withdraw" => (host, copy "")
    else => (cora, copy "")
  }

  path = pattern
    .replace("/people/:id", "/people/{@host.id}")
    .replace("/events/:id", if pattern.ends_with("/requests") { @closed } else { @open })
    .replace("/requests/:id", @request)
  client.new_request(method, path, body)
}

fn writes() -> List<(Text, Text)> { served_routes().filter(((method, _)) => method != "GET") }

// The same call with one more member in its body.
fn with_member(call: Call, name: Str, value: Str) -> Call {
  rest = if call.body.is_empty() { copy "}" } else { ",{call.body[1..]}" }
  Call { ..call, body: "\{{json.quote(name)}:{value}{rest}" }
}

// Each gets 400, and nothing is saved.
fn check_refused(calls: [Call]) {
  before = stored_rows()
  for call in calls { expect call.send().status() == 400 }
  expect stored_rows() == before
}

// A call with a slip in it is refused after a 401, but ahead of a 403 or a 404.
fn check_order(bad: Call, pattern: Str) {
  stranger = anonymous().with_header("authorization", "Bearer 0123456789abcdef0123456789abcdef")
  for client in [anonymous(), stranger] { expect sent_by(client, bad).send().status() == 401 }

  (kit, bo) = (add_person("kit", "kitchen").client, add_person("bo", "host").client)
  for_nothing = Call { ..bad, path: pattern.replace(":id", "nothing") }
  check_refused([sent_by(kit, bad), sent_by(bo, bad), for_nothing])
}

fn sent_by(client: TestClient, call: Call) -> Call {
  client.new_request(call.method, call.path, call.body)
}

test "every write refuses a body that it doesn't take, and keeps its key for the next try" {
  with_server(() => {
    expect writes().size >= 14
    for (method, pattern) in writes() {
      good = props().keyed("{method} {pattern}").good_call(method, pattern)
      others = ["junk", "null", "[]", "0", `""`, " ", "\{", `{}{}`, "dry_run=true", "\0"]
      check_refused(others.map(body => Call { ..good, body }))

      bad = with_member(good, "dry_run", "true")
      check_refused([bad, with_member(good, "", "null")])
      check_order(bad, pattern)
      expect good.send().status() < 300
    }
  })
}

test "no write ignores any part of its body" (name: Text, value: json.Sample, junk: Text) {
  set_time_limit(5m)
  with_server(() => {
    scene = props()
    calls = writes().map(((method, pattern)) => scene.good_call(method, pattern))
    check_refused(calls.map(call => with_member(call, name, json.encode_deep(value.tree()))))
    check_refused(calls.map(call => Call { ..call, body: "{call.body}{junk}!" }))
  })
}

test "a write that takes no body accepts an empty object" {
  with_server(() => {
    body = each(`{}`, "\{ }\n")
    for (method, pattern) in writes() {
      good = props().good_call(method, pattern)
      if good.body.is_empty() { expect Call { ..good, body }.send().status() < 300 }
    }
  })
}

// Every route but the health check.
fn routes() -> List<(Text, Text)> {
  served_routes().filter(((_, pattern)) => pattern != "/healthz")
}

// The query parameters that README.md gives each route.
fn documented(method: Str, pattern: Str) -> List<Text> {
  match "{method} {pattern}" {
    "GET /people" | "GET /events" => ["limit", "cursor"]
    "GET /requests" => ["limit", "cursor", "status", "event"]
    "GET /totals" => ["limit", "cursor", "from", "until"]
    else => []
  }
}

fn with_query(call: Call, query: Str) -> Call { Call { ..call, path: "{call.path}?{query}" } }

test "every route takes its own query parameters and no others, and keeps its key for the next try" {
  with_server(() => {
    expect routes().size >= 21
    for (method, pattern) in routes() {
      good = props().keyed("{method} {pattern}").good_call(method, pattern)
      var own = List<Text>()
      for (name, value) in [
        ("limit", "1"),
        ("cursor", "zzz"),
        ("status", "pending"),
        ("event", "nothing"),
        ("from", "2040-01-01T00:00:00Z"),
        ("until", "2041-01-01T00:00:00Z"),
        ("id", "nothing"),
      ] {
        if documented(method, pattern).has(name) {
          own.push("{name}={value}")
        } else {
          check_refused([with_query(good, "{name}={value}"), with_query(good, "{name}=")])
        }
      }

      query = own.join("&")
      odd = ["x", "=", "=1", "Limit=1", "limit[]=1", "limit+=1", "?limit=1", "%ff=1", "%=1"]
      check_refused(odd.map(it => with_query(good, it)))
      check_refused(odd.map(it => with_query(good, "{query}&{it}")))
      check_order(with_query(good, "x="), "{pattern}?x=")
      expect with_query(good, query).send().status() < 300
    }
  })
}

test "no route ignores a query parameter" (name: Text, value: Text) {
  set_time_limit(5m)
  with_server(() => {
    (scene, query) = (props(), "{name.percent_encode()}={value.percent_encode()}")
    others = routes().filter(((method, pattern)) => not documented(method, pattern).has(name))
    check_refused(
      others.map(((method, pattern)) => with_query(scene.good_call(method, pattern), query))
    )
  })
}

test "a query is read as usual if it's escaped, has empty pairs, or comes with HEAD" {
  with_server(() => {
    _ = props()
    expect coordinator().get("/events?&%6cimit=1&&cursor&").int_at("events.size") == 1
    expect coordinator().call("HEAD", "/events?limit=1", "").status() == 200
    expect coordinator().call("HEAD", "/events?host=nobody", "").status() == 400
  })
}

// Each call that saves a name or a reason, with this text for it.
fn Props.calls_that_name(self, text: Str) -> List<Call> {
  person = json.object().put("name", text).put("role", "host").finish()
  booking = venue.booking(@host.id, cutoffs(10, 20, 30), text)
  asking = late(1, reason: text)
  [
    @cora.new_request("POST", "/people", person),
    @cora.new_request("POST", "/events", booking),
    @host.client.new_request("POST", "{@closed}/guests/requests", asking),
    @cora.new_request("POST", "{@closed}/staff/requests", asking),
  ]
}

test "a name or a reason may hold any character but a control character" {
  with_server(() => {
    scene = props()
    for code in 0x00..=0x9f {
      if 0x20 <= code <= 0x7e { continue }
      check_refused(scene.calls_that_name("a{Char(u8(code))}b"))
    }

    // These are next to those ranges, or are invisible without being control characters.
    welcome = "a ~\u{a0}\u{ad}\u{200d}\u{200f}\u{2028}b"
    for i, bad in scene.calls_that_name("a\n") {
      check_order(bad, bad.path.replace(scene.closed, "/events/:id"))
      keyed = scene.keyed("key {i}")
      expect keyed.calls_that_name("a\n")[i].send().status() == 400
      expect keyed.calls_that_name(welcome)[i].send().status() == 201
    }
  })
}
