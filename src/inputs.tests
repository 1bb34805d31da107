// What a route doesn't take is refused. The tests of every route ask the server for its routes, so
// they cover one that's added later.
import json
import server/scenarios { Call, anonymous, served_routes }
import ./calls { Props, check_order, check_refused, props }
import ./venue { ask, coordinator, late, refusal, revision, with_key, with_server }

with scenarios

fn writes() -> List<(Text, Text)> { served_routes().filter(((method, _)) => method != "GET") }

// The same call with one more member in its body.
fn with_member(call: Call, name: Str, value: Str) -> Call {
  rest = if call.body.is_empty() { copy "}" } else { ",{call.body[1..]}" }
  Call { ..call, body: "\{{json.quote(name)}:{value}{rest}" }
}

test "every write refuses a body that it doesn't take, and keeps its key for the next try" {
  with_server(() => {
    expect writes().size >= 14
    for (method, pattern) in writes() {
      good = props().keyed("{method} {pattern}").good_call(method, pattern)
      others = ["junk", "null", "[]", "0", `""`, " ", "\{", `{}{}`, "dry_run=true", "\0"]
      check_refused(others.map(body => Call { ..good, body }))

      bad = with_member(good, "dry_run", "true")
      check_refused([bad, with_member(good, "", "null")])
      check_order(bad, pattern)
      expect good.send().status() < 300
    }
  })
}

test "no write ignores any part of its body" (name: Text, value: json.Sample, junk: Text) {
  set_time_limit(5m)
  with_server(() => {
    scene = props()
    calls = writes().map(((method, pattern)) => scene.good_call(method, pattern))
    check_refused(calls.map(call => with_member(call, name, json.encode_deep(value.tree()))))
    check_refused(calls.map(call => Call { ..call, body: "{call.body}{junk}!" }))
  })
}

test "a write that takes no body accepts an empty object" {
  with_server(() => {
    body = each(`{}`, "\{ }\n")
    for (method, pattern) in writes() {
      good = props().good_call(method, pattern)
      if good.body.is_empty() { expect Call { ..good, body }.send().status() < 300 }
    }
  })
}

test "an approval with a body or a query is refused, so none is partial" {
  with_server(() => {
    ann = venue.add_person("ann", "host")
    event = venue.book_and_fill(ann)
    venue.close_now(event)
    (request, keyed) = (ask(ann.client, event, "guests", late(10)), with_key(coordinator()))
    for (query, body) in [("", `{"count_change": 2}`), ("", "junk"), ("?count_change=2", "")] {
      expect keyed.post("{request}/approve{query}", body).status() == 400
      expect ann.client.get(request).text_at("status") == "pending"
      expect ann.client.get(event).int_at("billable_guests") == 100
    }

    expect keyed.post("{request}/approve", "").status() == 200
    expect ann.client.get(event).int_at("billable_guests") == 110
  })
}

test "a body that asks for a reason to be kept, or for a dry run, is refused and does nothing" {
  with_server(() => {
    Props { host, cora, open, request, .. } = props()
    (reason, dry_run) = (`{"reason": "No room"}`, `{"dry_run": true}`)
    check_refused([
      cora.new_request("POST", "{request}/decline", reason),
      host.client.new_request("POST", "{request}/withdraw", reason),
      cora.new_request("DELETE", open, dry_run),
      cora.new_request("POST", "/people/{host.id}/token", dry_run),
      cora.new_request("DELETE", "/people/{host.id}/token", dry_run),
    ])

    expect host.client.get(open).text_at("name") == "Gala"
    expect cora.get(request).text_at("status") == "pending"
    expect cora.post("{request}/decline", `{}`).status() == 200
  })
}

test "a write's body may have up to 16 KiB, and a read ignores its body" {
  with_server(() => {
    Props { host, cora, open, .. } = props()
    path = "{open}/guests"
    expect host.client.put(path, revision(100).pad_end(16_384)).status() == 200
    expect refusal(host.client.put(path, revision(90).pad_end(16_385))) == "413 too_large"
    expect cora.call("DELETE", "/events/nothing", `{}`.pad_end(16_384)).status() == 404
    expect cora.call("DELETE", "/events/nothing", `{}`.pad_end(16_385)).status() == 413

    shown = host.client.call("GET", open, "junk")
    expect shown.status() == 200 and shown.int_at("guests.count") == 100
  })
}

// Every route but the health check.
fn routes() -> List<(Text, Text)> {
  served_routes().filter(((_, pattern)) => pattern != "/healthz")
}

// The query parameters that README.md gives each route.
fn documented(method: Str, pattern: Str) -> List<Text> {
  match "{method} {pattern}" {
    "GET /people" | "GET /events" => ["limit", "cursor"]
    "GET /requests" => ["limit", "cursor", "status", "event"]
    "GET /totals" => ["limit", "cursor", "from", "until"]
    else => []
  }
}

fn with_query(call: Call, query: Str) -> Call { Call { ..call, path: "{call.path}?{query}" } }

test "every route takes its own query parameters and no others, and keeps its key for the next try" {
  with_server(() => {
    expect routes().size >= 21
    for (method, pattern) in routes() {
      good = props().keyed("{method} {pattern}").good_call(method, pattern)
      var own = List<Text>()
      for (name, value) in [
        ("limit", "1"),
        ("cursor", "zzz"),
        ("status", "pending"),
        ("event", "nothing"),
        ("from", "2040-01-01T00:00:00Z"),
        ("until", "2041-01-01T00:00:00Z"),
        ("id", "nothing"),
      ] {
        if documented(method, pattern).has(name) {
          own.push("{name}={value}")
        } else {
          check_refused([with_query(good, "{name}={value}"), with_query(good, "{name}=")])
        }
      }

      query = own.join("&")
      odd = ["x", "=", "=1", "Limit=1", "limit[]=1", "limit+=1", "?limit=1", "%ff=1", "%=1"]
      check_refused(odd.map(it => with_query(good, it)))
      check_refused(odd.map(it => with_query(good, "{query}&{it}")))
      check_order(with_query(good, "x="), "{pattern}?x=")
      expect with_query(good, query).send().status() < 300
    }
  })
}

test "no route ignores a query parameter" (name: Text, value: Text) {
  set_time_limit(5m)
  with_server(() => {
    (scene, query) = (props(), "{name.percent_encode()}={value.percent_encode()}")
    others = routes().filter(((method, pattern)) => not documented(method, pattern).has(name))
    check_refused(
      others.map(((method, pattern)) => with_query(scene.good_call(method, pattern), query))
    )
  })
}

test "a query is read as usual if it's escaped, has empty pairs, or comes with HEAD" {
  with_server(() => {
    _ = props()
    expect coordinator().get("/events?&%6cimit=1&&cursor&").int_at("events.size") == 1
    expect coordinator().call("HEAD", "/events?limit=1", "").status() == 200
    expect coordinator().call("HEAD", "/events?host=nobody", "").status() == 400
  })
}

test "a misspelt or made-up filter is refused, but an empty value or an unknown cursor isn't" {
  with_server(() => {
    Props { cora, open, request, .. } = props()
    for path in [
      "/requests?state=pending",
      "/requests?status=pending&x=",
      "/totals?form=2040-01-01T00:00:00Z",
      "/events?host=nobody",
      "/people?role=kitchen",
      "{open}?limit=1",
    ] {
      expect cora.get(path).status() == 400
    }

    misspelt = cora.get("/totals?form=x")
    expect misspelt.status() == 400 and misspelt.text_at("field") == "form"

    expect cora.post("{request}/approve", "").status() == 200
    for (query, listed) in [
      ("status=pending&limit=1&cursor=", 0),
      ("status=", 1),
      ("cursor=zzz", 1),
    ] {
      reply = cora.get("/requests?{query}")
      expect reply.status() == 200 and reply.int_at("requests.size") == listed
    }
  })
}

test "the health check ignores its query" {
  with_server(() => { expect anonymous().get("/healthz?probe=1").status() == 200 })
}
