// Helpers for the tests that send every route a call with something wrong in it.
import server/scenarios { Call, TestClient, anonymous, stored_rows }
import ./venue { add_person, ask, book, coordinator, cutoffs, late, revision, with_key }

// A host and a coordinator, and the paths of the host's open event, their closed one and a pending
// request.
pub data Props { host: venue.Member, cora: TestClient, open: Text, closed: Text, request: Text }

pub fn props() -> Props {
  host = add_person("ann", "host")
  (open, closed) = (book(host), book(host))
  venue.close_now(closed)
  request = ask(host.client, closed, "guests", late(1))
  Props { host, cora: coordinator(), open, closed, request }
}

// The same, but every call has this Idempotency-Key.
pub fn Props.keyed(self, key: Str) -> Props {
  host = venue.Member { ..@host, client: with_key(@host.client, key) }
  Props { ..self, host, cora: with_key(@cora, key) }
}

// A call that the route accepts.
pub fn Props.good_call(self, method: Str, pattern: Str) -> Call {
  (host, cora) = (@host.client, @cora)
  (client, body) = match "{method} {pattern}" {
    "POST /people" => (cora, copy `{"name":"Bo","role":"host"}`)
    "POST /events" => (cora, venue.booking(@host.id, cutoffs(10, 20, 30)))
    "PUT /events/:id/guests" => (host, revision(5))
    "PUT /events/:id/staff" => (cora, revision(5))
    "PUT /events/:id/schedule" => (cora, cutoffs(11, 21, 31))
    "POST /events/:id/postpone" => (cora, copy `{"days":7}`)
    "POST /events/:id/guests/requests" => (host, late(1))
    "POST /events/:id/staff/requests" => (cora, late(1))
    "POST /requests/:id/withdraw" => (host, copy "")
    else => (cora, copy "")
  }

  path = pattern
    .replace("/people/:id", "/people/{@host.id}")
    .replace("/events/:id", if pattern.ends_with("/requests") { @closed } else { @open })
    .replace("/requests/:id", @request)
  client.new_request(method, path, body)
}

// Each gets 400, and nothing is saved.
pub fn check_refused(calls: [Call]) {
  before = stored_rows()
  for call in calls { expect call.send().status() == 400 }
  expect stored_rows() == before
}

// A malformed call is refused after a 401, but ahead of a 403 or a 404.
pub fn check_order(bad: Call, pattern: Str) {
  stranger = anonymous().with_header("authorization", "Bearer 0123456789abcdef0123456789abcdef")
  for client in [anonymous(), stranger] { expect sent_by(client, bad).send().status() == 401 }

  (kit, bo) = (add_person("kit", "kitchen").client, add_person("bo", "host").client)
  for_nothing = Call { ..bad, path: pattern.replace(":id", "nothing") }
  check_refused([sent_by(kit, bad), sent_by(bo, bad), for_nothing])
}

fn sent_by(client: TestClient, call: Call) -> Call {
  client.new_request(call.method, call.path, call.body)
}
