// Refuses what a route doesn't take. The library would ignore a body or a query parameter that no
// handler reads, so a caller who sent one would get something other than what they asked for.
import error
import json { Json }
import url
import server/http

// These are the fields of the `Wanted` that each route's handler takes.
table parameters_of(route: Str) -> List<Str> {
  "GET /people" or "GET /events" => ["cursor", "limit"]
  "GET /requests"                => ["status", "event", "cursor", "limit"]
  "GET /totals"                  => ["from", "until", "cursor", "limit"]
  _                              => []
}

fn check_query(route: Str, target: Str) {
  (_, some(query)) = target.cut('?') else return
  taken = parameters_of(route)
  for param in url.parse_query(query) {
    if not taken.has(param.name) {
      fail error.with_field(error.bad_request("isn't a query parameter of this route"), param.name)
    }
  }
}

// Any other write takes no body, so a new one refuses its body until it's listed here.
const routes_with_a_body = [
  "POST /people",
  "POST /events",
  "PUT /events/:id/guests",
  "PUT /events/:id/staff",
  "PUT /events/:id/schedule",
  "POST /events/:id/postpone",
  "POST /events/:id/guests/requests",
  "POST /events/:id/staff/requests",
]

data EmptyObject is Json {}

fn check_no_body(body: [u8]) {
  if body.is_empty() { return }
  _ = json.decode_strict<EmptyObject>(body) catch _ {
    fail error.bad_request("the body must be empty or \{}")
  }
}

// The library's usual order, with these refusals after its 401 and before the route runs. The
// health check never comes here.
pub data Strict { max_body: Size }

pub Strict is http.Order<Text> {
  fn answer(self, edit arrived: http.Arrived<Text>, steps: http.OrderSteps<Text>) -> http.Response {
    arrived.require_path()
    found = arrived.require_route()
    arrived.require_caller()

    method = if found.method == "HEAD" { "GET" } else { found.method }
    route = "{method} {arrived.pattern(found)}"
    check_query(route, arrived.request().target())
    if found.writes and not routes_with_a_body.has(route) {
      arrived.read_body(steps, @max_body)
      check_no_body(arrived.body())
    }

    arrived.run(steps, found)
  }
}
