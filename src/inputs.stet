// Refuses what a route doesn't take. The library would ignore a body or a query parameter that no
// handler reads, so a caller who sent one would get something other than what they asked for.
import error
import format
import json { Json }
import url
import server/http

// What a route reads besides its path. The library doesn't tell an `http.Order` what a handler
// reads, so each module of routes says it again, in a `takes` beside its `add_routes`. A route that
// isn't listed takes nothing.
pub data Takes { has_body: Bool = false, parameters: List<Text> = [] }

pub const json_body = Takes { has_body: true }

// The parameters are the fields of the record that the handler reads.
pub fn query_of<T: http.Query>() -> Takes {
  Takes { parameters: format.names_of<T, http.InQuery>().map(name => copy name) }
}

const nothing = Takes {}

fn check_query(taken: [Text], target: Str) {
  (_, some(query)) = target.cut('?') else return
  for param in url.parse_query(query) {
    if not taken.has(param.name) {
      fail error.with_field(error.bad_request("isn't a query parameter of this route"), param.name)
    }
  }
}

data EmptyObject is Json {}

fn check_no_body(body: [u8]) {
  if body.is_empty() { return }
  _ = json.decode_strict<EmptyObject>(body) catch _ {
    fail error.bad_request("the body must be empty or \{}")
  }
}

// The library's usual order, with these refusals after its 401 and before the route runs. The
// health check never comes here.
pub data Strict { max_body: Size, takes: Map<Text, Takes> }

pub Strict is http.Order<Text> {
  fn answer(self, edit arrived: http.Arrived<Text>, steps: http.OrderSteps<Text>) -> http.Response {
    arrived.require_path()
    found = arrived.require_route()
    arrived.require_caller()

    method = if found.method == "HEAD" { "GET" } else { found.method }
    takes = @takes.get("{method} {arrived.pattern(found)}") else nothing
    check_query(takes.parameters, arrived.request().target())
    if found.writes and not takes.has_body {
      arrived.read_body(steps, @max_body)
      check_no_body(arrived.body())
    }

    arrived.run(steps, found)
  }
}
