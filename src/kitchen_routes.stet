// The routes from which the kitchen reads what to cook.
import error
import json { Json }
import server/http { Request, SignedIn }
import server/verbs { Verbs }
import ./access
import ./inputs
import ./paging { PageSize }
import ./state { database, event_in, State }
import ./totals { Totals }

pub fn add_routes(edit router: http.Router<Text>) {
  router.read("GET /totals", list)
  router.read("GET /events/:id/totals", show)
}

// The router can't tell src/inputs.stet what each handler reads, so this does.
pub const takes: List<(Text, inputs.Takes)> = [("GET /totals", inputs.query_of<TotalsQuery>())]

fn show(caller: SignedIn<Text>, request: Request, id: Str) -> Totals {
  database.read(request, state => totals_reply(state, caller, id))
}

pub fn totals_reply(state: State, caller: SignedIn<Text>, id: Str) -> Totals {
  claim succeeds == (access.sees_totals(caller.role) and state.events.row(id) is not none)
  claim if succeeds {
    state.events.row(id) is some(row) and result == totals.totals_of(id, event_in(row))
  }

  viewer = access.viewer_for(caller, :see_totals)
  error.found(access.read_totals(viewer, id, error.found(state.events.get(id))))
}

// The events that start at `from` or later, and before `until`. `paging.PageQuery` says why its two
// fields are named again here.
data TotalsQuery is http.Query {
  from: Moment?,
  until: Moment?,
  cursor: Text = paging.first_page,
  limit: PageSize = paging.default_size,
}

data TotalsResponse { totals: List<Totals>, next: Text? }
TotalsResponse is Json { writes_null = true }

fn list(caller: SignedIn<Text>, request: Request, query: TotalsQuery) -> TotalsResponse {
  database.read(request, state => list_reply(state, caller, query))
}

fn list_reply(state: State, caller: SignedIn<Text>, query: TotalsQuery) -> TotalsResponse {
  claim if succeeds { access.sees_totals(caller.role) }
  claim if succeeds {
    every listed in result.totals {
      state.events.row(listed.id) is some(row)
        and listed == totals.totals_of(listed.id, event_in(row))
    }
  }

  viewer = access.viewer_for(caller, :see_totals)
  var rows = state.events.all_by(it => it.start)
  if query.from is some(from) { rows = rows.from(from) }
  if query.until is some(until) { rows = rows.before(until) }

  TotalsQuery { cursor, limit, .. } = query
  page = rows.page(cursor, limit, (id, stored) => access.read_totals(viewer, id, stored))
  TotalsResponse { totals: page.items, next: page.next }
}
