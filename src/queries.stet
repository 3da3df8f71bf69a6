// Refuses a query name that its route doesn't take. The library would ignore it, so a slip in an
// address could delete the wrong thing.
import error
import format
import url
import server/http
import server/owned

// The query of a route that lists rows.
pub type Paging = owned.Wanted<100>

// A route, written as it's added to the router, and the query names that it takes.
pub data RouteQuery { route: Text, names: List<Text> }

// The route takes just the fields of Q, which is its handler's `http.Query`.
pub fn reads<Q: http.Query>(route: Str) -> RouteQuery {
  RouteQuery { route, names: format.names_of<Q, http.InQuery>().map(name => Text(name)) }
}

fn check_names(taken: [Text], target: Str) {
  (_, query) = target.cut('?')
  for param in url.parse_query(query else "") {
    if not taken.has(param.name) {
      refusal = error.bad_request("isn't a known field", code: "unknown_name")
      fail error.with_field(refusal, param.name)
    }
  }
}

// The usual order of refusals, with the query's names checked after the caller and before anything
// else is read. A route that isn't `listed` takes none. A health check never comes this way.
pub data KnownNamesOnly { listed: List<RouteQuery> }

pub KnownNamesOnly is http.Order<Text> {
  fn answer(self, edit arrived: http.Arrived<Text>, steps: http.OrderSteps<Text>) -> http.Response {
    arrived.require_path()
    route = arrived.require_route()
    arrived.require_caller()
    method = if route.method == "HEAD" { "GET" } else { route.method }
    written = "{method} {arrived.pattern(route)}"
    check_names(
      @listed.first_where(it => it.route == written)?.names else [],
      arrived.request().target(),
    )
    arrived.run(steps, route)
  }
}
