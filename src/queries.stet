// Refuses a query name that its route doesn't take. The library would ignore it, so a slip in an
// address could delete the wrong thing.
import error
import url
import server/http

// These are the fields of each handler's `http.Query`. A route that isn't listed takes none.
fn names_taken(route: Str) -> List<Text> {
  match route {
    "GET /exercises" | "GET /paintings" => ["after", "limit"]
    "GET /exercises/:id/forecast" | "GET /exercises/:id/plan" => ["drying_percent"]
    "DELETE /paintings/:id/strokes" | "DELETE /paintings/:id/checks" => ["step"]
    "GET /paintings/:id/next" | "GET /paintings/:id/plan" | "GET /paintings/:id/now" => ["minute"]
    else => []
  }
}

fn check_names(route: Str, target: Str) {
  (_, query) = target.cut('?')
  taken = names_taken(route)
  for param in url.parse_query(query else "") {
    if not taken.has(param.name) {
      refusal = error.bad_request("isn't a known field", code: "unknown_name")
      fail error.with_field(refusal, param.name)
    }
  }
}

// The usual order of refusals, with the query's names checked after the caller and before anything
// else is read. A health check never comes this way.
pub data KnownNamesOnly {}

pub KnownNamesOnly is http.Order<Text> {
  fn answer(self, edit arrived: http.Arrived<Text>, steps: http.OrderSteps<Text>) -> http.Response {
    arrived.require_path()
    route = arrived.require_route()
    arrived.require_caller()
    method = if route.method == "HEAD" { "GET" } else { route.method }
    check_names("{method} {arrived.pattern(route)}", arrived.request().target())
    arrived.run(steps, route)
  }
}
