// Refuses a query name that the route doesn't take. The library would ignore it, and so a mistyped
// filter would give everything.
import error
import url
import server/http
import ./access { Bearer }

// These repeat the fields of the handlers' `http.Query` inputs, and have to. The library has no
// setting to refuse other names. The check below does that for every route at once, but it runs
// before the handler, and is told only the route's pattern and not what inputs the handler takes.
//
// A route that isn't here takes no names, so one that's forgotten refuses its filters, and doesn't
// ignore them. src/scenes/queries.tests checks that each route's names are just those that work.
fn names_read_by(pattern: Str) -> List<Text> {
  match pattern {
    "/accounts" | "/districts" | "/episodes" => ["after", "limit"]
    "/slopes" | "/events" | "/contradictions" => ["district_id", "after", "limit"]
    "/slides" => ["district_id", "from", "to", "episode_id", "counted", "after", "limit"]
    "/observations" => ["slope_id", "status", "after", "limit"]
    "/report" => ["district_id", "from", "to"]
    else => []
  }
}

// The library's usual order of refusals, with one more. The health check doesn't come through here.
pub data KnownNamesOnly {}

pub KnownNamesOnly is http.Order<Bearer> {
  fn answer(
    self,
    edit arrived: http.Arrived<Bearer>,
    steps: http.OrderSteps<Bearer>,
  ) -> http.Response {
    arrived.require_path()
    route = arrived.require_route()
    known: List<Text> = if route.writes { [] } else { names_read_by(arrived.pattern(route)) }
    (_, query) = arrived.request().target().cut('?')
    for param in url.parse_query(query else "") {
      if not known.has(param.name) {
        arrived.require_caller()  // Someone who may not call the route is told that instead.
        fail error.with_field(error.bad_request("isn't taken by this route"), param.name)
      }
    }

    arrived.run(steps, route)
  }
}
