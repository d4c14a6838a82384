// Refusing a query parameter that a route doesn't know. The library skips those, so a trial run
// would be done for real, and the days of a misspelled territory would look safe.
import error
import format
import url
import server/http { Request }
import ./deals { Awareness }

pub fn check_names(request: Request, known: [Str]) {
  (_, query) = request.target().cut('?')
  for parameter in url.parse_query(query else "") {
    if not known.has(parameter.name) {
      unknown = error.bad_request("isn't a known field", code: "unknown_name")
      fail error.with_field(unknown, parameter.name)
    }
  }
}

const awareness_names: List<Str> = format.names_of<Awareness, http.InQuery>()

// A write that's added later takes no parameters until it has a row here.
table names_for_write(method: Str, route: Str) -> [Str] {
  "PUT" or "DELETE" | "/dramas/:drama/deals/:id" => awareness_names
  _                 | _                          => []
}

// The library's usual order of refusals, with a check of the query for every route that isn't a
// GET.
pub data StrictWrites {}

pub StrictWrites is http.Order<Text> {
  fn answer(self, edit arrived: http.Arrived<Text>, steps: http.OrderSteps<Text>) -> http.Response {
    arrived.require_path()
    route = arrived.require_route()
    if route.method is not "GET" | "HEAD" {
      if route.needs_caller { arrived.require_caller() }
      check_names(arrived.request(), names_for_write(route.method, arrived.pattern(route)))
    }

    arrived.run(steps, route)
  }
}
