// Refusing a query parameter that a route doesn't know. The library skips those, so a trial run
// would be done for real, and the days of a misspelled territory would look safe.
import error
import format
import url
import server/http { Request }

// The parameters that a query of this type knows.
pub fn names_in<Q: http.Query>() -> List<Text> {
  format.names_of<Q, http.InQuery>().map(name => copy name)
}

pub fn check_names(request: Request, known: [Text]) {
  (_, query) = request.target().cut('?')
  for parameter in url.parse_query(query else "") {
    if not known.has(parameter.name) {
      unknown = error.bad_request("isn't a known field", code: "unknown_name")
      fail error.with_field(unknown, parameter.name)
    }
  }
}

// The parameters that writes know, by their routes, as in "PUT /notes/:id". One that isn't listed
// knows none.
pub type KnownNames = Map<Text, List<Text>>

// The library's usual order of refusals, with a check of the query for every route that isn't a
// GET.
pub data StrictWrites { known: KnownNames }

pub StrictWrites is http.Order<Text> {
  fn answer(self, edit arrived: http.Arrived<Text>, steps: http.OrderSteps<Text>) -> http.Response {
    arrived.require_path()
    route = arrived.require_route()
    if route.method is not "GET" | "HEAD" {
      // This also refuses an agent on a managers' route.
      if route.needs_caller { arrived.require_caller() }
      check_names(arrived.request(), @known.get("{route.method} {arrived.pattern(route)}") else [])
    }

    arrived.run(steps, route)
  }
}
