// Reads a GET's query string. The server library skips a name that it doesn't know, so by itself it
// would answer a mistyped search as if that part hadn't been asked.
import error
import format
import url
import server/http { Later, Request }

const names_in<T: http.Query>: List<Str> = format.names_of<T, http.InQuery>()

// Fails if the query has a parameter that isn't one of T's fields.
pub fn read<T: http.Query + Owned + http.Input>(request: Request, asked: Later<T>) -> T {
  allow_only(request, names_in<T>)
  asked.read()
}

// This is for a route that takes no parameters.
pub fn refuse_any(request: Request) { allow_only(request, []) }

fn allow_only(request: Request, names: [Str]) {
  sent = request.target().cut('?').1 else return
  for param in url.parse_query(sent) {
    if not names.has(param.name) {
      unknown = error.bad_request("isn't a known parameter", code: "unknown_name")
      fail error.with_field(unknown, param.name)
    }
  }
}
