// The library ignores a query's unknown names, so a misspelled one would get the wrong answer.
import error
import format
import url
import server/http

// Refuses a query that has a name which isn't one of T's fields. A handler that takes a T takes
// this just before it. Like any input, it's only read once the caller has been let in.
pub type Only<T> {}

const names<T: http.Query>: List<Str> = format.names_of<T, http.InQuery>()

pub Only<T: http.Query> is http.Input {
  source = :request

  fn read(request: http.Request, _name: Str) -> Only<T> {
    (_, query) = request.target().cut('?')
    for param in url.parse_query(query else "") {
      if names<T>.has(param.name) { continue }
      fail error.with_field(
        error.bad_request("isn't a known field", code: "unknown_name"),
        param.name,
      )
    }

    Only<T> {}
  }
}
