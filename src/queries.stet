// Refuses the names in a query that a route doesn't take. The library skips them, so a misspelled
// filter would give an unfiltered reply.
import error
import format
import url
import server/http { Query, Request }

pub data Nothing is Query {}

// An input that allows just the names of these records, which are the handler's other inputs from
// the query. Put it right after the caller, so that its 400 comes ahead of any other, and of a 404.
pub type Only<A = Nothing, B = Nothing, C = Nothing> {}

pub Only<A: Query, B: Query, C: Query> is http.Input {
  source = :request

  fn read(request: Request, _name: Str) -> Only<A, B, C> {
    (_, query) = request.target().cut('?')
    for param in url.parse_query(query else "") {
      if not (names<A>.has(param.name) or names<B>.has(param.name) or names<C>.has(param.name)) {
        fail error.with_field(error.bad_request("isn't a name that this route takes"), param.name)
      }
    }

    Only {}
  }
}

const names<T: Query>: List<Str> = format.names_of<T, http.InQuery>()
