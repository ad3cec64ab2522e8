// The library passes over a query's unknown names, so a misspelled one would look like a job done.
import error
import url
import server/http { Request }

// `known` is the fields of the route's `http.Query` records.
pub fn refuse_unknown(request: Request, known: [Str]) {
  query = request.target().cut('?').1 else return
  if url.parse_query(query).first_where(it => not known.has(it.name)) is some(unknown) {
    fail error.with_field(error.bad_request("isn't a parameter of this route"), unknown.name)
  }
}
