// The library ignores a name in a query that no input has, so a misspelled option would get an
// answer to another question.
import error
import url
import server/http

// Fails with 400 if the query has a name that isn't one of `names`. Take the route's inputs as
// `http.Later` and read them after this, so that `form=` is named, and not the missing `from`.
pub fn allow_only(request: http.Request, names: [Str]) {
  query = request.target().cut('?').1 else return
  for param in url.parse_query(query) {
    if not names.has(param.name) {
      fail error.with_field(error.bad_request("isn't an option of this route"), param.name)
    }
  }
}
