// Reads a route's options from its query. The library ignores a name that no input has, so without
// this a misspelled option would get an answer to another question.
import error
import format
import url
import server/http { InQuery, Input, Later, Query }

// Fails with 400 if the query has a name that isn't one of the input's fields. That's checked
// before the input is read, so that `form=` is named, and not the missing `from`.
pub fn read<T: Query + Input>(request: http.Request, input: Later<T>) -> T {
  allow_only(request, names_in<T>())
  input.read()
}

// The same, for a route whose options are the fields of two records.
pub fn read_both<A: Query + Input, B: Query + Input>(
  request: http.Request,
  first: Later<A>,
  second: Later<B>,
) -> (A, B) {
  allow_only(request, names_in<A>() + names_in<B>())
  (first.read(), second.read())
}

fn names_in<T: Query>() -> List<Str> {
  format.names_of<T, InQuery>() catch _ { panic("a query is a record, so it has names") }
}

fn allow_only(request: http.Request, names: [Str]) {
  query = request.target().cut('?').1 else return
  for param in url.parse_query(query) {
    if not names.has(param.name) {
      fail error.with_field(error.bad_request("isn't an option of this route"), param.name)
    }
  }
}
