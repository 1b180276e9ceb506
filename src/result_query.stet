// Reading the query of the routes that show a form's totals.
import error
import format
import url
import server/http { Later }
import ./breakdown { Wanted, bad_split }
import ./filters { Filter, bad_filter }
import ./results { Results }

// A Bool would also take values such as 1.
pub type Switch = Text where it == "true" or it == "false", "must be true or false"

pub data ResultsQuery { only: Text?, by: Text?, per_option: Switch = "false" }

// An empty value isn't taken as one that was left out.
pub ResultsQuery is http.Query { null_is_none = false }

const names: List<Text> = format.names_of<ResultsQuery, http.InQuery>().map(name => Text(name))

// `target` is the request's path and query. `all` gives the plain results, which are only needed
// here to choose a refusal.
pub fn wanted_by(
  query: Later<ResultsQuery>,
  target: Str,
  all: fn() -> Results fails error.Error,
) -> Wanted {
  sent = target.cut('?').1 else ""
  check_names(sent)
  ResultsQuery { only, by, per_option } = query.read() catch fault {
    // The library may stop at any bad value, but `only` is refused first, and then `by`.
    if not is_readable(sent, "only") { fail bad_filter() }
    if url.find_param(sent, "only") is some(text) { Filter.of(text).check_is_listed(all()) }
    if not is_readable(sent, "by") { fail bad_split() }
    fail fault
  }

  Wanted { filter: only.map(text => Filter.of(text)), by, per_option: per_option == "true" }
}

// The library skips a name that it doesn't know, so a mistyped filter would count everybody.
fn check_names(sent: Str) {
  if url.parse_query(sent).any(param => not names.has(param.name)) {
    fail error.bad_request("the query parameters are only, by and per_option")
  }
}

// The library can't read a parameter that's given twice, or whose value doesn't decode.
fn is_readable(sent: Str, name: Str) -> Bool {
  pairs = sent.split('&').filter(pair => pair.cut('=').0.percent_decode() == name)
  pairs.size <= 1 and pairs.all(pair => pair.percent_decode() is not none)
}
