// The routes that show a form's totals.
import error
import url
import server/http { Later, Request, Response, SignedIn }
import server/verbs { Verbs }
import ./access
import ./breakdown { Wanted }
import ./editions { Span }
import ./filters { Filter }
import ./state { database }

pub fn add_routes(edit router: http.Router<Text>) {
  router.read("GET /forms/:id/results", show)
  router.read("GET /forms/:id/editions/:number/results", show_edition)
}

// These are read apart, since any fault in `only` or `by` has its own code. An empty value is
// refused, and isn't taken as one that was left out.
data Selection { only: Text? }
Selection is http.Query { null_is_none = false }

data Split { by: Text? }
Split is http.Query { null_is_none = false }

// A Bool would also take values such as 1.
type Switch = Text where it == "true" or it == "false", "must be true or false"
data Detail is http.Query { per_option: Switch = "false" }

// The library skips a name that it doesn't know, so a mistyped filter would count everybody.
fn check_parameter_names(target: Str) {
  (_, some(query)) = target.cut('?') else return
  if url.parse_query(query).any(param => param.name is not "only" | "by" | "per_option") {
    fail error.bad_request("the query parameters are only, by and per_option")
  }
}

fn show(
  caller: SignedIn<Text>,
  request: Request,
  id: Str,
  selection: Later<Selection>,
  split: Later<Split>,
  detail: Later<Detail>,
) -> Response {
  reply(caller, request, id, :all_editions, selection, split, detail)
}

fn show_edition(
  caller: SignedIn<Text>,
  request: Request,
  id: Str,
  number: Int,
  selection: Later<Selection>,
  split: Later<Split>,
  detail: Later<Detail>,
) -> Response {
  reply(caller, request, id, :edition(number), selection, split, detail)
}

// The JSON is written inside the read, where a large reply doesn't hold up other requests.
fn reply(
  caller: SignedIn<Text>,
  request: Request,
  id: Str,
  span: Span,
  selection: Later<Selection>,
  split: Later<Split>,
  detail: Later<Detail>,
) -> Response {
  database.read(request, state => {
    analyzing = access.as_analyst(state, caller.id, id)
    check_parameter_names(request.target())
    Selection { only } = selection.read() catch _ { fail filters.bad_filter() }
    filter = only.map(text => Filter.of(text))
    wanted = {
      Split { by } = split.read() catch _ { fail breakdown.bad_split() }
      Wanted { filter, by, per_option: detail.read().per_option == "true" }
    } catch refusal {
      // A filter that isn't listed is refused ahead of the other parameters.
      if filter is some(given) { given.check_is_listed(state.results(analyzing, span)) }
      fail refusal
    }

    if wanted.is_plain() { return http.json_of(200, state.results(analyzing, span)) }

    http.json(200, state.breakdown(analyzing, span, wanted).encoded(wanted))
  })
}
