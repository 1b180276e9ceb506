// The routes that show a form's totals.
import server/http { Later, Request, Response, SignedIn }
import server/verbs { Verbs }
import ./access
import ./breakdown { Wanted }
import ./state { database }

pub fn add_routes(edit router: http.Router<Text>) {
  router.read("GET /forms/:id/results", show)
  router.read("GET /forms/:id/editions/:number/results", show_edition)
}

// These are read apart, since any fault in `by` has its own code. An empty value is refused, and
// isn't taken as one that was left out.
data Split { by: Text? }
Split is http.Query { null_is_none = false }

// A Bool would also take values such as 1.
type Switch = Text where it == "true" or it == "false", "must be true or false"
data Detail is http.Query { per_option: Switch = "false" }

fn show(
  caller: SignedIn<Text>,
  request: Request,
  id: Str,
  split: Later<Split>,
  detail: Later<Detail>,
) -> Response {
  reply(caller, request, id, none, split, detail)
}

fn show_edition(
  caller: SignedIn<Text>,
  request: Request,
  id: Str,
  number: Int,
  split: Later<Split>,
  detail: Later<Detail>,
) -> Response {
  reply(caller, request, id, number, split, detail)
}

// `number` is none for all editions. The JSON is written inside the read, where a large reply
// doesn't hold up other requests.
fn reply(
  caller: SignedIn<Text>,
  request: Request,
  id: Str,
  number: Int?,
  split: Later<Split>,
  detail: Later<Detail>,
) -> Response {
  database.read(request, state => {
    analyzing = access.as_analyst(state, caller.id, id)
    Split { by } = split.read() catch _ { fail breakdown.bad_split() }
    wanted = Wanted { by, per_option: detail.read().per_option == "true" }
    if wanted.is_plain() {
      return http.json_of(200, state.results_of(analyzing, number))
    }

    http.json(200, state.breakdown(analyzing, number, wanted).encoded(wanted))
  })
}
