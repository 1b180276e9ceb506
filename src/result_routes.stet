// The routes that show a form's totals.
import server/http { Later, Request, Response, SignedIn }
import server/verbs { Verbs }
import ./access
import ./editions { Span }
import ./result_query { ResultsQuery }
import ./state { database }

pub fn add_routes(edit router: http.Router<Text>) {
  router.read("GET /forms/:id/results", show)
  router.read("GET /forms/:id/editions/:number/results", show_edition)
}

fn show(caller: SignedIn<Text>, request: Request, id: Str, query: Later<ResultsQuery>) -> Response {
  reply(caller, request, id, :all_editions, query)
}

fn show_edition(
  caller: SignedIn<Text>,
  request: Request,
  id: Str,
  number: Int,
  query: Later<ResultsQuery>,
) -> Response {
  reply(caller, request, id, :edition(number), query)
}

// The JSON is written inside the read, where a large reply doesn't hold up other requests.
fn reply(
  caller: SignedIn<Text>,
  request: Request,
  id: Str,
  span: Span,
  query: Later<ResultsQuery>,
) -> Response {
  database.read(request, state => {
    analyzing = access.as_analyst(state, caller.id, id)
    wanted = result_query.wanted_by(query, request.target(), () => state.results(analyzing, span))
    if wanted.is_plain() { return http.json_of(200, state.results(analyzing, span)) }
    http.json(200, state.breakdown(analyzing, span, wanted).encoded(wanted))
  })
}
