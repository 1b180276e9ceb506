// The routes that show a form's totals.
import server/http { Request, SignedIn }
import server/verbs { Verbs }
import ./access
import ./results { Results }
import ./state { database }

pub fn add_routes(edit router: http.Router<Text>) {
  router.read("GET /forms/:id/results", show)
  router.read("GET /forms/:id/editions/:number/results", show_edition)
}

fn show(caller: SignedIn<Text>, request: Request, id: Str) -> Results {
  database.read(request, state => state.results(access.as_analyst(state, caller.id, id)))
}

fn show_edition(caller: SignedIn<Text>, request: Request, id: Str, number: Int) -> Results {
  database.read(
    request,
    state => state.edition_results(access.as_analyst(state, caller.id, id), number),
  )
}
