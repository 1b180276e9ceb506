// The routes that publish and show forms.
import error
import json { Json }
import server/http { Created, Reply, Request, Response, SignedIn }
import server/verbs { Verbs }
import ./editions { Draft, Edition, Item }
import ./problems
import ./state { database, State }

pub fn add_routes(edit router: http.Router<Text>) {
  router.write("POST /forms", create)
  router.read("GET /forms/:id", show_latest)
}

data Published is Json { id: Text, edition: Int }

fn create(caller: SignedIn<Text>, request: Request, draft: Draft) -> Response {
  match request.compute(() => Edition.of(draft)) {
    :refused(found) => problems.refusal(found)
    :accepted(edition) => database.write(request, caller, (state, tx) => {
      Created(Published { id: state.add_form(edit tx, edition), edition: 1 }).respond()
    })
  }
}

data EditionView is Json { id: Text, edition: Int, title: Text, items: List<Item> }

// A form's id can't be guessed, and whoever has been given it may read the form.
fn show_latest(_: SignedIn<Text>, request: Request, id: Str) -> Response {
  database.read(request, state => show(state, id, error.found(state.forms.get(id)).latest))
}

fn show(state: State, id: Str, number: Int) -> Response {
  edition = error.found(state.editions.get((id, number)))
  view = EditionView { id, edition: number, title: edition.title, items: edition.items }
  http.json(200, json.encode_deep(view) catch _ { panic("an edition's conditions are shallow") })
}
