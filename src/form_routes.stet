// The routes that publish and show forms.
import error
import json { Json }
import server/http { Created, Reply, Request, Response, SignedIn }
import server/verbs { Verbs }
import ./access { Role }
import ./catalog { Catalog }
import ./editions { Draft, Edition, Item }
import ./paging { PageQuery }
import ./problems
import ./state { database, State }

pub fn add_routes(edit router: http.Router<Text>) {
  router.write("POST /forms", create)
  router.write("POST /forms/:id/editions", publish)
  router.read("GET /forms", list)
  router.read("GET /forms/:id", show_latest)
  router.read("GET /forms/:id/editions/:number", show_edition)
}

data Published is Json { id: Text, edition: Int }

fn create(caller: SignedIn<Text>, request: Request, draft: Draft) -> Response {
  match request.compute(() => Edition.of(draft, Catalog {})) {
    :refused(found) => problems.refusal(found)
    :accepted(edition) => database.write(request, caller, (state, tx) => {
      Created(Published { id: state.add_form(edit tx, edition), edition: 1 }).respond()
    })
  }
}

// The draft is checked before the write, where it doesn't hold up other writers. It's checked again
// only if another edition has come between.
fn publish(caller: SignedIn<Text>, request: Request, id: Str, draft: Draft) -> Response {
  (seen, catalog) = database.read(request, state => {
    (state.form(access.as_owner(state, caller.id, id)).latest, state.catalog(id))
  })

  match request.compute(() => Edition.of(draft, catalog)) {
    :refused(found) => problems.refusal(found)
    :accepted(edition) => database.write(request, caller, (state, tx) => {
      owning = access.as_owner(state, tx.user_id, id)
      if state.form(owning).latest != seen {
        found = state.caught_up(id, seen, catalog).conflicts_with(edition.items)
        if not found.is_empty() { return problems.refusal(found) }
      }

      Created(Published { id, edition: state.add_edition(owning, edition) }).respond()
    })
  }
}

data FormView { id: Text, title: Text, edition: Int, role: Role }
data FormPage { forms: List<FormView>, next: Text? }
FormPage is Json { writes_null = true }

fn list(caller: SignedIn<Text>, request: Request, query: PageQuery) -> FormPage {
  database.read(request, state => {
    rows = state.forms.all_with_key(it => it.member, caller.id)
    page = rows.page(query.from, query.limit, (id, form) => {
      title = state.editions.read((id, form.latest), edition => Text(edition.title))
        else panic("a form's latest edition is stored")
      FormView { id, title, edition: form.latest, role: try access.role_in(form, caller.id) }
    })

    FormPage { forms: page.items, next: page.next }
  })
}

data EditionView is Json { id: Text, edition: Int, title: Text, items: List<Item> }

// A form's id can't be guessed, and whoever has been given it may read the latest edition.
fn show_latest(_: SignedIn<Text>, request: Request, id: Str) -> Response {
  database.read(request, state => show(state, id, error.found(state.forms.get(id)).latest))
}

fn show_edition(caller: SignedIn<Text>, request: Request, id: Str, number: Int) -> Response {
  database.read(request, state => show(state, access.as_analyst(state, caller.id, id).form, number))
}

fn show(state: State, id: Str, number: Int) -> Response {
  edition = error.found(state.editions.get((id, number)))
  view = EditionView { id, edition: number, title: edition.title, items: edition.items }
  http.json(200, json.encode_deep(view) catch _ { panic("an edition's conditions are shallow") })
}
