// The routes that publish and show forms.
import json { Json }
import server/http { Created, Reply, Request, Response, SignedIn }
import server/verbs { Verbs }
import ./questions { Label }
import ./state { database }

pub fn add_routes(edit router: http.Router<Text>) { router.write("POST /forms", create) }

data Draft is Json { title: Label }
data Published is Json { id: Text }

fn create(caller: SignedIn<Text>, request: Request, draft: Draft) -> Response {
  database.write(request, caller, (state, tx) => {
    Created(Published { id: state.add_form(edit tx, draft.title) }).respond()
  })
}
