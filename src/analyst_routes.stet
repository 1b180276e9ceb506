// The routes by which an owner says who else may read a form's totals.
import error
import json { Json }
import server/http { Request, Response, SignedIn }
import server/members { Member }
import server/verbs { Verbs }
import ./access
import ./state { database }

pub fn add_routes(edit router: http.Router<Text>) {
  router.read("GET /forms/:id/analysts", list)
  router.write("PUT /forms/:id/analysts/:name", add)
  router.write("DELETE /forms/:id/analysts/:name", remove)
}

data Analysts is Json { analysts: List<Text> }

fn list(caller: SignedIn<Text>, request: Request, id: Str) -> Analysts {
  database.read(request, state => {
    Analysts { analysts: state.form(access.as_owner(state, caller.id, id)).analysts.values() }
  })
}

fn add(caller: SignedIn<Text>, request: Request, id: Str, name: Str) -> Response {
  member = database.members().by_name(name)
  database.write(request, caller, (state, tx) => {
    owning = access.as_owner(state, tx.user_id, id)
    state.add_analyst(owning, known(member).id, known(member).name)
    http.empty(204)
  })
}

fn remove(caller: SignedIn<Text>, request: Request, id: Str, name: Str) -> Response {
  member = database.members().by_name(name)
  database.write(request, caller, (state, tx) => {
    owning = access.as_owner(state, tx.user_id, id)
    state.remove_analyst(owning, known(member).id)
    http.empty(204)
  })
}

fn known(member: Member?) -> Member {
  member else fail error.new(404, "no member has that name, or it has an @", code: "unknown_member")
}
