// Who may do what. Any member who has a form's id may read its questions and answer them. For
// anything more, a handler needs one of these permissions.
import error
import ./state { State }

// The right to change a form, and to read its submissions.
pub check Owning { pub readonly form: Text }

pub fn as_owner(state: State, member: Str, form: Str) -> Owning {
  if error.found(state.forms.get(form)).owner != member {
    fail error.forbidden("only the form's owner may do that", code: "not_owner")
  }

  Owning { form }
}
