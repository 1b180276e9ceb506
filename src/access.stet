// Who may do what. Any member who has a form's id may read its questions and answer them. For
// anything more, a handler needs one of these permissions.
import error
import ./state { Form, State }

// The right to change a form, and to read its submissions.
pub check Owning { pub readonly form: Text }

pub fn as_owner(state: State, member: Str, form: Str) -> Owning {
  claim succeeds == (state.forms.row(form)?.owner == member)
  claim if succeeds { result.form == form }

  if error.found(state.forms.get(form)).owner != member {
    fail error.forbidden("only the form's owner may do that", code: "not_owner")
  }

  Owning { form }
}

// The right to read a form's totals. Only its owner sees a breakdown's small groups.
pub check Analyzing { pub readonly form: Text, pub readonly role: Role }

pub fn as_analyst(state: State, member: Str, form: Str) -> Analyzing {
  claim succeeds
    == (state.forms.row(form) is some(row) and (row.owner == member or row.analysts.has(member)))
  claim if succeeds { result.form == form }
  claim if succeeds {
    (result.role is :owner) == (state.forms.row(form)?.owner == member)
  }

  role = role_in(error.found(state.forms.get(form)), member)
    else fail error.forbidden("only the form's owner and analysts may do that", code: "not_analyst")
  Analyzing { form, role }
}

pub type Role = owner | analyst

pub fn role_in(form: Form, member: Str) -> Role? {
  if form.owner == member { :owner } else if form.analysts.has(member) { :analyst } else { none }
}
