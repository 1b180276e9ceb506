// Proves that plain results give away nothing of a stored submission that isn't in the tallies.
// Nothing calls this code.
part of state

type PlainReply = replied(Results) | refused(error.Error)

// What either route for results gives this member when it has no parameters.
fn State.plain_reply(self, member: Str, form: Str, span: Span) -> PlainReply {
  {
    PlainReply.replied(@results(access.as_analyst(self, member, form), span))
  } catch refusal {
    :refused(refusal)
  }
}

// Replacing a submission with any other makes no difference to that, even if it's a refusal.
pub fn results_ignore_submissions(
  edit state: State,
  member: Str,
  form: Str,
  span: Span,
  id: Str,
  other: Submission,
) -> ProofOnly<Bool> fails nothing {
  claim result

  before = state.plain_reply(member, form, span)
  state.submissions.put(id, other)
  after = state.plain_reply(member, form, span)
  proof_only(identical(before, after))
}
