// The routes that take submissions, and show them to the form's owner.
import error
import json { Json }
import server/http { Created, Reply, Request, Response, SignedIn }
import server/jobs
import server/verbs { Verbs }
import ./access
import ./paging { PageQuery }
import ./problems
import ./sheets { Sent }
import ./state { database, retry_key, RetryKey }
import ./submissions { Accepted }

pub fn add_routes(edit router: http.Router<Text>) {
  router.read("GET /forms/:id/submissions", list)

  // A request may have answers to hidden questions, so no hash of it may be kept for a retry.
  router.with(http.Options { sensitive: true }, group => {
    group.write("POST /forms/:id/submissions", submit)
  })

  router.background(() => {
    jobs.when_due(database, state => state.key_expiries(), (state, _, key) => state.forget_key(key))
  })
}

data NewSubmission is Json { edition: Int, answers: Sent }
data Receipt is Json { id: Text, dropped: List<Text> }

// An edition never changes, so the answers can be reviewed before the write, where they don't hold
// up other writers.
fn submit(caller: SignedIn<Text>, request: Request, id: Str, new: NewSubmission) -> Response {
  edition = error.found(database.state().editions.get((id, new.edition)))
  match request.compute(() => submissions.review(edition, new.answers)) {
    :refused(found) => {
      // There's no use in correcting answers to an edition that has been replaced.
      database.state().check_is_latest(id, new.edition)
      problems.refusal(found)
    }
    :accepted(accepted) => save(caller, request, id, new.edition, accepted)
  }
}

// The library refuses any submission under a used key as already done, which is only true of a
// repeat.
fn save(
  caller: SignedIn<Text>,
  request: Request,
  form: Str,
  edition: Int,
  accepted: Accepted,
) -> Response {
  database.write(request, caller, (state, tx) => {
    id = state.add_submission(edit tx, form, edition, accepted)
    if key_of(caller, request) is some(key) { state.remember_key(key, id, tx.now) }
    Created(Receipt { id, dropped: accepted.dropped }).respond()
  }) catch refusal {
    if refusal.client_code() == "already_done"
        and key_of(caller, request) is some(key)
        and database.state().key_saved_other(key, form, edition, accepted) {
      fail key_reused()
    }

    fail refusal
  }
}

// Only call this once the library has checked the header, since it has its own error for a bad one.
fn key_of(caller: SignedIn<Text>, request: Request) -> RetryKey? {
  retry_key(caller.id, try request.header("idempotency-key"))
}

fn key_reused() -> error.Error {
  error.new_with_cause(
    409,
    "this key was already used for a different request",
    :key_conflict,
    code: "key_reused",
  )
}

data SubmissionView { id: Text, edition: Int, at: Moment, answers: json.Tree }
data SubmissionPage { submissions: List<SubmissionView>, next: Text? }
SubmissionPage is Json { writes_null = true }

fn list(caller: SignedIn<Text>, request: Request, id: Str, query: PageQuery) -> SubmissionPage {
  database.read(request, state => {
    rows = state.submissions_of(access.as_owner(state, caller.id, id))
    page = rows.page(query.from, query.limit, (submission_id, row) => {
      shown = row.answers.as_sent()
      SubmissionView { id: submission_id, edition: row.edition, at: row.at, answers: shown }
    })

    SubmissionPage { submissions: page.items, next: page.next }
  })
}
