// The routes that take submissions, and show them to the form's owner.
import error
import json { Json }
import server/http { Created, Reply, Request, Response, SignedIn }
import server/verbs { Verbs }
import ./access
import ./paging { Wanted }
import ./problems
import ./sheets { Sent }
import ./state { database, State }
import ./submissions

pub fn add_routes(edit router: http.Router<Text>) {
  router.read("GET /forms/:id/submissions", list)

  // A request may have answers to hidden questions, so no hash of it may be kept for a retry.
  router.with(http.Options { sensitive: true }, group => {
    group.write("POST /forms/:id/submissions", submit)
  })
}

data NewSubmission is Json { edition: Int, answers: Sent }
data Receipt is Json { id: Text, dropped: List<Text> }

// An edition never changes, so the answers can be reviewed before the write, where they don't hold
// up other writers.
fn submit(caller: SignedIn<Text>, request: Request, id: Str, new: NewSubmission) -> Response {
  edition = error.found(database.state().editions.get((id, new.edition)))
  match request.compute(() => submissions.review(edition, new.answers)) {
    :refused(found) => {
      // There's no use in correcting answers to an edition that has been replaced.
      database.state().check_is_latest(id, new.edition)
      problems.refusal(found)
    }
    :accepted(accepted) => database.write(request, caller, (state, tx) => {
      submission_id = state.add_submission(edit tx, id, new.edition, accepted)
      Created(Receipt { id: submission_id, dropped: accepted.dropped }).respond()
    })
  }
}

data SubmissionView { id: Text, edition: Int, at: Moment, answers: json.Tree }
data SubmissionPage { submissions: List<SubmissionView>, next: Text? }
SubmissionPage is Json { writes_null = true }

fn list(caller: SignedIn<Text>, request: Request, id: Str, wanted: Wanted) -> SubmissionPage {
  database.read(request, state => {
    rows = state.submissions_of(access.as_owner(state, caller.id, id))
    page = rows.page(wanted.from, wanted.limit, (submission_id, row) => {
      shown = row.answers.as_sent()
      SubmissionView { id: submission_id, edition: row.edition, at: row.at, answers: shown }
    })

    SubmissionPage { submissions: page.items, next: page.next }
  })
}
