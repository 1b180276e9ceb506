// Checking a whole submission against an edition.
import json
import ./answers { Answer }
import ./editions { Edition }
import ./problems { Checked, Problem }
import ./sheets { Outcome, Sent, Sheet }

// A submission that has no problems. Only `review` makes one.
pub type Accepted {
  pub readonly sheet: Sheet,
  pub readonly dropped: List<Text>,  // The paths of the hidden questions that were sent an answer.
}

// What's stored of a submission.
pub data Answers { values: Map<Text, Answer> }

// Returns the answers in the shape that they were sent in.
pub fn Answers.as_sent(self) -> json.Tree { object_of(@values) }

fn object_of(values: Map<Text, Answer>) -> json.Tree {
  json.from_members(values.map((id, answer) => (id, answer.as_sent())))
}

pub fn Accepted.answers(self) -> Answers { Answers { values: sheets.answers_in(@sheet) } }

// The problems are in the form's order, and then come any names that it doesn't have.
pub fn review(edition: Edition, sent: Sent) -> Checked<Accepted> {
  sheet = sheets.fill(edition.questions(), sent)
  var findings = Findings {}
  for item in edition.items {
    match item {
      :question(question) => findings.add_question(question.id, sheet, sent)
    }
  }

  for name, _ in sent {
    if not sheet.has(name) { findings.add_unknown(name) }
  }

  if not findings.problems.is_empty() { return :refused(findings.problems) }
  :accepted(Accepted { sheet, dropped: findings.dropped })
}

type Findings { problems: List<Problem> = [], dropped: List<Text> = [] }

fn Findings.add_question(edit self, id: Str, sheet: Sheet, sent: Sent) {
  path = Text(id)
  match sheet[id] {
    :answered(_) | :skipped | :undecided => {}
    :never_asked => if sheets.has_answer(sent, id) { @dropped.push(path) }
    :missing => @problems.push(Problem { path, code: :required, message: "This needs an answer." })
    :invalid(found) => for problem in found {
      @problems.push(Problem { ..problem, path: "{path}{problem.path}" })
    }
  }
}

fn Findings.add_unknown(edit self, path: Str) {
  @problems.push(Problem {
    path,
    code: :unknown_question,
    message: "There's no such question here.",
  })
}
