// A sheet says what came of each question in a list.
import json
import ./answers { Answer }
import ./problems { Problem }
import ./questions { Question }

// What a respondent sent, by the questions' ids.
pub type Sent = Map<Text, json.Tree>

pub type Outcome =
  | answered(Answer)
  | skipped
  | missing  // It's required, and has no answer.
  | invalid(List<Problem>)

pub type Sheet = Map<Text, Outcome>

pub fn fill(questions: [Question], sent: Sent) -> Sheet {
  var sheet = Sheet()
  for question in questions { sheet[question.id] = outcome_of(question, sent) }
  sheet
}

pub fn has_answer(sent: Sent, id: Str) -> Bool {
  sent.get(id) is some(value) and not answers.is_blank(value)
}

fn outcome_of(question: Question, sent: Sent) -> Outcome {
  if not has_answer(sent, question.id) {
    return if question.required { :missing } else { :skipped }
  }

  match answers.read(question.kind.value, sent[question.id]) {
    :accepted(answer) => :answered(answer)
    :refused(found) => :invalid(found)
  }
}

// Returns the part of a sheet that's stored.
pub fn answers_in(sheet: Sheet) -> Map<Text, Answer> {
  var kept = Map<Text, Answer>()
  for id, outcome in sheet {
    if outcome is :answered(answer) { kept[id] = answer }
  }

  kept
}
