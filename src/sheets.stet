// A sheet says what came of each question in a list: those outside any section, or a section's for
// one item.
import json
import ./answers { Answer }
import ./conditions { Condition, Truth }
import ./problems { Problem }
import ./questions { Question }

// What a respondent sent, by the questions' ids.
pub type Sent = Map<Text, json.Tree>

pub type Outcome =
  | answered(Answer)
  | skipped
  | never_asked
  // The rest only come up in a submission that's refused.
  | missing  // It's shown and required, and has no answer.
  | invalid(List<Problem>)
  | undecided  // Whether it's shown hangs on an answer that's missing or invalid.

pub type Sheet = Map<Text, Outcome>

// For a section, `outer` is the sheet outside it, and `within` says whether the section is shown.
pub fn fill(questions: [Question], outer: Sheet, within: Truth, sent: Sent) -> Sheet {
  var sheet = Sheet()
  for question in questions {
    shown = conditions.both(within, is_shown(question.show_if, outer, sheet))
    sheet[question.id] = outcome_of(question, shown, sent)
  }

  sheet
}

pub fn is_shown(show_if: Condition?, outer: Sheet, sheet: Sheet) -> Truth {
  if show_if is some(condition) { condition.truth(outer, sheet) } else { :holds }
}

pub fn has_answer(sent: Sent, id: Str) -> Bool {
  sent.get(id) is some(value) and not answers.is_blank(value)
}

// A question that may turn out to be hidden isn't required yet. But an answer to it is checked, so
// that the respondent hears of as much as can be known.
fn outcome_of(question: Question, shown: Truth, sent: Sent) -> Outcome {
  if shown is :does_not_hold { return :never_asked }
  if not has_answer(sent, question.id) {
    // It has no answer whether or not it's shown, which is all that later conditions ask.
    if not question.required { return :skipped }
    return if shown is :holds { :missing } else { :undecided }
  }

  match answers.read(question.kind.value, sent[question.id]) {
    :accepted(answer) => if shown is :holds { :answered(answer) } else { :undecided }
    :refused(found) => :invalid(found)
  }
}

// Returns the part of a sheet that's stored.
pub fn answers_in(sheet: Sheet) -> Map<Text, Answer> {
  var kept = Map<Text, Answer>()
  for id, outcome in sheet {
    if outcome is :answered(answer) { kept[id] = answer }
  }

  kept
}
