// A sheet says what came of each question in a list: those outside any section, or a section's for
// one item.
import json
import ./answers { Answer, Kept }
import ./conditions { Condition, Truth }
import ./faults { answer_faults, faults_in, says }
import ./meaning
import ./order { has_id, never_look_ahead }
import ./problems { Problem }
import ./questions { Kind, Question }

// What a respondent sent, by the questions' ids.
pub type Sent = Map<Text, json.Tree>

pub type Outcome =
  | answered(Answer)
  | skipped
  | never_asked
  // The rest only come up in a submission that's refused.
  | missing  // It's shown and required, and has no answer.
  | invalid(List<Problem>)
  | undecided  // Whether it's shown hangs on an answer that's missing or invalid.

pub type Sheet = Map<Text, Outcome>

// What has to come of a question, given whether it's shown.
pub spec fn is_right(outcome: Outcome, question: Question, shown: Truth, sent: Sent) -> Bool {
  is_given = has_answer(sent, question.id)
  (outcome is :never_asked) == (shown is :does_not_hold)
    and (outcome is :missing) == (shown is :holds and question.required and not is_given)
    and (outcome is :skipped)
      == (shown is not :does_not_hold and not question.required and not is_given)
    and (outcome is not :answered(_) or shown is :holds)
    and (outcome is not :undecided or shown is :unknown)
    and (shown is :does_not_hold
      or not is_given
      or is_read(outcome, question.kind.value, sent[question.id]))
    and (is_given or outcome is not :answered(_) | :invalid(_))
}

spec fn is_read(outcome: Outcome, kind: Kind, value: json.Tree) -> Bool {
  wrong = answer_faults(kind, value)
  if outcome is :invalid(found) { return faults_in(found) == wrong and not wrong.is_empty() }
  wrong.is_empty() and (if outcome is :answered(answer) { says(answer, kind, value) } else { true })
}

// This judges each condition by the finished sheet, and not by the part that `fill` had at the
// time.
pub spec fn is_filled(
  sheet: Sheet,
  questions: [Question],
  outer: Sheet,
  within: Truth,
  sent: Sent,
) -> Bool {
  opaque

  (every id, _ in sheet { has_id(questions, id) }) and every question in questions {
    shown = conditions.both(within, is_shown(question.show_if, outer, sheet))
    sheet.get(question.id) is some(outcome) and is_right(outcome, question, shown, sent)
  }
}

// For a section, `outer` is the sheet outside it, and `within` says whether the section is shown.
pub fn fill(questions: [Question], outer: Sheet, within: Truth, sent: Sent) -> Sheet {
  proved require never_look_ahead(questions)
  claim is_filled(result, questions, outer, within, sent)

  var sheet = Sheet()
  for at, question in questions {
    invariant is_filled(sheet, questions[..at], outer, within, sent)

    spec before = sheet
    shown = conditions.both(within, is_shown(question.show_if, outer, sheet))
    sheet[question.id] = outcome_of(question, shown, sent)

    // The new outcome can't change whether this question, or an earlier one, is shown.
    prove every done in 0..=at {
      is_shown(questions[done].show_if, outer, sheet)
        == is_shown(questions[done].show_if, outer, before)
    } by {
      if questions[done].show_if is some(condition) {
        order.ignores_other_questions(condition, outer, before, sheet)
      }
    }
  }

  sheet
}

pub fn is_shown(show_if: Condition?, outer: Sheet, sheet: Sheet) -> Truth {
  if show_if is some(condition) { condition.truth(outer, sheet) } else { :holds }
}

pub fn has_answer(sent: Sent, id: Str) -> Bool {
  sent.get(id) is some(value) and not answers.is_blank(value)
}

// A question that may turn out to be hidden isn't required yet. But an answer to it is checked, so
// that the respondent hears of as much as can be known.
fn outcome_of(question: Question, shown: Truth, sent: Sent) -> Outcome {
  claim is_right(result, question, shown, sent)

  if shown is :does_not_hold { return :never_asked }
  if not has_answer(sent, question.id) {
    // It has no answer whether or not it's shown, which is all that later conditions ask.
    if not question.required { return :skipped }
    return if shown is :holds { :missing } else { :undecided }
  }

  match answers.read(question.kind.value, sent[question.id]) {
    :accepted(answer) => if shown is :holds { :answered(answer) } else { :undecided }
    :refused(found) => :invalid(found)
  }
}

pub spec fn are_answers_of(kept: Kept, sheet: Sheet) -> Bool {
  every id: Text {
    if sheet.get(id) is some(:answered(answer)) { kept.get(id) == answer } else { not kept.has(id) }
  }
}

// Returns the part of a sheet that's stored.
pub fn answers_in(sheet: Sheet) -> Kept {
  claim are_answers_of(result, sheet)

  var kept = Kept()
  for id, outcome in sheet {
    if outcome is :answered(answer) { kept[id] = answer }
  }

  kept
}

// Only answers are stored, so it takes a question's condition to tell skipped from never asked.
pub fn stored_outcome(question: Question, outer: Kept, kept: Kept) -> Outcome {
  claim if not meaning.is_shown(question.show_if, outer, kept) {
    result is :never_asked
  } else if kept.get(question.id) is some(answer) {
    result == :answered(answer)
  } else {
    result is :skipped
  }

  if question.show_if is some(condition) and not condition.holds_of(outer, kept) {
    return :never_asked
  }

  :answered(kept.get(question.id) else return :skipped)
}
