// Proves that the code's three-valued conditions, and the sheets that it fills by them, agree with
// meaning.stet.
import json
import ./answers { Answer, Kept }
import ./conditions { Condition, Truth }
import ./faults { question_faults, sheet_faults }
import ./meaning { answer_to, come_from, obey }
import ./order { mentions, never_look_ahead, refers_to }
import ./questions { Kind, Question }
import ./sections { Section }
import ./sheets { Outcome, Sent, Sheet, are_answers_of }

// The respondent still has to correct this question, or one that it hangs on.
pub spec fn is_open(outcome: Outcome?) -> Bool {
  outcome is some(:missing | :invalid(_) | :undecided)
}

// A question that's open could end up with any answer, or with none.
pub spec fn could_become(outcome: Outcome?, kept: Answer?) -> Bool {
  is_open(outcome) or if outcome is some(:answered(answer)) { kept == answer } else { kept is none }
}

pub spec fn outcome_of(id: Str, outer: Sheet, sheet: Sheet) -> Outcome? {
  sheet.get(id) else outer.get(id)
}

pub spec fn allows(truth: Truth, is_true: Bool) -> Bool {
  truth is :unknown or (truth is :holds) == is_true
}

// If the code says that a condition holds, or that it doesn't, no correction can change that.
pub proof fn truth_is_final(
  condition: Condition,
  outer: Sheet,
  sheet: Sheet,
  outer_kept: Kept,
  kept: Kept,
) {
  require every id: Text {
    if mentions(condition, id) {
      could_become(outcome_of(id, outer, sheet), answer_to(id, outer_kept, kept))
    }
  }

  claim allows(condition.truth(outer, sheet), meaning.holds(condition, outer_kept, kept))

  match condition {
    :test(_) => {}
    :all(parts) | :any(parts) => {
      prove every part in parts {
        allows(part.truth(outer, sheet), meaning.holds(part, outer_kept, kept))
      } by {
        truth_is_final(part, outer, sheet, outer_kept, kept)
      }
    }
    :opposite(inner) => truth_is_final(inner, outer, sheet, outer_kept, kept)
  }
}

// It only leaves a condition unknown if that refers to a question that's open.
pub proof fn truth_is_known(condition: Condition, outer: Sheet, sheet: Sheet) {
  require every id: Text {
    if mentions(condition, id) { not is_open(outcome_of(id, outer, sheet)) }
  }

  claim condition.truth(outer, sheet) is not :unknown

  match condition {
    :test(_) => {}
    :all(parts) | :any(parts) => {
      prove every part in parts { part.truth(outer, sheet) is not :unknown } by {
        truth_is_known(part, outer, sheet)
      }
    }
    :opposite(inner) => truth_is_known(inner, outer, sheet)
  }
}

// Rule 1: a question that's reported as required is shown, however the rest is then corrected. And
// one whose answer goes unchecked is hidden.
pub proof fn required_is_shown(
  questions: [Question],
  sheet: Sheet,
  outer: Sheet,
  within: Truth,
  sent: Sent,
  outer_kept: Kept,
  kept: Kept,
) {
  require sheets.is_filled(sheet, questions, outer, within, sent)
  require every id: Text {
    could_become(outcome_of(id, outer, sheet), answer_to(id, outer_kept, kept))
  }

  claim every question in questions {
    if sheet.get(question.id) is some(:missing) {
      within is :holds and meaning.is_shown(question.show_if, outer_kept, kept)
    }
  }

  claim every question in questions {
    if sheet.get(question.id) is some(:never_asked) {
      within is :does_not_hold or not meaning.is_shown(question.show_if, outer_kept, kept)
    }
  }

  prove every question in questions {
    allows(
      sheets.is_shown(question.show_if, outer, sheet),
      meaning.is_shown(question.show_if, outer_kept, kept),
    )
  } by {
    if question.show_if is some(condition) {
      truth_is_final(condition, outer, sheet, outer_kept, kept)
    }
  }
}

// The same goes for a whole section, and for each of its items.
pub proof fn required_item_is_shown(
  section: Section,
  filled: [Sheet],
  outer: Sheet,
  sent: Sent,
  outer_kept: Kept,
) {
  require section.is_filled(filled, outer, sent)
  require every id: Text { could_become(outer.get(id), outer_kept.get(id)) }
  require if outer.get(section.for_each) is some(:answered(answer)) {
    answer is :list(_) | :choices(_)
  }

  claim every at in 0..filled.size {
    every question in section.questions {
      if filled[at].get(question.id) is some(:missing) {
        at < meaning.item_count(section, outer_kept)
      }
    }
  }

  claim if section.is_shown(outer) is :does_not_hold {
    meaning.item_count(section, outer_kept) == 0
  }

  if section.show_if is some(condition) {
    truth_is_final(condition, Sheet(), outer, Kept(), outer_kept)
  }
}

// Nothing on the sheet is open, and these are its answers.
pub spec fn is_settled(sheet: Sheet, kept: Kept) -> Bool {
  are_answers_of(kept, sheet) and every id: Text { not is_open(sheet.get(id)) }
}

// The sheet was filled for questions that are surely being asked, inside a settled one.
pub spec fn is_asked(
  sheet: Sheet,
  questions: [Question],
  outer: Sheet,
  outer_kept: Kept,
  sent: Sent,
) -> Bool {
  sheets.is_filled(sheet, questions, outer, :holds, sent)
    and never_look_ahead(questions)
    and is_settled(outer, outer_kept)
    and every question in questions { not outer.has(question.id) }
}

pub spec fn has_no_faults(sheet: Sheet, questions: [Question]) -> Bool {
  every question in questions { sheet.get(question.id) is not some(:missing | :invalid(_)) }
}

// A question is only undecided if an earlier one has a problem.
proof fn none_is_undecided(
  count: Int,
  sheet: Sheet,
  questions: [Question],
  outer: Sheet,
  outer_kept: Kept,
  sent: Sent,
) {
  require 0 <= count <= questions.size,
    is_asked(sheet, questions, outer, outer_kept, sent),
    has_no_faults(sheet, questions)
  claim every at in 0..count { not is_open(sheet.get(questions[at].id)) }

  if count == 0 { return }
  none_is_undecided(count - 1, sheet, questions, outer, outer_kept, sent)
  if questions[count - 1].show_if is some(condition) { truth_is_known(condition, outer, sheet) }
}

// The sheet says which of the questions were skipped, and which were never asked.
pub spec fn tells_apart(sheet: Sheet, kept: Kept, questions: [Question], outer: Kept) -> Bool {
  opaque

  is_settled(sheet, kept) and every question in questions {
    sheet.get(question.id) is some(outcome)
      and (outcome is :never_asked) != meaning.is_shown(question.show_if, outer, kept)
  }
}

// Once all that a condition refers to is settled, the code and the spec agree on it.
pub proof fn is_shown_alike(
  show_if: Condition?,
  outer: Sheet,
  sheet: Sheet,
  outer_kept: Kept,
  kept: Kept,
) {
  require every id: Text {
    if refers_to(show_if, id) {
      not is_open(outcome_of(id, outer, sheet))
        and could_become(outcome_of(id, outer, sheet), answer_to(id, outer_kept, kept))
    }
  }

  claim sheets.is_shown(show_if, outer, sheet)
    == if meaning.is_shown(show_if, outer_kept, kept) { Truth.holds } else { Truth.does_not_hold }

  if show_if is some(condition) {
    truth_is_known(condition, outer, sheet)
    truth_is_final(condition, outer, sheet, outer_kept, kept)
  }
}

// A sheet with no problems has the answers that the spec asks for.
pub proof fn clean_sheet_obeys(
  sheet: Sheet,
  kept: Kept,
  questions: [Question],
  outer: Sheet,
  outer_kept: Kept,
  sent: Sent,
) {
  require is_asked(sheet, questions, outer, outer_kept, sent),
    has_no_faults(sheet, questions),
    are_answers_of(kept, sheet)
  claim obey(kept, questions, outer_kept), come_from(kept, questions, outer_kept, sent)
  claim tells_apart(sheet, kept, questions, outer_kept)

  none_is_undecided(questions.size, sheet, questions, outer, outer_kept, sent)

  prove every question in questions {
    sheets.is_shown(question.show_if, outer, sheet)
      == if meaning.is_shown(question.show_if, outer_kept, kept) {
        Truth.holds
      } else {
        Truth.does_not_hold
      }
  } by {
    is_shown_alike(question.show_if, outer, sheet, outer_kept, kept)
  }
}

// The other way round: if the spec allows some answers, the sheet ends up with just those.
proof fn good_answers_settle(
  count: Int,
  sheet: Sheet,
  kept: Kept,
  questions: [Question],
  outer: Sheet,
  outer_kept: Kept,
  sent: Sent,
) {
  require 0 <= count <= questions.size, is_asked(sheet, questions, outer, outer_kept, sent)
  require obey(kept, questions, outer_kept), come_from(kept, questions, outer_kept, sent)
  claim every at in 0..count {
    not is_open(sheet.get(questions[at].id))
      and could_become(sheet.get(questions[at].id), kept.get(questions[at].id))
  }

  if count == 0 { return }
  good_answers_settle(count - 1, sheet, kept, questions, outer, outer_kept, sent)
  question = questions[count - 1]
  is_shown_alike(question.show_if, outer, sheet, outer_kept, kept)
  if sheet.get(question.id) is some(:answered(first)) and kept.get(question.id) is some(second) {
    says_one_thing(first, second, question.kind.value, sent[question.id])
  }
}

proof fn says_one_thing(first: Answer, second: Answer, kind: Kind, sent: json.Tree) {
  require faults.says(first, kind, sent), faults.says(second, kind, sent)
  claim first == second
}

pub proof fn good_sheet_is_clean(
  sheet: Sheet,
  kept: Kept,
  questions: [Question],
  outer: Sheet,
  outer_kept: Kept,
  sent: Sent,
) {
  require is_asked(sheet, questions, outer, outer_kept, sent)
  require obey(kept, questions, outer_kept), come_from(kept, questions, outer_kept, sent)
  claim has_no_faults(sheet, questions), is_settled(sheet, kept)

  good_answers_settle(questions.size, sheet, kept, questions, outer, outer_kept, sent)
}

pub proof fn faults_are_marked(
  prefix: [u8],
  sheet: Sheet,
  questions: [Question],
  outer: Sheet,
  sent: Sent,
) {
  require sheets.is_filled(sheet, questions, outer, :holds, sent)
  claim sheet_faults(prefix, questions, sheet, outer, :holds, sent).is_empty()
    == has_no_faults(sheet, questions)

  prove every question in questions {
    question_faults(prefix, question, sheets.is_shown(question.show_if, outer, sheet), sent)
        .is_empty()
      == (sheet.get(question.id) is not some(:missing | :invalid(_)))
  }
}
