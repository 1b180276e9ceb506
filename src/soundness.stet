// Proves that the code's three-valued conditions agree with meaning.stet.
import ./answers { Answer }
import ./conditions { Condition, Truth }
import ./meaning { Kept, answer_to }
import ./order { has_id, mentions, never_look_ahead, refers_to }
import ./questions { Question }
import ./sheets { Outcome, Sent, Sheet }

// The respondent still has to correct this question, or one that it hangs on.
pub spec fn is_open(outcome: Outcome?) -> Bool {
  outcome is some(:missing | :invalid(_) | :undecided)
}

// A question that's open could end up with any answer, or with none.
pub spec fn could_become(outcome: Outcome?, kept: Answer?) -> Bool {
  is_open(outcome) or if outcome is some(:answered(answer)) { kept == answer } else { kept is none }
}

pub spec fn outcome_of(id: Str, outer: Sheet, sheet: Sheet) -> Outcome? {
  sheet.get(id) else outer.get(id)
}

pub spec fn allows(truth: Truth, is_true: Bool) -> Bool {
  truth is :unknown or (truth is :holds) == is_true
}

// If the code says that a condition holds, or that it doesn't, no correction can change that.
pub proof fn truth_is_final(
  condition: Condition,
  outer: Sheet,
  sheet: Sheet,
  outer_kept: Kept,
  kept: Kept,
) {
  require every id: Text {
    if mentions(condition, id) {
      could_become(outcome_of(id, outer, sheet), answer_to(id, outer_kept, kept))
    }
  }

  claim allows(condition.truth(outer, sheet), meaning.holds(condition, outer_kept, kept))

  match condition {
    :test(_) => {}
    :all(parts) | :any(parts) => {
      prove every part in parts {
        allows(part.truth(outer, sheet), meaning.holds(part, outer_kept, kept))
      } by {
        truth_is_final(part, outer, sheet, outer_kept, kept)
      }
    }
    :opposite(inner) => truth_is_final(inner, outer, sheet, outer_kept, kept)
  }
}

// It only leaves a condition unknown if that refers to a question that's open.
pub proof fn truth_is_known(condition: Condition, outer: Sheet, sheet: Sheet) {
  require every id: Text {
    if mentions(condition, id) { not is_open(outcome_of(id, outer, sheet)) }
  }

  claim condition.truth(outer, sheet) is not :unknown

  match condition {
    :test(_) => {}
    :all(parts) | :any(parts) => {
      prove every part in parts { part.truth(outer, sheet) is not :unknown } by {
        truth_is_known(part, outer, sheet)
      }
    }
    :opposite(inner) => truth_is_known(inner, outer, sheet)
  }
}

// Rule 1: a question that's reported as required is shown, however the rest is then corrected.
pub proof fn required_is_shown(
  questions: [Question],
  sheet: Sheet,
  outer: Sheet,
  within: Truth,
  sent: Sent,
  outer_kept: Kept,
  kept: Kept,
) {
  require sheets.is_filled(sheet, questions, outer, within, sent)
  require every id: Text {
    could_become(outcome_of(id, outer, sheet), answer_to(id, outer_kept, kept))
  }

  claim every question in questions {
    if sheet.get(question.id) is some(:missing) {
      within is :holds and meaning.is_shown(question.show_if, outer_kept, kept)
    }
  }

  prove every question in questions {
    allows(
      sheets.is_shown(question.show_if, outer, sheet),
      meaning.is_shown(question.show_if, outer_kept, kept),
    )
  } by {
    if question.show_if is some(condition) {
      truth_is_final(condition, outer, sheet, outer_kept, kept)
    }
  }
}
