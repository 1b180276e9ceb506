// What it means for conditions to refer only to earlier questions. These are only for proofs.
import ./conditions { Condition }
import ./questions { Question }
import ./sheets { Sheet }

pub spec fn mentions(condition: Condition, id: Str) -> Bool {
  match condition {
    :test(test) => test.question == id
    :all(parts) | :any(parts) => any_mentions(parts, parts.size, id)
    :opposite(inner) => mentions(inner, id)
  }
}

// With an `any` over the parts in place of this, the rules in state.stet aren't proved.
spec fn any_mentions(parts: [Condition], count: Int, id: Str) -> Bool {
  claim if count <= parts.size {
    result == any at in 0..count { mentions(parts[at], id) }
  }

  0 < count <= parts.size and (mentions(parts[count - 1], id) or any_mentions(parts, count - 1, id))
}

pub spec fn refers_to(show_if: Condition?, id: Str) -> Bool {
  show_if is some(condition) and mentions(condition, id)
}

pub spec fn has_id(questions: [Question], id: Str) -> Bool {
  any question in questions { question.id == id }
}

pub spec fn refers_only_to(show_if: Condition?, earlier: [Question]) -> Bool {
  every id: Text {
    if refers_to(show_if, id) { has_id(earlier, id) }
  }
}

// Each question has a new id, and its condition refers only to the questions before it.
pub spec fn refer_backward(questions: [Question]) -> Bool {
  every at in 0..questions.size {
    not has_id(questions[..at], questions[at].id)
      and refers_only_to(questions[at].show_if, questions[..at])
  }
}

// This is what follows for any run of those questions, such as a section's.
pub spec fn never_look_ahead(questions: [Question]) -> Bool {
  every at in 0..questions.size {
    every later in at..questions.size {
      not refers_to(questions[at].show_if, questions[later].id)
        and (later == at or questions[at].id != questions[later].id)
    }
  }
}

pub proof fn ending_never_looks_ahead(start: [Question], ending: [Question]) {
  require refer_backward(start + ending)
  claim never_look_ahead(ending)
}

// A condition's truth depends only on the questions that it mentions.
pub proof fn ignores_other_questions(
  condition: Condition,
  outer: Sheet,
  first: Sheet,
  second: Sheet,
) {
  require every id: Text {
    if mentions(condition, id) { first.get(id) == second.get(id) }
  }

  claim condition.truth(outer, first) == condition.truth(outer, second)

  match condition {
    :test(_) => {}
    :all(parts) | :any(parts) => {
      prove every part in parts { part.truth(outer, first) == part.truth(outer, second) } by {
        ignores_other_questions(part, outer, first, second)
      }
    }
    :opposite(inner) => ignores_other_questions(inner, outer, first, second)
  }
}
