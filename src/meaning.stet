// What the spec means by hidden, and by a good submission, said of stored answers alone. These are
// only for proofs. They call none of the code that evaluates a condition, so a slip there can't
// change them too.
import ./answers { Answer, Kept }
import ./conditions { Condition, Expected }
import ./editions { Edition }
import ./faults { answer_faults, says }
import ./order { has_id }
import ./questions { Question }
import ./sections { Section }
import ./sheets { Sent, has_answer }
import ./submissions { Answers }

pub spec fn is_shown(show_if: Condition?, outer: Kept, own: Kept) -> Bool {
  if show_if is some(condition) { holds(condition, outer, own) } else { true }
}

pub spec fn holds(condition: Condition, outer: Kept, own: Kept) -> Bool {
  match condition {
    :test(test) =>
      answer_to(test.question, outer, own) is some(answer) and passes(answer, test.expected.value)
    :all(parts) => count_holding(parts, parts.size, outer, own) == parts.size
    :any(parts) => count_holding(parts, parts.size, outer, own) > 0
    :opposite(inner) => not holds(inner, outer, own)
  }
}

// How many of the first `count` parts hold.
spec fn count_holding(parts: [Condition], count: Int, outer: Kept, own: Kept) -> Int {
  claim if 0 <= count <= parts.size {
    0 <= result <= count
      and (result == count) == (every at in 0..count { holds(parts[at], outer, own) })
      and (result > 0) == (any at in 0..count { holds(parts[at], outer, own) })
  }

  if not (0 < count <= parts.size) { return 0 }
  count_holding(parts, count - 1, outer, own)
    + if holds(parts[count - 1], outer, own) { 1 } else { 0 }
}

pub spec fn answer_to(id: Str, outer: Kept, own: Kept) -> Answer? { own.get(id) else outer.get(id) }

spec fn passes(answer: Answer, expected: Expected) -> Bool {
  match (answer, expected) {
    (_, :answered) | (:yes_no(true), :yes) | (:yes_no(false), :no) => true
    (:choice(id), :chosen(wanted)) => id == wanted.option
    (:choices(ids), :chosen(wanted)) => any id in ids { id == wanted.option }
    (:text(text), :text(wanted)) => text == wanted.equals
    (:number(value), :number(range)) => not (range.min is some(low) and value.units < low.units)
      and not (range.max is some(high) and value.units > high.units)
    (:date(date), :date(range)) =>
      not (range.min is some(low) and date < low) and not (range.max is some(high) and date > high)
    else => false
  }
}

// How many times a section is asked, which is 0 if it's hidden.
pub spec fn item_count(section: Section, outer: Kept) -> Int {
  if not is_shown(section.show_if, Kept(), outer) { return 0 }
  if outer.get(section.for_each) is some(:list(items) | :choices(items)) { items.size } else { 0 }
}

pub spec fn entries_of(answers: Answers, id: Str) -> [Kept] { answers.entries.get(id) else [] }

// Rule 2, and the other half of rule 1. No hidden question or section has an answer, nor does
// anything that the edition lacks, and every question that's shown and required has one.
pub spec fn obey_edition(answers: Answers, edition: Edition) -> Bool {
  obey(answers.values, edition.questions(), Kept())
    and (every id, entries in answers.entries {
      not entries.is_empty() and any section in edition.sections() { section.id == id }
    })
    and every section in edition.sections() {
      obey_section(entries_of(answers, section.id), section, answers.values)
    }
}

pub spec fn obey_section(entries: [Kept], section: Section, outer: Kept) -> Bool {
  entries.size == item_count(section, outer)
    and every kept in entries { obey(kept, section.questions, outer) }
}

pub spec fn obey(kept: Kept, questions: [Question], outer: Kept) -> Bool {
  opaque

  (every id, _ in kept { has_id(questions, id) }) and every question in questions {
    if is_shown(question.show_if, outer, kept) {
      kept.has(question.id) or not question.required
    } else {
      not kept.has(question.id)
    }
  }
}

// These are just the answers that were sent to shown questions, each of which is within its limits.
// Nothing else was sent, except to what's hidden.
pub spec fn are_what_was_sent(answers: Answers, edition: Edition, sent: Sent) -> Bool {
  come_from(answers.values, edition.questions(), Kept(), sent)
    and (every name, _ in sent {
      any item in edition.items { item.id() == name }
    })
    and every section in edition.sections() {
      entries_come_from(entries_of(answers, section.id), section, answers.values, sent)
    }
}

pub spec fn entries_come_from(entries: [Kept], section: Section, outer: Kept, sent: Sent) -> Bool {
  opaque

  if entries.is_empty() { return true }
  given = section.entries_in(sent) else return false
  given.size <= entries.size and every at in 0..entries.size {
    sections.entry_at(given, at) is some(entry)
      and come_from(entries[at], section.questions, outer, entry)
      and every name, _ in entry { has_id(section.questions, name) }
  }
}

pub spec fn come_from(kept: Kept, questions: [Question], outer: Kept, sent: Sent) -> Bool {
  opaque

  every question in questions {
    if is_shown(question.show_if, outer, kept) and has_answer(sent, question.id) {
      answer_faults(question.kind.value, sent[question.id]).is_empty()
        and kept.get(question.id) is some(answer)
        and says(answer, question.kind.value, sent[question.id])
    } else {
      not kept.has(question.id)
    }
  }
}
