// What NOTES.md and README.md say is wrong with a submission, and what a good answer means. These
// are only for proofs. They leave it to the code just to parse a number or a date, and to say
// what's blank.
import json { Tree }
import time
import ./answers { Answer, is_blank }
import ./conditions { Truth }
import ./editions { Item }
import ./number
import ./order { has_id }
import ./problems { Code, Problem }
import ./questions { Kind, Option, Question }
import ./sections { Section }
import ./sheets { Sent, Sheet }
import ./submissions { Filled }

// A problem, without its message.
pub spec data Fault { path: [u8], code: Code }

pub spec fn faults_in(problems: [Problem]) -> [Fault] {
  problems.map(problem => Fault { path: problem.path, code: problem.code })
}

pub spec fn fault_if(is_wrong: Bool, path: [u8], code: Code) -> [Fault] {
  if is_wrong { [Fault { path, code }] } else { [] }
}

pub spec fn position(at: Int) -> [u8] { ['['] + signed_decimal(at) + [']'] }

// The paths are within the answer.
pub spec fn answer_faults(kind: Kind, sent: Tree) -> [Fault] {
  opaque

  wrong_type = fault_if(true, [], :wrong_type)
  match kind {
    :text(rules) => {
      :text(text) = sent else return wrong_type
      fault_if(text.char_count() > rules.max_length, [], :too_long)
    }
    :number(rules) => {
      value = number.read(sent) else return wrong_type
      is_below = rules.min is some(low) and value.units < low.units
      is_above = rules.max is some(high) and value.units > high.units
      range_faults(is_below, is_above)
        + fault_if(rules.whole and value.units % 10_000 != 0, [], :not_whole)
    }
    :date(rules) => {
      date = time.Date.read(sent.as_text() else "") else return wrong_type
      range_faults(rules.min is some(low) and date < low, rules.max is some(high) and date > high)
    }
    :yes_no => fault_if(sent is not :bool(_), [], :wrong_type)
    :choice(rules) => {
      :text(id) = sent else return wrong_type
      fault_if(not has_option(rules.options, id), [], :unknown_option)
    }
    :choices(rules) => {
      :list(items) = sent else return wrong_type
      count_faults(items.size, rules.min_items, rules.max_items)
        + choice_faults(items, items.size, rules.options)
    }
    :list(rules) => {
      :list(items) = sent else return wrong_type
      count_faults(items.size, rules.min_items, rules.max_items) + text_faults(items, items.size)
    }
  }
}

spec fn range_faults(is_below: Bool, is_above: Bool) -> [Fault] {
  if is_below { fault_if(true, [], :below_min) } else { fault_if(is_above, [], :above_max) }
}

spec fn count_faults(count: Int, least: Int, most: Int) -> [Fault] {
  if count < least { fault_if(true, [], :too_few) } else { fault_if(count > most, [], :too_many) }
}

spec fn has_option(options: [Option], id: Str) -> Bool {
  any option in options { option.id == id }
}

pub spec fn has_text(items: [Tree], wanted: Str) -> Bool {
  any item in items { item is :text(text) and text == wanted }
}

// These two cover the first `count` items.
pub spec fn choice_faults(items: [Tree], count: Int, options: [Option]) -> [Fault] {
  if not (0 < count <= items.size) { return [] }
  at = count - 1
  choice_faults(items, at, options)
    + if items[at] is not :text(id) {
      fault_if(true, position(at), :wrong_type)
    } else if has_text(items[..at], id) {
      fault_if(true, position(at), :duplicate_choice)
    } else {
      fault_if(not has_option(options, id), position(at), :unknown_option)
    }
}

pub spec fn text_faults(items: [Tree], count: Int) -> [Fault] {
  if not (0 < count <= items.size) { return [] }
  at = count - 1
  text_faults(items, at)
    + if items[at] is :text(text) and not is_blank(items[at]) {
      fault_if(text.char_count() > 1_000, position(at), :too_long)
    } else {
      fault_if(true, position(at), :wrong_type)
    }
}

// The answer is of the question's type, and says just what was sent.
pub spec fn says(answer: Answer, kind: Kind, sent: Tree) -> Bool {
  opaque

  match answer {
    :text(text) => kind is :text(_) and sent is :text(written) and text == written
    :number(value) => kind is :number(_) and number.read(sent) == value
    :date(date) => kind is :date(_) and time.Date.read(sent.as_text() else "") == date
    :yes_no(is_yes) => kind is :yes_no and sent is :bool(given) and is_yes == given
    :choice(id) => kind is :choice(_) and sent is :text(given) and id == given
    :choices(ids) => kind is :choices(_) and sent is :list(items) and are_texts_of(ids, items)
    :list(texts) => kind is :list(_) and sent is :list(items) and are_texts_of(texts, items)
  }
}

pub spec fn are_texts_of(texts: [Text], items: [Tree]) -> Bool {
  texts.size == items.size
    and every at in 0..items.size { items[at] is :text(text) and text == texts[at] }
}

// Every problem of a submission, in the form's order. `filled` is only used to say
// what's shown, and how many items each section has.
pub spec fn submission_faults(items: [Item], filled: Filled, sent: Sent) -> [Fault] {
  items.flat_map(item => item_faults(item, filled, sent))
    + unknown_faults([], sent.keys(), name => any item in items { item.id() == name })
}

pub spec fn item_faults(item: Item, filled: Filled, sent: Sent) -> [Fault] {
  match item {
    :question(question) =>
      question_faults([], question, sheets.is_shown(question.show_if, Sheet(), filled.sheet), sent)
    :section(section) =>
      section_faults(section, filled.entries.get(section.id) else [], filled.sheet, sent)
  }
}

pub spec fn question_faults(prefix: [u8], question: Question, shown: Truth, sent: Sent) -> [Fault] {
  path = prefix + question.id
  if shown is :does_not_hold { return [] }
  if not sheets.has_answer(sent, question.id) {
    return fault_if(question.required and shown is :holds, path, :required)
  }

  under(path, answer_faults(question.kind.value, sent[question.id]))
}

pub spec fn under(path: [u8], faults: [Fault]) -> [Fault] {
  faults.map(fault => Fault { path: path + fault.path, code: fault.code })
}

pub spec fn unknown_faults(prefix: [u8], names: [Text], is_known: fn(Text) -> Bool) -> [Fault] {
  names.flat_map(name => fault_if(not is_known(name), prefix + name, :unknown_question))
}

pub spec fn section_faults(section: Section, filled: [Sheet], outer: Sheet, sent: Sent) -> [Fault] {
  opaque

  if section.is_shown(outer) is :does_not_hold { return [] }
  entries = section.entries_in(sent) else return fault_if(true, section.id, :wrong_type)
  fault_if(entries.size > (section.item_count(outer, sent) else 100), section.id, :too_many)
    + range_list(0, filled.size).flat_map(at => entry_faults(section, at, filled, outer, entries))
}

pub spec fn entry_faults(
  section: Section,
  at: Int,
  filled: [Sheet],
  outer: Sheet,
  entries: [Tree],
) -> [Fault] {
  if not (0 <= at < filled.size) { return [] }
  path = section.id + position(at)
  entry = sections.entry_at(entries, at) else return fault_if(true, path, :wrong_type)
  sheet_faults(path + ['.'], section.questions, filled[at], outer, section.is_shown(outer), entry)
    + unknown_faults(path + ['.'], entry.keys(), name => has_id(section.questions, name))
}

pub spec fn sheet_faults(
  prefix: [u8],
  questions: [Question],
  sheet: Sheet,
  outer: Sheet,
  within: Truth,
  sent: Sent,
) -> [Fault] {
  questions.flat_map(question => {
    shown = conditions.both(within, sheets.is_shown(question.show_if, outer, sheet))
    question_faults(prefix, question, shown, sent)
  })
}
