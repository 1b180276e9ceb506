// Checking a whole submission against an edition.
import json
import ./answers { Answer }
import ./editions { Edition }
import ./problems { Checked, Code, Problem }
import ./questions { max_items }
import ./sections { Section }
import ./sheets { Sent, Sheet }

// A submission that has no problems. Only `review` makes one.
pub type Accepted {
  pub readonly sheet: Sheet,                     // The questions that are outside any section.
  pub readonly entries: Map<Text, List<Sheet>>,  // For each section, a sheet for each item.
  pub readonly dropped: List<Text>,              // The paths of what was answered though hidden.
}

// What's stored of a submission. `entries` has just the sections that were shown.
pub data Answers { values: Map<Text, Answer>, entries: Map<Text, List<Map<Text, Answer>>> }

// Returns the answers in the shape that they were sent in.
pub fn Answers.as_sent(self) -> json.Tree {
  var shown = object_of(@values)
  for id, entries in @entries { _ = shown.put(id, :list(entries.map(object_of))) }
  shown
}

// Returns about how many bytes they take to store. Even an entry with no answers takes some.
pub fn Answers.size(self) -> Int {
  @as_sent().json().size + 100 * @entries.map((_, entries) => entries.size).sum()
}

fn object_of(values: Map<Text, Answer>) -> json.Tree {
  json.from_members(values.map((id, answer) => (id, answer.as_sent())))
}

pub fn Accepted.answers(self) -> Answers {
  claim sheets.are_answers_of(result.values, @sheet)
  claim every id, stored in result.entries {
    @entries.get(id) is some(filled)
      and stored.size == filled.size
      and every at in 0..stored.size { sheets.are_answers_of(stored[at], filled[at]) }
  }

  var entries = Map<Text, List<Map<Text, Answer>>>()
  for id, filled in @entries {
    if not filled.is_empty() { entries[id] = filled.map(sheets.answers_in) }
  }

  Answers { values: sheets.answers_in(@sheet), entries }
}

// The problems are in the form's order, and then come any names that it doesn't have.
pub fn review(edition: Edition, sent: Sent) -> Checked<Accepted> {
  claim if result is :accepted(accepted) {
    sheets.is_filled(accepted.sheet, edition.questions(), Sheet(), :holds, sent)
      and every id, filled in accepted.entries {
        any section in edition.sections() {
          section.id == id and section.is_filled(filled, accepted.sheet, sent)
        }
      }
  }

  // No condition outside a section refers to a question inside it, so these can go first.
  sheet = sheets.fill(edition.questions(), Sheet(), :holds, sent)
  entries = Map.of(edition.sections(), section => (Text(section.id), section.fill(sheet, sent)))

  var findings = Findings {}
  for item in edition.items {
    match item {
      :question(question) => findings.add_question("", question.id, sheet, sent)
      :section(section) => findings.add_section(section, entries[section.id], sheet, sent)
    }
  }

  for name, _ in sent {
    if not sheet.has(name) and not entries.has(name) { findings.add_unknown(name) }
  }

  if not findings.problems.is_empty() { return :refused(findings.problems) }
  :accepted(Accepted { sheet, entries, dropped: findings.dropped })
}

type Findings { problems: List<Problem> = [], dropped: List<Text> = [] }

fn Findings.report(edit self, path: Str, code: Code, message: Str) {
  @problems.push(Problem { path, code, message })
}

fn Findings.add_unknown(edit self, path: Str) {
  @report(path, :unknown_question, "There's no such question here.")
}

fn Findings.add_question(edit self, prefix: Str, id: Str, sheet: Sheet, sent: Sent) {
  match sheet[id] {
    :answered(_) | :skipped | :undecided => {}
    :never_asked => if sheets.has_answer(sent, id) { @dropped.push("{prefix}{id}") }
    :missing => @report("{prefix}{id}", :required, "This needs an answer.")
    :invalid(found) => for problem in found {
      @report("{prefix}{id}{problem.path}", problem.code, problem.message)
    }
  }
}

fn Findings.add_section(edit self, section: Section, filled: [Sheet], outer: Sheet, sent: Sent) {
  if section.is_shown(outer) is :does_not_hold {
    if sheets.has_answer(sent, section.id) { @dropped.push(section.id) }
    return
  }

  entries = section.entries_in(sent)
    else return @report(section.id, :wrong_type, "This must be a list of objects.")

  if entries.size > (section.item_count(outer) else max_items) {
    @report(section.id, :too_many, "This has more entries than {section.for_each} has items.")
  }

  for at, sheet in filled {
    path = "{section.id}[{at}]"
    entry = sections.entry_at(entries, at) else {
      @report(path, :wrong_type, "This must be an object.")
      continue
    }

    prefix = "{path}."
    for question in section.questions { @add_question(prefix, question.id, sheet, entry) }
    for name, _ in entry {
      if not sheet.has(name) { @add_unknown("{prefix}{name}") }
    }
  }
}
