// Turns what came of each question into a submission's problems, and the list of what's dropped.
import ./conditions { Truth }
import ./editions { Edition }
import ./faults {
  Fault, entry_faults, fault_if, faults_in, item_faults, question_faults, section_faults,
  sheet_faults, submission_faults, under, unknown_faults,
}
import ./order { has_id }
import ./problems { Code, Problem }
import ./questions { Question, max_items }
import ./sections { Section }
import ./sheets { Outcome, Sent, Sheet }
import ./submissions { Filled }

pub type Findings {
  pub readonly problems: List<Problem> = [],
  pub readonly dropped: List<Text> = [],
}

pub spec fn Findings.faults(self) -> [Fault] { faults_in(@problems) }

pub fn Findings.of(edition: Edition, filled: Filled, sent: Sent) -> Findings {
  proved require filled.is_right(edition, sent)
  claim result.faults() == submission_faults(edition.items, filled, sent)

  Filled { sheet, entries } = filled
  var findings = Findings {}
  for at, item in edition.items {
    invariant findings.faults()
      == edition.items[..at].flat_map(done => item_faults(done, filled, sent))

    match item {
      :question(question) => findings.add_question("", question.id, sheet, sent)
      :section(section) => findings.add_section(section, entries[section.id], sheet, sent)
    }
  }

  prove every name: Text { sheet.has(name) == has_id(edition.questions(), name) }
  prove every name: Text {
    entries.has(name) == any section in edition.sections() { section.id == name }
  }

  prove every name: Text {
    if has_id(edition.questions(), name) {
      any item in edition.items { item.id() == name }
    }
  }

  prove every section in edition.sections() {
    any item in edition.items { item.id() == section.id }
  }

  prove every name in sent.keys() {
    (sheet.has(name) or entries.has(name)) == any item in edition.items { item.id() == name }
  }

  findings.add_unknown("", sent, name => sheet.has(name) or entries.has(name))
  findings
}

fn Findings.report(edit self, path: Str, code: Code, message: Str) {
  claim @faults() == (old self).faults() + fault_if(true, path, code)

  @problems.push(Problem { path, code, message })
}

fn Findings.add_unknown(edit self, prefix: Str, sent: Sent, is_known: fn(Text) -> Bool) {
  claim @faults() == (old self).faults() + unknown_faults(prefix, sent.keys(), is_known)

  for name, _ in sent {
    if not is_known(name) {
      @report("{prefix}{name}", :unknown_question, "There's no such question here.")
    }
  }
}

fn Findings.add_question(edit self, prefix: Str, id: Str, sheet: Sheet, sent: Sent) {
  claim @faults() == (old self).faults() + marked(prefix + id, sheet[id])

  match sheet[id] {
    :answered(_) | :skipped | :undecided => {}
    :never_asked => if sheets.has_answer(sent, id) { @dropped.push("{prefix}{id}") }
    :missing => @report("{prefix}{id}", :required, "This needs an answer.")
    :invalid(found) => for at, problem in found {
      invariant @faults() == (old self).faults() + under(prefix + id, faults_in(found[..at]))

      @report("{prefix}{id}{problem.path}", problem.code, problem.message)
    }
  }
}

fn Findings.add_section(edit self, section: Section, filled: [Sheet], outer: Sheet, sent: Sent) {
  proved require section.is_filled(filled, outer, sent)
  claim @faults() == (old self).faults() + section_faults(section, filled, outer, sent)

  if section.is_shown(outer) is :does_not_hold {
    if sheets.has_answer(sent, section.id) { @dropped.push(section.id) }
    return
  }

  entries = section.entries_in(sent)
    else return @report(section.id, :wrong_type, "This must be a list of objects.")

  if entries.size > (section.item_count(outer, sent) else max_items) {
    @report(section.id, :too_many, "This has more entries than {section.for_each} has items.")
  }

  spec before = @faults()
  for at, sheet in filled {
    invariant @faults()
      == before
        + range_list(0, at).flat_map(done => entry_faults(section, done, filled, outer, entries))

    spec so_far = @faults()
    path = "{section.id}[{at}]"
    if sections.entry_at(entries, at) is some(entry) {
      @add_entry("{path}.", section, sheet, entry)
      proof marks_are_faults(
        path + ['.'],
        section.questions,
        sheet,
        outer,
        section.is_shown(outer),
        entry,
      )
    } else {
      @report(path, :wrong_type, "This must be an object.")
    }

    prove @faults() == so_far + entry_faults(section, at, filled, outer, entries)
  }
}

fn Findings.add_entry(edit self, prefix: Str, section: Section, sheet: Sheet, entry: Sent) {
  claim @faults() == (old self).faults() + all_marked(prefix, section.questions, sheet, entry)

  for at, question in section.questions {
    invariant @faults()
      == (old self).faults() + section.questions[..at].flat_map(
        done => marked(prefix + done.id, sheet.get(done.id) else :skipped)
      )

    @add_question(prefix, question.id, sheet, entry)
  }

  @add_unknown(prefix, entry, name => sheet.has(name))
}

// The problems that a sheet is marked with, and then the names that it doesn't have.
spec fn all_marked(prefix: [u8], questions: [Question], sheet: Sheet, entry: Sent) -> [Fault] {
  questions.flat_map(done => marked(prefix + done.id, sheet.get(done.id) else :skipped))
    + unknown_faults(prefix, entry.keys(), name => sheet.has(name))
}

proof fn marks_are_faults(
  prefix: [u8],
  questions: [Question],
  sheet: Sheet,
  outer: Sheet,
  within: Truth,
  entry: Sent,
) {
  require sheets.is_filled(sheet, questions, outer, within, entry)
  claim all_marked(prefix, questions, sheet, entry)
    == sheet_faults(prefix, questions, sheet, outer, within, entry)
      + unknown_faults(prefix, entry.keys(), name => has_id(questions, name))

  prove every name: Text { sheet.has(name) == has_id(questions, name) }
  prove unknown_faults(prefix, entry.keys(), name => sheet.has(name))
    == unknown_faults(prefix, entry.keys(), name => has_id(questions, name))
  prove every question in questions {
    marked(prefix + question.id, sheet.get(question.id) else :skipped) == question_faults(
      prefix,
      question,
      conditions.both(within, sheets.is_shown(question.show_if, outer, sheet)),
      entry,
    )
  }
}

spec fn marked(path: [u8], outcome: Outcome) -> [Fault] {
  match outcome {
    :missing => fault_if(true, path, :required)
    :invalid(found) => under(path, faults_in(found))
    :answered(_) | :skipped | :never_asked | :undecided => []
  }
}
