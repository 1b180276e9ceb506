// Checking a whole submission against an edition.
import json
import ./acceptance
import ./answers { Kept }
import ./editions { Edition }
import ./faults { faults_in, submission_faults }
import ./findings { Findings }
import ./meaning
import ./problems { Checked }
import ./sheets { Sent, Sheet }
import ./soundness

// A submission that has no problems. Only `review` makes one.
pub type Accepted {
  pub readonly edition: Edition,
  pub readonly answers: Answers,
  pub readonly filled: Filled,
  pub readonly dropped: List<Text>,  // The paths of what was answered though hidden.
}
  claim meaning.obey_edition(@answers, @edition)
  claim @filled.tells_apart(@answers, @edition)

// What's stored of a submission. `entries` has just the sections that were shown.
pub data Answers { values: Kept, entries: Map<Text, List<Kept>> }

// Returns the answers in the shape that they were sent in.
pub fn Answers.as_sent(self) -> json.Tree {
  var shown = object_of(@values)
  for id, entries in @entries { _ = shown.put(id, :list(entries.map(object_of))) }
  shown
}

fn object_of(values: Kept) -> json.Tree {
  json.from_members(values.map((id, answer) => (id, answer.as_sent())))
}

// What came of every question in a submission, whether or not it has problems.
pub data Filled {
  sheet: Sheet,                     // The questions that are outside any section.
  entries: Map<Text, List<Sheet>>,  // For each section, a sheet for each item.
}

pub spec fn Filled.is_right(self, edition: Edition, sent: Sent) -> Bool {
  sheets.is_filled(@sheet, edition.questions(), Sheet(), :holds, sent)
    and (every id, _ in @entries {
      any section in edition.sections() { section.id == id }
    })
    and every section in edition.sections() {
      @entries.get(section.id) is some(filled) and section.is_filled(filled, @sheet, sent)
    }
}

fn Filled.of(edition: Edition, sent: Sent) -> Filled {
  claim result.is_right(edition, sent)

  // No condition outside a section refers to a question inside it, so these can go first.
  sheet = sheets.fill(edition.questions(), Sheet(), :holds, sent)
  all_sections = edition.sections()
  var entries = Map<Text, List<Sheet>>()
  for at, section in all_sections {
    invariant every done in all_sections[..at] {
      entries.get(done.id) is some(filled) and done.is_filled(filled, sheet, sent)
    }

    entries[section.id] = section.fill(sheet, sent)
  }

  Filled { sheet, entries }
}

pub spec fn Filled.has_answers(self, answers: Answers) -> Bool {
  sheets.are_answers_of(answers.values, @sheet)
    and (every id, stored in answers.entries { @entries.has(id) and not stored.is_empty() })
    and every id, filled in @entries {
      acceptance.are_entries_of(meaning.entries_of(answers, id), filled)
    }
}

// The sheets have these answers, and say of every other question whether it was hidden.
pub spec fn Filled.tells_apart(self, answers: Answers, edition: Edition) -> Bool {
  soundness.tells_apart(@sheet, answers.values, edition.questions(), Map())
    and every section in edition.sections() {
      @entries.get(section.id) is some(filled)
        and acceptance.all_tell_apart(
          filled,
          meaning.entries_of(answers, section.id),
          section,
          answers.values,
        )
    }
}

fn Filled.answers(self) -> Answers {
  claim @has_answers(result)

  var entries = Map<Text, List<Kept>>()
  for id, filled in @entries {
    if not filled.is_empty() { entries[id] = filled.map(sheets.answers_in) }
  }

  Answers { values: sheets.answers_in(@sheet), entries }
}

// The problems are in the form's order, and then come any names that it doesn't have.
pub fn review(edition: Edition, sent: Sent) -> Checked<Accepted> {
  // What's kept is just what was sent to the questions that are shown.
  claim if result is :accepted(accepted) {
    identical(accepted.edition, edition)
      and meaning.are_what_was_sent(accepted.answers, edition, sent)
  }

  // Nobody is turned away who has answered all that they were asked, and within its limits.
  claim every answers: Answers {
    if meaning.obey_edition(answers, edition)
        and meaning.are_what_was_sent(answers, edition, sent) {
      result is :accepted(_)
    }
  } by {
    acceptance.good_submission_is_clean(edition, Filled.of(edition, sent), answers, sent)
  }

  // It's refused exactly when it has a problem, and then each one is given, with its place.
  spec wrong = submission_faults(edition.items, Filled.of(edition, sent), sent)
  claim match result {
    :accepted(_) => wrong.is_empty()
    :refused(found) => faults_in(found) == wrong and not wrong.is_empty()
  }

  filled = Filled.of(edition, sent)
  found = Findings.of(edition, filled, sent)
  if not found.problems.is_empty() { return :refused(found.problems) }
  answers = filled.answers()
  proof acceptance.clean_submission_obeys(edition, filled, answers, sent)
  :accepted(Accepted { edition, answers, filled, dropped: found.dropped })
}
