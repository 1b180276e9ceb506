// Proves what `review` claims of a whole submission, from what soundness.stet proves of one sheet.
import ./answers { Kept }
import ./conditions { Truth }
import ./editions { Edition }
import ./faults { entry_faults, item_faults, section_faults, sheet_faults, submission_faults }
import ./meaning { entries_come_from, entries_of, obey_section }
import ./sections { Section }
import ./sheets { Sent, Sheet, are_answers_of }
import ./soundness { has_no_faults, is_settled, tells_apart }
import ./submissions { Answers, Filled }
import ./order

// The section comes after a settled sheet, on which its list is skipped, hidden or a real list.
spec fn is_ready(section: Section, outer: Sheet, outer_kept: Kept) -> Bool {
  is_settled(outer, outer_kept)
    and order.never_look_ahead(section.questions)
    and (every question in section.questions { not outer.has(question.id) })
    and if outer_kept.get(section.for_each) is some(answer) {
      answer is :list(items) | :choices(items) and not items.is_empty()
    } else {
      true
    }
}

proof fn sections_are_ready(edition: Edition, filled: Filled, values: Kept, sent: Sent) {
  require filled.is_right(edition, sent), is_settled(filled.sheet, values)
  require meaning.come_from(values, edition.questions(), Kept(), sent)
  claim every section in edition.sections() { is_ready(section, filled.sheet, values) }
}

// The code and the spec agree on whether a section is shown, and for how many items.
proof fn counts_agree(section: Section, outer: Sheet, outer_kept: Kept, sent: Sent) {
  require is_ready(section, outer, outer_kept)
  claim if meaning.item_count(section, outer_kept) == 0 {
    section.is_shown(outer) is :does_not_hold
  } else {
    section.is_shown(outer) is :holds
      and section.item_count(outer, sent) == some(meaning.item_count(section, outer_kept))
  }

  soundness.is_shown_alike(section.show_if, Sheet(), outer, Kept(), outer_kept)
}

pub spec fn all_tell_apart(
  filled: [Sheet],
  entries: [Kept],
  section: Section,
  outer: Kept,
) -> Bool {
  filled.size == entries.size and every at in 0..filled.size {
    tells_apart(filled[at], entries[at], section.questions, outer)
  }
}

pub spec fn are_entries_of(entries: [Kept], filled: [Sheet]) -> Bool {
  entries.size == filled.size
    and every at in 0..filled.size { are_answers_of(entries[at], filled[at]) }
}

proof fn clean_section_obeys(
  section: Section,
  filled: [Sheet],
  entries: [Kept],
  outer: Sheet,
  outer_kept: Kept,
  sent: Sent,
) {
  require is_ready(section, outer, outer_kept), section.is_filled(filled, outer, sent)
  require are_entries_of(entries, filled), section_faults(section, filled, outer, sent).is_empty()
  claim obey_section(entries, section, outer_kept),
    entries_come_from(entries, section, outer_kept, sent)
  claim all_tell_apart(filled, entries, section, outer_kept)

  counts_agree(section, outer, outer_kept, sent)
  if meaning.item_count(section, outer_kept) == 0 { return }
  given = section.entries_in(sent) else return
  prove every at in 0..filled.size { entry_faults(section, at, filled, outer, given).is_empty() }
  prove every at in 0..filled.size {
    sections.entry_at(given, at) is some(entry)
      and meaning.obey(entries[at], section.questions, outer_kept)
      and meaning.come_from(entries[at], section.questions, outer_kept, entry)
      and tells_apart(filled[at], entries[at], section.questions, outer_kept)
      and every name, _ in entry { order.has_id(section.questions, name) }
  } by {
    if sections.entry_at(given, at) is some(entry) {
      soundness.faults_are_marked(
        section.id + faults.position(at) + ['.'],
        filled[at],
        section.questions,
        outer,
        entry,
      )
      soundness.clean_sheet_obeys(
        filled[at],
        entries[at],
        section.questions,
        outer,
        outer_kept,
        entry,
      )
    }
  }
}

// A submission with no problems has the answers that the spec asks for.
pub proof fn clean_submission_obeys(
  edition: Edition,
  filled: Filled,
  answers: Answers,
  sent: Sent,
) {
  require filled.is_right(edition, sent), filled.has_answers(answers)
  require submission_faults(edition.items, filled, sent).is_empty()
  claim meaning.obey_edition(answers, edition), meaning.are_what_was_sent(answers, edition, sent)
  claim filled.tells_apart(answers, edition)

  prove every item in edition.items { item_faults(item, filled, sent).is_empty() }
  prove every question in edition.questions() {
    item_faults(:question(question), filled, sent).is_empty()
  }

  prove every section in edition.sections() {
    item_faults(:section(section), filled, sent).is_empty()
  }

  prove has_no_faults(filled.sheet, edition.questions())

  soundness.clean_sheet_obeys(
    filled.sheet,
    answers.values,
    edition.questions(),
    Sheet(),
    Kept(),
    sent,
  )
  sections_are_ready(edition, filled, answers.values, sent)
  prove every section in edition.sections() {
    entries = entries_of(answers, section.id)
    obey_section(entries, section, answers.values)
      and entries_come_from(entries, section, answers.values, sent)
      and all_tell_apart(filled.entries[section.id], entries, section, answers.values)
  } by {
    clean_section_obeys(
      section,
      filled.entries[section.id],
      entries_of(answers, section.id),
      filled.sheet,
      answers.values,
      sent,
    )
  }
}

proof fn good_section_is_clean(
  section: Section,
  filled: [Sheet],
  entries: [Kept],
  outer: Sheet,
  outer_kept: Kept,
  sent: Sent,
) {
  require is_ready(section, outer, outer_kept), section.is_filled(filled, outer, sent)
  require obey_section(entries, section, outer_kept),
    entries_come_from(entries, section, outer_kept, sent)
  claim section_faults(section, filled, outer, sent).is_empty()

  counts_agree(section, outer, outer_kept, sent)
  if entries.is_empty() { return }
  given = section.entries_in(sent) else return
  prove filled.size == entries.size
  prove every at in 0..filled.size {
    entry_faults(section, at, filled, outer, given).is_empty()
  } by {
    if sections.entry_at(given, at) is some(entry) {
      soundness.good_sheet_is_clean(
        filled[at],
        entries[at],
        section.questions,
        outer,
        outer_kept,
        entry,
      )
      soundness.faults_are_marked(
        section.id + faults.position(at) + ['.'],
        filled[at],
        section.questions,
        outer,
        entry,
      )
    }
  }
}

// The other way round: if the spec allows what was sent, no problem is found in it.
pub proof fn good_submission_is_clean(
  edition: Edition,
  filled: Filled,
  answers: Answers,
  sent: Sent,
) {
  require filled.is_right(edition, sent)
  require meaning.obey_edition(answers, edition), meaning.are_what_was_sent(answers, edition, sent)
  claim submission_faults(edition.items, filled, sent).is_empty()

  soundness.good_sheet_is_clean(
    filled.sheet,
    answers.values,
    edition.questions(),
    Sheet(),
    Kept(),
    sent,
  )
  sections_are_ready(edition, filled, answers.values, sent)
  prove every question in edition.questions() {
    item_faults(:question(question), filled, sent).is_empty()
  }

  prove every section in edition.sections() {
    item_faults(:section(section), filled, sent).is_empty()
  } by {
    good_section_is_clean(
      section,
      filled.entries[section.id],
      entries_of(answers, section.id),
      filled.sheet,
      answers.values,
      sent,
    )
  }

  prove every item in edition.items { item_faults(item, filled, sent).is_empty() }
}
