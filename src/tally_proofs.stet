// Proves that counting a submission's sheets comes to the same as counting its stored answers.
part of tallies

spec fn outcome_share(count: Count, outcome: Outcome?) -> Int {
  opaque

  match outcome {
    some(:answered(answer)) => answer_share(count, answer)
    some(:skipped) => one_if(count is :skipped)
    else => one_if(count is :never_asked)
  }
}

spec fn SectionTally.has_added(self, before: SectionTally, filled: [Sheet]) -> Bool {
  @shown == before.shown + one_if(not filled.is_empty()) and @items.has_added(before.items, filled)
}

spec fn SheetTally.has_added(self, before: SheetTally, filled: [Sheet]) -> Bool {
  opaque

  @sheets == before.sheets + filled.size and every id: Text {
    @questions.has(id) == before.questions.has(id) and every count: Count {
      @count(id, count)
        == before.count(id, count) + sheets_share(id, count, before.questions.has(id), filled)
    }
  }
}

spec fn SheetTally.has_added_stored(
  self,
  before: SheetTally,
  questions: [Question],
  outer: Kept,
  entries: [Kept],
) -> Bool {
  @sheets == before.sheets + entries.size and every id: Text {
    every count: Count {
      @count(id, count)
        == before.count(id, count)
          + entries.sum(kept => question_share(id, count, questions, outer, kept))
    }
  }
}

spec fn QuestionTally.has_merged(self, before: QuestionTally, other: QuestionTally) -> Bool {
  @total() == before.total() + other.total()
    and every count: Count { @count(count) == before.count(count) + other.count(count) }
}

spec fn SheetTally.has_merged(self, before: SheetTally, other: SheetTally) -> Bool {
  @sheets == before.sheets + other.sheets and every id: Text {
    every count: Count {
      @count(id, count) == before.count(id, count) + other.count(id, count)
    }
  }
}

spec fn Tally.has_section_added(
  self,
  before: Tally,
  id: Str,
  layout: Layout,
  answers: Answers,
) -> Bool {
  section = layout.sections.first_where(found => found.id == id) else return false
  after = @sections.get(id) else return false
  entries = entries_of(answers, id)
  after.shown == before.section(id).shown + one_if(not entries.is_empty())
    and after.items.has_added_stored(
      before.section(id).items,
      section.questions,
      answers.values,
      entries,
    )
}

spec fn sheets_share(id: Str, count: Count, is_in_edition: Bool, filled: [Sheet]) -> Int {
  filled.sum(sheet => outcome_share(count, if is_in_edition { sheet.get(id) } else { none }))
}

// What a sheet adds to a count is what its stored answers add.
proof fn shares_agree(
  id: Text,
  count: Count,
  sheet: Sheet,
  kept: Kept,
  questions: [Question],
  outer: Kept,
) {
  require soundness.tells_apart(sheet, kept, questions, outer)
  claim outcome_share(count, if has_id(questions, id) { sheet.get(id) } else { none })
    == question_share(id, count, questions, outer, kept)
}

proof fn figure_rises(figure: Figure, before: Tally, after: Tally, accepted: Accepted) {
  require before.is_for(accepted.edition)
  require after.outer.has_added(before.outer, [accepted.filled.sheet])
  require every id: Text { after.sections.has(id) == before.sections.has(id) }
  require every id, section in before.sections {
    after.sections[id].has_added(section, accepted.filled.entries.get(id) else [])
  }

  claim after.figure(figure)
    == before.figure(figure) + share(figure, accepted.edition, accepted.answers)

  Accepted { edition, answers, filled, .. } = accepted
  match figure {
    :submissions | :shown(_) | :items(_) => {}
    :question(id, count) =>
      shares_agree(id, count, filled.sheet, answers.values, edition.questions(), Kept())
    :inside(section, id, count) => if edition.sections()
          .first_where(each_section => each_section.id == section)
        is some(found) {
      all_sheets = filled.entries[section]
      entries = entries_of(answers, section)
      prove every at in 0..entries.size {
        outcome_share(
          count,
          if has_id(found.questions, id) { all_sheets[at].get(id) } else { none },
        ) == question_share(id, count, found.questions, answers.values, entries[at])
      } by {
        shares_agree(id, count, all_sheets[at], entries[at], found.questions, answers.values)
      }

      prove sheets_share(id, count, has_id(found.questions, id), all_sheets)
        == entries.sum(kept => question_share(id, count, found.questions, answers.values, kept))
      prove before.sections[section].items.questions.has(id) == has_id(found.questions, id)
      prove after.sections[section].items.has_added(before.sections[section].items, all_sheets)
    }
  }
}
