// Totals of submissions. There are two ways to count one, which come to the same figures:
// - `add_from_review` keeps an edition's running totals, so that reading them doesn't mean reading
//   its submissions. It runs while other writers wait, so it takes the outcomes that the review
//   has already worked out.
// - `add_from_answers` is for a breakdown, whose tallies can mix editions. Only answers are stored,
//   so it has to evaluate the conditions again.
part tally_proofs

import server/store
import ./answers { Answer, Kept }
import ./editions { Edition, Layout }
import ./figures { Count, Figure, answer_share, one_if, question_share, share }
import ./meaning { entries_of }
import ./number { Number }
import ./order { has_id, never_look_ahead }
import ./questions { Question, yes_no_option }
import ./sheets { Outcome, Sheet }
import ./soundness
import ./submissions { Accepted, Answers }

// `sum` is in a Number's units.
pub data Spread { sum: i128, min: Number, max: Number }

pub fn Spread.joined(self, other: Spread?) -> Spread {
  more = other else return self
  Spread { sum: @sum + more.sum, min: min(@min, more.min), max: max(@max, more.max) }
}

// What came of a question on the sheets whose edition has it. So `hidden` is only a part of what a
// reply calls never asked, which is `SheetTally.never_asked`. No reply needs it, but dropping it
// would change the stored tallies, and what their owners are charged for them.
pub data QuestionTally {
  answered: Size = 0,
  skipped: Size = 0,
  hidden: Size = 0,
  picks: Map<Text, Int> = Map(),  // How often each option was chosen, or "yes" and "no".
  numbers: Spread? = none,
}

pub QuestionTally is store.Row { hidden as "never_asked" }

spec fn QuestionTally.total(self) -> Int { @answered + @skipped + @hidden }

pub spec fn QuestionTally.count(self, count: Count) -> Int {
  match count {
    :answered => @answered
    :skipped => @skipped
    :never_asked => @hidden
    :picked(option) => @picks.get(option) else 0
    :sum => if @numbers is some(spread) { spread.sum } else { 0 }
  }
}

// Exactly one count goes up, and it's the one for this outcome.
spec fn is_counted(outcome: Outcome, before: QuestionTally, after: QuestionTally) -> Bool {
  after.answered == before.answered + (if outcome is :answered(_) { 1 } else { 0 })
    and after.skipped == before.skipped + (if outcome is :skipped { 1 } else { 0 })
    and after.hidden == before.hidden + (if outcome is :never_asked { 1 } else { 0 })
    and after.total() == before.total() + 1
}

fn QuestionTally.add(edit self, outcome: Outcome) {
  claim is_counted(outcome, old self, self)
  claim every count: Count {
    @count(count) == (old self).count(count) + outcome_share(count, outcome)
  }

  // Analysts read tallies, so all that's kept of what a respondent writes is that there was
  // something.
  claim if outcome is :answered(:text(_) | :date(_) | :list(_)) {
    identical(self, QuestionTally { ..old self, answered: @answered })
  }

  match outcome {
    :answered(answer) => {
      @answered += 1
      @summarize(answer)
    }
    :skipped => @skipped += 1
    :never_asked => @hidden += 1
    :missing | :invalid(_) | :undecided => panic("an accepted submission has no problems")
  }
}

fn QuestionTally.pick(edit self, option: Str) { @picks.get_or_insert(option, 0) += 1 }

fn QuestionTally.summarize(edit self, answer: Answer) {
  claim every option: Text {
    @count(:picked(option))
      == (old self).count(:picked(option)) + answer_share(:picked(option), answer)
  }

  match answer {
    :yes_no(is_yes) => @pick(yes_no_option(is_yes))
    :choice(option) => @pick(option)
    :choices(options) => for at, option in options {
      invariant every id: Text {
        (@picks.get(id) else 0)
          == ((old @picks).get(id) else 0) + options[..at].count(done => done == id)
      }

      @pick(option)
    }
    :number(value) =>
      @numbers = Spread { sum: value.units, min: value, max: value }.joined(@numbers)
    :text(_) | :date(_) | :list(_) => {}
  }
}

fn QuestionTally.merge(edit self, other: QuestionTally) {
  claim @has_merged(old self, other)

  for option, times in other.picks {
    invariant every id: Text {
      (@picks.get(id) else 0)
        == ((old @picks).get(id) else 0)
          + if _rest.has(id) { 0 } else { other.picks.get(id) else 0 }
    }

    @picks.get_or_insert(option, 0) += times
  }

  @answered += other.answered
  @skipped += other.skipped
  @hidden += other.hidden
  if other.numbers is some(spread) { @numbers = spread.joined(@numbers) }
}

// The totals of a number of sheets. A question's own tally covers just the sheets whose edition has
// it, so counting a sheet takes no time for other editions' questions.
pub type SheetTally { pub readonly sheets: Size = 0, questions: Map<Text, QuestionTally> }
  claim every _, tally in @questions { tally.answered + tally.skipped + tally.hidden <= @sheets }

pub SheetTally is store.Row

spec fn SheetTally.is_for(self, questions: [Question]) -> Bool {
  every id: Text { @questions.has(id) == has_id(questions, id) }
}

spec fn SheetTally.is_blank(self) -> Bool {
  @sheets == 0 and every id: Text {
    every count: Count { @count(id, count) == 0 }
  }
}

fn SheetTally.new(questions: [Question]) -> SheetTally {
  claim result.is_for(questions) and result.is_blank()

  SheetTally { questions: Map.of(questions, question => (Text(question.id), QuestionTally {})) }
}

fn SheetTally.add_from_review(edit self, sheet: Sheet) {
  claim @sheets == old @sheets + 1
  claim every id, before in old @questions {
    @questions.has(id) and is_counted(sheet[id], before, @questions[id])
  }

  claim every id: Text { @questions.has(id) == (old @questions).has(id) }
  claim every id: Text {
    every count: Count {
      @count(id, count)
        == (old self).count(id, count)
          + outcome_share(count, if @questions.has(id) { sheet.get(id) } else { none })
    }
  }

  for id, edit tally in @questions { tally.add(sheet[id]) }

  // Without this step, the proof needs a long search.
  prove every id, before in old @questions {
    @questions.has(id) and sheet.has(id) and every count: Count {
      @questions[id].count(count) == before.count(count) + outcome_share(count, sheet.get(id))
    }
  }

  @sheets += 1
}

pub fn SheetTally.empty() -> SheetTally { SheetTally { questions: Map() } }

// Counts a stored sheet, whose edition may have other questions than those of the sheets before it.
pub fn SheetTally.add_from_answers(edit self, questions: [Question], outer: Kept, kept: Kept) {
  proved require never_look_ahead(questions)
  claim @sheets == old @sheets + 1
  claim every id: Text {
    every count: Count {
      @count(id, count)
        == (old self).count(id, count) + question_share(id, count, questions, outer, kept)
    }
  }

  for at, question in questions {
    invariant @sheets == old @sheets and every id: Text {
      if has_id(questions[..at], id) {
        @questions.get(id) is some(done) and done.total() <= @sheets + 1 and every count: Count {
          done.count(count) + (if count is :never_asked { @sheets + 1 - done.total() } else { 0 })
            == (old self).count(id, count) + question_share(id, count, questions, outer, kept)
        }
      } else {
        identical(@questions.get(id), (old @questions).get(id))
      }
    }

    edit tally = @questions.get_or_insert_by(question.id, () => QuestionTally {})
    tally.add(sheets.stored_outcome(question, outer, kept))
  }

  @sheets += 1
}

fn SheetTally.merge(edit self, other: SheetTally) {
  claim @has_merged(old self, other)

  for id, tally in other.questions {
    invariant @sheets == old @sheets and every question: Text {
      if other.questions.get(question) is some(added) and not _rest.has(question) {
        @questions.get(question) is some(done)
          and done.has_merged((old @questions).get(question) else QuestionTally {}, added)
      } else {
        identical(@questions.get(question), (old @questions).get(question))
      }
    }

    @questions.get_or_insert(id, QuestionTally {}).merge(tally)
  }

  @sheets += other.sheets
}

pub spec fn SheetTally.count(self, id: Str, count: Count) -> Int {
  tally = @questions.get(id) else QuestionTally {}
  if count is :never_asked { @sheets - tally.answered - tally.skipped } else { tally.count(count) }
}

pub fn SheetTally.of(self, id: Str) -> QuestionTally {
  claim result.answered + result.skipped + @never_asked(id) == @sheets
  claim every count: Count {
    count is :never_asked or result.count(count) == @count(id, count)
  }

  @questions.get(id) else QuestionTally {}
}

// A question was never asked where it was hidden, and on the sheets whose edition lacks it.
pub fn SheetTally.never_asked(self, id: Str) -> Size {
  claim result == @count(id, :never_asked)

  tally = @questions.get(id) else return @sheets
  @sheets - tally.answered - tally.skipped
}

// `shown` counts submissions, and `items` has a sheet for each item in them.
pub data SectionTally { shown: Size = 0, items: SheetTally }

fn SectionTally.empty() -> SectionTally { SectionTally { items: SheetTally.empty() } }

fn SectionTally.add_from_review(edit self, filled: [Sheet]) {
  claim @has_added(old self, filled)

  if not filled.is_empty() { @shown += 1 }
  for at, sheet in filled {
    invariant @items.has_added(old @items, filled[..at])

    @items.add_from_review(sheet)
  }
}

fn SectionTally.add_from_answers(edit self, questions: [Question], outer: Kept, entries: [Kept]) {
  proved require never_look_ahead(questions)
  claim @shown == old @shown + one_if(not entries.is_empty())
  claim @items.has_added_stored(old @items, questions, outer, entries)

  if not entries.is_empty() { @shown += 1 }
  for kept in entries { @items.add_from_answers(questions, outer, kept) }
}

pub data Tally { outer: SheetTally, sections: Map<Text, SectionTally> }

pub spec fn Tally.figure(self, figure: Figure) -> Int {
  match figure {
    :submissions => @outer.sheets
    :question(id, count) => @outer.count(id, count)
    :shown(section) => if @sections.get(section) is some(tally) { tally.shown } else { 0 }
    :items(section) => if @sections.get(section) is some(tally) { tally.items.sheets } else { 0 }
    :inside(section, id, count) => if @sections.get(section) is some(tally) {
      tally.items.count(id, count)
    } else {
      0
    }
  }
}

// It has just the edition's questions and sections.
pub spec fn Tally.is_for(self, edition: Edition) -> Bool {
  opaque

  @outer.is_for(edition.questions())
    and (every id, _ in @sections {
      any section in edition.sections() { section.id == id }
    })
    and every section in edition.sections() {
      @sections.get(section.id) is some(tally) and tally.items.is_for(section.questions)
    }
}

pub fn Tally.new(edition: Edition) -> Tally {
  claim result.submissions() == 0
  claim result.is_for(edition) and every figure: Figure { result.figure(figure) == 0 }

  all_sections = edition.sections()
  var sections = Map<Text, SectionTally>()
  for at, section in all_sections {
    invariant every id, tally in sections {
      tally.shown == 0
        and tally.items.is_blank()
        and any done in all_sections[..at] { done.id == id }
    }

    invariant every done in all_sections[..at] {
      sections.get(done.id) is some(tally) and tally.items.is_for(done.questions)
    }

    sections[section.id] = SectionTally { items: SheetTally(section.questions) }
  }

  Tally { outer: SheetTally(edition.questions()), sections }
}

pub fn Tally.submissions(self) -> Size { @outer.sheets }

// A section that has no tally here was never shown in any of these submissions.
pub fn Tally.section(self, id: Str) -> SectionTally { @sections.get(id) else SectionTally.empty() }

// The submission has to be for the edition that this was made from.
pub fn Tally.add_from_review(edit self, accepted: Accepted) {
  claim @submissions() == (old self).submissions() + 1
  claim if (old self).is_for(accepted.edition) {
    @is_for(accepted.edition) and every figure: Figure {
      @figure(figure)
        == (old self).figure(figure) + share(figure, accepted.edition, accepted.answers)
    }
  }

  @outer.add_from_review(accepted.filled.sheet)
  for id, edit section in @sections { section.add_from_review(accepted.filled.entries[id]) }
  prove @outer.has_added(old @outer, [accepted.filled.sheet])
  prove every id: Text { @sections.has(id) == (old @sections).has(id) }
  prove every id, section in old @sections {
    @sections[id].has_added(section, accepted.filled.entries.get(id) else [])
  }

  prove every figure: Figure {
    if (old self).is_for(accepted.edition) {
      @figure(figure)
        == (old self).figure(figure) + share(figure, accepted.edition, accepted.answers)
    }
  } by {
    figure_rises(figure, old self, self, accepted)
  }
}

pub fn Tally.empty() -> Tally {
  claim every figure: Figure { result.figure(figure) == 0 }

  Tally { outer: SheetTally.empty(), sections: Map() }
}

// Counts a stored submission to any of a form's editions.
pub fn Tally.add_from_answers(edit self, layout: Layout, answers: Answers) {
  claim every figure: Figure {
    @figure(figure) == (old self).figure(figure) + share(figure, layout.edition, answers)
  }

  @outer.add_from_answers(layout.questions, Kept(), answers.values)
  spec outer = @outer
  for id, entries in answers.entries {
    invariant identical(@outer, outer) and every other: Text {
      if answers.entries.has(other) and not _rest.has(other) {
        @has_section_added(old self, other, layout, answers)
      } else {
        identical(@sections.get(other), (old @sections).get(other))
      }
    }

    section = layout.sections.first_where(found => found.id == id)
      else panic("a submission has only its edition's sections")
    edit tally = @sections.get_or_insert(id, SectionTally.empty())
    tally.add_from_answers(section.questions, answers.values, entries)
  }
}

// Adds the totals of other submissions, to any of the form's editions.
pub fn Tally.merge(edit self, other: Tally) {
  claim every figure: Figure {
    @figure(figure) == (old self).figure(figure) + other.figure(figure)
  }

  @outer.merge(other.outer)
  spec outer = @outer
  for id, section in other.sections {
    invariant identical(@outer, outer) and every name: Text {
      if other.sections.get(name) is some(added) and not _rest.has(name) {
        @sections.get(name) is some(done)
          and done.shown == (old self).section(name).shown + added.shown
          and done.items.has_merged((old self).section(name).items, added.items)
      } else {
        identical(@sections.get(name), (old @sections).get(name))
      }
    }

    edit tally = @sections.get_or_insert(id, SectionTally.empty())
    tally.shown += section.shown
    tally.items.merge(section.items)
  }
}
