// Running totals of one edition's submissions, so that reading them doesn't mean reading those.
import server/store
import ./answers { Answer }
import ./editions { Edition }
import ./figures { Count, Figure }
import ./number { Number }
import ./questions { Question }
import ./sheets { Outcome, Sheet }
import ./submissions { Accepted }

// `sum` is in a Number's units.
pub data Spread { sum: i128, min: Number, max: Number }

pub fn Spread.joined(self, other: Spread?) -> Spread {
  more = other else return self
  Spread { sum: @sum + more.sum, min: min(@min, more.min), max: max(@max, more.max) }
}

pub data QuestionTally {
  answered: Size = 0,
  skipped: Size = 0,
  never_asked: Size = 0,
  picks: Map<Text, Int> = Map(),  // How often each option was chosen, or "yes" and "no".
  numbers: Spread? = none,
}

pub spec fn QuestionTally.total(self) -> Int { @answered + @skipped + @never_asked }

pub spec fn QuestionTally.count(self, count: Count) -> Int {
  match count {
    :answered => @answered
    :skipped => @skipped
    :never_asked => @never_asked
    :picked(option) => @picks.get(option) else 0
    :sum => if @numbers is some(spread) { spread.sum } else { 0 }
  }
}

// Exactly one count goes up, and it's the one for this outcome.
spec fn is_counted(outcome: Outcome, before: QuestionTally, after: QuestionTally) -> Bool {
  after.answered == before.answered + (if outcome is :answered(_) { 1 } else { 0 })
    and after.skipped == before.skipped + (if outcome is :skipped { 1 } else { 0 })
    and after.never_asked == before.never_asked + (if outcome is :never_asked { 1 } else { 0 })
    and after.total() == before.total() + 1
}

fn QuestionTally.add(edit self, outcome: Outcome) {
  claim is_counted(outcome, old self, self)

  match outcome {
    :answered(answer) => {
      @answered += 1
      @summarize(answer)
    }
    :skipped => @skipped += 1
    :never_asked => @never_asked += 1
    :missing | :invalid(_) | :undecided => panic("an accepted submission has no problems")
  }
}

fn QuestionTally.summarize(edit self, answer: Answer) {
  match answer {
    :yes_no(is_yes) => @picks.increment(if is_yes { "yes" } else { "no" })
    :choice(option) => @picks.increment(option)
    :choices(options) => for option in options { @picks.increment(option) }
    :number(value) =>
      @numbers = Spread { sum: value.units, min: value, max: value }.joined(@numbers)
    :text(_) | :date(_) | :list(_) => {}
  }
}

// The totals of a number of sheets that have the same questions.
pub type SheetTally { pub readonly sheets: Size = 0, questions: Map<Text, QuestionTally> }
  claim every _, tally in @questions {
    tally.answered + tally.skipped + tally.never_asked == @sheets
  }

pub SheetTally is store.Row

fn SheetTally.new(questions: [Question]) -> SheetTally {
  SheetTally { questions: Map.of(questions, question => (Text(question.id), QuestionTally {})) }
}

fn SheetTally.add(edit self, sheet: Sheet) {
  claim @sheets == old @sheets + 1
  claim every id, before in old @questions {
    @questions.has(id) and is_counted(sheet[id], before, @questions[id])
  }

  for id, edit tally in @questions { tally.add(sheet[id]) }
  @sheets += 1
}

// A question that these sheets don't have was never asked on any of them.
pub spec fn SheetTally.count(self, id: Str, count: Count) -> Int {
  if @questions.get(id) is some(tally) { return tally.count(count) }
  if count is :never_asked { @sheets } else { 0 }
}

pub fn SheetTally.of(self, id: Str) -> QuestionTally {
  claim result.total() == @sheets
  claim every count: Count { result.count(count) == @count(id, count) }

  @questions.get(id) else QuestionTally { never_asked: @sheets }
}

// `shown` counts submissions, and `items` has a sheet for each item in them.
pub data SectionTally { shown: Size = 0, items: SheetTally }
pub data Tally { outer: SheetTally, sections: Map<Text, SectionTally> }

pub spec fn Tally.figure(self, figure: Figure) -> Int {
  match figure {
    :submissions => @outer.sheets
    :question(id, count) => @outer.count(id, count)
    :shown(section) => if @sections.get(section) is some(tally) { tally.shown } else { 0 }
    :items(section) => if @sections.get(section) is some(tally) { tally.items.sheets } else { 0 }
    :inside(section, id, count) => if @sections.get(section) is some(tally) {
      tally.items.count(id, count)
    } else {
      0
    }
  }
}

pub fn Tally.new(edition: Edition) -> Tally {
  claim result.submissions() == 0

  sections = Map.of(edition.sections(), section => {
    (Text(section.id), SectionTally { items: SheetTally(section.questions) })
  })

  Tally { outer: SheetTally(edition.questions()), sections }
}

pub fn Tally.submissions(self) -> Size { @outer.sheets }

// A section that this edition doesn't have was never shown.
pub fn Tally.section(self, id: Str) -> SectionTally {
  @sections.get(id) else SectionTally { items: SheetTally { questions: Map() } }
}

// The submission has to be for the edition that this was made from.
pub fn Tally.add(edit self, accepted: Accepted) {
  claim @submissions() == (old self).submissions() + 1

  @outer.add(accepted.filled.sheet)
  for id, edit section in @sections {
    filled = accepted.filled.entries[id]
    if not filled.is_empty() { section.shown += 1 }
    for sheet in filled { section.items.add(sheet) }
  }
}
