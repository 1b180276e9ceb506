// The totals that an analyst reads, as they're written out from a tally.
import json { Json }
import ./catalog { Catalog, KnownQuestion, KnownSection }
import ./figures { Count, Figure }
import ./number
import ./questions { Type, yes_no_option }
import ./tallies { QuestionTally, SectionTally, SheetTally, Spread, Tally }

pub data OptionResult { id: Text, label: Text, count: Int }
pub data NumberResult { sum: json.Number, min: json.Number, max: json.Number }

pub data QuestionResult {
  id: Text,
  label: Text,
  answer_type: Type,
  answered: Int,
  skipped: Int,
  never_asked: Int,
  options: List<OptionResult>?,
  numbers: NumberResult?,
}

pub QuestionResult is Json { answer_type as "type" }

// `shown` and `never_shown` count submissions. Its questions' counts add up to `items`.
pub data SectionResult {
  id: Text,
  label: Text,
  for_each: Text,
  shown: Int,
  never_shown: Int,
  items: Int,
  questions: List<QuestionResult>,
  per_option: List<OptionItems>? = none,  // Only a breakdown has this.
}

// A section's questions, counted over just the items that are for one option.
pub data OptionItems { id: Text, label: Text, items: Int, questions: List<QuestionResult> }

pub data Results is Json {
  submissions: Int,
  questions: List<QuestionResult>,
  sections: List<SectionResult>,
}

spec fn QuestionResult.total(self) -> Int { @answered + @skipped + @never_asked }

// Each of the row's counts is the one that `expected` gives.
spec fn QuestionResult.reports(self, expected: fn(Count) -> Int) -> Bool {
  @answered == expected(:answered)
    and @skipped == expected(:skipped)
    and @never_asked == expected(:never_asked)
    and (every option in @options else [] { option.count == expected(:picked(option.id)) })
    and if @numbers is some(numbers) {
      numbers.has_sum(expected(:sum))
    } else {
      expected(:sum) == 0
    }
}

spec fn NumberResult.has_sum(self, sum: Int) -> Bool {
  any units: i128 { units == sum and @sum == number.to_json(units) }
}

// Each number in the results, apart from minimums and maximums, is the one that `expected` gives.
pub spec fn Results.report(self, expected: fn(Figure) -> Int) -> Bool {
  @submissions == expected(:submissions)
    and (every row in @questions { row.reports(count => expected(:question(row.id, count))) })
    and every section in @sections { section.reports(expected) }
}

spec fn SectionResult.reports(self, expected: fn(Figure) -> Int) -> Bool {
  @shown == expected(:shown(@id))
    and @never_shown == expected(:submissions) - @shown
    and @items == expected(:items(@id))
    and every row in @questions { row.reports(count => expected(:inside(@id, row.id, count))) }
}

// Answered, skipped and never asked add up to the submissions, or inside a section to its items.
pub spec fn Results.add_up(self) -> Bool {
  (every row in @questions { row.total() == @submissions }) and every section in @sections {
    add_up_to(section.questions, section.items)
      and every entry in section.per_option else [] { add_up_to(entry.questions, entry.items) }
  }
}

// The two differ only in their sections' `per_option`.
pub spec fn Results.has_totals_of(self, other: Results) -> Bool {
  @submissions == other.submissions
    and identical(@questions, other.questions)
    and @sections.size == other.sections.size
    and every at, section in @sections {
      identical(section, SectionResult { ..other.sections[at], per_option: section.per_option })
    }
}

pub spec fn add_up_to(rows: [QuestionResult], total: Int) -> Bool {
  every row in rows { row.total() == total }
}

pub fn Results.of(catalog: Catalog, tally: Tally) -> Results {
  claim result.report(figure => tally.figure(figure))
  claim every row in result.questions { row.total() == result.submissions }
  claim every id, known in catalog.questions {
    if known.section is none { result.questions.any(row => row.id == id) }
  }

  claim every section in result.sections {
    every row in section.questions { row.total() == section.items }
  }

  claim every section in result.sections { section.per_option is none }

  var sections = List<SectionResult>()
  for id, known in catalog.sections { sections.push(section_result(catalog, id, known, tally)) }
  Results {
    submissions: tally.submissions(),
    questions: rows_outside(catalog, tally.outer),
    sections,
  }
}

fn section_result(catalog: Catalog, id: Text, known: KnownSection, tally: Tally) -> SectionResult {
  claim result.id == id and result.reports(figure => tally.figure(figure))
  claim every row in result.questions { row.total() == result.items }
  claim result.per_option is none

  SectionTally { shown, items } = tally.section(id)
  SectionResult {
    id,
    label: known.label,
    for_each: known.for_each,
    shown,
    never_shown: tally.submissions() - shown,
    items: items.sheets,
    questions: rows_inside(catalog, known, items),
  }
}

pub fn OptionItems.of(
  id: Str,
  label: Str,
  catalog: Catalog,
  section: KnownSection,
  tally: SheetTally,
) -> OptionItems {
  claim every row in result.questions { row.total() == result.items }

  OptionItems { id, label, items: tally.sheets, questions: rows_inside(catalog, section, tally) }
}

fn rows_outside(catalog: Catalog, tally: SheetTally) -> List<QuestionResult> {
  claim every row in result { row.total() == tally.sheets }
  claim every row in result { row.reports(count => tally.count(row.id, count)) }
  claim every id, known in catalog.questions {
    if known.section is none { result.any(row => row.id == id) }
  }

  var results = List<QuestionResult>()
  for id, known in catalog.questions {
    if known.section is none { results.push(question_result(id, known, tally)) }
  }

  results
}

fn rows_inside(catalog: Catalog, section: KnownSection, tally: SheetTally) -> List<QuestionResult> {
  claim every row in result { row.total() == tally.sheets }
  claim every row in result { row.reports(count => tally.count(row.id, count)) }
  claim every id in section.questions { result.any(row => row.id == id) }

  section.questions.map(id => question_result(id, catalog.questions[id], tally))
}

fn question_result(id: Str, known: KnownQuestion, tally: SheetTally) -> QuestionResult {
  claim result.id == id and result.total() == tally.sheets
  claim result.reports(count => tally.count(id, count))

  counted = tally.of(id)
  QuestionResult {
    id,
    label: known.label,
    answer_type: known.answer_type,
    answered: counted.answered,
    skipped: counted.skipped,
    never_asked: tally.never_asked(id),
    options: option_results(known, counted),
    numbers: counted.numbers.map(number_result),
  }
}

fn option_results(known: KnownQuestion, counted: QuestionTally) -> List<OptionResult>? {
  labels: Map<Text, Text> = match known.answer_type {
    :yes_no => Map.of_pairs([(yes_no_option(true), "Yes"), (yes_no_option(false), "No")])
    :choice | :choices => known.options
    :text | :number | :date | :list => return none
  }

  labels.map((id, label) => OptionResult { id, label, count: counted.picks.get(id) else 0 })
}

fn number_result(spread: Spread) -> NumberResult {
  claim result.has_sum(spread.sum)

  NumberResult {
    sum: number.to_json(spread.sum),
    min: number.to_json(spread.min.units),
    max: number.to_json(spread.max.units),
  }
}
