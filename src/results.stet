// The totals that an analyst reads, added up from the tallies of some editions.
import json { Json }
import ./catalog { Catalog, KnownQuestion }
import ./number
import ./questions { Type }
import ./tallies { QuestionTally, SheetTally, Spread, Tally }

pub data OptionResult { id: Text, label: Text, count: Int }
pub data NumberResult { sum: json.Number, min: json.Number, max: json.Number }

pub data QuestionResult {
  id: Text,
  label: Text,
  answer_type: Type,
  answered: Int,
  skipped: Int,
  never_asked: Int,
  options: List<OptionResult>?,
  numbers: NumberResult?,
}

pub QuestionResult is Json { answer_type as "type" }

// `shown` and `never_shown` count submissions. Its questions' counts add up to `items`.
pub data SectionResult {
  id: Text,
  label: Text,
  for_each: Text,
  shown: Int,
  never_shown: Int,
  items: Int,
  questions: List<QuestionResult>,
}

pub data Results is Json {
  submissions: Int,
  questions: List<QuestionResult>,
  sections: List<SectionResult>,
}

spec fn QuestionResult.total(self) -> Int { @answered + @skipped + @never_asked }

pub fn Results.of(catalog: Catalog, tallies: [Tally]) -> Results {
  claim result.submissions == tallies.sum(tally => tally.outer.sheets)
  claim every row in result.questions { row.total() == result.submissions }
  claim every id, known in catalog.questions {
    if known.section is none { result.questions.any(row => row.id == id) }
  }

  claim every section in result.sections {
    every row in section.questions { row.total() == section.items }
  }

  outer = tallies.map(tally => tally.outer)
  submissions = outer.sum(tally => tally.sheets)
  sections = catalog.sections.map((id, known) => {
    present = tallies.filter_map(tally => tally.sections.get(id))
    shown = present.sum(tally => tally.shown)
    items = present.map(tally => tally.items)
    SectionResult {
      id,
      label: known.label,
      for_each: known.for_each,
      shown,
      never_shown: submissions - shown,
      items: items.sum(tally => tally.sheets),
      questions: question_results(catalog, id, items),
    }
  })

  Results { submissions, questions: question_results(catalog, none, outer), sections }
}

fn question_results(
  catalog: Catalog,
  section: Text?,
  tallies: [SheetTally],
) -> List<QuestionResult> {
  claim every row in result { row.total() == tallies.sum(tally => tally.sheets) }
  claim every id, known in catalog.questions {
    if known.section == section { result.any(row => row.id == id) }
  }

  var results = List<QuestionResult>()
  for id, known in catalog.questions {
    if known.section == section { results.push(question_result(id, known, tallies)) }
  }

  results
}

fn question_result(id: Str, known: KnownQuestion, tallies: [SheetTally]) -> QuestionResult {
  claim result.id == id and result.total() == tallies.sum(tally => tally.sheets)

  parts = tallies.map(tally => tally.of(id))
  QuestionResult {
    id,
    label: known.label,
    answer_type: known.answer_type,
    answered: parts.sum(part => part.answered),
    skipped: parts.sum(part => part.skipped),
    never_asked: parts.sum(part => part.never_asked),
    options: option_results(known, parts),
    numbers: number_result(parts),
  }
}

fn option_results(known: KnownQuestion, parts: [QuestionTally]) -> List<OptionResult>? {
  labels: Map<Text, Text> = match known.answer_type {
    :yes_no => Map.of_pairs([("yes", "Yes"), ("no", "No")])
    :choice | :choices => known.options
    :text | :number | :date | :list => return none
  }

  labels.map((id, label) => OptionResult {
    id,
    label,
    count: parts.sum(part => part.picks.get(id) else 0),
  })
}

// Returns none unless someone has answered with a number.
fn number_result(parts: [QuestionTally]) -> NumberResult? {
  var joined: Spread? = none
  for part in parts {
    if part.numbers is some(spread) { joined = spread.joined(joined) }
  }

  all = try joined
  NumberResult {
    sum: number.to_json(all.sum),
    min: number.to_json(all.min.units),
    max: number.to_json(all.max.units),
  }
}
