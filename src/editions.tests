import ./samples { colors, draft, places, question }

fn problems_of(items: [Text]) -> List<Text> {
  if Edition.of(draft(items)) is :refused(problems) { places(problems) } else { [] }
}

test "a form can have a question of every type" {
  expect problems_of([
    question("a", "text", `,"max_length":5`),
    question("b", "number", `,"min":1.5,"max":1.5`),
    question("c", "date", `,"min":"2027-01-01","max":"2027-01-01"`),
    question("d", "yes_no"),
    question("e", "choice", colors),
    question("f", "choices", colors + `,"min_items":2`),
    question("g", "list", `,"min_items":3,"max_items":3`),
  ]) == []
}

test "every problem in a draft is reported" {
  twice = `,"options":[{"id":"x","label":"X"},{"id":"x","label":"Y"}]`
  expect problems_of([question("a", "text"), question("a", "choice", twice)])
    == ["items[1].question.id duplicate_id", "items[1].question.options[1].id duplicate_id"]
}

test "a question that nobody could answer is refused" {
  impossible = each(
    question("a", "number", `,"min":2,"max":1`),
    question("a", "number", `,"min":-1.8,"max":-1.2,"whole":true`),
    question("a", "date", `,"min":"2027-01-02","max":"2027-01-01"`),
    question("a", "choices", colors + `,"min_items":3`),
    question("a", "list", `,"min_items":3,"max_items":2`),
  )

  expect problems_of([impossible]) == ["items[0].question empty_range"]
}

test "an id can't be mistaken for a path" {
  expect draft([question(each("", "a.b", "a[0]", "A"), "text")]) fails _
}

test "an edition has at most 500 questions" {
  expect problems_of(List.filled_by(500, i => question("q{i}", "text"))) == []
  expect problems_of(List.filled_by(501, i => question("q{i}", "text"))) == ["items too_many"]
}
