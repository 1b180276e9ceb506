import ./samples { answer_is, colors, draft, opposite_of, places, question, section, show_if }

fn problems_of(items: [Text]) -> List<Text> {
  if Edition.of(draft(items), Catalog {}) is :refused(problems) { places(problems) } else { [] }
}

test "a form can have a question of every type" {
  expect problems_of([
    question("a", "text", `,"max_length":5`),
    question("b", "number", `,"min":1.5,"max":1.5`),
    question("c", "date", `,"min":"2027-01-01","max":"2027-01-01"`),
    question("d", "yes_no"),
    question("e", "choice", colors),
    question("f", "choices", colors + `,"min_items":2`),
    question("g", "list", `,"min_items":3,"max_items":3`),
  ]) == []
}

test "every problem in a draft is reported" {
  twice = `,"options":[{"id":"x","label":"X"},{"id":"x","label":"Y"}]`
  expect problems_of([question("a", "text"), question("a", "choice", twice)])
    == ["items[1].question.id duplicate_id", "items[1].question.options[1].id duplicate_id"]
}

test "a question that nobody could answer is refused" {
  impossible = each(
    question("a", "number", `,"min":2,"max":1`),
    question("a", "number", `,"min":-1.8,"max":-1.2,"whole":true`),
    question("a", "date", `,"min":"2027-01-02","max":"2027-01-01"`),
    question("a", "choices", colors + `,"min_items":3`),
    question("a", "list", `,"min_items":3,"max_items":2`),
  )

  expect problems_of([impossible]) == ["items[0].question empty_range"]
}

test "an id can't be mistaken for a path" {
  expect draft([question(each("", "a.b", "a[0]", "A"), "text")]) fails _
}

test "an edition has at most 500 questions" {
  expect problems_of(List.filled_by(500, i => question("q{i}", "text"))) == []
  expect problems_of(List.filled_by(501, i => question("q{i}", "text"))) == ["items too_many"]
}

test "a condition refers only to earlier questions" {
  target = each("earlier", "itself", "later", "nowhere")
  nested =
    `{"any":[` + answer_is("earlier", "no") + "," + opposite_of(answer_is(target, "yes")) + `]}`
  found = problems_of([
    question("earlier", "yes_no"),
    question("itself", "yes_no", show_if(nested)),
    question("later", "yes_no"),
  ])

  if target == "earlier" {
    expect found == []
  } else {
    expect found == ["items[1].question.show_if.any[1].not.test.question not_earlier"]
  }
}

fn condition_problems(condition: Str) -> List<Text> {
  items = [
    question("n", "number"),
    question("d", "date"),
    question("c", "choice", colors),
    question("q", "text", show_if(condition)),
  ]
  problems_of(items).map(place => Text(place.trim_prefix("items[3].question.show_if")))
}

test "a condition has to suit its question" {
  expect condition_problems(answer_is(each("n", "c"), each("yes", "date")))
    == [".test.is wrong_type"]
  expect condition_problems(answer_is("c", "chosen", `,"option":"red"`)) == []
  expect condition_problems(answer_is("c", "chosen", `,"option":"pink"`))
    == [".test.option unknown_option"]
  expect condition_problems(answer_is("n", "number", `,"min":2,"max":1`)) == [".test empty_range"]
  expect condition_problems(answer_is("d", "date", `,"min":"2028-01-01","max":"2027-01-01"`))
    == [".test empty_range"]
  expect condition_problems(`{"all":[]}`) == [".all too_few"]
}

test "conditions nest at most 10 deep" {
  var condition = answer_is("n", "answered")
  for _ in 1..10 { condition = opposite_of(condition) }
  expect condition_problems(condition) == []
  expect condition_problems(opposite_of(condition)) == [".not".repeat(10) + " too_deep"]
}

test "a section repeats for an earlier list" {
  inside = [question("age", "number")]
  expect problems_of([question("kids", "list"), section("kid", "kids", inside)]) == []
  expect problems_of([question("kids", "choices", colors), section("kid", "kids", inside)]) == []
  expect problems_of([section("kid", "kids", inside), question("kids", "list")])
    == ["items[0].section.for_each not_earlier"]
  expect problems_of([question("kids", "text"), section("kids", "kids", [])]) == [
    "items[1].section.id duplicate_id",
    "items[1].section.for_each wrong_type",
    "items[1].section.questions too_few",
  ]
}

test "only a section's later questions can refer to one of its own" {
  if_age = show_if(answer_is("age", "answered"))
  expect problems_of([
    question("kids", "list"),
    section(
      "kid",
      "kids",
      [question("a", "text", if_age), question("age", "number"), question("b", "text", if_age)],
      if_age,
    ),
    section("other", "kids", [question("c", "text", if_age)]),
    question("d", "text", if_age),
  ])
    == [
      "items[1].section.show_if.test.question not_earlier",
      "items[1].section.questions[0].show_if.test.question not_earlier",
      "items[2].section.questions[0].show_if.test.question not_earlier",
      "items[3].question.show_if.test.question not_earlier",
    ]
}
