import ./samples { colors, draft, places, question, section }

fn conflicts(first: [Text], second: [Text]) -> List<Text> {
  places(Catalog.of(draft(first).items).conflicts_with(draft(second).items))
}

test "an id keeps its type, and its place in or out of a section" {
  lists: List<Text> = [question("kids", "list"), question("pets", "list")]
  age = question("age", "number")
  first = lists + [section("kid", "kids", [age])]
  expect conflicts(first, first) == []
  expect conflicts([age], [question("age", "text")]) == ["items[0].question.id changed_meaning"]
  expect conflicts(first, [age]) == ["items[0].question.id changed_meaning"]
  expect conflicts([age], first) == ["items[2].section.questions[0].id changed_meaning"]
  expect conflicts(first, lists + [section("pet", "pets", [age])])
    == ["items[2].section.questions[0].id changed_meaning"]
  expect conflicts(first, lists + [section("kid", "pets", [age])])
    == ["items[2].section.id changed_meaning"]
  expect conflicts(first, [question("kid", "text")]) == ["items[0].question.id changed_meaning"]
  expect conflicts([question("kid", "text")], first) == ["items[2].section.id changed_meaning"]
}

test "the newest words and order come first, and what was removed is kept" {
  first = draft([question("gone", "text"), question("color", "choice", colors)])
  second = draft([question("color", "choice", `,"options":[{"id":"blue","label":"Navy"}]`)])
  var catalog = Catalog.of(second.items)
  catalog.add(first.items)
  expect catalog.questions.keys() == ["color", "gone"]
  expect catalog.questions["color"].options.map((id, label) => "{id} {label}")
    == ["blue Navy", "red Red"]
}

test "a form has at most 10,000 questions, sections and options in all" {
  var catalog = Catalog {}
  for round in 0..20 {
    next = draft(List.filled_by(500, i => question("q{round}_{i}", "text"))).items
    expect catalog.conflicts_with(next) == []
    catalog.add(next)
  }

  expect catalog.conflicts_with(draft([question("q0_0", "text")]).items) == []
  expect places(catalog.conflicts_with(draft([question("new", "text")]).items))
    == ["items too_many"]
}
