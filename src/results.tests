import random
import ./drawn
import ./editions { Edition, Layout }
import ./samples { answer_is, colors, edition, question, section, show_if }
import ./sheets { Sent }
import ./submissions

fn tally_of(published: Edition, all_sent: [Str]) -> Tally {
  var tally = Tally(published)
  for sent in all_sent {
    :accepted(accepted) =
      submissions.review(published, json.decode<Sent>(sent)) else panic("{sent} is refused")
    tally.add_from_review(accepted)
  }

  tally
}

fn results_of(items: [Text], all_sent: [Str]) -> Results {
  Results.of(Catalog.of(edition(items).items), tally_of(edition(items), all_sent))
}

fn counts(result: QuestionResult) -> (Int, Int, Int) {
  (result.answered, result.skipped, result.never_asked)
}

fn picks(result: QuestionResult) -> List<Text> {
  (result.options else []).map(option => "{option.id} {option.count}")
}

test "skipped and never asked are counted apart" {
  results = results_of(
    [
      question("drives", "yes_no"),
      question("car", "choices", colors + show_if(answer_is("drives", "yes"))),
    ],
    [
      `{"drives":true,"car":["red","blue"]}`,
      `{"drives":true,"car":["red"]}`,
      `{"drives":true}`,
      `{"drives":false,"car":["red"]}`,
      `{}`,
    ],
  )

  expect results.submissions == 5
  expect results.questions.map(counts) == [(4, 1, 0), (2, 1, 2)]
  expect results.questions.map(picks) == [["yes 3", "no 1"], ["red 2", "blue 1"]]
}

test "a section's questions are counted for each item" {
  inside = [
    question("age", "number"),
    question("school", "text", show_if(answer_is("age", "number", `,"min":5`))),
  ]
  results = results_of(
    [question("kids", "list"), section("kid", "kids", inside)],
    [`{"kids":["Al","Bea"],"kid":[{"age":6},{"age":0.5}]}`, `{"kids":["Cy"]}`, `{}`],
  )

  [kid] = results.sections else panic("there's one section")
  expect results.questions.map(counts) == [(2, 1, 0)]
  expect (kid.shown, kid.never_shown, kid.items) == (2, 1, 3)
  expect kid.questions.map(counts) == [(2, 1, 0), (0, 1, 2)]
  expect json.encode(results).contains(`"numbers":{"sum":6.5,"min":0.5,"max":6}`)
}

test "a sum is exact, even past the range of an Int" {
  results =
    results_of([question("n", "number")], List.filled(1_000, `{"n":-999999999999.9999}`[..]))
  expect results.questions[0].numbers?.sum.source == "-999999999999999.9"
}

test "a form with no submissions has a row of zeros for each question" {
  results = results_of([question("color", "choice", colors)], [])
  expect results.questions.map(counts) == [(0, 0, 0)]
    and picks(results.questions[0]) == ["red 0", "blue 0"]
}

test "counting stored submissions again gives the running totals, across editions" (seed: Int) {
  var rng = random.new(seed), catalog = Catalog {}, running = Tally.empty(), again = Tally.empty()
  for _ in 0..3 {
    published = drawn.accepted_edition(edit rng, catalog)
    catalog.add(published.items)
    var tally = Tally(published)
    for _ in 0..rng.below(6) {
      accepted = drawn.accepted_submission(edit rng, published)
      tally.add_from_review(accepted)
      again.add_from_answers(Layout.of(published), accepted.answers)
    }

    running.merge(tally)
  }

  expect json.encode(Results.of(catalog, again)) == json.encode(Results.of(catalog, running))
}
