import json
import ./samples {
  answer_is, colors, edition, opposite_of, places, question, required, section, show_if,
}

fn reviewed(items: [Text], sent: Str) -> Checked<Accepted> {
  review(edition(items), json.decode<Sent>(sent))
}

fn wrong(items: [Text], sent: Str) -> List<Text> {
  if reviewed(items, sent) is :refused(found) { places(found) } else { [] }
}

fn accepted(items: [Text], sent: Str) -> Accepted {
  :accepted(submission) = reviewed(items, sent) else panic("it has {wrong(items, sent)}")
  submission
}

test "every problem is reported, in the form's order" {
  items = [
    question("name", "text", required),
    question("likes", "choices", colors),
    question("age", "number"),
  ]
  expect wrong(items, `{"nam":"Al","age":"old","likes":["red","pink"]}`)
    == ["name required", "likes[1] unknown_option", "age wrong_type", "nam unknown_question"]
}

test "a blank doesn't answer a required question, and skips an optional one" {
  sent = each(`{}`, `{"a":null}`, `{"a":" "}`, `{"a":[]}`)
  expect wrong([question("a", "text", required)], sent) == ["a required"]

  submission = accepted([question("a", "text")], sent)
  expect submission.filled.sheet["a"] == :skipped and submission.answers.values.is_empty()
}

fn driving() -> List<Text> {
  [
    question("drives", "yes_no", required),
    question("parks", "yes_no", required + show_if(answer_is("drives", "yes"))),
    question("plate", "text", required + show_if(answer_is("parks", "yes"))),
    question("route", "text", required + show_if(opposite_of(answer_is("drives", "yes")))),
  ]
}

test "a question is required only if it's shown" {
  expect wrong(driving(), `{"drives":true}`) == ["parks required"]
  expect wrong(driving(), `{"drives":true,"parks":true}`) == ["plate required"]
  expect wrong(driving(), `{"drives":true,"parks":false}`) == []
  expect wrong(driving(), `{"drives":false}`) == ["route required"]
}

test "an answer to a hidden question is dropped, and can't show another" {
  submission = accepted(driving(), `{"drives":false,"parks":true,"plate":7,"route":"bus"}`)
  expect submission.answers.as_sent().json() == `{"drives":false,"route":"bus"}`
  expect submission.dropped == ["parks", "plate"]
  expect submission.filled.sheet["parks"] == :never_asked
    and submission.filled.sheet["plate"] == :never_asked
}

test "a question that hangs on a wrong answer isn't required yet, but its answer is checked" {
  expect wrong(driving(), `{}`) == ["drives required"]
  expect wrong(driving(), `{"drives":"yes","parks":true}`) == ["drives wrong_type"]
  expect wrong(driving(), `{"drives":"yes","plate":7}`) == ["drives wrong_type", "plate wrong_type"]
}

fn family() -> List<Text> {
  [
    question("private", "yes_no"),
    question("abroad", "yes_no"),
    question("kids", "list"),
    section(
      "kid",
      "kids",
      [
        question("age", "number", required),
        question("school", "text", required + show_if(answer_is("age", "number", `,"min":5`))),
        question("passport", "text", required + show_if(answer_is("abroad", "yes"))),
      ],
      show_if(opposite_of(answer_is("private", "yes"))),
    ),
  ]
}

test "each item has its own answers, conditions and problems" {
  expect wrong(family(), `{"kids":["Al","Bea","Cy"],"kid":[{"age":2},{"age":6,"kids":1}]}`)
    == ["kid[1].school required", "kid[1].kids unknown_question", "kid[2].age required"]
  expect wrong(family(), `{"abroad":true,"kids":["Al"],"kid":[{"age":2}],"age":2}`)
    == ["kid[0].passport required", "age unknown_question"]

  submission = accepted(
    family(),
    `{"kids":["Al","Bea"],"kid":[{"age":6,"school":"Oak"},{"age":2,"school":"Elm"}]}`,
  )
  expect submission.dropped == ["kid[1].school"]
  expect submission.answers.as_sent().json()
    == `{"kids":["Al","Bea"],"kid":[{"age":6,"school":"Oak"},{"age":2}]}`
}

test "a section is hidden by its condition, or by an empty list" {
  start = each(`{"private":true,"kids":["Al"]`, `{"private":false`)
  submission = accepted(family(), start + `,"kid":[{"age":"x"},{"age":3}]}`)
  expect submission.dropped == ["kid"] and submission.answers.as_sent().json() == start + "}"
}

test "a section takes one object for each item" {
  expect wrong(family(), `{"kids":["Al"],"kid":{"age":2}}`) == ["kid wrong_type"]
  expect wrong(family(), `{"kids":["Al","Bea"],"kid":[2,null]}`)
    == ["kid[0] wrong_type", "kid[1].age required"]
  expect wrong(family(), `{"kids":["Al"],"kid":[{},{"age":2}]}`)
    == ["kid too_many", "kid[0].age required"]
}

test "entries are still checked when their list is wrong" {
  expect wrong(family(), `{"kids":["Al",7],"kid":[{},{"age":"x"}]}`)
    == ["kids[1] wrong_type", "kid[1].age wrong_type"]
}

test "an extra entry is reported even if the list hangs on a missing answer" {
  items = [
    question("parent", "yes_no", required),
    question("kids", "list", show_if(answer_is("parent", "yes"))),
    section("kid", "kids", [question("age", "number")]),
  ]

  rest = `"kids":["Al"],"kid":[{},{"age":"x"}]}`
  expect wrong(items, `{"parent":true,` + rest) == ["kid too_many"]
  expect wrong(items, "\{" + rest) == ["parent required", "kid too_many"]
}
