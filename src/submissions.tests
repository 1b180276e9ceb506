import json
import ./samples { colors, edition, places, question, required }

fn reviewed(items: [Text], sent: Str) -> Checked<Accepted> {
  review(edition(items), json.decode<Sent>(sent))
}

fn wrong(items: [Text], sent: Str) -> List<Text> {
  if reviewed(items, sent) is :refused(found) { places(found) } else { [] }
}

fn accepted(items: [Text], sent: Str) -> Accepted {
  :accepted(submission) = reviewed(items, sent) else panic("it has {wrong(items, sent)}")
  submission
}

test "every problem is reported, in the form's order" {
  items = [
    question("name", "text", required),
    question("likes", "choices", colors),
    question("age", "number"),
  ]
  expect wrong(items, `{"nam":"Al","age":"old","likes":["red","pink"]}`)
    == ["name required", "likes[1] unknown_option", "age wrong_type", "nam unknown_question"]
}

test "a blank doesn't answer a required question, and skips an optional one" {
  sent = each(`{}`, `{"a":null}`, `{"a":" "}`, `{"a":[]}`)
  expect wrong([question("a", "text", required)], sent) == ["a required"]

  submission = accepted([question("a", "text")], sent)
  expect submission.sheet["a"] == :skipped and submission.answers().values.is_empty()
}
