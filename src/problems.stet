// What's wrong with a form or a submission, and where.
import json { Json }
import server/http

pub type Code =
  | required
  | unknown_question
  | wrong_type
  | too_long
  | below_min
  | above_max
  | not_whole
  | too_few
  | too_many
  | unknown_option
  | duplicate_choice
  // These are only for a draft of a form.
  | duplicate_id
  | empty_range
  | not_earlier
  | too_deep
  | changed_meaning

// `path` is the place in the request, such as `child[1].age`, with positions counted from 0.
pub data Problem is Json { path: Text, code: Code, message: Text }

pub type Checked<T> = accepted(T) | refused(List<Problem>)

data Refusal is Json { error: Text, message: Text, problems: List<Problem> }

// This has the fields of the server's other errors, and the problems too.
pub fn refusal(problems: [Problem]) -> http.Response {
  message = "Nothing was saved, because of {problems.size.with_noun("problem", "problems")}."
  http.json(422, json.encode(Refusal { error: "problems", message, problems }))
}
