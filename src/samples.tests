// Short ways for tests to write forms.
import json
import ./catalog { Catalog }
import ./editions { Draft, Edition }
import ./problems { Problem }

// `rest` is any more of the question's JSON members, each after a comma.
pub fn question(id: Str, kind: Str, rest: Str = "") -> Text {
  `{"question":{"id":"` + id + `","label":"A question","type":"` + kind + `"` + rest + `}}`
}

pub fn section(id: Str, for_each: Str, questions: [Text], rest: Str = "") -> Text {
  inner = questions.map(item => Text(item[`{"question":`.size..item.size - 1])).join(",")
  `{"section":{"id":"`
    + id
    + `","label":"A section","for_each":"`
    + for_each
    + `","questions":[`
    + inner
    + `]`
    + rest
    + `}}`
}

pub const required = `,"required":true`
pub const colors = `,"options":[{"id":"red","label":"Red"},{"id":"blue","label":"Blue"}]`

// A test of a question's answer. `rest` is as for `question`.
pub fn answer_is(id: Str, expected: Str, rest: Str = "") -> Text {
  `{"test":{"question":"` + id + `","is":"` + expected + `"` + rest + `}}`
}

pub fn opposite_of(condition: Str) -> Text { `{"not":` + condition + `}` }

pub fn show_if(condition: Str) -> Text { `,"show_if":` + condition }

pub fn form(items: [Text], title: Str = "A form") -> Text {
  `{"title":"` + title + `","items":[` + items.join(",") + `]}`
}

pub fn draft(items: [Text]) -> Draft { json.decode_strict<Draft>(form(items)) }

pub fn edition(items: [Text]) -> Edition {
  match Edition.of(draft(items), Catalog {}) {
    :accepted(accepted) => accepted
    :refused(problems) => panic("the sample has problems: {places(problems)}")
  }
}

// Returns each problem as its path and its code, such as "age below_min".
pub fn places(problems: [Problem]) -> List<Text> {
  problems.map(problem => "{problem.path} {problem.code.name}")
}

// A question's options, each labeled with its id in capitals.
pub fn options(ids: [Text]) -> Text {
  listed = ids.map(id => json.object().put("id", id).put("label", id.upper_ascii()).finish())
  `,"options":[` + listed.join(",") + "]"
}
