fn truth_of(condition: Str, a: Outcome, b: Outcome = :skipped) -> Truth {
  json.decode_strict<Condition>(condition).truth(Map.of_pairs([("a", a)]), Map.of_pairs([("b", b)]))
}

fn holds_of(expected: Str, answer: Answer) -> Bool {
  truth_of(`{"test":{"question":"a",` + expected + `}}`, :answered(answer)) == :holds
}

const a_is_yes = `{"test":{"question":"a","is":"yes"}}`
const b_is_yes = `{"test":{"question":"b","is":"yes"}}`

test "each kind of test looks at the answer" {
  expect holds_of(`"is":"answered"`, :yes_no(false))
  expect holds_of(`"is":"yes"`, :yes_no(true)) and not holds_of(`"is":"yes"`, :yes_no(false))
  expect holds_of(`"is":"no"`, :yes_no(false)) and not holds_of(`"is":"no"`, :yes_no(true))

  red = `"is":"chosen","option":"red"`
  expect holds_of(red, :choice("red")) and not holds_of(red, :choice("blue"))
  expect holds_of(red, :choices(["blue", "red"])) and not holds_of(red, :choices(["blue"]))

  paris = `"is":"text","equals":"Paris"`
  expect holds_of(paris, :text("Paris")) and not holds_of(paris, :text("paris"))
}

test "a range includes its ends" {
  n = each(0..5)
  expect holds_of(`"is":"number","min":1,"max":3`, :number(Number { units: n * number.scale }))
    == (1 <= n <= 3)
  day = time.Date.of(2027, 1, n + 1) else panic("that's a date")
  expect holds_of(`"is":"date","min":"2027-01-02"`, :date(day)) == (n >= 1)
  expect holds_of(`"is":"date","max":"2027-01-02"`, :date(day)) == (n <= 1)
}

test "no test holds of a question that has no answer" {
  unanswered = each(Outcome.skipped, :never_asked)
  expect truth_of(
    `{"test":{"question":"a","is":"` + each("answered", "yes", "no") + `"}}`,
    unanswered,
  ) == :does_not_hold
  expect truth_of(`{"not":` + a_is_yes + `}`, unanswered) == :holds
}

test "a wrong answer leaves a condition unknown, unless another part settles it" {
  wrong = each(Outcome.missing, :invalid([]), :undecided)
  (yes, no) = (Outcome.answered(:yes_no(true)), Outcome.answered(:yes_no(false)))
  both = `{"all":[` + a_is_yes + "," + b_is_yes + `]}`
  either = `{"any":[` + a_is_yes + "," + b_is_yes + `]}`
  expect truth_of(`{"not":` + a_is_yes + `}`, wrong) == :unknown
  expect truth_of(both, wrong, yes) == :unknown and truth_of(both, wrong, no) == :does_not_hold
  expect truth_of(either, wrong, no) == :unknown and truth_of(either, wrong, yes) == :holds
  expect truth_of(both, yes, yes) == :holds and truth_of(either, no, no) == :does_not_hold
}
