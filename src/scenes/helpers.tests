// What the scenes share. A helper that only one subject needs is in that subject's file.
import json
import random
import server/scenarios { Reply, TestClient, anonymous, as_user }
import ../drawn
import ../editions { Item }
import ../model
import ../problems { Problem }
import ../recount { Row }
import ../samples { answer_is, form, options, question, required, section, show_if }

// Sending requests.

pub fn sign_up(name: Str) -> TestClient {
  as_user(name).with_login(anonymous().post("/join", "name={name}&password={name}+password", :form))
}

// Returns the new form's path.
pub fn publish(owner: TestClient, items: [Text]) -> Text {
  "/forms/{owner.post("/forms", form(items, "{owner.name}'s form")).text_at("id")}"
}

pub fn submit(client: TestClient, path: Str, answers: Str, edition: Int = 1) -> Reply {
  client.post("{path}/submissions", "\{\"edition\":{edition},\"answers\":{answers}\}")
}

// Reading replies.

pub fn refusal(reply: Reply) -> Text { "{reply.status()} {reply.text_at("error")}" }

// Returns these fields of the object at `place`, with spaces between.
pub fn fields(reply: Reply, place: Str, names: [Str]) -> Text {
  names.map(name => reply.text_at("{place}.{name}")).join(" ")
}

// Returns a question's id, and then its answered, skipped and never asked.
pub fn outcomes(reply: Reply, place: Str) -> Text {
  fields(reply, place, ["id", "answered", "skipped", "never_asked"])
}

pub fn spread(reply: Reply, place: Str) -> Text {
  fields(reply, "{place}.numbers", ["sum", "min", "max"])
}

pub fn option_counts(reply: Reply, place: Str) -> List<Text> {
  List.filled_by(reply.int_at("{place}.options.size"), at => {
    fields(reply, "{place}.options.{at}", ["id", "count"])
  })
}

// Returns each option of the section at `place` as its id, its items and the sum of its scores.
pub fn option_sums(reply: Reply, place: Str) -> List<Text> {
  List.filled_by(reply.int_at("{place}.per_option.size"), at => {
    fields(reply, "{place}.per_option.{at}", ["id", "items", "questions.0.numbers.sum"])
  })
}

// Returns each group as its option or else its kind, and its size.
pub fn group_sizes(reply: Reply) -> List<Text> {
  json.parse(reply.body).at("groups").list(f: group => {
    name = group.at("option").opt_text() else group.at("kind").text()
    "{name} {group.at("results").at("submissions").int()}"
  })
}

// Forms whose submissions are known.

// `rest` is any more of the members of `pay`.
pub fn staff_items(rest: Str = "") -> List<Text> {
  [question("dept", "choice", options(["sales", "ops", "legal"])), question("pay", "number", rest)]
}

pub fn survey_items(departments: [Text], has_site: Bool = false) -> List<Text> {
  var items: List<Text> = [
    question("dept", "choice", options(departments)),
    question("remote", "yes_no", show_if(answer_is("dept", "chosen", `,"option":"sales"`))),
    question("used", "choices", options(["it", "hr", "post"])),
    section("each", "used", [
      question("score", "number", required),
      question("why", "text", show_if(answer_is("score", "number", `,"max":2`))),
    ]),
  ]

  if has_site {
    items.insert(2, question("site", "choice", options(["north", "south"])))
  }

  items
}

// Ann owns the form, and Bob is its analyst.
pub data Survey { ann: TestClient, bob: TestClient, path: Text }

// This form has no submissions yet.
pub fn Survey.of(items: [Text]) -> Survey {
  (ann, bob) = (sign_up("ann"), sign_up("bob"))
  path = publish(ann, items)
  expect ann.put("{path}/analysts/bob", "").status() == 204
  Survey { ann, bob, path }
}

pub fn Survey.add_edition(self, items: [Text]) {
  expect @ann.post("{@path}/editions", form(items)).status() == 201
}

pub fn Survey.add(self, count: Int, answers: Str, edition: Int = 1) {
  for _ in 0..count { expect submit(@bob, @path, answers, edition).status() == 201 }
}

// This form has 13 submissions, of which two are from Legal.
pub fn Survey.new() -> Survey {
  survey = Survey.of(survey_items(["sales", "ops", "legal"]))
  survey.add(
    5,
    `{"dept":"sales","remote":true,"used":["it","hr"],"each":[{"score":1,"why":"slow"},{"score":5}]}`,
  )
  survey.add(5, `{"dept":"ops","remote":true,"used":["hr","it"],"each":[{"score":2},{"score":4}]}`)
  survey.add(2, `{"dept":"legal","used":["it"],"each":[{"score":3}]}`)
  survey.add(1, `{}`)
  survey
}

pub fn Survey.add_site(self) {
  @add_edition(survey_items(["legal", "ops", "sales"], has_site: true))
  @add(2, `{"site":"north"}`, edition: 2)
}

// This form has 23 submissions, and none of them is from Legal.
pub fn Survey.with_sites() -> Survey {
  survey = Survey.of(survey_items(["sales", "ops", "legal"], has_site: true))
  survey.add(
    6,
    `{"dept":"sales","remote":true,"site":"north","used":["it","hr"],"each":[{"score":1},{"score":5}]}`,
  )
  survey.add(5, `{"dept":"sales","remote":false,"site":"south","used":["hr"],"each":[{"score":3}]}`)
  survey.add(7, `{"dept":"ops","remote":false,"site":"north","used":["it"],"each":[{"score":4}]}`)
  survey.add(5, `{"site":"south"}`)
  survey
}

pub fn Survey.drop_ops_and_site(self) {
  @add_edition(survey_items(["sales", "legal"]))
  @add(5, `{"dept":"sales"}`, edition: 2)
}

// Drawn forms, which are checked against the model and a recount.

// What a test has published of one form, and what the model says is stored of each submission.
pub data Published { path: Text, editions: List<List<Item>>, stored: List<List<Text>> = [] }

pub fn Published.submit_drawn(edit self, edit rng: random.Rng, client: TestClient) {
  items = @editions[@editions.size - 1]
  sent = drawn.answers(edit rng, items, if rng.chance(0.7) { 0.0 } else { 0.1 })
  modeled = model.expected(items, sent)
  reply = submit(client, @path, sent.json(), @editions.size)
  if modeled.problems == [] {
    expect reply.status() == 201 and reply.json_at("dropped") == json.encode(modeled.dropped)
    @stored.push(modeled.stored.sorted())
  } else {
    found = json.decode<List<Problem>>(reply.json_at("problems"))
    expect reply.status() == 422 and samples.places(found) == modeled.problems
  }
}

pub fn Published.stored_rows(self, owner: TestClient, edition: Int?) -> List<Row> {
  page = json.parse(owner.get("{@path}/submissions?limit=200").body)
  page.at("submissions")
    .list(f: row => (row.at("edition").int(), row.at("answers").tree()))
    .filter(((number, _)) => edition is none or edition == number)
    .map(((number, answers)) => Row { items: @editions[number - 1], answers })
}

pub fn Published.check(self, owner: TestClient) {
  all_rows = @stored_rows(owner, none)
  expect all_rows.map(row => model.stored_lines(row.answers)) == @stored

  for at, items in @editions {
    rows = @stored_rows(owner, at + 1)
    results = json.parse(owner.get("{@path}/editions/{at + 1}/results").body)
    expect recount.reported(results.root()) == recount.recount([items], rows)
  }

  results = json.parse(owner.get("{@path}/results").body)
  expect recount.reported(results.root()) == recount.recount(@editions, all_rows)
}
