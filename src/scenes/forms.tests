// Publishing forms and editions, and reading them back.
import tasks
import server/scenarios { Reply, anonymous, kill, start }
import ../main { with_server }
import ../samples { answer_is, colors, form, question, required, section, show_if }
import ./helpers { outcomes, publish, sign_up, submit }

test "a form outlasts a crash, and any member who has its id can read it" with scenarios {
  with_server(() => {
    (ann, bo) = (sign_up("ann"), sign_up("bo"))
    path = publish(ann, [question("age", "number", required + `,"min":0,"max":99.5`)])
    kill()
    start([])
    expect bo.get(path).json_at("items.0.question")
      == `{"type":"number","id":"age","label":"A question","required":true,"min":0,"max":99.5,"whole":false}`
    expect anonymous().get(path).status() == 401
    expect bo.get("/forms/other").status() == 404
  })
}

test "the deepest condition and every type of answer outlast a crash" with scenarios {
  var condition = answer_is("day", "date", `,"min":"2027-01-01"`)
  for _ in 1..10 { condition = `{"all":[` + condition + `]}` }
  answers = `{"day":"9999-12-31","n":-0.5,"ok":true,"one":"red","some":["blue"],"names":["Al"],"each":[{"why":"é"}]}`
  with_server(() => {
    ann = sign_up("ann")
    path = publish(ann, [
      question("day", "date"),
      question("n", "number"),
      question("ok", "yes_no"),
      question("one", "choice", colors),
      question("some", "choices", colors),
      question("names", "list"),
      section("each", "names", [question("why", "text", show_if(condition))]),
    ])

    expect submit(ann, path, answers).status() == 201
    (shown, results) = (ann.get(path).body, ann.get("{path}/results").body)
    kill()
    start([])
    expect ann.get(path).body == shown and ann.get("{path}/results").body == results
    expect ann.get("{path}/submissions").json_at("submissions.0.answers") == answers
  })
}

test "a draft with problems is refused" with scenarios {
  with_server(() => {
    ann = sign_up("ann")
    expect ann.post("/forms", form([], " ")).status() == 400
    reply = ann.post("/forms", form([question("a", "text"), question("a", "date")]))
    expect reply.status() == 422 and reply.text_at("problems.0.path") == "items[1].question.id"
  })
}

fn titles(page: Reply) -> List<Text> {
  List.filled_by(page.int_at("forms.size"), at => page.text_at("forms.{at}.title"))
}

test "a member's forms are listed in pages, oldest first" with scenarios {
  with_server(() => {
    di = sign_up("di")
    for title in ["A", "B", "C"] { expect di.post("/forms", form([], title)).status() == 201 }

    first = di.get("/forms?limit=2")
    rest = di.get("/forms?limit=2&from={first.text_at("next")}")
    expect titles(first) == ["A", "B"]
    expect titles(rest) == ["C"] and rest.json_at("next") == "null"
    expect titles(di.get("/forms?limit=2&from=nonsense")) == ["A", "B"]
    expect titles(di.get("/forms?x=1")) == ["A", "B", "C"]
    expect [0, 1, 200, 201].map(limit => di.get("/forms?limit={limit}").status())
      == [400, 200, 200, 400]
  })
}

test "respondents and rival editions can all arrive at once" with scenarios {
  with_server(() => {
    (ann, bo) = (sign_up("ann"), sign_up("bo"))
    path = publish(ann, [question("a", "text")])
    statuses = simulate(only: [], () => tasks.map_index(4, i => match i {
      0 => ann.post("{path}/editions", form([question("b", "text")])).status()
      1 => ann.post("{path}/editions", form([question("b", "date")])).status()
      else => submit(bo, path, `{"a":"x"}`).status()
    }))

    // The two editions disagree about b, so just one is published.
    expect statuses[..2].sorted() == [201, 422]
    expect statuses[2..].all(status => status == 201 or status == 409)
    saved = statuses[2..].count(status => status == 201)
    results = ann.get("{path}/results")
    expect [outcomes(results, "questions.0"), outcomes(results, "questions.1")]
      == ["b 0 0 {saved}", "a {saved} 0 0"]
  })
}
