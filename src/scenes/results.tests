// Plain results, for one edition and across all of them.
import json
import random
import server/scenarios { kill, start }
import ../drawn
import ../main { with_server }
import ../samples { form, question, section }
import ./helpers { Published, outcomes, publish, sign_up, submit }

test "totals outlast a crash, and a respondent can't read them" with scenarios {
  with_server(() => {
    (ann, bo) = (sign_up("ann"), sign_up("bo"))
    path =
      publish(ann, [question("kids", "list"), section("kid", "kids", [question("age", "number")])])
    expect submit(bo, path, `{"kids":["Al","Bea"],"kid":[{"age":4}]}`).status() == 201
    expect submit(bo, path, `{}`).status() == 201
    expect submit(bo, path, `{"kids":7}`).status() == 422
    kill()
    start([])

    results = ann.get("{path}/results")
    expect results.int_at("submissions") == 2
    expect results.json_at("questions.0")
      == `{"id":"kids","label":"A question","type":"list","answered":1,"skipped":1,"never_asked":0}`
    expect results.int_at("sections.0.questions.0.skipped") == 1
    expect ann.get("{path}/submissions").json_at("submissions.0.answers.kid") == `[{"age":4},{}]`
    expect bo.get("{path}/results").status() == 403
  })
}

test "totals cover every edition, and one that lacks a question never asked it" with scenarios {
  with_server(() => {
    (ann, bo) = (sign_up("ann"), sign_up("bo"))
    path = publish(ann, [question("kept", "number"), question("gone", "text")])
    for answers in [`{"kept":1,"gone":"a"}`, `{}`] {
      expect submit(bo, path, answers).status() == 201
    }

    second = form([question("new", "text"), question("kept", "number")])
    expect bo.post("{path}/editions", second).status() == 403
    expect ann.post("{path}/editions", form([question("kept", "text")])).status() == 422
    expect ann.post("{path}/editions", second).int_at("edition") == 2
    expect bo.get(path).int_at("edition") == 2
    expect ann.get("{path}/editions/1").text_at("items.1.question.id") == "gone"

    for answers in [`{"kept":1}`, `{"new":"a"}`] {
      expect submit(bo, path, answers).text_at("error") == "old_edition"
    }

    expect submit(bo, path, `{"kept":2}`, edition: 2).status() == 201

    all = ann.get("{path}/results")
    expect all.int_at("submissions") == 3 and all.int_at("questions.1.numbers.sum") == 3
    expect List.filled_by(3, at => outcomes(all, "questions.{at}"))
      == ["new 0 1 2", "kept 2 1 0", "gone 1 1 1"]

    // A question's type is remembered after it's been removed.
    expect ann.post("{path}/editions", form([question("gone", "date")])).status() == 422

    first = ann.get("{path}/editions/1/results")
    expect first.int_at("submissions") == 2 and outcomes(first, "questions.1") == "gone 1 1 0"
    expect ann.get("{path}/editions/3/results").status() == 404
  })
}

// The two forms have many of the same ids, so totals that were mixed up would show.
test "replies match the model, and results match a recount of what's stored" (seed: Int)
    with scenarios {
  set_time_limit(120s)
  with_server(() => {
    (ann, bo) = (sign_up("ann"), sign_up("bo"))
    var rng = random.new(seed), forms = List<Published>()
    for _ in 0..2 {
      draft = drawn.draft(edit rng)
      path = "/forms/{ann.post("/forms", json.encode_deep(draft)).text_at("id")}"
      forms.push(Published { path, editions: [draft.items] })
    }

    for _ in 0..40 {
      edit chosen = forms[rng.below(2)]
      if rng.chance(0.85) {
        chosen.submit_drawn(edit rng, bo)
      } else {
        draft = drawn.draft(edit rng)
        expect ann.post("{chosen.path}/editions", json.encode_deep(draft)).status() == 201
        chosen.editions.push(draft.items)
      }
    }

    if rng.chance(0.5) {
      kill()
      start([])
    }

    for published in forms { published.check(ann) }
  })
}
