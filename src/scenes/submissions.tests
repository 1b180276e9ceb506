// Sending submissions, and what is and isn't kept of them.
import json
import server/scenarios { checkpoint, count_writes_containing, kill, start, stored_rows }
import server/two_worlds
import ../main { with_server }
import ../problems { Problem }
import ../samples { answer_is, colors, form, question, required, section, show_if }
import ./helpers { publish, sign_up, submit }

test "only the owner reads submissions, and a refused one isn't among them" with scenarios {
  with_server(() => {
    (ann, bo) = (sign_up("ann"), sign_up("bo"))
    path = publish(ann, [
      question("age", "number", required),
      question("day", "date"),
      question("likes", "choices", colors),
    ])
    refused = submit(bo, path, `{"day":"soon"}`)
    expect refused.status() == 422 and refused.int_at("problems.size") == 2
    expect refused.json_at("problems.0")
      == `{"path":"age","code":"required","message":"This needs an answer."}`

    answers = `{"age":4.5,"day":"2027-01-06","likes":["red"]}`
    expect submit(bo, path, answers, edition: 2).status() == 404
    expect submit(bo, path, answers).status() == 201
    expect submit(ann, path, `{"age":7}`).status() == 201

    first = ann.get("{path}/submissions?limit=1")
    expect first.int_at("submissions.size") == 1
      and first.json_at("submissions.0.answers") == answers
    rest = ann.get("{path}/submissions?from={first.text_at("next")}")
    expect rest.int_at("submissions.size") == 1 and rest.int_at("submissions.0.answers.age") == 7
    expect bo.get("{path}/submissions").status() == 403
  })
}

test "a text is counted in characters, an empty list is skipped, and a name isn't a path"
    with scenarios {
  with_server(() => {
    (ann, cy) = (sign_up("ann"), sign_up("cy"))
    path = publish(ann, [
      question("t", "text"),
      question("l", "list", `,"min_items":2`),
      section("s", "l", [question("age", "number")]),
    ])

    longest = "é".repeat(1_000)
    expect submit(cy, path, `{"t":"` + longest + `","l":[]}`).status() == 201
    refused = submit(cy, path, `{"s[0].age":4,"t":"` + longest + `é","l":["x"]}`)
    expect refused.status() == 422
    expect samples.places(json.decode<List<Problem>>(refused.json_at("problems")))
      == ["t too_long", "l too_few", "s[0].age unknown_question"]
  })
}

test "an answer to a hidden question isn't stored" with scenarios {
  with_server(() => {
    ann = sign_up("ann")
    path = publish(ann, [
      question("ill", "yes_no"),
      question("with", "text", show_if(answer_is("ill", "yes"))),
    ])

    // The condition has to outlast a restart too.
    kill()
    start([])
    expect submit(ann, path, `{"ill":false,"with":"measles"}`).json_at("dropped") == `["with"]`
    expect ann.get("{path}/submissions").json_at("submissions.0.answers") == `{"ill":false}`
  })
}

// Each text that mustn't be kept has "hush" in it.
test "what's dropped or refused reaches neither the disk nor the log" with scenarios {
  with_server(() => {
    ann = sign_up("ann")
    if_ill = show_if(answer_is("ill", "yes"))
    path = publish(ann, [
      question("ill", "yes_no", required),
      question("with", "text", if_ill),
      question("pills", "list", if_ill),
      question("kids", "list"),
      section("kid", "kids", [question("school", "text"), question("caught", "text", if_ill)]),
      section("nursing", "kids", [question("how", "text")], if_ill),
      section("pill", "pills", [question("dose", "text")]),
    ])

    // The server saves more of a request that has this header, so as to know a repeat.
    client = if each(false, true) { ann.with_header("idempotency-key", "once") } else { ann }
    since = checkpoint()
    rest =
      `"with":"hush 1","pills":["hush 2"],"nursing":[{"how":"hush 3"}],"pill":[{"dose":"hush 4"}]`
    expect submit(client, path, `{"kids":["hush 5"],` + rest + "}").status() == 422
    expect submit(client, path, `{"ill":"hush 6","hush 7":1}`).status() == 422
    expect submit(client, path, `"hush 8"`).status() == 400
    expect submit(client, path, `{"with":"hush 9" "ill":true}`).status() == 400
    expect submit(client, path, `{"ill":true,` + rest + "}", edition: 2).status() == 404

    kids = `"kids":["Al"],"kid":[{"school":"Oak Lane","caught":"hush 10"}]`
    expect submit(client, path, `{"ill":false,` + kids + "," + rest + "}").json_at("dropped")
      == `["with","pills","kid[0].caught","nursing","pill"]`

    expect ann.post("{path}/editions", form([])).status() == 201
    expect submit(ann, path, `{"ill":true,` + rest + "}").status() == 409
    kill()
    start([])

    expect ann.get("{path}/submissions").int_at("submissions.size") == 1
    expect count_writes_containing("Oak Lane") > 0  // So this would find a text that was saved.
    expect count_writes_containing("hush") == 0
    expect since.places_reached("hush") == [] and since.places_reached("Oak Lane") == []
  })
}

// Ann answers what's hidden in only one of two worlds. Every stored row, including the library's,
// and every line of the log has to be the same in both, so not even a hash or a size can be kept.
test "dropped answers leave no trace of any kind" with scenarios {
  set_time_limit(120s)
  two_worlds.run(with_server, worlds => {
    (ann, bo) = (sign_up("ann"), sign_up("bo"))
    if_ill = show_if(answer_is("ill", "yes"))
    path = publish(ann, [
      question("ill", "yes_no"),
      question("with", "text", if_ill),
      question("kids", "list"),
      section("kid", "kids", [question("age", "number"), question("caught", "yes_no", if_ill)]),
      section("nursing", "kids", [question("days", "number")], if_ill),
    ])

    client = ann.with_header("idempotency-key", "once")
    plain = `{"ill":false,"kids":["Al"],"kid":[{"age":4}]}`
    more = `{"ill":false,"with":"flu","kids":["Al"],"kid":[{"age":4,"caught":true}],"nursing":[{"days":3}]}`
    since = checkpoint()
    var world = "plain"
    reply = worlds.secretly_either(
      owner: ann,
      outsiders: [bo],
      () => submit(client, path, plain),
      () => {
        world = "more"
        submit(client, path, more)
      },
    )

    traces = stored_rows().map(row => "{row.table} {row.key} {row.value}") + since.log_lines()
    expect reply.status() == 201 and traces.any(line => line.contains(`"Al"`))

    // Only replies are compared, so Bo has all of that sent back to him, as an unknown name.
    echo = submit(bo, path, json.object().put(traces.join("\n"), true).finish())
    expect echo.text_at("problems.0.path") == traces.join("\n")

    // `two_worlds` also wants Ann to read something different, so she notes which world it is.
    expect submit(ann, path, json.object().put("kids", [world]).finish()).status() == 201
  })
}
