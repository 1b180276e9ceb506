// The tests that cover the whole server, most of which find a new route by themselves. Each subject
// has its own tests in scenes/, and the helpers that they share are in scenes/helpers.tests. All of
// them run the real server on a simulated network, disk and clock.
import server/access_test { Customer }
import server/request_search
import server/scenarios { anonymous, checkpoint }
import server/two_worlds
import ./samples { answer_is, colors, form, question, section, show_if }
import ./scenes/helpers { publish, sign_up, submit }

pub fn with_server(scenario: fn()) { scenarios.run(main, scenario) }

// Anyone can sign up, so whoever learns a form's id can read it and answer it.
test "a form's id never reaches the log" with scenarios {
  with_server(() => {
    (ann, bo) = (sign_up("ann"), sign_up("bo"))
    since = checkpoint()
    path = publish(ann, [question("a", "text")])
    for client in [ann, bo, anonymous()] {
      _ = submit(client, path, `{}`)
      _ = client.post("{path}/editions", form([]))
      _ = client.put("{path}/analysts/bo", "")
      _ = client.delete("{path}/analysts/bo")
      _ = client.get("{path}/results")
    }

    expect since.was_logged("POST /forms/:id/submissions")
    expect since.places_reached(path.trim_prefix("/forms/")) == []
  })
}

fn set_up_customer(name: Str) -> Customer {
  (owner, analyst, spare) = (sign_up(name), sign_up("{name}_analyst"), sign_up("{name}_spare"))
  items = [
    question("colors", "choices", colors),
    section("color", "colors", [question("how_much", "number")]),
    question("why", "text", show_if(answer_is("colors", "answered"))),
    question("is_sure", "yes_no"),
  ]

  path = publish(owner, items)
  expect owner.post("{path}/editions", form(items, "{name}'s second")).status() == 201
  for helper in [analyst, spare] {
    expect owner.put("{path}/analysts/{helper.name}", "").status() == 204
  }

  answers = `{"colors":["red"],"color":[{"how_much":2}],"why":"` + name + ` likes it"}`
  expect submit(owner, path, answers, edition: 2).status() == 201
  Customer {
    people: [owner, analyst],
    // So a route that's added under a form is closed to its analysts until it's listed here.
    refused: [
      (
        analyst,
        "/forms/:id/* except /forms/:id /forms/:id/results /forms/:id/editions/:number/* /forms/:id/submissions",
      ),
      (analyst, "GET /forms/:id/submissions"),
    ],
    leavers: [(spare, owner.new_request("DELETE", "{path}/analysts/{spare.name}", ""))],
  }
}

// This shows a test what a good breakdown looks like. `two_worlds` would cross its query with every
// id and word, and run for many minutes, so those tests list their own.
fn set_up_with_breakdowns(name: Str) -> Customer {
  customer = set_up_customer(name)
  owner = customer.people[0]
  for page in breakdowns_of("/forms/{owner.get("/forms").text_at("forms.0.id")}", edition: 2) {
    expect owner.get(page).status() == 200
  }

  customer
}

fn breakdowns_of(path: Str, edition: Int = 1) -> List<Text> {
  ["{path}/results", "{path}/editions/{edition}/results"].flat_map(page => {
    ["", "&only=is_sure:yes"].map(filter => "{page}?by=is_sure&per_option=true{filter}")
  })
}

// This finds every route, and fails if one owner can see or change another's data.
test "each route keeps owners apart" with scenarios {
  set_time_limit(5m)

  // Any member who has a form's id may read its questions and answer them, even a former analyst.
  access_test.run(with_server, set_up_with_breakdowns, [
    :shared_input("GET /forms/:id", "id"),
    :shared_input("POST /forms/:id/submissions", "id"),
    :outlives_removal("GET /forms/:id"),
    :outlives_removal("POST /forms/:id/submissions"),
    // An owner may make any member an analyst.
    :shared_input("PUT /forms/:id/analysts/:name", "name"),
    :shared_input("DELETE /forms/:id/analysts/:name", "name"),
  ])
}

// This sends thousands of generated requests, and fails if one breaks a rule in state.stet, causes
// a panic or gets a 500.
test "no sequence of requests breaks a rule" (seed: request_search.Seed) with scenarios {
  request_search.run(with_server, seed, set_up_with_breakdowns)
}

// Ann submits in only one of two worlds. Then Bo and a guest try every route, and the test fails if
// they're sent anything different.
test "nobody else can tell that Ann's form has a submission" with scenarios {
  two_worlds.run(with_server, worlds => {
    (ann, bo) = (sign_up("ann"), set_up_customer("bo").people[0])
    path = publish(ann, [question("why", "text"), question("is_sure", "yes_no")])
    _ = worlds.secretly(
      owner: ann,
      outsiders: [bo, anonymous()],
      () => submit(ann, path, `{"why":"milk"}`),
    )

    worlds.also_get(breakdowns_of(path))
  })
}

// The two submissions differ in all that Ann wrote, and in which item has which answer, but their
// totals are the same. Bo is her analyst.
test "an analyst can't tell what a respondent wrote" with scenarios {
  set_time_limit(120s)
  two_worlds.run(with_server, worlds => {
    (ann, bo) = (sign_up("ann"), set_up_customer("bo").people[0])
    inside = [
      question("note", "text"),
      question("age", "number"),
      question("likes", "choice", colors),
    ]
    path = publish(ann, [
      question("why", "text"),
      question("day", "date"),
      question("kids", "list"),
      section("kid", "kids", inside),
      question("is_sure", "yes_no"),
      question("paints", "choices", colors),
      section("paint", "paints", [question("room", "text"), question("bought", "date")]),
    ])

    expect ann.put("{path}/analysts/bo", "").status() == 204
    first = `{"why":"milk","day":"2027-01-06","kids":["Al","Bea"],"kid":[{"note":"shy","age":4,"likes":"red"},{"age":9,"likes":"blue"}],"is_sure":true,"paints":["red","blue"],"paint":[{"room":"hall","bought":"2026-05-05"},{}]}`
    second = `{"why":"a pot of tea","day":"1999-12-31","kids":["Cyrus","Di"],"kid":[{"age":9,"likes":"red"},{"note":"very loud","age":4,"likes":"blue"}],"is_sure":true,"paints":["blue","red"],"paint":[{},{"room":"kitchen","bought":"2020-01-01"}]}`
    reply = worlds.secretly_either(
      owner: ann,
      outsiders: [bo, anonymous()],
      () => submit(ann, path, first),
      () => submit(ann, path, second),
    )

    expect reply.status() == 201 and bo.get("{path}/results").int_at("submissions") == 1
    worlds.also_get(["{path}/editions/1", "{path}/editions/1/results"])
    worlds.also_get(breakdowns_of(path))
  })
}
