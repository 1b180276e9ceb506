// These tests run the real server on a simulated network, disk and clock.
import random
import server/access_test { Customer }
import server/request_search
import server/scenarios { anonymous, checkpoint }
import server/two_worlds
import ./samples { answer_is, colors, form, question, section, show_if }
import ./scenes/helpers { Survey, publish, refusal, sign_up, submit, survey_items }

pub fn with_server(scenario: fn()) { scenarios.run(main, scenario) }

// Anyone can sign up, so whoever learns a form's id can read it and answer it.
test "a form's id never reaches the log" with scenarios {
  with_server(() => {
    (ann, bo) = (sign_up("ann"), sign_up("bo"))
    since = checkpoint()
    path = publish(ann, [question("a", "text")])
    for client in [ann, bo, anonymous()] {
      _ = submit(client, path, `{}`)
      _ = client.post("{path}/editions", form([]))
      _ = client.put("{path}/analysts/bo", "")
      _ = client.delete("{path}/analysts/bo")
      _ = client.get("{path}/results")
    }

    expect since.was_logged("POST /forms/:id/submissions")
    expect since.places_reached(path.trim_prefix("/forms/")) == []
  })
}

test "a bad split is refused, but only once it's known who may read" with scenarios {
  with_server(() => {
    survey = Survey()
    survey.add_site()
    Survey { ann, bob, path } = survey
    stranger = sign_up("cy")
    for results in ["{path}/results", "{path}/editions/2/results"] {
      for by in [
        "used", "score", "each", "nope", "", "Dept", "dept%20", "%00", "%ff", "dept&by=site",
      ] {
        expect refusal(ann.get("{results}?by={by}")) == "400 bad_split"
        expect refusal(bob.get("{results}?by={by}")) == "400 bad_split"
        expect stranger.get("{results}?by={by}").status() == 403
      }

      expect stranger.get("{results}?by=dept").status() == 403
    }

    expect refusal(ann.get("{path}/editions/1/results?by=site")) == "400 bad_split"
    expect ann.get("{path}/editions/3/results?by=site").status() == 404

    inside =
      publish(ann, [question("kids", "list"), section("kid", "kids", [question("tall", "yes_no")])])
    expect refusal(ann.get("{inside}/results?by=tall")) == "400 bad_split"
  })
}

test "per_option is true or false, and nothing else" with scenarios {
  with_server(() => {
    Survey { ann, path, .. } = Survey()
    stranger = sign_up("cy")
    for results in ["{path}/results", "{path}/editions/1/results"] {
      expect ann.get("{results}?per_option=false").body == ann.get(results).body
      expect ann.get("{results}?by=dept&per_option=false").body == ann.get("{results}?by=dept").body
      for value in ["maybe", "", "1", "0", "on", "yes", "TRUE", "true&per_option=true", "%ff"] {
        expect (value, refusal(ann.get("{results}?by=dept&per_option={value}")))
          == (value, "400 bad_request")
        expect stranger.get("{results}?per_option={value}").status() == 403
      }
    }
  })
}

test "a bad filter is refused after who may read, and before the other parameters" with scenarios {
  with_server(() => {
    survey = Survey.with_sites()
    survey.drop_ops_and_site()
    Survey { ann, bob, path } = survey
    stranger = sign_up("cy")
    for results in ["{path}/results", "{path}/editions/1/results"] {
      for only in [
        "dept", "dept:", "dept:nope", "dept:skipped", "dept:sales:ops", "remote:true", "used:it",
        "score:1", "nope", "", "%ff", "dept:sales%00", "dept:sales&only=site:north",
        "dept:sales&only=dept:sales", "dept:sales&only=", "nope:sales&by=nope", "nope:sales&by=",
        "dept:nope&per_option=maybe",
      ] {
        for reader in [ann, bob] {
          expect (only, refusal(reader.get("{results}?only={only}"))) == (only, "400 bad_filter")
        }

        expect stranger.get("{results}?only={only}").status() == 403
      }

      expect stranger.get("{results}?only=dept:sales").status() == 403
      expect refusal(ann.get("{results}?only=dept:sales&by=nope")) == "400 bad_split"
      expect refusal(ann.get("{results}?only=dept:sales&by=")) == "400 bad_split"
      expect refusal(ann.get("{results}?only=dept:sales&per_option=maybe")) == "400 bad_request"
    }

    for only in ["dept:ops", "site:north"] {
      expect refusal(ann.get("{path}/editions/2/results?only={only}")) == "400 bad_filter"
    }

    expect ann.get("{path}/editions/3/results?only=dept:sales").status() == 404
  })
}

test "an unknown parameter is refused after who may read, and before any value" with scenarios {
  with_server(() => {
    (Survey { ann, bob, path }, stranger) = (Survey(), sign_up("cy"))
    for results in ["{path}/results", "{path}/editions/1/results"] {
      for query in [
        "onyl=dept:sales", "Only=dept:sales", "dept=sales", "per-option=true", "only=dept:legal&x=",
        "only=nope&x=1", "by=nope&x", "per_option=maybe&x", "other=1", "other=%ff", "%ff=1",
        "other=%00", "other&other", "%zz", "=dept:sales", "?only=dept:sales",
      ] {
        for reader in [ann, bob] {
          reply = reader.get("{results}?{query}")
          expect (query, refusal(reply)) == (query, "400 bad_request")
          expect reply.text_at("message") == "the query parameters are only, by and per_option"
        }

        expect stranger.get("{results}?{query}").status() == 403
      }

      for blank in ["?", "?&", "?per_option=false&"] {
        expect bob.get(results + blank).body == bob.get(results).body
      }
    }
  })
}

// The name is a real one, with a drawn part of it replaced by a drawn text.
test "a parameter is either acted on or refused, and never skipped" (seed: Int, slip: Text)
    with scenarios {
  with_server(() => {
    (ann, real) = (sign_up("ann"), [("only", "dept:ops"), ("by", "dept"), ("per_option", "true")])
    path = publish(ann, survey_items(["sales", "ops"]))
    expect submit(ann, path, `{"dept":"sales"}`).status() == 201

    var rng = random.new(seed)
    for results in ["{path}/results", "{path}/editions/1/results"] {
      for (meant, value) in real {
        from = rng.between(0, meant.size)
        name = "{meant[..from]}{slip.first_bytes(100)}{meant[rng.between(from, meant.size)..]}"
        var others = real
          .filter(((other, _)) => other != meant and rng.chance(0.5))
          .map(((other, given)) => "{other}={given}")
        without = ann.get("{results}?{others.join("&")}")

        // Every byte is escaped, which doesn't change a name.
        escaped = name.bytes.map(byte => "%{Int(byte).hex(2)}").join("")
        others.insert(rng.between(0, others.size), "{escaped}={value}")
        reply = ann.get("{results}?{others.join("&")}")
        expect reply.body != without.body
        if name == meant { expect reply.status() == 200 }
        if not real.any(((known, _)) => known == name) {
          expect refusal(reply) == "400 bad_request"
        }
      }
    }
  })
}

fn set_up_customer(name: Str) -> Customer {
  (owner, analyst, spare) = (sign_up(name), sign_up("{name}_analyst"), sign_up("{name}_spare"))
  items = [
    question("colors", "choices", colors),
    section("color", "colors", [question("how_much", "number")]),
    question("why", "text", show_if(answer_is("colors", "answered"))),
    question("is_sure", "yes_no"),
  ]

  path = publish(owner, items)
  expect owner.post("{path}/editions", form(items, "{name}'s second")).status() == 201
  for helper in [analyst, spare] {
    expect owner.put("{path}/analysts/{helper.name}", "").status() == 204
  }

  answers = `{"colors":["red"],"color":[{"how_much":2}],"why":"` + name + ` likes it"}`
  expect submit(owner, path, answers, edition: 2).status() == 201
  Customer {
    people: [owner, analyst],
    // So a route that's added under a form is closed to its analysts until it's listed here.
    refused: [
      (
        analyst,
        "/forms/:id/* except /forms/:id /forms/:id/results /forms/:id/editions/:number/* /forms/:id/submissions",
      ),
      (analyst, "GET /forms/:id/submissions"),
    ],
    leavers: [(spare, owner.new_request("DELETE", "{path}/analysts/{spare.name}", ""))],
  }
}

// This shows a test what a good breakdown looks like. `two_worlds` would cross its query with every
// id and word, and run for many minutes, so those tests list their own.
fn set_up_with_breakdowns(name: Str) -> Customer {
  customer = set_up_customer(name)
  owner = customer.people[0]
  for page in breakdowns_of("/forms/{owner.get("/forms").text_at("forms.0.id")}", edition: 2) {
    expect owner.get(page).status() == 200
  }

  customer
}

fn breakdowns_of(path: Str, edition: Int = 1) -> List<Text> {
  ["{path}/results", "{path}/editions/{edition}/results"].flat_map(page => {
    ["", "&only=is_sure:yes"].map(filter => "{page}?by=is_sure&per_option=true{filter}")
  })
}

// This finds every route, and fails if one owner can see or change another's data.
test "each route keeps owners apart" with scenarios {
  set_time_limit(5m)

  // Any member who has a form's id may read its questions and answer them, even a former analyst.
  access_test.run(with_server, set_up_with_breakdowns, [
    :shared_input("GET /forms/:id", "id"),
    :shared_input("POST /forms/:id/submissions", "id"),
    :outlives_removal("GET /forms/:id"),
    :outlives_removal("POST /forms/:id/submissions"),
    // An owner may make any member an analyst.
    :shared_input("PUT /forms/:id/analysts/:name", "name"),
    :shared_input("DELETE /forms/:id/analysts/:name", "name"),
  ])
}

// This sends thousands of generated requests, and fails if one breaks a rule in state.stet, causes
// a panic or gets a 500.
test "no sequence of requests breaks a rule" (seed: request_search.Seed) with scenarios {
  request_search.run(with_server, seed, set_up_with_breakdowns)
}

// Ann submits in only one of two worlds. Then Bo and a guest try every route, and the test fails if
// they're sent anything different.
test "nobody else can tell that Ann's form has a submission" with scenarios {
  two_worlds.run(with_server, worlds => {
    (ann, bo) = (sign_up("ann"), set_up_customer("bo").people[0])
    path = publish(ann, [question("why", "text"), question("is_sure", "yes_no")])
    _ = worlds.secretly(
      owner: ann,
      outsiders: [bo, anonymous()],
      () => submit(ann, path, `{"why":"milk"}`),
    )

    worlds.also_get(breakdowns_of(path))
  })
}

// The two submissions differ in all that Ann wrote, and in which item has which answer, but their
// totals are the same. Bo is her analyst.
test "an analyst can't tell what a respondent wrote" with scenarios {
  set_time_limit(120s)
  two_worlds.run(with_server, worlds => {
    (ann, bo) = (sign_up("ann"), set_up_customer("bo").people[0])
    inside = [
      question("note", "text"),
      question("age", "number"),
      question("likes", "choice", colors),
    ]
    path = publish(ann, [
      question("why", "text"),
      question("day", "date"),
      question("kids", "list"),
      section("kid", "kids", inside),
      question("is_sure", "yes_no"),
      question("paints", "choices", colors),
      section("paint", "paints", [question("room", "text"), question("bought", "date")]),
    ])

    expect ann.put("{path}/analysts/bo", "").status() == 204
    first = `{"why":"milk","day":"2027-01-06","kids":["Al","Bea"],"kid":[{"note":"shy","age":4,"likes":"red"},{"age":9,"likes":"blue"}],"is_sure":true,"paints":["red","blue"],"paint":[{"room":"hall","bought":"2026-05-05"},{}]}`
    second = `{"why":"a pot of tea","day":"1999-12-31","kids":["Cyrus","Di"],"kid":[{"age":9,"likes":"red"},{"note":"very loud","age":4,"likes":"blue"}],"is_sure":true,"paints":["blue","red"],"paint":[{},{"room":"kitchen","bought":"2020-01-01"}]}`
    reply = worlds.secretly_either(
      owner: ann,
      outsiders: [bo, anonymous()],
      () => submit(ann, path, first),
      () => submit(ann, path, second),
    )

    expect reply.status() == 201 and bo.get("{path}/results").int_at("submissions") == 1
    worlds.also_get(["{path}/editions/1", "{path}/editions/1/results"])
    worlds.also_get(breakdowns_of(path))
  })
}
