// These tests run the real server on a simulated network, disk and clock.
import json
import random
import tasks
import server/access_test { Customer }
import server/request_search
import server/scenarios { anonymous, checkpoint, kill, start }
import server/two_worlds
import ./samples { answer_is, colors, form, question, section, show_if }
import ./scenes/helpers {
  Survey, fields, group_sizes, option_counts, option_sums, outcomes, publish, refusal, sign_up,
  spread, staff_items, submit, survey_items,
}

pub fn with_server(scenario: fn()) { scenarios.run(main, scenario) }

// Anyone can sign up, so whoever learns a form's id can read it and answer it.
test "a form's id never reaches the log" with scenarios {
  with_server(() => {
    (ann, bo) = (sign_up("ann"), sign_up("bo"))
    since = checkpoint()
    path = publish(ann, [question("a", "text")])
    for client in [ann, bo, anonymous()] {
      _ = submit(client, path, `{}`)
      _ = client.post("{path}/editions", form([]))
      _ = client.put("{path}/analysts/bo", "")
      _ = client.delete("{path}/analysts/bo")
      _ = client.get("{path}/results")
    }

    expect since.was_logged("POST /forms/:id/submissions")
    expect since.places_reached(path.trim_prefix("/forms/")) == []
  })
}

test "a bad split is refused, but only once it's known who may read" with scenarios {
  with_server(() => {
    survey = Survey()
    survey.add_site()
    Survey { ann, bob, path } = survey
    stranger = sign_up("cy")
    for results in ["{path}/results", "{path}/editions/2/results"] {
      for by in [
        "used", "score", "each", "nope", "", "Dept", "dept%20", "%00", "%ff", "dept&by=site",
      ] {
        expect refusal(ann.get("{results}?by={by}")) == "400 bad_split"
        expect refusal(bob.get("{results}?by={by}")) == "400 bad_split"
        expect stranger.get("{results}?by={by}").status() == 403
      }

      expect stranger.get("{results}?by=dept").status() == 403
    }

    expect refusal(ann.get("{path}/editions/1/results?by=site")) == "400 bad_split"
    expect ann.get("{path}/editions/3/results?by=site").status() == 404

    inside =
      publish(ann, [question("kids", "list"), section("kid", "kids", [question("tall", "yes_no")])])
    expect refusal(ann.get("{inside}/results?by=tall")) == "400 bad_split"
  })
}

test "per_option is true or false, and nothing else" with scenarios {
  with_server(() => {
    Survey { ann, path, .. } = Survey()
    stranger = sign_up("cy")
    for results in ["{path}/results", "{path}/editions/1/results"] {
      expect ann.get("{results}?per_option=false").body == ann.get(results).body
      expect ann.get("{results}?by=dept&per_option=false").body == ann.get("{results}?by=dept").body
      for value in ["maybe", "", "1", "0", "on", "yes", "TRUE", "true&per_option=true", "%ff"] {
        expect (value, refusal(ann.get("{results}?by=dept&per_option={value}")))
          == (value, "400 bad_request")
        expect stranger.get("{results}?per_option={value}").status() == 403
      }
    }
  })
}

test "only gives the results of one group, as a split has them" with scenarios {
  with_server(() => {
    Survey { ann, bob, path } = Survey.with_sites()
    sales = ann.get("{path}/results?only=dept:sales")
    expect sales.int_at("submissions") == 11 and not sales.contains(`"groups"`)
    expect outcomes(sales, "questions.0") == "dept 11 0 0"
    expect option_counts(sales, "questions.0") == ["sales 11", "ops 0", "legal 0"]
    expect option_counts(sales, "questions.2") == ["north 6", "south 5"]
    expect sales.int_at("sections.0.items") == 17
    expect spread(sales, "sections.0.questions.0") == "51 1 5"
    expect sales.body == ann.get("{path}/results?by=dept").json_at("groups.0.results")
    expect bob.get("{path}/results?only=dept:sales").body == sales.body
    expect ann.get("{path}/results?only=dept%3Asales&per_option=false").body == sales.body
  })
}

test "only leaves out those who skipped its question, or were never asked it" with scenarios {
  with_server(() => {
    Survey { ann, path, .. } = Survey.with_sites()
    in_office = ann.get("{path}/results?only=remote:no")
    expect in_office.int_at("submissions") == 5
    expect in_office.int_at("sections.0.questions.0.numbers.sum") == 15

    south = ann.get("{path}/results?only=site:south")
    expect south.int_at("submissions") == 10
    expect [outcomes(south, "questions.0"), outcomes(south, "questions.1")]
      == ["dept 5 5 0", "remote 5 0 5"]
    expect fields(south, "sections.0", ["shown", "never_shown"]) == "5 5"
  })
}

test "by and per_option break down just the submissions that only keeps" with scenarios {
  with_server(() => {
    Survey { ann, path, .. } = Survey.with_sites()
    sites = ann.get("{path}/results?only=dept:sales&by=site&per_option=true")
    expect sites.int_at("submissions") == 11
    expect option_sums(sites, "sections.0") == ["it 6 6", "hr 11 45"]
    expect group_sizes(sites) == ["north 6", "south 5"]
    expect option_sums(sites, "groups.0.results.sections.0") == ["it 6 6", "hr 6 30"]
    expect option_sums(sites, "groups.1.results.sections.0") == ["hr 5 15"]
    expect group_sizes(ann.get("{path}/results?only=dept:sales&by=dept")) == ["sales 11"]
  })
}

test "an option that nobody chose has every count 0" with scenarios {
  with_server(() => {
    Survey { ann, bob, path } = Survey.with_sites()
    for reader in [ann, bob] {
      legal = reader.get("{path}/results?only=dept:legal")
      expect legal.status() == 200 and legal.int_at("submissions") == 0
      expect List.filled_by(4, at => outcomes(legal, "questions.{at}"))
        == ["dept 0 0 0", "remote 0 0 0", "site 0 0 0", "used 0 0 0"]
      expect outcomes(legal, "sections.0.questions.0") == "score 0 0 0"
        and not legal.contains(`"numbers"`)
      expect reader.get("{path}/results?only=dept:legal&by=site").json_at("groups") == "[]"
    }
  })
}

test "only spans editions, takes what's been removed, and outlasts a restart" with scenarios {
  with_server(() => {
    survey = Survey.with_sites()
    survey.drop_ops_and_site()
    Survey { ann, path, .. } = survey
    if each(false, true) {
      kill()
      start([])
    }

    sales = ann.get("{path}/results?only=dept:sales")
    expect sales.int_at("submissions") == 16
    expect [outcomes(sales, "questions.1"), outcomes(sales, "questions.3")]
      == ["remote 11 5 0", "site 11 0 5"]
    expect ann.get("{path}/results?only=dept:ops").int_at("submissions") == 7
    expect ann.get("{path}/results?only=site:north").int_at("submissions") == 13
    expect ann.get("{path}/editions/1/results?only=dept:sales").int_at("submissions") == 11
    expect ann.get("{path}/editions/2/results?only=dept:sales").int_at("submissions") == 5
  })
}

test "a bad filter is refused after who may read, and before the other parameters" with scenarios {
  with_server(() => {
    survey = Survey.with_sites()
    survey.drop_ops_and_site()
    Survey { ann, bob, path } = survey
    stranger = sign_up("cy")
    for results in ["{path}/results", "{path}/editions/1/results"] {
      for only in [
        "dept", "dept:", "dept:nope", "dept:skipped", "dept:sales:ops", "remote:true", "used:it",
        "score:1", "nope", "", "%ff", "dept:sales%00", "dept:sales&only=site:north",
        "dept:sales&only=dept:sales", "dept:sales&only=", "nope:sales&by=nope", "nope:sales&by=",
        "dept:nope&per_option=maybe",
      ] {
        for reader in [ann, bob] {
          expect (only, refusal(reader.get("{results}?only={only}"))) == (only, "400 bad_filter")
        }

        expect stranger.get("{results}?only={only}").status() == 403
      }

      expect stranger.get("{results}?only=dept:sales").status() == 403
      expect refusal(ann.get("{results}?only=dept:sales&by=nope")) == "400 bad_split"
      expect refusal(ann.get("{results}?only=dept:sales&by=")) == "400 bad_split"
      expect refusal(ann.get("{results}?only=dept:sales&per_option=maybe")) == "400 bad_request"
    }

    for only in ["dept:ops", "site:north"] {
      expect refusal(ann.get("{path}/editions/2/results?only={only}")) == "400 bad_filter"
    }

    expect ann.get("{path}/editions/3/results?only=dept:sales").status() == 404
  })
}

test "an unknown parameter is refused after who may read, and before any value" with scenarios {
  with_server(() => {
    (Survey { ann, bob, path }, stranger) = (Survey(), sign_up("cy"))
    for results in ["{path}/results", "{path}/editions/1/results"] {
      for query in [
        "onyl=dept:sales", "Only=dept:sales", "dept=sales", "per-option=true", "only=dept:legal&x=",
        "only=nope&x=1", "by=nope&x", "per_option=maybe&x", "other=1", "other=%ff", "%ff=1",
        "other=%00", "other&other", "%zz", "=dept:sales", "?only=dept:sales",
      ] {
        for reader in [ann, bob] {
          reply = reader.get("{results}?{query}")
          expect (query, refusal(reply)) == (query, "400 bad_request")
          expect reply.text_at("message") == "the query parameters are only, by and per_option"
        }

        expect stranger.get("{results}?{query}").status() == 403
      }

      for blank in ["?", "?&", "?per_option=false&"] {
        expect bob.get(results + blank).body == bob.get(results).body
      }
    }
  })
}

// The name is a real one, with a drawn part of it replaced by a drawn text.
test "a parameter is either acted on or refused, and never skipped" (seed: Int, slip: Text)
    with scenarios {
  with_server(() => {
    (ann, real) = (sign_up("ann"), [("only", "dept:ops"), ("by", "dept"), ("per_option", "true")])
    path = publish(ann, survey_items(["sales", "ops"]))
    expect submit(ann, path, `{"dept":"sales"}`).status() == 201

    var rng = random.new(seed)
    for results in ["{path}/results", "{path}/editions/1/results"] {
      for (meant, value) in real {
        from = rng.between(0, meant.size)
        name = "{meant[..from]}{slip.first_bytes(100)}{meant[rng.between(from, meant.size)..]}"
        var others = real
          .filter(((other, _)) => other != meant and rng.chance(0.5))
          .map(((other, given)) => "{other}={given}")
        without = ann.get("{results}?{others.join("&")}")

        // Every byte is escaped, which doesn't change a name.
        escaped = name.bytes.map(byte => "%{Int(byte).hex(2)}").join("")
        others.insert(rng.between(0, others.size), "{escaped}={value}")
        reply = ann.get("{results}?{others.join("&")}")
        expect reply.body != without.body
        if name == meant { expect reply.status() == 200 }
        if not real.any(((known, _)) => known == name) {
          expect refusal(reply) == "400 bad_request"
        }
      }
    }
  })
}

test "an analyst can't read a small group by asking for it alone" with scenarios {
  with_server(() => {
    Survey { ann, bob, path } = Survey()
    results = if each(false, true) { "{path}/results" } else { "{path}/editions/1/results" }
    legal = "{results}?only=dept:legal"
    for size in 2..5 {
      for rest in ["", "&by=dept", "&by=remote", "&per_option=true"] {
        expect refusal(bob.get(legal + rest)) == "403 small_group"
        expect ann.get(legal + rest).int_at("submissions") == size
      }

      expect refusal(bob.get("{legal}&by=nope")) == "400 bad_split"
      expect submit(bob, path, `{"dept":"legal"}`).status() == 201
    }

    // Legal now hides the one who skipped the question, until there are five of those.
    for _ in 1..5 {
      expect refusal(bob.get(legal)) == "403 small_group"
      expect submit(bob, path, `{}`).status() == 201
    }

    expect bob.get(legal).int_at("submissions") == 5
  })
}

test "an analyst may read a small group that holds all of its results' submissions" with scenarios {
  with_server(() => {
    survey = Survey()
    survey.add_site()
    Survey { bob, path, .. } = survey
    second = "{path}/editions/2/results"
    expect bob.get("{second}?only=site:north").body == bob.get(second).body
    expect group_sizes(bob.get("{second}?only=site:north&by=site")) == ["pooled 2"]
    expect refusal(bob.get("{path}/results?only=site:north")) == "403 small_group"

    expect submit(bob, path, `{}`, edition: 2).status() == 201
    expect refusal(bob.get("{second}?only=site:north")) == "403 small_group"
  })
}

// Returns what the analyst gets for each department alone, which is its size or else the refusal.
fn Survey.departments_alone(self, results: Str = "results") -> List<Text> {
  ["sales", "ops", "legal"].map(dept => {
    reply = @bob.get("{@path}/{results}?only=dept:{dept}")
    if reply.status() == 200 { reply.text_at("submissions") } else { refusal(reply) }
  })
}

test "an analyst can't read alone a larger group that hides a small one" with scenarios {
  with_server(() => {
    survey = Survey.of(staff_items())
    Survey { ann, bob, path } = survey
    (only, refused) = ("{path}/results?only=dept", "403 small_group")
    survey.add(5, `{"dept":"sales","pay":100}`)
    expect survey.departments_alone() == ["5", "0", "0"]

    survey.add(1, `{"dept":"legal","pay":77}`)
    expect survey.departments_alone() == [refused, "0", refused]
    expect refusal(bob.get("{only}:sales&by=dept")) == refused
    expect refusal(bob.get("{only}:sales&by=nope")) == "400 bad_split"
    expect bob.get("{only}:sales").text_at("message")
      == "only the form's owner may read a group that by would pool"
    expect ann.get("{only}:sales").int_at("questions.1.numbers.sum") == 500
    expect ann.get("{only}:legal").int_at("questions.1.numbers.sum") == 77

    survey.add(5, `{"dept":"ops","pay":10}`)
    expect survey.departments_alone() == ["5", refused, refused]
    survey.add(1, `{"dept":"ops","pay":10}`)
    expect survey.departments_alone() == [refused, "6", refused]
    expect bob.get("{only}:ops").int_at("questions.1.numbers.sum") == 60
    survey.add(4, `{}`)
    expect survey.departments_alone() == ["5", "6", refused]

    // Each edition's results have a pool of their own.
    survey.add_edition(staff_items())
    survey.add(6, `{"dept":"sales"}`, edition: 2)
    survey.add(1, `{}`, edition: 2)
    expect survey.departments_alone("editions/2/results") == [refused, "0", "0"]
    expect survey.departments_alone("editions/1/results") == ["5", "6", refused]
    expect survey.departments_alone() == ["11", "6", refused]
  })
}

test "only gives an analyst just the groups that by shows apart, so none is a few short of all" (
  seed: Int,
) with scenarios {
  with_server(() => {
    survey = Survey.of(staff_items())
    Survey { bob, path, .. } = survey
    var rng = random.new(seed)
    sizes = List.filled_by(5, _ => [0, 0, 1, 4, 5, 5, 6, 7][rng.below(8)])
    depts = ["sales", "ops", "legal"]
    for at, dept in depts {
      survey.add(sizes[at], json.object().put("dept", dept).finish())
    }

    // Some skip the question, and others are never asked it.
    survey.add(sizes[3], `{}`)
    survey.add_edition([])
    survey.add(sizes[4], `{}`, edition: 2)

    for (results, total) in [("results", sizes.sum()), ("editions/1/results", sizes[..4].sum())] {
      apart = group_sizes(bob.get("{path}/{results}?by=dept"))
      for at, outcome in survey.departments_alone(results) {
        size = sizes[at]
        if size == 0 or size == total or apart.has("{depts[at]} {size}") {
          expect outcome == "{size}" and not (1 <= total - size <= 4 and size > 0)
        } else {
          expect outcome == "403 small_group"
        }
      }
    }
  })
}

test "an analyst's groups are pooled by their sizes among what only keeps" with scenarios {
  with_server(() => {
    Survey { ann, bob, path } = Survey.with_sites()
    expect submit(bob, path, `{"dept":"ops","site":"south"}`).status() == 201
    sites = "{path}/results?only=dept:ops&by=site"
    expect group_sizes(ann.get(sites)) == ["north 7", "south 1"]
    expect group_sizes(bob.get(sites)) == ["pooled 8"]
  })
}

test "a reply with only shows one moment, while its group grows to five" with scenarios {
  with_server(() => {
    survey = Survey()
    survey.add(4, `{}`)  // So Legal is the only small group.
    Survey { ann, bob, path } = survey
    sent = `{"dept":"legal","used":["it"],"each":[{"score":3}]}`
    legal = "{path}/results?only=dept:legal&by=remote&per_option=true"
    replies = simulate(only: [], () => tasks.map_index(5, i => match i {
      0 => ann.get(legal)
      1 => ann.post("{path}/editions", form(survey_items(["sales", "ops"])))
      else => {
        _ = submit(bob, path, sent)  // The new edition may get there first.
        bob.get(legal)
      }
    }))

    size = replies[0].int_at("submissions")
    expect 2 <= size <= 5 and group_sizes(replies[0]) == ["never_asked {size}"]
    expect option_sums(replies[0], "sections.0") == ["it {size} {3 * size}"]
    for reply in replies[2..] {
      if reply.status() == 200 {
        expect reply.int_at("submissions") == 5 and group_sizes(reply) == ["never_asked 5"]
      } else {
        expect refusal(reply) == "403 small_group"
      }
    }
  })
}

fn set_up_customer(name: Str) -> Customer {
  (owner, analyst, spare) = (sign_up(name), sign_up("{name}_analyst"), sign_up("{name}_spare"))
  items = [
    question("colors", "choices", colors),
    section("color", "colors", [question("how_much", "number")]),
    question("why", "text", show_if(answer_is("colors", "answered"))),
    question("is_sure", "yes_no"),
  ]

  path = publish(owner, items)
  expect owner.post("{path}/editions", form(items, "{name}'s second")).status() == 201
  for helper in [analyst, spare] {
    expect owner.put("{path}/analysts/{helper.name}", "").status() == 204
  }

  answers = `{"colors":["red"],"color":[{"how_much":2}],"why":"` + name + ` likes it"}`
  expect submit(owner, path, answers, edition: 2).status() == 201
  Customer {
    people: [owner, analyst],
    // So a route that's added under a form is closed to its analysts until it's listed here.
    refused: [
      (
        analyst,
        "/forms/:id/* except /forms/:id /forms/:id/results /forms/:id/editions/:number/* /forms/:id/submissions",
      ),
      (analyst, "GET /forms/:id/submissions"),
    ],
    leavers: [(spare, owner.new_request("DELETE", "{path}/analysts/{spare.name}", ""))],
  }
}

// This shows a test what a good breakdown looks like. `two_worlds` would cross its query with every
// id and word, and run for many minutes, so those tests list their own.
fn set_up_with_breakdowns(name: Str) -> Customer {
  customer = set_up_customer(name)
  owner = customer.people[0]
  for page in breakdowns_of("/forms/{owner.get("/forms").text_at("forms.0.id")}", edition: 2) {
    expect owner.get(page).status() == 200
  }

  customer
}

fn breakdowns_of(path: Str, edition: Int = 1) -> List<Text> {
  ["{path}/results", "{path}/editions/{edition}/results"].flat_map(page => {
    ["", "&only=is_sure:yes"].map(filter => "{page}?by=is_sure&per_option=true{filter}")
  })
}

// This finds every route, and fails if one owner can see or change another's data.
test "each route keeps owners apart" with scenarios {
  set_time_limit(5m)

  // Any member who has a form's id may read its questions and answer them, even a former analyst.
  access_test.run(with_server, set_up_with_breakdowns, [
    :shared_input("GET /forms/:id", "id"),
    :shared_input("POST /forms/:id/submissions", "id"),
    :outlives_removal("GET /forms/:id"),
    :outlives_removal("POST /forms/:id/submissions"),
    // An owner may make any member an analyst.
    :shared_input("PUT /forms/:id/analysts/:name", "name"),
    :shared_input("DELETE /forms/:id/analysts/:name", "name"),
  ])
}

// This sends thousands of generated requests, and fails if one breaks a rule in state.stet, causes
// a panic or gets a 500.
test "no sequence of requests breaks a rule" (seed: request_search.Seed) with scenarios {
  request_search.run(with_server, seed, set_up_with_breakdowns)
}

// Ann submits in only one of two worlds. Then Bo and a guest try every route, and the test fails if
// they're sent anything different.
test "nobody else can tell that Ann's form has a submission" with scenarios {
  two_worlds.run(with_server, worlds => {
    (ann, bo) = (sign_up("ann"), set_up_customer("bo").people[0])
    path = publish(ann, [question("why", "text"), question("is_sure", "yes_no")])
    _ = worlds.secretly(
      owner: ann,
      outsiders: [bo, anonymous()],
      () => submit(ann, path, `{"why":"milk"}`),
    )

    worlds.also_get(breakdowns_of(path))
  })
}

// The two submissions differ in all that Ann wrote, and in which item has which answer, but their
// totals are the same. Bo is her analyst.
test "an analyst can't tell what a respondent wrote" with scenarios {
  set_time_limit(120s)
  two_worlds.run(with_server, worlds => {
    (ann, bo) = (sign_up("ann"), set_up_customer("bo").people[0])
    inside = [
      question("note", "text"),
      question("age", "number"),
      question("likes", "choice", colors),
    ]
    path = publish(ann, [
      question("why", "text"),
      question("day", "date"),
      question("kids", "list"),
      section("kid", "kids", inside),
      question("is_sure", "yes_no"),
      question("paints", "choices", colors),
      section("paint", "paints", [question("room", "text"), question("bought", "date")]),
    ])

    expect ann.put("{path}/analysts/bo", "").status() == 204
    first = `{"why":"milk","day":"2027-01-06","kids":["Al","Bea"],"kid":[{"note":"shy","age":4,"likes":"red"},{"age":9,"likes":"blue"}],"is_sure":true,"paints":["red","blue"],"paint":[{"room":"hall","bought":"2026-05-05"},{}]}`
    second = `{"why":"a pot of tea","day":"1999-12-31","kids":["Cyrus","Di"],"kid":[{"age":9,"likes":"red"},{"note":"very loud","age":4,"likes":"blue"}],"is_sure":true,"paints":["blue","red"],"paint":[{},{"room":"kitchen","bought":"2020-01-01"}]}`
    reply = worlds.secretly_either(
      owner: ann,
      outsiders: [bo, anonymous()],
      () => submit(ann, path, first),
      () => submit(ann, path, second),
    )

    expect reply.status() == 201 and bo.get("{path}/results").int_at("submissions") == 1
    worlds.also_get(["{path}/editions/1", "{path}/editions/1/results"])
    worlds.also_get(breakdowns_of(path))
  })
}
