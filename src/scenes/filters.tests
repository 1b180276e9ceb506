// Results that `only` narrows to one group, and which groups an analyst may read in that way.
import json
import random
import tasks
import server/scenarios { kill, start }
import ../main { with_server }
import ../samples { form }
import ./helpers {
  Survey, fields, group_sizes, option_counts, option_sums, outcomes, refusal, spread, staff_items,
  submit, survey_items,
}

test "only gives the results of one group, as a split has them" with scenarios {
  with_server(() => {
    Survey { ann, bob, path } = Survey.with_sites()
    sales = ann.get("{path}/results?only=dept:sales")
    expect sales.int_at("submissions") == 11 and not sales.contains(`"groups"`)
    expect outcomes(sales, "questions.0") == "dept 11 0 0"
    expect option_counts(sales, "questions.0") == ["sales 11", "ops 0", "legal 0"]
    expect option_counts(sales, "questions.2") == ["north 6", "south 5"]
    expect sales.int_at("sections.0.items") == 17
    expect spread(sales, "sections.0.questions.0") == "51 1 5"
    expect sales.body == ann.get("{path}/results?by=dept").json_at("groups.0.results")
    expect bob.get("{path}/results?only=dept:sales").body == sales.body
    expect ann.get("{path}/results?only=dept%3Asales&per_option=false").body == sales.body
  })
}

test "only leaves out those who skipped its question, or were never asked it" with scenarios {
  with_server(() => {
    Survey { ann, path, .. } = Survey.with_sites()
    in_office = ann.get("{path}/results?only=remote:no")
    expect in_office.int_at("submissions") == 5
    expect in_office.int_at("sections.0.questions.0.numbers.sum") == 15

    south = ann.get("{path}/results?only=site:south")
    expect south.int_at("submissions") == 10
    expect [outcomes(south, "questions.0"), outcomes(south, "questions.1")]
      == ["dept 5 5 0", "remote 5 0 5"]
    expect fields(south, "sections.0", ["shown", "never_shown"]) == "5 5"
  })
}

test "by and per_option break down just the submissions that only keeps" with scenarios {
  with_server(() => {
    Survey { ann, path, .. } = Survey.with_sites()
    sites = ann.get("{path}/results?only=dept:sales&by=site&per_option=true")
    expect sites.int_at("submissions") == 11
    expect option_sums(sites, "sections.0") == ["it 6 6", "hr 11 45"]
    expect group_sizes(sites) == ["north 6", "south 5"]
    expect option_sums(sites, "groups.0.results.sections.0") == ["it 6 6", "hr 6 30"]
    expect option_sums(sites, "groups.1.results.sections.0") == ["hr 5 15"]
    expect group_sizes(ann.get("{path}/results?only=dept:sales&by=dept")) == ["sales 11"]
  })
}

test "an option that nobody chose has every count 0" with scenarios {
  with_server(() => {
    Survey { ann, bob, path } = Survey.with_sites()
    for reader in [ann, bob] {
      legal = reader.get("{path}/results?only=dept:legal")
      expect legal.status() == 200 and legal.int_at("submissions") == 0
      expect List.filled_by(4, at => outcomes(legal, "questions.{at}"))
        == ["dept 0 0 0", "remote 0 0 0", "site 0 0 0", "used 0 0 0"]
      expect outcomes(legal, "sections.0.questions.0") == "score 0 0 0"
        and not legal.contains(`"numbers"`)
      expect reader.get("{path}/results?only=dept:legal&by=site").json_at("groups") == "[]"
    }
  })
}

test "only spans editions, takes what's been removed, and outlasts a restart" with scenarios {
  with_server(() => {
    survey = Survey.with_sites()
    survey.drop_ops_and_site()
    Survey { ann, path, .. } = survey
    if each(false, true) {
      kill()
      start([])
    }

    sales = ann.get("{path}/results?only=dept:sales")
    expect sales.int_at("submissions") == 16
    expect [outcomes(sales, "questions.1"), outcomes(sales, "questions.3")]
      == ["remote 11 5 0", "site 11 0 5"]
    expect ann.get("{path}/results?only=dept:ops").int_at("submissions") == 7
    expect ann.get("{path}/results?only=site:north").int_at("submissions") == 13
    expect ann.get("{path}/editions/1/results?only=dept:sales").int_at("submissions") == 11
    expect ann.get("{path}/editions/2/results?only=dept:sales").int_at("submissions") == 5
  })
}

test "an analyst can't read a small group by asking for it alone" with scenarios {
  with_server(() => {
    Survey { ann, bob, path } = Survey()
    results = if each(false, true) { "{path}/results" } else { "{path}/editions/1/results" }
    legal = "{results}?only=dept:legal"
    for size in 2..5 {
      for rest in ["", "&by=dept", "&by=remote", "&per_option=true"] {
        expect refusal(bob.get(legal + rest)) == "403 small_group"
        expect ann.get(legal + rest).int_at("submissions") == size
      }

      expect refusal(bob.get("{legal}&by=nope")) == "400 bad_split"
      expect submit(bob, path, `{"dept":"legal"}`).status() == 201
    }

    // Legal now hides the one who skipped the question, until there are five of those.
    for _ in 1..5 {
      expect refusal(bob.get(legal)) == "403 small_group"
      expect submit(bob, path, `{}`).status() == 201
    }

    expect bob.get(legal).int_at("submissions") == 5
  })
}

test "an analyst may read a small group that holds all of its results' submissions" with scenarios {
  with_server(() => {
    survey = Survey()
    survey.add_site()
    Survey { bob, path, .. } = survey
    second = "{path}/editions/2/results"
    expect bob.get("{second}?only=site:north").body == bob.get(second).body
    expect group_sizes(bob.get("{second}?only=site:north&by=site")) == ["pooled 2"]
    expect refusal(bob.get("{path}/results?only=site:north")) == "403 small_group"

    expect submit(bob, path, `{}`, edition: 2).status() == 201
    expect refusal(bob.get("{second}?only=site:north")) == "403 small_group"
  })
}

// Returns what the analyst gets for each department alone, which is its size or else the refusal.
fn Survey.departments_alone(self, results: Str = "results") -> List<Text> {
  ["sales", "ops", "legal"].map(dept => {
    reply = @bob.get("{@path}/{results}?only=dept:{dept}")
    if reply.status() == 200 { reply.text_at("submissions") } else { refusal(reply) }
  })
}

test "an analyst can't read alone a larger group that hides a small one" with scenarios {
  with_server(() => {
    survey = Survey.of(staff_items())
    Survey { ann, bob, path } = survey
    (only, refused) = ("{path}/results?only=dept", "403 small_group")
    survey.add(5, `{"dept":"sales","pay":100}`)
    expect survey.departments_alone() == ["5", "0", "0"]

    survey.add(1, `{"dept":"legal","pay":77}`)
    expect survey.departments_alone() == [refused, "0", refused]
    expect refusal(bob.get("{only}:sales&by=dept")) == refused
    expect refusal(bob.get("{only}:sales&by=nope")) == "400 bad_split"
    expect bob.get("{only}:sales").text_at("message")
      == "only the form's owner may read a group that by would pool"
    expect ann.get("{only}:sales").int_at("questions.1.numbers.sum") == 500
    expect ann.get("{only}:legal").int_at("questions.1.numbers.sum") == 77

    survey.add(5, `{"dept":"ops","pay":10}`)
    expect survey.departments_alone() == ["5", refused, refused]
    survey.add(1, `{"dept":"ops","pay":10}`)
    expect survey.departments_alone() == [refused, "6", refused]
    expect bob.get("{only}:ops").int_at("questions.1.numbers.sum") == 60
    survey.add(4, `{}`)
    expect survey.departments_alone() == ["5", "6", refused]

    // Each edition's results have a pool of their own.
    survey.add_edition(staff_items())
    survey.add(6, `{"dept":"sales"}`, edition: 2)
    survey.add(1, `{}`, edition: 2)
    expect survey.departments_alone("editions/2/results") == [refused, "0", "0"]
    expect survey.departments_alone("editions/1/results") == ["5", "6", refused]
    expect survey.departments_alone() == ["11", "6", refused]
  })
}

test "only gives an analyst just the groups that by shows apart, so none is a few short of all" (
  seed: Int,
) with scenarios {
  with_server(() => {
    survey = Survey.of(staff_items())
    Survey { bob, path, .. } = survey
    var rng = random.new(seed)
    sizes = List.filled_by(5, _ => [0, 0, 1, 4, 5, 5, 6, 7][rng.below(8)])
    depts = ["sales", "ops", "legal"]
    for at, dept in depts {
      survey.add(sizes[at], json.object().put("dept", dept).finish())
    }

    // Some skip the question, and others are never asked it.
    survey.add(sizes[3], `{}`)
    survey.add_edition([])
    survey.add(sizes[4], `{}`, edition: 2)

    for (results, total) in [("results", sizes.sum()), ("editions/1/results", sizes[..4].sum())] {
      apart = group_sizes(bob.get("{path}/{results}?by=dept"))
      for at, outcome in survey.departments_alone(results) {
        size = sizes[at]
        if size == 0 or size == total or apart.has("{depts[at]} {size}") {
          expect outcome == "{size}" and not (1 <= total - size <= 4 and size > 0)
        } else {
          expect outcome == "403 small_group"
        }
      }
    }
  })
}

test "an analyst's groups are pooled by their sizes among what only keeps" with scenarios {
  with_server(() => {
    Survey { ann, bob, path } = Survey.with_sites()
    expect submit(bob, path, `{"dept":"ops","site":"south"}`).status() == 201
    sites = "{path}/results?only=dept:ops&by=site"
    expect group_sizes(ann.get(sites)) == ["north 7", "south 1"]
    expect group_sizes(bob.get(sites)) == ["pooled 8"]
  })
}

test "a reply with only shows one moment, while its group grows to five" with scenarios {
  with_server(() => {
    survey = Survey()
    survey.add(4, `{}`)  // So Legal is the only small group.
    Survey { ann, bob, path } = survey
    sent = `{"dept":"legal","used":["it"],"each":[{"score":3}]}`
    legal = "{path}/results?only=dept:legal&by=remote&per_option=true"
    replies = simulate(only: [], () => tasks.map_index(5, i => match i {
      0 => ann.get(legal)
      1 => ann.post("{path}/editions", form(survey_items(["sales", "ops"])))
      else => {
        _ = submit(bob, path, sent)  // The new edition may get there first.
        bob.get(legal)
      }
    }))

    size = replies[0].int_at("submissions")
    expect 2 <= size <= 5 and group_sizes(replies[0]) == ["never_asked {size}"]
    expect option_sums(replies[0], "sections.0") == ["it {size} {3 * size}"]
    for reply in replies[2..] {
      if reply.status() == 200 {
        expect reply.int_at("submissions") == 5 and group_sizes(reply) == ["never_asked 5"]
      } else {
        expect refusal(reply) == "403 small_group"
      }
    }
  })
}
