// Results that are broken down with `by` and `per_option`. One test here checks drawn breakdowns
// against a recount, with and without `only`.
import json
import random
import tasks
import server/scenarios { Reply, TestClient, kill, start }
import ../drawn
import ../editions { Item }
import ../main { with_server }
import ../recount
import ../samples { form, question, section }
import ./helpers {
  Published, Survey, fields, group_sizes, option_sums, outcomes, publish, refusal, sign_up, spread,
  submit, survey_items,
}

test "the owner sees every group of a split, beside the same whole" with scenarios {
  with_server(() => {
    Survey { ann, path, .. } = Survey()
    (plain, split) = (ann.get("{path}/results").body, ann.get("{path}/results?by=dept"))
    expect split.body.starts_with(plain.trim_suffix("}") + `,"groups":[`)
    expect group_sizes(split) == ["sales 5", "ops 5", "legal 2", "skipped 1"]
    expect split.json_at("groups.0")
      .starts_with(`{"kind":"answered","option":"sales","label":"SALES","results":{`)
    expect split.json_at("groups.3").starts_with(`{"kind":"skipped","results":{`)

    (ops, skipped) = ("groups.1.results", "groups.3.results")
    expect outcomes(split, "{ops}.questions.1") == "remote 0 0 5"
    expect split.int_at("{ops}.sections.0.items") == 10
    expect spread(split, "{ops}.sections.0.questions.0") == "30 2 4"
    expect outcomes(split, "{ops}.sections.0.questions.1") == "why 0 5 5"
    expect split.int_at("{skipped}.sections.0.never_shown") == 1
    expect split.json_at("{skipped}.sections.0.questions.0")
      == `{"id":"score","label":"A question","type":"number","answered":0,"skipped":0,"never_asked":0}`

    // It makes no difference if the owner has named herself as an analyst.
    expect ann.put("{path}/analysts/ann", "").status() == 204
    expect ann.get("{path}/results?by=dept").body == split.body

    remote = ann.get("{path}/results?by=remote")
    expect group_sizes(remote) == ["yes 5", "never_asked 8"]
      and remote.text_at("groups.0.label") == "Yes"
  })
}

test "an analyst sees small groups only in a pool" with scenarios {
  with_server(() => {
    Survey { bob, path, .. } = Survey()
    split = bob.get("{path}/results?by=dept")
    expect group_sizes(split) == ["sales 5", "pooled 8"]
    expect split.json_at("groups.1").starts_with(`{"kind":"pooled","results":{`)
    expect outcomes(split, "groups.1.results.questions.0") == "dept 7 1 0"
    score = "groups.1.results.sections.0.questions.0"
    expect split.int_at("{score}.answered") == 12 and spread(split, score) == "36 2 4"
  })
}

test "groups span editions, in the newest order, and outlast a restart" with scenarios {
  with_server(() => {
    survey = Survey()
    survey.add_site()
    Survey { ann, bob, path } = survey
    if each(false, true) {
      kill()
      start([])
    }

    split = bob.get("{path}/results?by=dept")
    expect group_sizes(split) == ["ops 5", "sales 5", "pooled 5"]
    expect outcomes(split, "groups.0.results.questions.2") == "site 0 0 5"
    expect outcomes(split, "groups.2.results.questions.2") == "site 2 0 3"
    expect group_sizes(ann.get("{path}/results?by=site")) == ["north 2", "never_asked 13"]
    expect group_sizes(bob.get("{path}/results?by=site")) == ["pooled 15"]
    expect group_sizes(bob.get("{path}/editions/2/results?by=site")) == ["pooled 2"]
    expect group_sizes(bob.get("{path}/editions/1/results?by=dept")) == ["sales 5", "pooled 8"]
  })
}

test "a section's items are counted for their option, wherever it was in the list" with scenarios {
  with_server(() => {
    Survey { ann, bob, path } = Survey()
    results = if each(false, true) { "{path}/results" } else { "{path}/editions/1/results" }
    apart = ann.get("{results}?per_option=true")
    expect not apart.contains(`"groups"`)
    expect fields(apart, "sections.0", ["items", "questions.0.numbers.sum"]) == "22 66"
    expect option_sums(apart, "sections.0") == ["it 12 31", "hr 10 35"]
    (first, second) = ("sections.0.per_option.0", "sections.0.per_option.1")
    expect apart.json_at(first).starts_with(`{"id":"it","label":"IT","items":12,"questions":[`)
    expect spread(apart, "{first}.questions.0") == "31 1 4"
      and outcomes(apart, "{first}.questions.1") == "why 5 0 7"
    expect spread(apart, "{second}.questions.0") == "35 2 5"
      and outcomes(apart, "{second}.questions.1") == "why 0 5 5"

    both = ann.get("{results}?per_option=true&by=dept")
    expect both.json_at("sections") == apart.json_at("sections")
    expect List.filled_by(4, at => option_sums(both, "groups.{at}.results.sections.0").join(", "))
      == ["it 5 5, hr 5 25", "it 5 20, hr 5 10", "it 2 6", ""]

    pooled = bob.get("{results}?per_option=true&by=dept")
    expect option_sums(pooled, "groups.1.results.sections.0") == ["it 7 26", "hr 5 10"]
    expect not pooled.contains("slow")
  })
}

// A `choices` question `c`, from its options' ids and labels.
fn labeled_choices(all: [(Str, Str)]) -> Text {
  listed = all.map(((id, label)) => json.object().put("id", id).put("label", label).finish())
  question("c", "choices", `,"options":[` + listed.join(",") + "]")
}

fn all_outcomes(reply: Reply, place: Str) -> List<Text> {
  List.filled_by(
    reply.int_at("{place}.questions.size"),
    at => outcomes(reply, "{place}.questions.{at}"),
  )
}

test "per_option spans editions that drop a section and bring it back changed" with scenarios {
  with_server(() => {
    (u, v, w) = (question("u", "number"), question("v", "number"), question("w", "number"))
    survey =
      Survey.of([labeled_choices([("a", "A"), ("b", "B"), ("z", "Z")]), section("s", "c", [u, v])])
    (Survey { bob, path, .. }, cy) = (survey, sign_up("cy"))
    expect submit(cy, path, `{"c":["z","a"],"s":[{"u":7,"v":1},{"u":-2}]}`).status() == 201
    survey.add_edition([labeled_choices([("a", "A"), ("b", "B")])])
    expect submit(cy, path, `{"c":["b"]}`, edition: 2).status() == 201
    survey.add_edition([labeled_choices([("b", "Bee"), ("a", "Ay")]), section("s", "c", [w, u])])
    expect submit(cy, path, `{"c":["a","b"],"s":[{"w":3,"u":0.5},null]}`, edition: 3).status()
      == 201

    apart = bob.get("{path}/results?per_option=true")
    expect apart.int_at("submissions") == 3
    expect fields(apart, "sections.0", ["shown", "never_shown", "items"]) == "2 1 4"
    expect all_outcomes(apart, "sections.0") == ["w 1 1 2", "u 3 1 0", "v 1 1 2"]
    expect spread(apart, "sections.0.questions.1") == "5.5 -2 7"

    entries = "sections.0.per_option"
    expect List.filled_by(apart.int_at("{entries}.size"), at => {
      fields(apart, "{entries}.{at}", ["label", "items"])
    }) == ["Bee 1", "Ay 2", "Z 1"]

    expect all_outcomes(apart, "{entries}.1") == ["w 1 0 1", "u 2 0 0", "v 0 1 1"]

    kill()
    start([])
    expect bob.get("{path}/results?per_option=true").body == apart.body
  })
}

test "a section that repeats for a written list isn't taken apart" with scenarios {
  with_server(() => {
    ann = sign_up("ann")
    path =
      publish(ann, [question("kids", "list"), section("kid", "kids", [question("age", "number")])])
    expect submit(ann, path, `{"kids":["Al"],"kid":[{"age":4}]}`).status() == 201
    expect ann.get("{path}/results?per_option=true").body == ann.get("{path}/results").body
  })
}

test "a breakdown of over 16 MiB is refused, going by the groups that its reader sees"
    with scenarios {
  set_time_limit(120s)
  with_server(() => {
    many = List.filled_by(
      500,
      i => json.object().put("id", "o{i}").put("label", "x".repeat(400)).finish(),
    )
    Survey { ann, bob, path } =
      Survey.of([question("q", "choice", `,"options":[` + many.join(",") + "]")])
    split = "{path}/results?by=q"
    expect ann.get(split).json_at("groups") == "[]"

    for i in 0..100 {
      if i == 50 { expect ann.get(split).int_at("groups.size") == 50 }
      expect submit(bob, path, json.object().put("q", "o{i}").finish()).status() == 201
    }

    expect refusal(ann.get(split)) == "400 too_large"
    expect group_sizes(bob.get(split)) == ["pooled 100"]

    // The groups that a filter leaves out take no room.
    expect group_sizes(ann.get("{split}&only=q:o7")) == ["o7 1"]
  })
}

test "a breakdown adds up while submissions and an edition arrive" with scenarios {
  with_server(() => {
    Survey { ann, bob, path } = Survey()
    sent = `{"dept":"legal","used":["it"],"each":[{"score":3}]}`
    replies = simulate(only: [], () => tasks.map_index(6, i => match i {
      0 => ann.get("{path}/results?by=dept&per_option=true")
      1 => bob.get("{path}/results?by=dept&per_option=true")
      2 => ann.post("{path}/editions", form(survey_items(["sales", "ops", "legal"])))
      else => submit(bob, path, sent)
    }))

    // Each reply shows the form at one moment, after some of the three new submissions.
    added = replies[0].int_at("submissions") - 13
    expect group_sizes(replies[0]) == ["sales 5", "ops 5", "legal {2 + added}", "skipped 1"]
    expect option_sums(replies[0], "sections.0") == ["it {12 + added} {31 + 3 * added}", "hr 10 35"]
    small = replies[1].int_at("submissions") - 10
    expect group_sizes(replies[1])
      == if small < 5 {
        ["sales 5", "pooled {5 + small}"]
      } else {
        ["sales 5", "ops 5", "pooled {small}"]
      }
  })
}

const splitting_ids: List<Text> = ["choice", "other_choice", "yes_no", "other_yes_no"]

// Returns the path that these results are under, and the editions that they cover.
fn Published.scope(self, edition: Int?) -> (Text, List<List<Item>>) {
  number = edition else return (@path, @editions)
  ("{@path}/editions/{number}", [@editions[number - 1]])
}

// Tries every question that may split these results, as the owner and as the analyst.
fn Published.check_breakdowns(self, readers: [TestClient], edition: Int?, per_option: Bool) {
  rows = @stored_rows(readers[0], edition)
  (place, editions) = @scope(edition)
  whole = recount.recount(editions, rows, per_option)
  results = "{place}/results?per_option={per_option}"
  expect recount.reported(json.parse(readers[1].get(results).body).root()) == whole
  for by in splitting_ids {
    is_listed = whole.any(line => line.starts_with("{by} answered"))
    for at, reader in readers {
      reply = reader.get("{results}&by={by}")
      if not is_listed {
        expect refusal(reply) == "400 bad_split"
        continue
      }

      split = json.parse(reply.body)
      expect recount.reported(split.root()) == whole
      expect recount.reported_groups(split.root())
        == recount.split(editions, rows, by, per_option, is_analyst: at == 1)
    }
  }
}

// Tries every group that may be read alone, and splits each by a drawn question or by none.
fn Published.check_filters(
  self,
  edit rng: random.Rng,
  readers: [TestClient],
  edition: Int?,
  per_option: Bool,
) {
  all_rows = @stored_rows(readers[0], edition)
  (place, editions) = @scope(edition)
  listed = splitting_ids.filter(id => recount.option_ids(editions, id) != [])
  for id in splitting_ids {
    for option in recount.option_ids(@editions, id) {
      page = "{place}/results?only={id}:{option}&per_option={per_option}"
      if not recount.option_ids(editions, id).has(option) {
        expect refusal(readers[0].get(page)) == "400 bad_filter"
        continue
      }

      rows = recount.only(all_rows, id, option)
      whole = recount.recount(editions, rows, per_option)
      by = listed.get(rng.below(listed.size + 1))
      for at, reader in readers {
        reply = reader.get(page + if by is some(split) { "&by={split}" } else { "" })
        if at == 1 and recount.is_refused_alone(editions, all_rows, id, option) {
          expect refusal(reply) == "403 small_group"
          continue
        }

        body = json.parse(reply.body)
        expect recount.reported(body.root()) == whole
        if by is some(split) {
          expect recount.reported_groups(body.root())
            == recount.split(editions, rows, split, per_option, is_analyst: at == 1)
        }
      }
    }
  }
}

test "breakdowns match a recount of what's stored" (seed: Int) with scenarios {
  set_time_limit(120s)
  with_server(() => {
    (ann, bo) = (sign_up("ann"), sign_up("bo"))
    var rng = random.new(seed), forms = List<Published>()
    for _ in 0..2 {
      draft = drawn.draft(edit rng)
      path = "/forms/{ann.post("/forms", json.encode_deep(draft)).text_at("id")}"
      expect ann.put("{path}/analysts/bo", "").status() == 204
      forms.push(Published { path, editions: [draft.items] })
    }

    // The second form is only there so that its submissions could be mixed in by mistake.
    for _ in 0..3 { forms[1].submit_drawn(edit rng, bo) }
    edit published = forms[0]
    for _ in 0..rng.below(45) {
      if rng.chance(0.92) {
        published.submit_drawn(edit rng, bo)
      } else {
        draft = drawn.draft(edit rng)
        expect ann.post("{published.path}/editions", json.encode_deep(draft)).status() == 201
        published.editions.push(draft.items)
      }
    }

    per_option = rng.chance(0.8)
    for edition in [none, some(rng.between(1, published.editions.size))] {
      published.check_breakdowns([ann, bo], edition, per_option)
      published.check_filters(edit rng, [ann, bo], edition, per_option)
    }
  })
}
