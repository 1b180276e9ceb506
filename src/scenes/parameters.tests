// Which queries the results routes refuse, and in what order.
import random
import server/scenarios
import ../main { with_server }
import ../samples { options, question, section }
import ./helpers { Survey, publish, refusal, sign_up, submit, survey_items }

test "an unknown parameter is refused after who may read, and before any value" with scenarios {
  with_server(() => {
    (Survey { ann, bob, path }, stranger) = (Survey(), sign_up("cy"))
    for results in ["{path}/results", "{path}/editions/1/results"] {
      for query in [
        "onyl=dept:sales", "Only=dept:sales", "dept=sales", "per-option=true", "only=dept:legal&x=",
        "only=nope&x=1", "by=nope&x", "per_option=maybe&x", "other=1", "other=%ff", "%ff=1",
        "other=%00", "other&other", "%zz", "=dept:sales", "?only=dept:sales",
      ] {
        for reader in [ann, bob] {
          reply = reader.get("{results}?{query}")
          expect (query, refusal(reply)) == (query, "400 bad_request")
          expect reply.text_at("message") == "the query parameters are only, by and per_option"
        }

        expect stranger.get("{results}?{query}").status() == 403
      }

      for blank in ["?", "?&", "?per_option=false&"] {
        expect bob.get(results + blank).body == bob.get(results).body
      }
    }
  })
}

// The name is a real one, with a drawn part of it replaced by a drawn text.
test "a parameter is either acted on or refused, and never skipped" (seed: Int, slip: Text)
    with scenarios {
  with_server(() => {
    (ann, real) = (sign_up("ann"), [("only", "dept:ops"), ("by", "dept"), ("per_option", "true")])
    path = publish(ann, survey_items(["sales", "ops"]))
    expect submit(ann, path, `{"dept":"sales"}`).status() == 201

    var rng = random.new(seed)
    for results in ["{path}/results", "{path}/editions/1/results"] {
      for (meant, value) in real {
        from = rng.between(0, meant.size)
        name = "{meant[..from]}{slip.first_bytes(100)}{meant[rng.between(from, meant.size)..]}"
        var others = real
          .filter(((other, _)) => other != meant and rng.chance(0.5))
          .map(((other, given)) => "{other}={given}")
        without = ann.get("{results}?{others.join("&")}")

        // Every byte is escaped, which doesn't change a name.
        escaped = name.bytes.map(byte => "%{Int(byte).hex(2)}").join("")
        others.insert(rng.between(0, others.size), "{escaped}={value}")
        reply = ann.get("{results}?{others.join("&")}")
        expect reply.body != without.body
        if name == meant { expect reply.status() == 200 }
        if not real.any(((known, _)) => known == name) {
          expect refusal(reply) == "400 bad_request"
        }
      }
    }
  })
}

test "a bad filter is refused after who may read, and before the other parameters" with scenarios {
  with_server(() => {
    survey = Survey.with_sites()
    survey.drop_ops_and_site()
    Survey { ann, bob, path } = survey
    stranger = sign_up("cy")
    for results in ["{path}/results", "{path}/editions/1/results"] {
      for only in [
        "dept", "dept:", "dept:nope", "dept:skipped", "dept:sales:ops", "remote:true", "used:it",
        "score:1", "nope", "", "%ff", "dept:sales%00", "dept:sales&only=site:north",
        "dept:sales&only=dept:sales", "dept:sales&only=", "nope:sales&by=nope", "nope:sales&by=",
        "dept:nope&per_option=maybe",
      ] {
        for reader in [ann, bob] {
          expect (only, refusal(reader.get("{results}?only={only}"))) == (only, "400 bad_filter")
        }

        expect stranger.get("{results}?only={only}").status() == 403
      }

      expect stranger.get("{results}?only=dept:sales").status() == 403
      expect refusal(ann.get("{results}?only=dept:sales&by=nope")) == "400 bad_split"
      expect refusal(ann.get("{results}?only=dept:sales&by=")) == "400 bad_split"
      expect refusal(ann.get("{results}?only=dept:sales&per_option=maybe")) == "400 bad_request"
    }

    for only in ["dept:ops", "site:north"] {
      expect refusal(ann.get("{path}/editions/2/results?only={only}")) == "400 bad_filter"
    }

    expect ann.get("{path}/editions/3/results?only=dept:sales").status() == 404
  })
}

test "a bad split is refused, but only once it's known who may read" with scenarios {
  with_server(() => {
    survey = Survey()
    survey.add_site()
    Survey { ann, bob, path } = survey
    stranger = sign_up("cy")
    for results in ["{path}/results", "{path}/editions/2/results"] {
      for by in [
        "used", "score", "each", "nope", "", "Dept", "dept%20", "%00", "%ff", "dept&by=site",
      ] {
        expect refusal(ann.get("{results}?by={by}")) == "400 bad_split"
        expect refusal(bob.get("{results}?by={by}")) == "400 bad_split"
        expect stranger.get("{results}?by={by}").status() == 403
      }

      expect stranger.get("{results}?by=dept").status() == 403
    }

    expect refusal(ann.get("{path}/editions/1/results?by=site")) == "400 bad_split"
    expect ann.get("{path}/editions/3/results?by=site").status() == 404

    inside =
      publish(ann, [question("kids", "list"), section("kid", "kids", [question("tall", "yes_no")])])
    expect refusal(ann.get("{inside}/results?by=tall")) == "400 bad_split"
  })
}

test "per_option is true or false, and nothing else" with scenarios {
  with_server(() => {
    Survey { ann, path, .. } = Survey()
    stranger = sign_up("cy")
    for results in ["{path}/results", "{path}/editions/1/results"] {
      expect ann.get("{results}?per_option=false").body == ann.get(results).body
      expect ann.get("{results}?by=dept&per_option=false").body == ann.get("{results}?by=dept").body
      for value in ["maybe", "", "1", "0", "on", "yes", "TRUE", "true&per_option=true", "%ff"] {
        expect (value, refusal(ann.get("{results}?by=dept&per_option={value}")))
          == (value, "400 bad_request")
        expect stranger.get("{results}?per_option={value}").status() == 403
      }
    }
  })
}

// Five submissions are from Sales, and one is from Legal.
fn Survey.with_small_group() -> Survey {
  survey = Survey.of([question("dept", "choice", options(["sales", "legal"]))])
  survey.add(5, `{"dept":"sales"}`)
  survey.add(1, `{"dept":"legal"}`)
  survey
}

test "a small group is refused only once every parameter is good" with scenarios {
  with_server(() => {
    Survey { bob, path, .. } = Survey.with_small_group()
    legal = "{path}/results?only=dept:legal"
    expect refusal(bob.get(legal)) == "403 small_group"
    expect refusal(bob.get("{legal}&by=")) == "400 bad_split"
    expect refusal(bob.get("{legal}&per_option=maybe")) == "400 bad_request"
    expect refusal(bob.get("{legal}&by=nope&per_option=maybe")) == "400 bad_request"
  })
}

test "a missing edition gets 404 as soon as a parameter has to be looked up in it" with scenarios {
  with_server(() => {
    Survey { bob, path, .. } = Survey.with_small_group()
    missing = "{path}/editions/2/results"
    for (query, expected) in [
      ("x=1", "400 bad_request"),
      ("per_option=maybe", "400 bad_request"),
      ("by=nope&per_option=maybe", "400 bad_request"),
      ("only=%zz", "400 bad_filter"),
      ("by=dept&by=dept", "400 bad_split"),
      ("only=nope", "404 not_found"),
      ("by=nope", "404 not_found"),
      ("only=nope&by=%zz&per_option=maybe", "404 not_found"),
    ] {
      expect (query, refusal(bob.get("{missing}?{query}"))) == (query, expected)
    }
  })
}

test "values that can't be read are refused in the same order, wherever they are in the query"
    with scenarios {
  with_server(() => {
    Survey { bob, path, .. } = Survey.with_small_group()
    for (earlier, later, expected) in [
      ("only=%ff", "by=%ff", "400 bad_filter"),
      ("only=dept:sales&only=dept:sales", "by=%zz", "400 bad_filter"),
      ("only=dept:nope", "per_option=%ff", "400 bad_filter"),
      ("by=dept&by=dept", "per_option=%ff", "400 bad_split"),
      ("by=%zz", "only=dept%3Asales&per_option=maybe", "400 bad_split"),
    ] {
      for query in ["{earlier}&{later}", "{later}&{earlier}"] {
        expect (query, refusal(bob.get("{path}/results?{query}"))) == (query, expected)
      }
    }
  })
}
