// Writes that are sent with a retry key, in the `idempotency-key` header.
import json
import random
import tasks
import server/scenarios { Reply, TestClient, kill, start, stored_rows, wait }
import server/two_worlds
import ../drawn
import ../main { with_server }
import ../model
import ../samples { answer_is, form, options, question, show_if }
import ./helpers { Published, publish, refusal, sign_up, staff_items, submit }

test "a key is used up by its member's first saved submission, on every form" with scenarios {
  with_server(() => {
    (ann, bo) = (sign_up("ann"), sign_up("bo"))
    items = [question("n", "number")]
    (first, second) = (publish(ann, items), publish(ann, items))
    client = bo.with_header("idempotency-key", "once")
    expect submit(client, first, `{"n":"one"}`).status() == 422
    expect submit(client, first, `{"n":1}`).status() == 201

    for path in [first, second] {
      expect submit(client, path, `{"n":2}`).text_at("error") == "key_reused"
      expect submit(client, path, `{"n":"two"}`).status() == 422
    }

    expect submit(ann.with_header("idempotency-key", "once"), first, `{"n":4}`).status() == 201
    expect ann.get("{first}/results").int_at("questions.0.numbers.sum") == 5
    expect ann.get("{second}/results").int_at("submissions") == 0
  })
}

test "only a repeat of the saved submission is told that it's already done" with scenarios {
  with_server(() => {
    (ann, bob, cy) = (sign_up("ann"), sign_up("bob"), sign_up("cy"))
    (a, b) = (publish(ann, staff_items()), publish(ann, staff_items()))
    client = cy.with_header("idempotency-key", "1")
    expect submit(client, a, `{"pay":1}`).status() == 201
    for _ in 0..2 {
      expect refusal(submit(client, a, `{"pay":1}`)) == "409 already_done"
      expect refusal(submit(client, a, `{"pay":2}`)) == "409 key_reused"
      expect refusal(submit(client, b, `{"pay":1}`)) == "409 key_reused"
      expect submit(client, a, `{"pay":"x"}`).status() == 422
      kill()
      start([])
    }

    expect ann.post("{a}/editions", form(staff_items())).status() == 201
    expect refusal(submit(client, a, `{"pay":1}`)) == "409 already_done"
    expect refusal(submit(client, a, `{"pay":1}`, edition: 2)) == "409 key_reused"
    expect ann.get("{a}/results").int_at("submissions") == 1
    expect ann.get("{b}/results").int_at("submissions") == 0
    expect submit(bob.with_header("idempotency-key", "1"), b, `{"pay":1}`).status() == 201
  })
}

test "a repeat may write its numbers and order its names differently, but not its choices"
    with scenarios {
  with_server(() => {
    (ann, cy) = (sign_up("ann"), sign_up("cy").with_header("idempotency-key", "1"))
    path = publish(ann, [question("n", "number"), question("c", "choices", options(["a", "b"]))])
    expect submit(cy, path, `{"n":10,"c":["a","b"]}`).status() == 201
    expect refusal(submit(cy, path, `{"n":10.0,"c":["a","b"]}`)) == "409 already_done"
    expect refusal(submit(cy, path, `{"c":["a","b"],"n":1e1}`)) == "409 already_done"
    expect refusal(submit(cy, path, `{"n":10,"c":["b","a"]}`)) == "409 key_reused"
    expect ann.get("{path}/results").int_at("submissions") == 1
  })
}

test "answers to hidden questions play no part in telling a repeat" with scenarios {
  with_server(() => {
    (ann, cy) = (sign_up("ann"), sign_up("cy").with_header("idempotency-key", "1"))
    path = publish(ann, staff_items(show_if(answer_is("dept", "chosen", `,"option":"legal"`))))
    expect submit(cy, path, `{"dept":"sales","pay":1}`).json_at("dropped") == `["pay"]`
    expect refusal(submit(cy, path, `{"pay":2,"dept":"sales"}`)) == "409 already_done"
    expect refusal(submit(cy, path, `{"dept":"sales"}`)) == "409 already_done"
    expect refusal(submit(cy, path, `{"dept":"ops","pay":1}`)) == "409 key_reused"
    expect ann.get("{path}/results").int_at("submissions") == 1
  })
}

test "a key that was used on another route, or is blank, saves no submission" with scenarios {
  with_server(() => {
    ann = sign_up("ann")
    keyed = ["1", "2", "3", " "].map(key => ann.with_header("idempotency-key", key))
    path = publish(keyed[0], staff_items())
    expect keyed[1].put("{path}/analysts/ann", "").status() == 204
    for client in keyed[..2] {
      expect refusal(submit(client, path, `{}`)) == "409 key_reused"
    }

    expect submit(keyed[2], path, `{}`).status() == 201
    expect refusal(keyed[2].post("/forms", form([]))) == "409 key_reused"
    expect refusal(submit(keyed[3], path, `{}`)) == "400 odd_key"
    expect ann.get("{path}/results").int_at("submissions") == 1
  })
}

// What a key saved, and at which minute. `stored` is the form, the edition and the answers' lines.
data KeyedSubmission { minute: Int, stored: (Int, Int, List<Text>) }

// The two forms are alike, and so are their editions, so the same answers suit them all.
test "a keyed submission is called done just when it's stored, and is stored once" (seed: Int)
    with scenarios {
  set_time_limit(120s)
  with_server(() => {
    members = [sign_up("ann"), sign_up("bo")]
    var rng = random.new(seed), saved = Map<(Int, Int), KeyedSubmission>(), minute = 0
    draft = drawn.draft(edit rng)
    body = json.encode_deep(draft)
    var forms = List.filled_by(2, _ => Published {
      path: "/forms/{members[0].post("/forms", body).text_at("id")}",
      editions: [draft.items],
    })

    all_sent = List.filled_by(2, _ => drawn.answers(edit rng, draft.items, 0.0))
    for _ in 0..40 {
      at = rng.below(2)
      edit chosen = forms[at]
      match rng.below(16) {
        0 => {
          kill()
          start([])
        }
        1 => {
          expect members[0].post("{chosen.path}/editions", body).status() == 201
          chosen.editions.push(draft.items)
        }
        2 | 3 => {
          // These land on both sides of a day, and never add up to exactly one.
          minutes = [2, 1_439, 1_441, 3_000][rng.below(4)]
          wait(1m * minutes)
          minute += minutes
        }
        else => {}
      }

      (member, key, edition) = (rng.below(2), rng.below(2), rng.between(1, chosen.editions.size))
      sent = all_sent[rng.below(2)]
      lines = model.expected(draft.items, sent).stored.sorted()
      client = members[member].with_header("idempotency-key", "{key}")
      reply = submit(client, chosen.path, sent.json(), edition)
      if saved.get((member, key)) is some(first) and minute - first.minute < 1_440 {
        is_same = first.stored == (at, edition, lines)
        expect refusal(reply) == if is_same { "409 already_done" } else { "409 key_reused" }
        expect reply.header("x-key-conflict") == reply.text_at("error")
      } else if edition < chosen.editions.size {
        expect refusal(reply) == "409 old_edition"
      } else {
        expect reply.status() == 201
        saved[(member, key)] = KeyedSubmission { minute, stored: (at, edition, lines) }
        chosen.stored.push(lines)
      }
    }

    for published in forms { published.check(members[0]) }
  })
}

test "of rivals for one key, one is stored, and no other is called done, whatever fails"
    with scenarios {
  with_server(() => {
    ann = sign_up("ann")
    (path, client) = (publish(ann, staff_items()), ann.with_header("idempotency-key", "1"))
    sent: List<Text> = [`{"pay":1}`, `{"pay":2}`, `{"pay":1}`]
    replies = simulate(() => tasks.map_index(3, i => submit(client, path, sent[i])))
    retries = tasks.map_index(3, i => submit(client, path, sent[i]))

    saved = ann.get("{path}/submissions")
    expect saved.int_at("submissions.size") == 1
    for i, answers in sent {
      is_stored = answers == saved.json_at("submissions.0.answers")
      expect retries[i].end is :status(201 | 409)
      for reply in [replies[i], retries[i]] {
        if reply.end is :status(201) { expect is_stored }
        if reply.end is :status(409) {
          expect reply.text_at("error") == if is_stored { "already_done" } else { "key_reused" }
        }
      }
    }
  })
}

// This runs many times, with a crash, a power loss, a full disk or a failed sync at each step.
test "whatever fails, an accepted submission is kept, and a retry doesn't count twice"
    with scenarios {
  with_server(() => {
    ann = sign_up("ann")
    path = publish(ann, [question("n", "number")])
    clients = List.filled_by(3, i => ann.with_header("idempotency-key", "key-{i}"))
    replies = simulate(() => tasks.map_index(3, i => submit(clients[i], path, `{"n":1}`)))

    saved = ann.get("{path}/submissions")
    for reply in replies {
      if reply.end is :status(201) { expect saved.contains(reply.text_at("id")) }
    }

    // A client that got no reply can't tell if its submission was saved, so it tries again.
    retries = tasks.map_index(3, i => submit(clients[i], path, `{"n":1}`))
    done_before = saved.int_at("submissions.size")
    expect retries.count(reply => reply.status() == 201) == 3 - done_before
    expect retries.count(
      reply => reply.status() == 409 and reply.text_at("error") == "already_done"
    ) == done_before
    expect ann.get("{path}/submissions").int_at("submissions.size") == 3
    expect ann.get("{path}/results").int_at("questions.0.numbers.sum") == 3
  })
}

test "editions that agree are all published, even at once, and a retry isn't published twice"
    with scenarios {
  with_server(() => {
    ann = sign_up("ann")
    path = publish(ann, [])
    clients = List.filled_by(3, i => ann.with_header("idempotency-key", "key-{i}"))
    drafts = List.filled_by(3, i => form([question("same", "text"), question("q{i}", "date")]))
    numbers = simulate(only: [], () => {
      tasks.map_index(3, i => clients[i].post("{path}/editions", drafts[i]).int_at("edition"))
    })

    expect numbers.sorted() == [2, 3, 4]
    for i in 0..3 {
      expect clients[i].post("{path}/editions", drafts[i]).int_at("edition") == numbers[i]
    }

    expect ann.get(path).int_at("edition") == 4
  })
}

// Whoever has the data folder can start a server on it, and try each answer under the same key.
test "a retry can't be used to guess a dropped answer" with scenarios {
  with_server(() => {
    ann = sign_up("ann").with_header("idempotency-key", "once")
    path = publish(sign_up("bo"), [
      question("ill", "yes_no"),
      question("serious", "yes_no", show_if(answer_is("ill", "yes"))),
    ])

    (sent, other) = (`{"ill":false,"serious":true}`, `{"ill":false,"serious":false}`)
    expect submit(ann, path, sent).status() == 201
    kill()
    start([])
    expect submit(ann, path, sent).body == submit(ann, path, other).body
  })
}

test "who sent a keyed submission is forgotten after two days" with scenarios {
  with_server(() => {
    (ann, cy) = (sign_up("ann"), sign_up("cy"))
    path = publish(ann, staff_items())
    for client in [cy, cy.with_header("idempotency-key", "x".repeat(10_000))] {
      expect submit(client, path, `{}`).status() == 201
    }

    wait(47h)
    expect stored_rows("key_uses").size == 1
    wait(2h)
    expect stored_rows("key_uses").size == 0
    expect ann.get("{path}/results").int_at("submissions") == 2
  })
}

// `two_worlds` wants somebody to read something different, so the sender also signs another form.
fn submit_and_sign(sender: TestClient, path: Str, other: Str) -> Reply {
  expect submit(sender.with_header("idempotency-key", "1"), path, `{"pay":1}`).status() == 201
  submit(sender, other, json.object().put("who", sender.name).finish())
}

// Ann sends the submission in one world, and Cy in the other. Bo owns the form, and Di analyzes it.
test "neither an owner nor an analyst can tell who sent a keyed submission" with scenarios {
  set_time_limit(120s)
  two_worlds.run(with_server, worlds => {
    (ann, bo, cy, di) = (sign_up("ann"), sign_up("bo"), sign_up("cy"), sign_up("di"))
    (path, own) = (publish(bo, staff_items()), publish(ann, [question("who", "text")]))
    expect bo.put("{path}/analysts/di", "").status() == 204
    reply = worlds.secretly_either(
      owner: ann,
      outsiders: [bo, di],
      () => submit_and_sign(ann, path, own),
      () => submit_and_sign(cy, path, own),
    )

    expect reply.status() == 201
  })
}
