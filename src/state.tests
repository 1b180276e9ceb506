// These tests break each rule in `State.rules` on purpose. The routes never do, so nothing else
// would notice if a rule were weakened or removed.
import bytes
import json
import random
import sim
import tasks
import ./drawn
import ./samples { edition, question }
import ./sheets { Sent }

fn blank() -> Accepted {
  :accepted(accepted) =
    submissions.review(edition([question("a", "text")]), Map()) else panic("nothing is required")
  accepted
}

// Returns whether the rules let `user_id` make this edit, starting from a State in which Ann has
// a form with one submission. `make_edit` is given the form's id.
fn is_allowed(user_id: Str, make_edit: fn(edit State, Str)) -> Bool {
  var before = State {}, first = saved_state.fake_tx("ann", Moment.epoch())
  id = before.add_form(edit first, edition([question("a", "text")]))
  _ = before.add_submission(edit first, id, 1, blank())
  var after = copy before, tx = saved_state.fake_tx(user_id, Moment.epoch())
  make_edit(edit after, id)
  saved_state.run_rules(before, after, edit tx)
  tx.broken_rule is none
}

fn renumber(edit state: State, id: Str) { _ = state.forms.update(id, form => form.latest = 2) }

fn give_to_bo(edit state: State, id: Str) { _ = state.forms.update(id, form => form.owner = "bo") }

test "a form is changed only by its owner, and stays theirs" {
  expect is_allowed("ann", renumber)
  expect not is_allowed("bo", renumber)
  expect not is_allowed(each("ann", "bo"), give_to_bo)
  expect not is_allowed("ann", (state, id) => state.forms.remove(id))
}

test "only a form's owner publishes its editions" {
  expect is_allowed("ann", (state, id) => state.editions.put((id, 2), edition([])))
  expect not is_allowed("bo", (state, id) => state.editions.put((id, 2), edition([])))
}

test "an edition is never changed or removed" {
  expect not is_allowed("ann", (state, id) => state.editions.put((id, 1), edition([])))
  expect not is_allowed("ann", (state, id) => state.editions.remove((id, 1)))
}

test "a submission is never changed or removed" {
  expect not is_allowed("ann", (state, _) => state.submissions.clear())
  expect not is_allowed("ann", (state, _) => {
    _ = state.submissions.update(state.submissions.all().keys()[0], row => row.at += 1h)
  })
}

test "each submission is counted once, for its own edition" {
  expect is_allowed("bo", (state, id) => {
    var tx = saved_state.fake_tx("bo", Moment.epoch() + 1h)
    _ = state.add_submission(edit tx, id, 1, blank())
  })

  expect not is_allowed("bo", (state, id) => {
    _ = state.tallies.update((id, 1), tally => tally.add_from_review(blank()))
  })

  expect not is_allowed("bo", (state, id) => {
    state.submissions.put("new", Submission {
      form: id,
      edition: 1,
      at: Moment.epoch(),
      answers: blank().answers,
    })
  })
}

test "a form has at most 250 editions" {
  var state = State {}, tx = saved_state.fake_tx("ann", Moment.epoch())
  id = state.add_form(edit tx, edition([]))
  owning = access.as_owner(state, "ann", id)
  for number in 2..=250 { expect state.add_edition(owning, edition([])) == number }
  expect state.add_edition(owning, edition([])) fails error.Error { status: 409, .. }
}

test "a form has at most 1,000 analysts" {
  var state = State {}, tx = saved_state.fake_tx("ann", Moment.epoch())
  id = state.add_form(edit tx, edition([]))
  owning = access.as_owner(state, "ann", id)
  for i in 0..1_000 { state.add_analyst(owning, "id{i}", "name{i}") }
  state.add_analyst(owning, "id0", "name0")
  expect state.add_analyst(owning, "more", "more") fails error.Error { status: 409, .. }
}

test "a member who has used their storage can't add more, and others still can" {
  var state = State {}, ann = saved_state.fake_tx("ann", Moment.epoch())
  var bo = saved_state.fake_tx("bo", Moment.epoch() + 1h)
  id = state.add_form(edit ann, edition([question("a", "text")]))

  // This leaves room for just one submission with no answers.
  state.bytes_used.put("ann", member_quota - row_overhead - memory_of(blank().answers))
  _ = state.add_submission(edit ann, id, 1, blank())
  expect state.add_submission(edit ann, id, 1, blank()) fails error.Error { status: 409, .. }
  expect state.add_form(edit ann, edition([])) fails error.Error { status: 409, .. }
  owning = access.as_owner(state, "ann", id)
  expect state.add_edition(owning, edition([])) fails error.Error { status: 409, .. }
  _ = state.add_submission(edit bo, id, 1, blank())
}

// This measures the whole State, so it covers whichever tables an edition or a submission adds to.
test "a member is charged for all the memory that they take, and little more" (seed: Int) {
  var state = State {}, tx = saved_state.fake_tx("ann", Moment.epoch()), rng = random.new(seed)
  var id = "", rows = 0
  for number in 1..=3 {
    next = drawn.accepted_edition(edit rng)
    if number == 1 {
      id = state.add_form(edit tx, next)
    } else {
      _ = state.add_edition(access.as_owner(state, "ann", id), next)
    }

    count = rng.below(5)
    for _ in 0..count {
      accepted = drawn.accepted_submission(edit rng, next)
      _ = state.add_submission(edit tx, id, number, accepted)
    }

    rows += 1 + count
    (taken, charged) = (measured(state) - measured(State {}), state.bytes_used.get("ann") else 0)
    expect taken <= charged <= taken + 1_024 * rows
  }
}

// If a respondent paid for it, their quota could tell them whether anyone had chosen an option.
test "a form's owner is charged as its totals grow, and that never turns a respondent away" {
  ids = List.filled_by(100, i => "option_{i}")
  options = ids.map(id => `{"id":"` + id + `","label":"An option"}`).join(",")
  first = edition([question("a", "choices", `,"options":[` + options + "]")])
  :accepted(all_chosen) = submissions.review(
    first,
    json.decode<Sent>(json.object().put("a", ids).finish()),
  ) else panic("every option may be chosen")

  var state = State {}, ann = saved_state.fake_tx("ann", Moment.epoch())
  id = state.add_form(edit ann, first)
  state.bytes_used.put("ann", member_quota)
  blank_size = memory_of(state.tally(id, 1))
  for at, name in ["bo", "cy"] {
    var tx = saved_state.fake_tx(name, Moment.epoch() + 1h * (at + 1))
    _ = state.add_submission(edit tx, id, 1, all_chosen)
  }

  growth = memory_of(state.tally(id, 1)) - blank_size
  expect growth > row_overhead and state.bytes_used.get("ann") == member_quota + growth
  expect state.bytes_used.get("bo") == state.bytes_used.get("cy")
}

fn measured(state: State) -> Int {
  bytes.memory_size(state) else panic("a State can be measured")
}

// Returns whether `blank()` is stored in a form that has just this item.
fn takes_blank(item: Text) -> Bool {
  tasks.isolated(() => {
    var state = State {}, tx = saved_state.fake_tx("ann", Moment.epoch())
    id = state.add_form(edit tx, edition([item]))
    _ = state.add_submission(edit tx, id, 1, blank())
    true
  }) catch tasks.StopReport(_) {
    false
  }
}

test "answers are only stored under the edition that they were reviewed against" {
  expect takes_blank(question("a", "text"))
  sim.allow_panics(1)
  expect not takes_blank(question("a", "text", samples.required))
}

test "a key from before keys were remembered is still taken for a repeat" {
  var state = State {}, tx = saved_state.fake_tx("ann", Moment.epoch())
  id = state.add_form(edit tx, edition([question("a", "text")]))
  _ = state.add_submission(edit tx, id, 1, blank())
  expect not state.key_saved_other(retry_key("ann", "1"), id, 1, blank())
}

fn reply_to(state: State, analyzing: Analyzing, wanted: Wanted) -> Text {
  state.breakdown(analyzing, :all_editions, wanted).encoded(wanted)
}

// Returns a State in which Ann has a drawn form with a few submissions, its id and its edition.
fn drawn_state(seed: Int) -> (State, Text, Edition) {
  var state = State {}, tx = saved_state.fake_tx("ann", Moment.epoch()), rng = random.new(seed)
  first = drawn.accepted_edition(edit rng)
  id = state.add_form(edit tx, first)
  for _ in 0..rng.below(8) {
    accepted = drawn.accepted_submission(edit rng, first)
    _ = state.add_submission(edit tx, id, 1, accepted)
  }

  (state, id, first)
}

// The limits bound how many questions and options a form has. So if editions that add none take no
// more memory to read, no form is too large.
test "the results of 250 editions are read in the memory of 20" (seed: Int) {
  var (state, id, first) = drawn_state(seed)
  var tx = saved_state.fake_tx("ann", Moment.epoch() + 1h), rng = random.new(seed)
  accepted = drawn.accepted_submission(edit rng, first)
  for number in 2..=max_editions {
    _ = state.add_edition(access.as_owner(state, "ann", id), first)
    _ = state.add_submission(edit tx, id, number, accepted)
  }

  analyzing = access.as_analyst(state, "ann", id)
  by: Text? = if first.questions().any(asked => asked.id == "yes_no") { "yes_no" } else { none }
  filter = by.map(question => Filter { question, option: "yes" })
  limits = tasks.Limits { memory: 20 * (memory_of(first) + state.memory_of_tally(id, 2)) }
  counted =
    tasks.isolated(limits: limits, () => state.results(analyzing, :all_editions).submissions)
  expect counted == state.submissions.size()
  _ = tasks.isolated(limits: limits, () => reply_to(state, analyzing, Wanted {
    filter,
    by,
    per_option: true,
  }))
}

test "a breakdown is refused just when it's over the limit, to the byte" (seed: Int) {
  (state, id, first) = drawn_state(seed)
  analyzing = access.as_analyst(state, "ann", id)
  by: Text? = if first.questions().any(asked => asked.id == "choice") { "choice" } else { none }
  wanted = Wanted { by, per_option: true }
  reply = reply_to(state, analyzing, wanted)
  expect reply_to(state, analyzing, Wanted { ..wanted, max_size: reply.size }) == reply
  expect reply_to(state, analyzing, Wanted {
    ..wanted,
    max_size: reply.size - 1,
  }) fails error.Error { status: 400, .. }

  // One that's far too large is refused before it's been built.
  expect state.breakdown(analyzing, :all_editions, Wanted {
    ..wanted,
    max_size: reply.size / 3,
  }) fails error.Error { status: 400, .. }
}

// The totals of all the submissions may well be over a limit that one group's are within.
test "a filtered reply is refused by its own size, to the byte" (seed: Int, per_option: Bool) {
  (state, id, first) = drawn_state(seed)
  analyzing = access.as_analyst(state, "ann", id)
  for asked in first.questions().filter(asked => asked.kind.value is :yes_no) {
    for by in [none, some(Text(asked.id))] {
      wanted = Wanted { filter: Filter { question: asked.id, option: "yes" }, by, per_option }
      reply = reply_to(state, analyzing, wanted)
      expect reply_to(state, analyzing, Wanted { ..wanted, max_size: reply.size }) == reply
      expect reply_to(state, analyzing, Wanted {
        ..wanted,
        max_size: reply.size - 1,
      }) fails error.Error { status: 400, .. }
    }
  }
}
