// Compares the program with a slow, plain model of the spec, on generated forms and answers. The
// model calls none of the program's code, and knows only shown and hidden.
import json
import ./catalog { Catalog }
import ./editions { Edition }
import ./results { QuestionResult, Results }
import ./samples
import ./sheets { Sent }
import ./submissions
import ./tallies { Tally }

// A form has yes-or-no questions q0 to q2, then a list, then a section with questions q3 to q5. An
// edition may leave out any of the six.
type Slot = Int where 0 <= it < 6

type Rule =
  | is_yes(Slot)
  | is_no(Slot)
  | is_answered(Slot)
  | neither(List<Rule>)
  | each_of(List<Rule>)

type Plan { is_left_out: Bool, required: Bool, rule: Rule? }
type Design { plans: [Plan; 6], section_rule: Rule? }
type Response { outside: [Bool?; 3], items: List<[Bool?; 3]> }

// Makes a generated rule legal, by dropping the parts that refer to anything but `earlier`.
fn legal(rule: Rule, earlier: [Int], depth: Int = 0) -> Rule? {
  match rule {
    :is_yes(slot) | :is_no(slot) | :is_answered(slot) => if earlier.has(slot) { rule } else { none }
    :neither(parts) | :each_of(parts) => {
      kept = parts.filter_map(part => legal(part, earlier, depth + 2))
      if kept.is_empty() or depth >= 8 { return none }
      if rule is :neither(_) { Rule.neither(kept) } else { Rule.each_of(kept) }
    }
  }
}

fn Design.slots(self, low: Int, high: Int) -> List<Int> {
  List.filled_by(high - low, i => low + i).filter(slot => not @plans[slot].is_left_out)
}

fn Design.made_legal(self) -> Design {
  var design = copy self
  for slot, edit plan in design.plans {
    plan.rule = if plan.rule is some(rule) { legal(rule, @slots(0, slot)) } else { none }
  }

  design.section_rule = if @section_rule is some(rule) { legal(rule, @slots(0, 3)) } else { none }
  design
}

fn Rule.written(self) -> Text {
  match self {
    :is_yes(slot) => samples.answer_is("q{slot}", "yes")
    :is_no(slot) => samples.answer_is("q{slot}", "no")
    :is_answered(slot) => samples.answer_is("q{slot}", "answered")
    :neither(parts) =>
      samples.opposite_of(`{"any":[` + parts.map(part => part.written()).join(",") + `]}`)
    :each_of(parts) => `{"all":[` + parts.map(part => part.written()).join(",") + `]}`
  }
}

fn show_if(rule: Rule?) -> Text {
  if rule is some(given) { samples.show_if(given.written()) } else { "" }
}

fn Design.questions(self, low: Int, high: Int) -> List<Text> {
  @slots(low, high).map(slot => {
    samples.question(
      "q{slot}",
      "yes_no",
      ",\"required\":{@plans[slot].required}" + show_if(@plans[slot].rule),
    )
  })
}

fn Design.edition(self) -> Edition {
  // The extra question keeps the section from being empty.
  inside = @questions(3, 6) + [samples.question("note", "text")]
  section = samples.section("each", "list", inside, show_if(@section_rule))
  samples.edition(@questions(0, 3) + [samples.question("list", "list"), section])
}

fn Design.members(self, low: Int, given: [Bool?; 3]) -> List<Text> {
  @slots(low, low + 3).filter_map(slot => given[slot - low].map(answer => "\"q{slot}\":{answer}"))
}

fn Design.sent(self, response: Response) -> Sent {
  list = response.items.map(_ => Text(`"x"`)).join(",")
  entries = response.items.map(item => "\{" + @members(3, item).join(",") + "\}").join(",")
  members = @members(0, response.outside) + ["\"list\":[{list}]", "\"each\":[{entries}]"]
  json.decode<Sent>("\{" + members.join(",") + "\}")
}

// The model starts here.

fn holds(rule: Rule, kept: [Bool?]) -> Bool {
  match rule {
    :is_yes(slot) => kept[slot] == some(true)
    :is_no(slot) => kept[slot] == some(false)
    :is_answered(slot) => kept[slot] is not none
    :neither(parts) => not parts.any(part => holds(part, kept))
    :each_of(parts) => parts.all(part => holds(part, kept))
  }
}

// `events` has a line such as "q1 skipped" for each question, and for each item in the section.
type Modeled { stored: List<Text> = [], missing: List<Text> = [], events: List<Text> = [] }

fn Modeled.ask(edit self, design: Design, prefix: Str, given: [Bool?; 3], edit kept: List<Bool?>) {
  for answer in given {
    (plan, id) = (design.plans[kept.size], "q{kept.size}")
    is_asked =
      not plan.is_left_out and (if plan.rule is some(rule) { holds(rule, kept) } else { true })
    kept.push(if is_asked { answer } else { none })
    if not is_asked {
      @events.push("{id} never_asked")
    } else if answer is some(value) {
      @events.push("{id} answered")
      @stored.push("{prefix}{id} {value}")
    } else {
      @events.push("{id} skipped")
      if plan.required { @missing.push("{prefix}{id} required") }
    }
  }
}

fn model(design: Design, response: Response) -> Modeled {
  var modeled = Modeled {}, outside = List<Bool?>()
  modeled.ask(design, "", response.outside, edit outside)
  if design.section_rule is some(rule) and not holds(rule, outside) { return modeled }
  for at, item in response.items {
    var kept = copy outside
    modeled.ask(design, "each[{at}].", item, edit kept)
  }

  modeled
}

// The model ends here.

fn stored_lines(answers: submissions.Answers) -> List<Text> {
  var lines = answers.values.filter_map((id, answer) => if answer is :yes_no(value) {
    some("{id} {value}")
  } else {
    none
  })

  for at, entry in answers.entries.get("each") else [] {
    lines += entry.map((id, answer) => "each[{at}].{id} {answer.as_sent().json()}")
  }

  lines
}

test "submissions and their totals agree with the model" (history: List<(Design, List<Response>)>) {
  var catalog = Catalog {}, tallies = List<Tally>(), events = List<Text>(), count = 0
  for (generated, responses) in history {
    design = generated.made_legal()
    edition = design.edition()
    var tally = Tally(edition)
    for long in responses {
      response = Response { ..long, items: copy long.items.first_items(100) }
      modeled = model(design, response)
      match submissions.review(edition, design.sent(response)) {
        :refused(found) => {
          // The model takes a missing answer as skipped, so it may go on to want ones that the
          // program is still undecided about. They agree on the first, and on whether there's any.
          places = samples.places(found)
          expect places.first() == modeled.missing.first()
          expect places.all(place => modeled.missing.has(place))
        }
        :accepted(accepted) => {
          expect modeled.missing == [] and stored_lines(accepted.answers()) == modeled.stored
          tally.add(accepted)
          events += modeled.events
          count += 1
        }
      }
    }

    catalog.add(edition.items)
    tallies.push(tally)
  }

  results = Results.of(catalog, tallies)
  expect results.submissions == count
  for row in results.questions + results.sections.flat_map(section => section.questions) {
    if not row.id.starts_with("q") { continue }
    expect [row.answered, row.skipped, row.never_asked]
      == ["answered", "skipped", "never_asked"].map(
        word => events.count(event => event == "{row.id} {word}")
      )
  }
}
