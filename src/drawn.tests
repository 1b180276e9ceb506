// Draws legal forms, and answers to them that are often wrong. Values come from small pools, so
// that answers often land on a limit, or on what a condition looks for.
import format
import json { Tree }
import random { Rng }
import time
import ./catalog { Catalog }
import ./conditions { Chosen, Condition, DateRange, ExactText, Expected, NumberRange, Test }
import ./editions { Draft, Edition, Item }
import ./number { Number }
import ./questions {
  ChoiceRules, ChoicesRules, DateRules, Kind, ListRules, NumberRules, Option, Question, TextRules,
  Type,
}
import ./sections { Section }
import ./sheets { Sent }
import ./submissions { Accepted }

const words: List<Text> = ["é", "Al", "al", "Bea", "Al "]
const colors: List<Text> = ["red", "green", "blue"]

fn pick<T: Copy>(edit rng: Rng, pool: [T]) -> T { pool[rng.below(pool.size)] }

// Returns some of the pool, in any order, and at least one.
fn some_of<T: Copy>(edit rng: Rng, pool: [T]) -> List<T> {
  var shuffled = copy pool
  rng.shuffle(edit shuffled)
  shuffled.truncate(1 + rng.below(pool.size))
  shuffled
}

fn maybe<T: Copy>(edit rng: Rng, value: T) -> T? {
  if rng.chance(0.5) { value } else { none }
}

fn whole(n: Int) -> Number { Number { units: n * 10_000 } }

fn day(n: Int) -> time.Date { time.Date.of(2027, 1, n) else panic("that's a date") }

// An id says its question's type and section, so any draft can follow any other as an edition.
pub fn draft(edit rng: Rng) -> Draft {
  var items = List<Item>(), earlier = List<Question>(), lists = List<Text>()
  for answer_type in some_of(edit rng, Type.all.flat_map(each_type => [each_type, each_type])) {
    is_second = earlier.any(asked => asked.id == answer_type.name)
    id = if is_second { "other_{answer_type.name}" } else { Text(answer_type.name) }
    asked = question(edit rng, id, answer_type, earlier)
    items.push(:question(asked))
    earlier.push(asked)

    // Each list can have two sections, anywhere after it.
    if answer_type is :list | :choices { lists += ["a_{id}", "b_{id}"] }
    while not lists.is_empty() and rng.chance(0.3) {
      items.push(:section(section(edit rng, lists.remove(rng.below(lists.size)), earlier)))
    }
  }

  Draft { title: "A form", items }
}

// `earlier` has what the form's earlier editions asked.
pub fn accepted_edition(edit rng: Rng, earlier: Catalog = Catalog {}) -> Edition {
  :accepted(edition) = Edition.of(draft(edit rng), earlier) else panic("a legal form is refused")
  edition
}

fn section(edit rng: Rng, id: Str, outside: [Question]) -> Section {
  var earlier = copy outside
  for answer_type in some_of(edit rng, Type.all).first_items(4) {
    earlier.push(question(edit rng, "{id}_{answer_type.name}", answer_type, earlier))
  }

  Section {
    id,
    label: "A section",
    for_each: id["a_".size..],
    show_if: show_if(edit rng, outside),
    questions: earlier[outside.size..],
  }
}

fn question(edit rng: Rng, id: Str, answer_type: Type, earlier: [Question]) -> Question {
  Question {
    id,
    label: "A question",
    required: rng.chance(0.3),
    show_if: show_if(edit rng, earlier),
    kind: format.Flat { value: kind(edit rng, answer_type) },
  }
}

fn kind(edit rng: Rng, answer_type: Type) -> Kind {
  options = some_of(edit rng, colors).map(id => Option { id, label: "An option" })
  min_items = rng.between(1, min(2, options.size))
  max_items = rng.between(min_items, 3)
  match answer_type {
    :text => :text(TextRules { max_length: rng.between(1, 3) })
    :number => :number(NumberRules {
      min: maybe(edit rng, whole(0)),
      max: maybe(edit rng, whole(2)),
      whole: rng.chance(0.3),
    })
    :date => :date(DateRules { min: maybe(edit rng, day(2)), max: maybe(edit rng, day(4)) })
    :yes_no => :yes_no
    :choice => :choice(ChoiceRules { options })
    :choices => :choices(ChoicesRules { options, min_items, max_items })
    :list => :list(ListRules { min_items, max_items })
  }
}

fn show_if(edit rng: Rng, earlier: [Question]) -> Condition? {
  if earlier.is_empty() or rng.chance(0.4) { none } else { condition(edit rng, earlier, 1) }
}

fn condition(edit rng: Rng, earlier: [Question], depth: Int) -> Condition {
  if depth == 4 or rng.chance(0.5) {
    // This favors the latest questions, which makes chains of conditions.
    target = pick(edit rng, earlier + earlier.last_items(2))
    return :test(Test {
      question: target.id,
      expected: format.Flat { value: expected(edit rng, target.kind.value) },
    })
  }

  var parts = List<Condition>()
  for _ in 0..rng.between(1, 3) { parts.push(condition(edit rng, earlier, depth + 1)) }
  match rng.below(3) {
    0 => :all(parts)
    1 => :any(parts)
    else => :opposite(Box.of(parts[0]))
  }
}

fn expected(edit rng: Rng, asked: Kind) -> Expected {
  if rng.chance(0.2) { return :answered }
  low = rng.between(0, 2)
  high = rng.between(low, 2)
  match asked {
    :text(_) => :text(ExactText { equals: pick(edit rng, words) })
    :number(_) =>
      :number(NumberRange { min: maybe(edit rng, whole(low)), max: maybe(edit rng, whole(high)) })
    :date(_) =>
      :date(DateRange { min: maybe(edit rng, day(2 + low)), max: maybe(edit rng, day(2 + high)) })
    :yes_no => if rng.chance(0.5) { :yes } else { :no }
    :choice(_) | :choices(_) => :chosen(Chosen { option: pick(edit rng, asked.options()).id })
    :list(_) => :answered
  }
}

// Returns an object with answers to these items, whether or not they're shown. `slips` is the
// chance of a mistake at each place, and with 0 the answers have no problems.
pub fn answers(edit rng: Rng, items: [Item], slips: F64) -> Tree {
  var sent = json.from_members([])
  if rng.chance(slips) {
    _ = sent.put(pick(edit rng, ["typo"[..], "list", "a_list_text"]), :null)
  }

  for item in items {
    (id, value) = match item {
      :question(asked) => (asked.id, answer(edit rng, asked, slips))
      :section(repeated) => {
        count = sent.list_at(repeated.for_each)?.size else 0
        (repeated.id, entries(edit rng, repeated, count, slips))
      }
    }

    if value is not :null or rng.chance(0.5) { _ = sent.put(id, value) }
  }

  sent
}

pub fn accepted_submission(edit rng: Rng, edition: Edition) -> Accepted {
  sent = json.decode<Sent>(answers(edit rng, edition.items, 0.0).json())
  :accepted(accepted) = submissions.review(edition, sent) else panic("it has no slips")
  accepted
}

fn entries(edit rng: Rng, repeated: Section, item_count: Int, slips: F64) -> Tree {
  if rng.chance(slips) { return anything(edit rng) }
  items = repeated.questions.map(asked => Item.question(asked))
  var all = List<Tree>()
  for _ in 0..if item_count == 0 or rng.chance(slips) { rng.below(4) } else { item_count } {
    all.push(if rng.chance(slips) { anything(edit rng) } else { answers(edit rng, items, slips) })
  }

  :list(all)
}

fn answer(edit rng: Rng, asked: Question, slips: F64) -> Tree {
  if rng.chance(slips) { return anything(edit rng) }
  if not asked.required and rng.chance(0.25) { return parsed(edit rng, ["null", `" "`, "[]"]) }

  // A near miss has the right type, and may be outside the limits.
  is_near_miss = rng.chance(slips)
  match asked.kind.value {
    :text(rules) => :text(
      pick(edit rng, words.filter(word => is_near_miss or word.char_count() <= rules.max_length))
    )
    :number(rules) => {
      var pool: List<Str> = ["0", "1", "2.0"]
      if is_near_miss or (rules.min is none and not rules.whole) { pool += ["-1", "-0.0001"] }
      if is_near_miss or (rules.max is none and not rules.whole) { pool += ["3", "2.5"] }
      parsed(edit rng, pool)
    }
    :date(_) => :text("{day(if is_near_miss { rng.between(1, 5) } else { rng.between(2, 4) })}")
    :yes_no => :bool(rng.chance(0.5))
    :choice(rules) => :text(pick(edit rng, rules.options).id)
    :choices(rules) => {
      var ids = rules.options.map(option => Tree.text(option.id))
      rng.shuffle(edit ids)
      :list(ids.first_items(rng.between(rules.min_items, rules.max_items)))
    }
    :list(rules) => :list(
      List.filled(rng.between(rules.min_items, rules.max_items), Tree.text(pick(edit rng, words)))
    )
  }
}

fn anything(edit rng: Rng) -> Tree {
  parsed(edit rng, [
    "null",
    `""`,
    "[]",
    `{}`,
    "false",
    "0.00001",
    "1e13",
    `"pink"`,
    `"2027-02-30"`,
    `["red"]`,
    `["red","pink","red"]`,
    `["green",7," ","blue"]`,
  ])
}

fn parsed(edit rng: Rng, pool: [Str]) -> Tree {
  Tree.read_json(pick(edit rng, pool)) else panic("that's JSON")
}
