// A slow, plain model of the spec and NOTES.md, which says what has to come of a submission. It
// reads the program's records, but calls none of its code.
import json { Tree }
import random
import time
import ./conditions { Condition, Expected }
import ./drawn
import ./editions { Edition, Item }
import ./questions { Kind, Option, Question }
import ./samples
import ./sections { Section }
import ./sheets { Sent }
import ./submissions

// What has come of the questions so far. `open` has those that wait for a correction, and `good`
// has each answer that's within its limits, even an open one.
type Known {
  answers: Map<Text, Tree> = Map(),
  open: Set<Text> = Set(),
  good: Map<Text, Tree> = Map(),
}

// Returns whether the condition is `wanted`, without waiting for any correction.
fn Known.surely(self, condition: Condition, wanted: Bool) -> Bool {
  match condition {
    :test(test) => not @open.has(test.question)
      and (@answers.get(test.question) is some(value) and passes(value, test.expected.value))
        == wanted
    :all(parts) if wanted => parts.all(part => @surely(part, true))
    :all(parts) => parts.any(part => @surely(part, false))
    :any(parts) if wanted => parts.any(part => @surely(part, true))
    :any(parts) => parts.all(part => @surely(part, false))
    :opposite(inner) => @surely(inner, not wanted)
  }
}

fn Known.shows(self, show_if: Condition?) -> Bool {
  if show_if is some(condition) { @surely(condition, true) } else { true }
}

fn Known.hides(self, show_if: Condition?) -> Bool {
  show_if is some(condition) and @surely(condition, false)
}

fn passes(value: Tree, expected: Expected) -> Bool {
  match expected {
    :answered => true
    :yes => value == :bool(true)
    :no => value == :bool(false)
    :chosen(wanted) =>
      value == :text(wanted.option) or (value is :list(ids) and ids.has(:text(wanted.option)))
    :text(wanted) => value == :text(wanted.equals)
    :number(range) =>
      units_of(value) is some(units) and off_limits(units, range.min?.units, range.max?.units) == []
    :date(range) => date_of(value) is some(date) and off_limits(date, range.min, range.max) == []
  }
}

// A float is exact enough for the numbers that are drawn.
pub fn units_of(value: Tree) -> Int? {
  scaled = (try value.as_float()) * 10_000.0
  if scaled != scaled.round() or scaled.abs() > 1e16 { none } else { scaled.to_int() }
}

fn date_of(value: Tree) -> time.Date? { time.Date.read(try value.as_text()) }

fn is_blank(value: Tree) -> Bool {
  value == :null or value == :list([]) or (value is :text(text) and text.is_blank())
}

// Each of these returns the ends of lines such as "likes[1] unknown_option".
fn when(is_wrong: Bool, problem: Str) -> List<Text> {
  if is_wrong { [problem] } else { [] }
}

fn off_limits<T: Ordered + Copy>(value: T, low: T?, high: T?) -> List<Text> {
  when(value < (low else value), " below_min") + when(value > (high else value), " above_max")
}

fn off_count(count: Int, low: Int, high: Int) -> List<Text> {
  when(count < low, " too_few") + when(count > high, " too_many")
}

fn off_options(id: Str, options: [Option], place: Str) -> List<Text> {
  when(options.all(option => option.id != id), "{place} unknown_option")
}

fn faults(kind: Kind, value: Tree) -> List<Text> {
  match (kind, value) {
    (:text(rules), :text(text)) => when(text.char_count() > rules.max_length, " too_long")
    (:number(rules), _) if units_of(value) is some(units) => off_limits(
      units,
      rules.min?.units,
      rules.max?.units,
    ) + when(rules.whole and units % 10_000 != 0, " not_whole")
    (:date(rules), _) if date_of(value) is some(date) => off_limits(date, rules.min, rules.max)
    (:yes_no, :bool(_)) => []
    (:choice(rules), :text(id)) => off_options(id, rules.options, "")
    (:choices(rules), :list(items)) => {
      var found = off_count(items.size, rules.min_items, rules.max_items)
      for at, item in items {
        found += match item {
          :text(_) if items[..at].has(item) => ["[{at}] duplicate_choice"]
          :text(id) => off_options(id, rules.options, "[{at}]")
          else => ["[{at}] wrong_type"]
        }
      }

      found
    }
    (:list(rules), :list(items)) => {
      var found = off_count(items.size, rules.min_items, rules.max_items)
      for at, item in items {
        found += when(item is not :text(_) or is_blank(item), "[{at}] wrong_type")
      }

      found
    }
    else => [" wrong_type"]
  }
}

// `stored` has a line such as "kid[0].age 7" for each answer. `events` has one such as "age
// skipped" for each question, and for each item in a section.
pub data Modeled {
  problems: List<Text> = [],
  dropped: List<Text> = [],
  stored: List<Text> = [],
  events: List<Text> = [],
}

fn Modeled.ask(
  edit self,
  question: Question,
  prefix: Str,
  sent: Tree,
  is_sure: Bool,
  edit known: Known,
) {
  (id, value) = (Text(question.id), copy sent.get(question.id) else Tree.null)
  is_asked = is_sure and known.shows(question.show_if)
  if known.hides(question.show_if) {
    @events.push("{prefix}{id} never_asked")
    if not is_blank(value) { @dropped.push(prefix + id) }
  } else if is_blank(value) and not question.required {
    @events.push("{prefix}{id} skipped")
  } else {
    found = if is_blank(value) {
      when(is_asked, " required")
    } else {
      faults(question.kind.value, value)
    }

    @problems += found.map(problem => "{prefix}{id}{problem}")
    if not is_blank(value) and found.is_empty() { known.good[id] = value }
    if not is_asked or not found.is_empty() { return known.open.add(id) }
    @events.push("{prefix}{id} answered")
    @stored.push(stored_line(prefix + id, value))
    known.answers[id] = value
  }
}

fn Modeled.repeat(edit self, section: Section, sent: Tree, outside: Known) {
  (id, value) = (Text(section.id), copy sent.get(section.id) else Tree.null)
  list = outside.answers.get(section.for_each)
  if outside.hides(section.show_if) or (list is none and not outside.open.has(section.for_each)) {
    if not is_blank(value) { @dropped.push(id) }
    return
  }

  if not is_blank(value) and value is not :list(_) { return @problems.push("{id} wrong_type") }
  entries = sent.list_at(id) else []
  count = if outside.good.get(section.for_each) is some(:list(items)) {
    items.size
  } else {
    entries.size
  }

  @problems += when(entries.size > count, "{id} too_many")
  @events.push("{id} shown")
  for at in 0..count {
    @events.push("{id} item")
    entry = entries.get(at) else Tree.null
    if entry is not :null | :object(_) {
      @problems.push("{id}[{at}] wrong_type")
      continue
    }

    var known = copy outside
    is_sure = list is not none and outside.shows(section.show_if)
    for question in section.questions { @ask(question, "{id}[{at}].", entry, is_sure, edit known) }
    @find_unknown("{id}[{at}].", entry, section.questions.map(question => Text(question.id)))
  }
}

fn Modeled.find_unknown(edit self, prefix: Str, sent: Tree, ids: [Text]) {
  :object(fields) = sent else return
  for name in fields.names {
    @problems += when(not ids.has(name), "{prefix}{name} unknown_question")
  }
}

pub fn expected(items: [Item], sent: Tree) -> Modeled {
  var modeled = Modeled {}, known = Known {}, ids = List<Text>()
  for item in items {
    match item {
      :question(question) => modeled.ask(question, "", sent, true, edit known)
      :section(section) => modeled.repeat(section, sent, known)
    }

    ids.push(match item {
      :question(question) => question.id
      :section(section) => section.id
    })
  }

  modeled.find_unknown("", sent, ids)
  modeled
}

// The model ends here.

// 2.0 is stored as 2.
fn stored_line(path: Str, value: Tree) -> Text {
  if value.as_float() is some(number) { "{path} {number}" } else { "{path} {value.json()}" }
}

// Returns a line for each answer in a stored submission, as its owner is shown it.
pub fn stored_lines(stored: Tree, prefix: Str = "") -> List<Text> {
  :object(fields) = stored else panic("a submission is an object")
  var lines = List<Text>()
  for i, name in fields.names {
    if fields.values[i] is :list(entries) and entries.first() is some(:object(_)) {
      for at, entry in entries { lines += stored_lines(entry, "{name}[{at}].") }
    } else {
      lines.push(stored_line(prefix + name, fields.values[i]))
    }
  }

  lines.sorted()
}

// Returns what the model expected, once the program has agreed with it.
fn compare(edition: Edition, sent: Tree) -> Modeled {
  modeled = expected(edition.items, sent)
  match submissions.review(edition, json.decode<Sent>(sent.json())) {
    :refused(found) => expect samples.places(found) == modeled.problems and found != []
    :accepted(accepted) => {
      expect modeled.problems == [] and accepted.dropped == modeled.dropped
      expect stored_lines(accepted.answers.as_sent()) == modeled.stored.sorted()
    }
  }

  modeled
}

fn compare_drawn(seed: Int) -> List<Modeled> {
  var rng = random.new(seed), all = List<Modeled>()
  edition = drawn.accepted_edition(edit rng)
  for slips in [0.0, 0.0, 0.05, 0.05, 0.1, 0.2, 0.4] {
    all.push(compare(edition, drawn.answers(edit rng, edition.items, slips)))
  }

  all
}

test "a submission gets the model's problems, in its order, or stores the model's answers" (
  seed: Int,
) {
  _ = compare_drawn(seed)
}

test "the same goes for 300 fixed forms, which reach every kind of problem and outcome" {
  var seen = Set<Text>()
  for seed in 0..300 {
    for modeled in compare_drawn(seed) {
      for line in if modeled.problems == [] { modeled.events } else { modeled.problems } {
        place = if line.contains("].") { "inside" } else { "outside" }
        seen.add("{line.cut(' ').1 else ""} {place}")
      }
    }
  }

  for word in `answered skipped never_asked required unknown_question wrong_type too_long below_min above_max not_whole too_few too_many unknown_option duplicate_choice`.words() {
    expect seen.has("{word} inside") and seen.has("{word} outside")
  }
}

fn problems_of(edition: Edition, sent: Tree) -> List<Text> {
  reviewed = submissions.review(edition, json.decode<Sent>(sent.json()))
  if reviewed is :refused(found) { samples.places(found) } else { [] }
}

// This asks nothing of the model. Putting one answer right may show a question that's required, or
// change how many items a section has. It mustn't bring up anything else that was there all along.
fn spoil_each_answer(seed: Int) {
  var rng = random.new(seed)
  edition = drawn.accepted_edition(edit rng)
  corrected = drawn.answers(edit rng, edition.items, 0.3)
  later = problems_of(edition, corrected)
  for question in edition.questions() {
    if edition.sections().any(section => section.for_each == question.id) { continue }
    var spoiled = copy corrected
    _ = spoiled.put(question.id, json.from_members([]))
    first = problems_of(edition, spoiled)
    kept_back = later.filter(problem => {
      is_own = problem.starts_with("{question.id} ") or problem.starts_with("{question.id}[")
      not (first.has(problem) or is_own or problem.ends_with(" required"))
    })

    expect kept_back == []
  }
}

test "one wrong answer doesn't keep back the problems of the others" (seed: Int) {
  spoil_each_answer(seed)
}

test "nor does it in 300 fixed forms" {
  for seed in 0..300 { spoil_each_answer(seed) }
}
