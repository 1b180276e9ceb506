// Reading what a respondent sent for one question.
import json
import time
import unicode
import ./faults {
  answer_faults, are_texts_of, choice_faults, faults_in, has_text, says, text_faults,
}
import ./number { Number }
import ./problems { Checked, Code, Problem }
import ./questions { Id, Kind, NumberRules, Option }

const max_item_length = 1_000

pub type Answer =
  | text(Text)
  | number(Number)
  | date(time.Date)
  | yes_no(Bool)
  | choice(Text)
  | choices(List<Text>)
  | list(List<Text>)

// The stored answers outside any section, or a section's for one item.
pub type Kept = Map<Text, Answer>

// Returns the JSON that `read` takes for this answer.
pub fn Answer.as_sent(self) -> json.Tree {
  match self {
    :text(text) | :choice(text) => :text(text)
    :number(value) => :number(number.to_json(value.units))
    :date(date) => :text("{date}")
    :yes_no(is_yes) => :bool(is_yes)
    :choices(items) | :list(items) => :list(items.map(item => json.Tree.text(item)))
  }
}

// These are how a page sends a field that was left alone, so they don't count as answers.
pub fn is_blank(sent: json.Tree) -> Bool {
  match sent {
    :null => true
    :text(text) => unicode.trim(text).is_empty()
    :list(items) => items.is_empty()
    :bool(_) | :number(_) | :object(_) => false
  }
}

// A problem's path is within the answer, so it's "" or a position such as "[2]".
pub fn read(kind: Kind, sent: json.Tree) -> Checked<Answer> {
  claim match result {
    :accepted(answer) => answer_faults(kind, sent).is_empty() and says(answer, kind, sent)
    :refused(found) => faults_in(found) == answer_faults(kind, sent) and not found.is_empty()
  }

  var found = List<Problem>()
  answer: Answer = match kind {
    :text(rules) => {
      :text(text) = sent else return wrong_type("text")
      found = length_problems(text, rules.max_length, "")
      :text(text)
    }
    :number(rules) => {
      value = number.read(sent)
        else return wrong_type("a number between -1e12 and 1e12, with at most 4 decimal places")
      found = number_problems(value, rules)
      :number(value)
    }
    :date(rules) => {
      date = time.Date.read(sent.as_text() else "") else return wrong_type("a date, as YYYY-MM-DD")
      found = range_problems(date, rules.min, rules.max, limit => "{limit}")
      :date(date)
    }
    :yes_no => :yes_no(sent.as_bool() else return wrong_type("true or false"))
    :choice(rules) => {
      :text(id) = sent else return wrong_type("the id of an option")
      found = option_problems(id, rules.options, "")
      :choice(id)
    }
    :choices(rules) => {
      :list(items) = sent else return wrong_type("a list of options' ids")
      found = count_problems(items.size, rules.min_items, rules.max_items)
      :choices(read_choices(items, rules.options, edit found))
    }
    :list(rules) => {
      :list(items) = sent else return wrong_type("a list of texts")
      found = count_problems(items.size, rules.min_items, rules.max_items)
      :list(read_texts(items, edit found))
    }
  }

  if found.is_empty() { :accepted(answer) } else { :refused(found) }
}

fn wrong_type(wanted: Str) -> Checked<Answer> {
  :refused([Problem { path: "", code: :wrong_type, message: "This must be {wanted}." }])
}

fn read_choices(items: [json.Tree], options: [Option], edit found: List<Problem>) -> List<Text> {
  claim faults_in(found) == faults_in(old found) + choice_faults(items, items.size, options)
  claim if found.is_empty() { are_texts_of(result, items) }

  var chosen = Set<Text>()
  for at, item in items {
    invariant faults_in(found) == faults_in(old found) + choice_faults(items, at, options)
    invariant every id: Text { chosen.has(id) == has_text(items[..at], id) }
    invariant if found.is_empty() { are_texts_of(chosen.keys(), items[..at]) }

    if item is not :text(id) {
      found += one("[{at}]", :wrong_type, "This must be the id of an option.")
    } else if chosen.has(id) {
      found += one("[{at}]", :duplicate_choice, "This option was already chosen.")
    } else {
      found += option_problems(id, options, "[{at}]")
      chosen.add(id)
    }
  }

  chosen.keys()
}

fn read_texts(items: [json.Tree], edit found: List<Problem>) -> List<Text> {
  claim faults_in(found) == faults_in(old found) + text_faults(items, items.size)
  claim if found.is_empty() { are_texts_of(result, items) }

  var texts = List<Text>()
  for at, item in items {
    invariant faults_in(found) == faults_in(old found) + text_faults(items, at)
    invariant if found.is_empty() { are_texts_of(texts, items[..at]) }

    if item is :text(text) and not is_blank(item) {
      found += length_problems(text, max_item_length, "[{at}]")
      texts.push(text)
    } else {
      found += one("[{at}]", :wrong_type, "This must be text that isn't blank.")
    }
  }

  texts
}

fn one(path: Str, code: Code, message: Str) -> List<Problem> { [Problem { path, code, message }] }

fn length_problems(text: Str, max_length: Int, path: Str) -> List<Problem> {
  if text.char_count() <= max_length { return [] }
  one(path, :too_long, "This can have at most {max_length.with_noun("character", "characters")}.")
}

fn option_problems(id: Str, options: [Option], path: Str) -> List<Problem> {
  if options.any(option => option.id == id) { return [] }
  one(path, :unknown_option, "This isn't one of the options.")
}

fn count_problems(count: Int, least: Int, most: Int) -> List<Problem> {
  if count < least {
    return one("", :too_few, "This needs at least {least} items.")
  }

  if count <= most { return [] }
  one("", :too_many, "This can have at most {most.with_noun("item", "items")}.")
}

fn number_problems(value: Number, rules: NumberRules) -> List<Problem> {
  found = range_problems(value, rules.min, rules.max, limit => limit.text())
  if not rules.whole or value.is_whole() { return found }
  found + one("", :not_whole, "This must be a whole number.")
}

fn range_problems<T: Ordered + Copy>(
  value: T,
  low: T?,
  high: T?,
  show: fn(T) -> Text,
) -> List<Problem> {
  if low is some(limit) and value < limit {
    return one("", :below_min, "The minimum is {show(limit)}.")
  }

  if high is some(limit) and value > limit {
    return one("", :above_max, "The maximum is {show(limit)}.")
  }

  []
}
