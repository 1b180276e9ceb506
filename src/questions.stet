// What an owner can ask.
import format
import json { Json }
import time
import unicode
import ./conditions { Condition }
import ./number { Number }

const id_characters = ascii_set("abcdefghijklmnopqrstuvwxyz0123456789_")

// The name of a question or an option. It has no dots or brackets, so a path is never ambiguous.
pub type Id = Text
  where 1 <= it.size <= 64 and it.skip(0, id_characters) == it.size,
    "must be 1 to 64 of a-z, 0-9 and _"

// Words that a respondent reads, such as a title or a question.
pub type Label = Text
  where not unicode.trim(it).is_empty() and it.char_count() <= 1_000, "must be 1 to 1000 characters"

pub type Length = Int where 1 <= it <= 10_000
pub const max_items = 100
pub type ItemCount = Int where 1 <= it <= max_items

pub data Option { id: Id, label: Label }
pub type Options = List<Option> where 1 <= it.size <= 500, "must have 1 to 500 options"

pub data TextRules { max_length: Length = 1_000 }
pub data NumberRules { min: Number? = none, max: Number? = none, whole: Bool = false }
pub data DateRules { min: time.Date? = none, max: time.Date? = none }
pub data ChoiceRules { options: Options }
pub data ChoicesRules { options: Options, min_items: ItemCount = 1, max_items: ItemCount = 100 }
pub data ListRules { min_items: ItemCount = 1, max_items: ItemCount = 100 }

// A question's type, with the limits on its answer.
pub type Kind =
  | text(TextRules)
  | number(NumberRules)
  | date(DateRules)
  | yes_no
  | choice(ChoiceRules)    // one of its options
  | choices(ChoicesRules)  // any of its options
  | list(ListRules)        // short texts that the respondent writes

pub Kind is Json { tag = :member("type") }

pub data Question is Json {
  id: Id,
  label: Label,
  required: Bool = false,
  show_if: Condition? = none,
  kind: format.Flat<Kind>,
}

pub type Type = text | number | date | yes_no | choice | choices | list

pub table Kind.answer_type(self) -> Type {
  :text(_)    => :text
  :number(_)  => :number
  :date(_)    => :date
  :yes_no     => :yes_no
  :choice(_)  => :choice
  :choices(_) => :choices
  :list(_)    => :list
}

pub fn Kind.options(self) -> [Option] {
  match self {
    :choice(rules) => rules.options
    :choices(rules) => rules.options
    :text(_) | :number(_) | :date(_) | :yes_no | :list(_) => []
  }
}

// Results count a `yes_no` question as if it had two options. This returns an answer's option id.
pub fn yes_no_option(is_yes: Bool) -> Str {
  if is_yes { "yes" } else { "no" }
}

// Returns whether any answer at all is within the limits.
pub fn Kind.can_be_answered(self) -> Bool {
  match self {
    :number(rules) => rules.can_be_met()
    :date(rules) => is_in_order(rules.min, rules.max)
    :choices(rules) => rules.min_items <= min(rules.max_items, rules.options.size)
    :list(rules) => rules.min_items <= rules.max_items
    :text(_) | :yes_no | :choice(_) => true
  }
}

fn NumberRules.can_be_met(self) -> Bool {
  (some(low), some(high)) = (@min, @max) else return true
  if not @whole { return low <= high }
  low.units.ceil_div(number.scale) <= high.units.floor_div(number.scale)
}

pub fn is_in_order<T: Ordered + Copy>(low: T?, high: T?) -> Bool {
  if low is some(first) and high is some(last) { first <= last } else { true }
}
