// The conditions that show or hide a question.
import format
import json { Json }
import time
import ./answers { Answer, Kept }
import ./meaning
import ./number { Number }
import ./questions { Id, Kind, Label, is_in_order }
import ./sheets { Outcome, Sheet }

pub data Chosen { option: Id }
pub data ExactText { equals: Label }
pub data NumberRange { min: Number? = none, max: Number? = none }
pub data DateRange { min: time.Date? = none, max: time.Date? = none }

// What a test looks for in an answer. A range includes its ends.
pub type Expected =
  | answered
  | yes
  | no
  | chosen(Chosen)
  | text(ExactText)
  | number(NumberRange)
  | date(DateRange)

pub Expected is Json { tag = :member("is") }

pub data Test { question: Id, expected: format.Flat<Expected> }

pub type Condition =
  | test(Test)
  | all(List<Condition>)
  | any(List<Condition>)
  | opposite(Box<Condition>)

pub Condition is Json { opposite as "not" }

// A condition is unknown if it hangs on an answer that the respondent still has to correct.
pub type Truth = holds | does_not_hold | unknown

// In a section, `sheet` is the same item's, and `outer` has the questions outside any section.
pub fn Condition.truth(self, outer: Sheet, sheet: Sheet) -> Truth {
  match self {
    :test(test) => test.truth(sheet.get(test.question) else outer.get(test.question))
    :all(parts) => combine(parts.map(part => part.truth(outer, sheet)), decisive: :does_not_hold)
    :any(parts) => combine(parts.map(part => part.truth(outer, sheet)), decisive: :holds)
    :opposite(inner) => opposite(inner.truth(outer, sheet))
  }
}

// Stored answers have no problems, so a condition on them is never unknown. In a section, `own` has
// the same item's answers.
pub fn Condition.holds_of(self, outer: Kept, own: Kept) -> Bool {
  claim result == meaning.holds(self, outer, own)

  match self {
    :test(test) => (own.get(test.question) else outer.get(test.question)) is some(answer)
      and test.expected.value.is_met_by(answer)
    :all(parts) => parts.all(part => part.holds_of(outer, own))
    :any(parts) => parts.any(part => part.holds_of(outer, own))
    :opposite(inner) => not inner.holds_of(outer, own)
  }
}

pub fn both(first: Truth, second: Truth) -> Truth {
  combine([first, second], decisive: :does_not_hold)
}

// One decisive part settles the whole, even if others are unknown.
fn combine(parts: [Truth], decisive: Truth) -> Truth {
  if parts.has(decisive) {
    decisive
  } else if parts.has(:unknown) {
    :unknown
  } else {
    opposite(decisive)
  }
}

table opposite(truth: Truth) -> Truth {
  :holds         => :does_not_hold
  :does_not_hold => :holds
  :unknown       => :unknown
}

// No test holds of a question that has no answer, so a skipped yes-or-no is neither yes nor no.
fn Test.truth(self, outcome: read Outcome?) -> Truth {
  if outcome is not some(:answered(answer)) { return is_answered(outcome) }
  if @expected.value.is_met_by(answer) { :holds } else { :does_not_hold }
}

pub fn is_answered(outcome: read Outcome?) -> Truth {
  match outcome {
    some(:answered(_)) => :holds
    some(:skipped | :never_asked) | none => :does_not_hold
    some(:missing | :invalid(_) | :undecided) => :unknown
  }
}

pub fn Expected.suits(self, kind: Kind) -> Bool {
  match self {
    :answered => true
    :yes | :no => kind is :yes_no
    :chosen(_) => kind is :choice(_) | :choices(_)
    :text(_) => kind is :text(_)
    :number(_) => kind is :number(_)
    :date(_) => kind is :date(_)
  }
}

fn Expected.is_met_by(self, answer: Answer) -> Bool {
  match self {
    :answered => true
    :yes => answer is :yes_no(true)
    :no => answer is :yes_no(false)
    :chosen(wanted) => match answer {
      :choice(option) => option == wanted.option
      :choices(options) => options.has(wanted.option)
      :text(_) | :number(_) | :date(_) | :yes_no(_) | :list(_) => false
    }
    :text(wanted) => answer is :text(text) and text == wanted.equals
    :number(range) => answer is :number(value) and is_within(value, range.min, range.max)
    :date(range) => answer is :date(date) and is_within(date, range.min, range.max)
  }
}

fn is_within<T: Ordered + Copy>(value: T, low: T?, high: T?) -> Bool {
  is_in_order(low, some(value)) and is_in_order(some(value), high)
}
