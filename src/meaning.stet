// What the spec means by hidden, said of stored answers alone. These are only for proofs. They call
// none of the code that evaluates a condition, so a slip there can't change them too.
import ./answers { Answer }
import ./conditions { Condition, Expected }

// The stored answers outside any section, or a section's for one item.
pub type Kept = Map<Text, Answer>

pub spec fn is_shown(show_if: Condition?, outer: Kept, own: Kept) -> Bool {
  if show_if is some(condition) { holds(condition, outer, own) } else { true }
}

pub spec fn holds(condition: Condition, outer: Kept, own: Kept) -> Bool {
  match condition {
    :test(test) =>
      answer_to(test.question, outer, own) is some(answer) and passes(answer, test.expected.value)
    :all(parts) => count_holding(parts, parts.size, outer, own) == parts.size
    :any(parts) => count_holding(parts, parts.size, outer, own) > 0
    :opposite(inner) => not holds(inner, outer, own)
  }
}

// How many of the first `count` parts hold.
spec fn count_holding(parts: [Condition], count: Int, outer: Kept, own: Kept) -> Int {
  claim if 0 <= count <= parts.size {
    0 <= result <= count
      and (result == count) == (every at in 0..count { holds(parts[at], outer, own) })
      and (result > 0) == (any at in 0..count { holds(parts[at], outer, own) })
  }

  if not (0 < count <= parts.size) { return 0 }
  count_holding(parts, count - 1, outer, own)
    + if holds(parts[count - 1], outer, own) { 1 } else { 0 }
}

pub spec fn answer_to(id: Str, outer: Kept, own: Kept) -> Answer? { own.get(id) else outer.get(id) }

spec fn passes(answer: Answer, expected: Expected) -> Bool {
  match (answer, expected) {
    (_, :answered) | (:yes_no(true), :yes) | (:yes_no(false), :no) => true
    (:choice(id), :chosen(wanted)) => id == wanted.option
    (:choices(ids), :chosen(wanted)) => any id in ids { id == wanted.option }
    (:text(text), :text(wanted)) => text == wanted.equals
    (:number(value), :number(range)) => not (range.min is some(low) and value.units < low.units)
      and not (range.max is some(high) and value.units > high.units)
    (:date(date), :date(range)) =>
      not (range.min is some(low) and date < low) and not (range.max is some(high) and date > high)
    else => false
  }
}
