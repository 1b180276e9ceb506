// A section repeats its questions for each item in an earlier answer. A respondent sends a list
// with an entry for each item, in the same order.
import json
import ./conditions { Condition, Truth }
import ./order { never_look_ahead }
import ./questions { Id, Label, Question, max_items }
import ./sheets { Sent, Sheet }

pub data Section {
  id: Id,
  label: Label,
  for_each: Id,  // a `list` or `choices` question
  show_if: Condition? = none,
  questions: List<Question>,
}

// A section is shown if its list has been answered, and its condition holds.
pub fn Section.is_shown(self, outer: Sheet) -> Truth {
  has_items = conditions.is_answered(outer.get(@for_each))
  conditions.both(has_items, sheets.is_shown(@show_if, Sheet(), outer))
}

// Returns none unless the section's list has a good answer. That counts even if the list may yet
// turn out to be hidden.
pub fn Section.item_count(self, outer: Sheet, sent: Sent) -> Size? {
  match outer.get(@for_each) {
    some(:answered(:list(items) | :choices(items))) => items.size
    some(:undecided) if sent.get(@for_each) is some(:list(items)) and not items.is_empty() =>
      items.size
    else => none
  }
}

// A hidden section has no sheets, and any other's are filled from their own entries. One whose
// entry is malformed is filled as if it might be hidden.
pub spec fn Section.is_filled(self, filled: [Sheet], outer: Sheet, sent: Sent) -> Bool {
  opaque

  shown = @is_shown(outer)
  if shown is :does_not_hold { return filled.is_empty() }
  entries = @entries_in(sent) else return filled.is_empty()
  filled.size == (@item_count(outer, sent) else min(entries.size, 100))
    and every at in 0..filled.size {
      if entry_at(entries, at) is some(entry) {
        sheets.is_filled(filled[at], @questions, outer, shown, entry)
      } else {
        sheets.is_filled(filled[at], @questions, outer, :unknown, Sent())
      }
    }
}

// Returns a sheet for each item, or none at all if the section is hidden.
pub fn Section.fill(self, outer: Sheet, sent: Sent) -> List<Sheet> {
  proved require never_look_ahead(@questions)
  claim @is_filled(result, outer, sent)

  shown = @is_shown(outer)
  if shown is :does_not_hold { return [] }
  entries = @entries_in(sent) else return []

  // Until the list is corrected, only the entries that were sent can be checked.
  count = @item_count(outer, sent) else min(entries.size, max_items)
  List.filled_by(count, at => match entry_at(entries, at) {
    some(entry) => sheets.fill(@questions, outer, shown, entry)
    none => sheets.fill(@questions, outer, :unknown, Sent())
  })
}

// Returns none if what was sent for the section isn't a list.
pub fn Section.entries_in(self, sent: Sent) -> [json.Tree]? {
  if not sheets.has_answer(sent, @id) { return [] }
  if sent[@id] is :list(entries) { entries } else { none }
}

// An entry that's left out or null has no answers. Returns none for one that isn't an object.
pub fn entry_at(entries: [json.Tree], at: Size) -> Sent? {
  claim if at < entries.size and entries[at] is :object(fields) {
    result is some(entry)
      and entry.keys() == fields.names
      and identical(entry.values(), fields.values)
  } else if at >= entries.size or entries[at] is :null {
    result is some(entry) and entry.is_empty()
  } else {
    result is none
  }

  if at >= entries.size or entries[at] is :null { return Sent() }
  :object(fields) = entries[at] else return none
  var entry = Sent()
  for i, name in fields.names { entry[name] = fields.values[i] }
  entry
}
