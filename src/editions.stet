// An edition is one published version of a form. The only way to make one is to pass its checks.
import json { Json }
import ./catalog { Catalog }
import ./conditions { Condition, Test }
import ./order { has_id, refer_backward, refers_only_to }
import ./problems { Checked, Code, Problem }
import ./questions { Kind, Label, Question, is_in_order }
import ./sections { Section }

const max_questions = 500
const max_condition_depth = 10

pub type Item = question(Question) | section(Section)

// What an owner sends, which may have problems.
pub data Draft is Json { title: Label, items: List<Item> }

pub type Edition { pub readonly title: Label, pub readonly items: List<Item> }
  claim refer_only_to_earlier(@items)
  claim have_own_ids(@items)

pub data StoredEdition { title: Label, items: List<Item> }

// A stored edition is checked again as it's read. So before you make `problems_in` stricter, think
// of the editions that are already stored.
pub Edition is StandIn {
  fn stand_in(self) -> StoredEdition { StoredEdition { title: @title, items: @items } }

  fn from_stand_in(take stored: StoredEdition) -> Edition? {
    if not problems_in(stored.items).is_empty() { return none }
    Edition { title: stored.title, items: stored.items }
  }
}

// Every condition refers only to earlier questions that are outside any section, or in its own.
spec fn refer_only_to_earlier(items: [Item]) -> Bool {
  refer_backward(questions_in(items)) and every at in 0..items.size {
    if items[at] is :section(section) { can_follow(questions_in(items[..at]), section) }
  }
}

spec fn can_follow(earlier: [Question], section: Section) -> Bool {
  (any list in earlier {
    list.id == section.for_each and list.kind.value is :list(_) | :choices(_)
  })
    and refers_only_to(section.show_if, earlier)
    and refer_backward(earlier + section.questions)
}

pub spec fn Item.id(self) -> Str {
  match self {
    :question(question) => question.id
    :section(section) => section.id
  }
}

pub spec fn Item.uses_id(self, id: Str) -> Bool {
  match self {
    :question(question) => question.id == id
    :section(section) => section.id == id or has_id(section.questions, id)
  }
}

// No two items share an id, even one that's inside a section.
spec fn have_own_ids(items: [Item]) -> Bool {
  every at in 0..items.size {
    every earlier in 0..at {
      every id: Text { not (items[at].uses_id(id) and items[earlier].uses_id(id)) }
    }
  }
}

// `earlier` has what the form's earlier editions asked.
pub fn Edition.of(draft: Draft, earlier: Catalog) -> Checked<Edition> {
  problems = problems_in(draft.items) + earlier.conflicts_with(draft.items)
  if not problems.is_empty() { return :refused(problems) }
  :accepted(Edition { title: draft.title, items: draft.items })
}

// Returns the questions that are outside any section.
pub fn Edition.questions(self) -> List<Question> { questions_in(@items) }

fn questions_in(items: [Item]) -> List<Question> {
  items.filter_map(item => if item is :question(question) { some(question) } else { none })
}

pub fn Edition.sections(self) -> List<Section> {
  // What's proved of answers and totals goes by this list, so it mustn't leave a section out.
  claim every item in @items {
    if item is :section(section) {
      any found in result { identical(found, section) }
    }
  }

  claim every section in result { order.never_look_ahead(section.questions) }
  claim every section in result {
    (every question in section.questions { not has_id(@questions(), question.id) })
      and any list in @questions() {
        list.id == section.for_each and list.kind.value is :list(_) | :choices(_)
      }
  }

  claim every first in result {
    every second in result { first.id != second.id or identical(first, second) }
  }

  prove every at in 0..@items.size {
    if @items[at] is :section(section) { order.never_look_ahead(section.questions) }
  } by {
    if @items[at] is :section(section) {
      order.ending_never_looks_ahead(questions_in(@items[..at]), section.questions)
    }
  }

  prove every at in 0..@items.size {
    every other in 0..@items.size {
      if @items[at] is :section(first)
          and @items[other] is :section(second)
          and first.id == second.id {
        at == other
      }
    }
  } by {
    if @items[at] is :section(first) { prove @items[at].uses_id(first.id) }
  }

  prove every at in 0..@items.size {
    every other in 0..@items.size {
      if @items[at] is :section(section) and @items[other] is :question(question) {
        not has_id(section.questions, question.id)
      }
    }
  }

  @items.filter_map(item => if item is :section(section) { some(section) } else { none })
}

// Which of a form's editions a reply covers.
pub type Span = all_editions | edition(Int)

// An edition with its two lists made once, for going through many of its submissions.
pub type Layout {
  pub readonly edition: Edition,
  pub readonly questions: List<Question>,
  pub readonly sections: List<Section>,
}
  claim identical(@questions, @edition.questions()) and identical(@sections, @edition.sections())
  claim order.never_look_ahead(@questions)
  claim every section in @sections { order.never_look_ahead(section.questions) }

pub fn Layout.of(take edition: Edition) -> Layout {
  Layout { questions: edition.questions(), sections: edition.sections(), edition }
}

// What has been found so far, on a pass through a draft from top to bottom.
type DraftCheck {
  ids: Set<Text> = Set(),
  earlier: List<Question> = [],  // The questions that a condition may refer to from here.
  problems: List<Problem> = [],
}

spec fn DraftCheck.is_clean(self) -> Bool { @problems.is_empty() }

spec fn DraftCheck.is_sound(self) -> Bool {
  (every question in @earlier { @ids.has(question.id) })
    and (not @is_clean() or refer_backward(@earlier))
}

// Only problems have been added since `before`.
spec fn DraftCheck.only_reported(self, before: DraftCheck) -> Bool {
  @problems.size >= before.problems.size
    and identical(@ids, before.ids)
    and identical(@earlier, before.earlier)
}

// Since `before`, just the ids that `is_used` picks have been added, and a repeated one is a
// problem.
spec fn DraftCheck.took_ids(self, before: DraftCheck, is_used: fn(Text) -> Bool) -> Bool {
  every id: Text {
    @ids.has(id) == (before.ids.has(id) or is_used(id))
      and not (@is_clean() and before.ids.has(id) and is_used(id))
  }
}

fn problems_in(items: [Item]) -> List<Problem> {
  claim if result.is_empty() { refer_only_to_earlier(items) and have_own_ids(items) }

  var checking = DraftCheck {}
  for at, item in items {
    invariant checking.is_sound() and checking.earlier == questions_in(items[..at])
    invariant if checking.is_clean() {
      every done in 0..at {
        if items[done] is :section(section) { can_follow(questions_in(items[..done]), section) }
      }
    }

    invariant every done in 0..at {
      every id: Text {
        if items[done].uses_id(id) { checking.ids.has(id) }
      }
    }

    invariant if checking.is_clean() { have_own_ids(items[..at]) }

    match item {
      :question(question) => checking.check_question(question, "items[{at}].question")
      :section(section) => checking.check_section(section, "items[{at}].section")
    }
  }

  if checking.ids.size > max_questions {
    checking.report(
      "items",
      :too_many,
      "An edition has at most {max_questions} questions and sections.",
    )
  }

  checking.problems
}

fn DraftCheck.report(edit self, path: Str, code: Code, message: Str) {
  @problems.push(Problem { path, code, message })
}

fn DraftCheck.check_id(edit self, id: Str, path: Str) {
  if @ids.has(id) {
    @report("{path}.id", :duplicate_id, "The id {id} is already in use.")
  }

  @ids.add(id)
}

fn DraftCheck.check_question(edit self, question: Question, path: Str) {
  claim if (old self).is_sound() { @is_sound() }
  claim @earlier == old @earlier + [question] and @problems.size >= old @problems.size
  claim @took_ids(old self, id => id == question.id)

  @check_id(question.id, path)
  if not question.kind.value.can_be_answered() { @problems.push(empty_range(path)) }

  var option_ids = Set<Text>()
  for at, option in question.kind.value.options() {
    if option_ids.has(option.id) {
      @report("{path}.options[{at}].id", :duplicate_id, "There's already an option {option.id}.")
    }

    option_ids.add(option.id)
  }

  if question.show_if is some(condition) { @check_condition(condition, "{path}.show_if", 1) }
  @earlier.push(question)
}

fn DraftCheck.check_section(edit self, section: Section, path: Str) {
  claim if (old self).is_sound() { @is_sound() }
  claim @earlier == old @earlier and @problems.size >= old @problems.size
  claim if (old self).is_sound() and @is_clean() { can_follow(@earlier, section) }
  claim @took_ids(old self, id => id == section.id or has_id(section.questions, id))

  @check_id(section.id, path)
  match @earlier.first_where(question => question.id == section.for_each) {
    none => @problems.push(not_earlier(section.for_each, "{path}.for_each"))
    some(list) => if list.kind.value is not :list(_) | :choices(_) {
      @report("{path}.for_each", :wrong_type, "This must be a list or a choices question.")
    }
  }

  if section.show_if is some(condition) { @check_condition(condition, "{path}.show_if", 1) }
  if section.questions.is_empty() {
    @report("{path}.questions", :too_few, "A section needs at least one question.")
  }

  // These have an answer for each item, so nothing after the section can refer to them.
  outside = @earlier.size
  spec before = self
  for at, question in section.questions {
    invariant @earlier == before.earlier + section.questions[..at]
    invariant @problems.size >= before.problems.size and (not before.is_sound() or @is_sound())
    invariant @took_ids(before, id => has_id(section.questions[..at], id))

    @check_question(question, "{path}.questions[{at}]")
  }

  prove if @is_clean() and before.is_sound() { refer_backward(before.earlier + section.questions) }
  @earlier.truncate(outside)
}

fn DraftCheck.check_condition(edit self, condition: Condition, path: Str, depth: Int) {
  claim @only_reported(old self)
  claim if @is_clean() {
    every id: Text {
      if order.mentions(condition, id) { has_id(@earlier, id) }
    }
  }

  if depth > max_condition_depth {
    return @report(path, :too_deep, "Conditions nest at most {max_condition_depth} deep.")
  }

  match condition {
    :test(test) => if test_problem(test, @earlier, "{path}.test") is some(found) {
      @problems.push(found)
    }
    :all(parts) => @check_parts(parts, "{path}.all", depth)
    :any(parts) => @check_parts(parts, "{path}.any", depth)
    :opposite(inner) => @check_condition(inner, "{path}.not", depth + 1)
  }
}

fn DraftCheck.check_parts(edit self, parts: [Condition], path: Str, depth: Int) {
  claim @only_reported(old self)
  claim if @is_clean() {
    every part in parts {
      every id: Text {
        if order.mentions(part, id) { has_id(@earlier, id) }
      }
    }
  }

  if parts.is_empty() {
    @report(path, :too_few, "This needs at least one condition.")
  }

  for at, part in parts { @check_condition(part, "{path}[{at}]", depth + 1) }
}

fn test_problem(test: Test, earlier: [Question], path: Str) -> Problem? {
  target = earlier.first_where(question => question.id == test.question)
    else return not_earlier(test.question, "{path}.question")

  kind = target.kind.value
  if not test.expected.value.suits(kind) {
    message = "This test doesn't suit the type of {test.question}."
    return Problem { path: "{path}.is", code: :wrong_type, message }
  }

  match test.expected.value {
    :chosen(wanted) if not kind.options().any(option => option.id == wanted.option) => {
      message = "{test.question} has no option {wanted.option}."
      Problem { path: "{path}.option", code: :unknown_option, message }
    }
    :number(range) if not is_in_order(range.min, range.max) => empty_range(path)
    :date(range) if not is_in_order(range.min, range.max) => empty_range(path)
    else => none
  }
}

fn not_earlier(id: Str, path: Str) -> Problem {
  message = "{id} must be an earlier question, and not one that's inside another section."
  Problem { path, code: :not_earlier, message }
}

fn empty_range(path: Str) -> Problem {
  Problem { path, code: :empty_range, message: "No answer is within these limits." }
}
