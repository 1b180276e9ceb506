// Every question and section that a form has had in any edition. Results have a row for each, and
// match them across editions by id, so an id has to keep its meaning.
import ./editions { Item }
import ./problems { Problem }
import ./questions { Question, Type }

const max_entries = 10_000

pub data KnownQuestion {
  label: Text,
  answer_type: Type,
  section: Text?,
  options: Map<Text, Text>,  // Their labels, by their ids.
}

// `questions` has their ids, in the catalog's order.
pub data KnownSection { label: Text, for_each: Text, questions: List<Text> = [] }

pub data Catalog {
  questions: Map<Text, KnownQuestion> = Map(),
  sections: Map<Text, KnownSection> = Map(),
}

spec fn Catalog.lists_sections_in_full(self) -> Bool {
  every id, known in @questions {
    if known.section is some(section) {
      @sections.get(section) is some(found) and found.questions.has(id)
    }
  }
}

pub fn Catalog.of(items: [Item]) -> Catalog {
  var catalog = Catalog {}
  catalog.add(items)
  catalog
}

// What's already there keeps its words and its place, so add the newest edition first.
pub fn Catalog.add(edit self, items: [Item]) {
  claim if (old self).lists_sections_in_full() { @lists_sections_in_full() }

  for item in items {
    match item {
      :question(question) => @add_question(question, none)
      :section(section) => {
        known = KnownSection { label: section.label, for_each: section.for_each }
        _ = @sections.get_or_insert(section.id, known)
        for question in section.questions { @add_question(question, section.id) }
      }
    }
  }
}

fn Catalog.add_question(edit self, question: Question, section: Text?) {
  claim if (old self).lists_sections_in_full() { @lists_sections_in_full() }

  kind = question.kind.value
  if not @questions.has(question.id) {
    if section is some(id) { @sections[id].questions.push(question.id) }
    @questions[question.id] = KnownQuestion {
      label: question.label,
      answer_type: kind.answer_type(),
      section,
      options: Map(),
    }
  }

  edit known = @questions[question.id]
  for option in kind.options() {
    if not known.options.has(option.id) { known.options[option.id] = option.label }
  }
}

// Returns the reasons why these items can't be the form's next edition.
pub fn Catalog.conflicts_with(self, items: [Item]) -> List<Problem> {
  var found = List<Problem>()
  for at, item in items {
    match item {
      :question(question) => if not @allows(question, none) {
        found.push(changed_meaning("items[{at}].question.id"))
      }
      :section(section) => {
        is_same_list = if @sections.get(section.id) is some(known) {
          known.for_each == section.for_each
        } else {
          true
        }

        if @questions.has(section.id) or not is_same_list {
          found.push(changed_meaning("items[{at}].section.id"))
        }

        for inner, question in section.questions {
          if not @allows(question, section.id) {
            found.push(changed_meaning("items[{at}].section.questions[{inner}].id"))
          }
        }
      }
    }
  }

  var extended = copy self
  extended.add(items)
  if extended.size() > max_entries {
    message =
      "A form has at most {max_entries} questions, sections and options in all its editions."
    found.push(Problem { path: "items", code: :too_many, message })
  }

  found
}

fn Catalog.allows(self, question: Question, section: Text?) -> Bool {
  known = @questions.get(question.id) else return not @sections.has(question.id)
  known.answer_type == question.kind.value.answer_type() and known.section == section
}

fn Catalog.size(self) -> Int {
  @sections.size + @questions.map((_, known) => 1 + known.options.size).sum()
}

fn changed_meaning(path: Str) -> Problem {
  message = "An earlier edition gave this id another type, section or list. Use a new id."
  Problem { path, code: :changed_meaning, message }
}
