// The questions and sections that results have a row for, with their words.
import ./editions { Edition }
import ./questions { Question, Type }

pub data KnownQuestion {
  label: Text,
  answer_type: Type,
  section: Text?,
  options: Map<Text, Text>,  // Their labels, by their ids.
}

pub data KnownSection { label: Text, for_each: Text }

pub data Catalog {
  questions: Map<Text, KnownQuestion> = Map(),
  sections: Map<Text, KnownSection> = Map(),
}

pub fn Catalog.of(edition: Edition) -> Catalog {
  var catalog = Catalog {}
  for item in edition.items {
    match item {
      :question(question) => catalog.add_question(question, none)
      :section(section) => {
        catalog.sections[section.id] = KnownSection {
          label: section.label,
          for_each: section.for_each,
        }

        for question in section.questions { catalog.add_question(question, section.id) }
      }
    }
  }

  catalog
}

fn Catalog.add_question(edit self, question: Question, section: Text?) {
  kind = question.kind.value
  options = Map.of(kind.options(), option => (Text(option.id), Text(option.label)))
  @questions[question.id] = KnownQuestion {
    label: question.label,
    answer_type: kind.answer_type(),
    section,
    options,
  }
}
