// An edition is one published version of a form. The only way to make one is to pass its checks.
import json { Json }
import server/store
import ./problems { Checked, Code, Problem }
import ./questions { Label, Question }

const max_questions = 500

pub type Item = question(Question)

// What an owner sends, which may have problems.
pub data Draft is Json { title: Label, items: List<Item> }

pub type Edition { pub readonly title: Label, pub readonly items: List<Item> }
pub Edition is store.Row

pub fn Edition.of(draft: Draft) -> Checked<Edition> {
  problems = problems_in(draft.items)
  if not problems.is_empty() { return :refused(problems) }
  :accepted(Edition { title: draft.title, items: draft.items })
}

pub fn Edition.questions(self) -> List<Question> {
  @items.filter_map(item => match item {
    :question(question) => some(question)
  })
}

// What has been found so far, on a pass through a draft from top to bottom.
type Review { ids: Set<Text> = Set(), problems: List<Problem> = [] }

fn problems_in(items: [Item]) -> List<Problem> {
  var review = Review {}
  for at, item in items {
    match item {
      :question(question) => review.check_question(question, "items[{at}].question")
    }
  }

  if review.ids.size > max_questions {
    review.report("items", :too_many, "An edition has at most {max_questions} questions.")
  }

  review.problems
}

fn Review.report(edit self, path: Str, code: Code, message: Str) {
  @problems.push(Problem { path, code, message })
}

fn Review.check_id(edit self, id: Str, path: Str) {
  if @ids.has(id) {
    @report("{path}.id", :duplicate_id, "The id {id} is already in use.")
  }

  @ids.add(id)
}

fn Review.check_question(edit self, question: Question, path: Str) {
  @check_id(question.id, path)
  if not question.kind.value.can_be_answered() {
    @report(path, :empty_range, "No answer is within these limits.")
  }

  var option_ids = Set<Text>()
  for at, option in question.kind.value.options() {
    if option_ids.has(option.id) {
      @report("{path}.options[{at}].id", :duplicate_id, "There's already an option {option.id}.")
    }

    option_ids.add(option.id)
  }
}
