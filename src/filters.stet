// Which submissions a reply with `only` counts, and whether its reader may see them alone.
import error
import ./access { Role }
import ./editions { Edition, Layout }
import ./figures { share }
import ./groups
import ./results { Results }
import ./submissions { Answers }

// `option` is an option's id, or "yes" or "no".
pub data Filter { question: Text, option: Text }

// Reads a text such as "dept:sales". "dept" is read as "dept:", which no results list.
pub fn Filter.of(only: Str) -> Filter {
  (question, option) = only.cut(':')
  Filter { question, option: option else "" }
}

pub fn Filter.check_is_listed(self, all: Results) {
  question = groups.splitting_question(all, @question) else fail bad_filter()
  if not (question.options else []).any(listed => listed.id == @option) { fail bad_filter() }
}

pub fn bad_filter() -> error.Error {
  error.bad_request(
    "only must be QUESTION:OPTION, with a question that by accepts and one of its options",
    code: "bad_filter",
  )
}

// The submission is one of those that the results count for this option.
pub spec fn Filter.was_given(self, edition: Edition, answers: Answers) -> Bool {
  share(:question(@question, :picked(@option)), edition, answers) > 0
}

pub fn Filter.matches(self, layout: Layout, answers: Answers) -> Bool {
  claim result == @was_given(layout.edition, answers)

  groups.heading_of(@question, layout, answers.values) is :answered(option) and option == @option
}

// When an analyst splits `all` by the filter's question, its option has a group of this size.
pub fn Filter.is_shown_apart(self, all: Results, size: Int) -> Bool {
  claim if result { size >= 5 }

  shown = groups.split(:analyst, all, @question) else return false
  shown.any(group => group.heading == :answered(@option) and group.submissions == size)
}

// An analyst is refused any group that a split would pool, since even a large one could be taken
// from the whole to leave a small one. An empty group gives away nobody's answers, and one that
// holds every submission gives away no more than the whole.
pub fn Filter.check_may_see(self, role: Role, size: Int, all: Results) {
  claim fails
    == (role is :analyst
      and size != 0
      and size != all.submissions
      and not @is_shown_apart(all, size))

  if role is :owner or size == 0 or size == all.submissions { return }
  if not @is_shown_apart(all, size) {
    fail error.forbidden(
      "only the form's owner may read a group that by would pool",
      code: "small_group",
    )
  }
}
