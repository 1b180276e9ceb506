// Which groups a reply has when its submissions are split by a question, and which of them an
// analyst only sees pooled.
import ./access { Role }
import ./answers { Kept }
import ./editions { Layout }
import ./questions { yes_no_option }
import ./results { QuestionResult, Results }
import ./sheets

const smallest_group = 5

// `answered` has an option's id, or "yes" or "no".
pub type Heading = answered(Text) | skipped | never_asked | pooled

// Only an option's group has a label.
pub data Group { heading: Heading, label: Text? = none, submissions: Size }

// Returns the groups that this role sees, or none unless these results can be split by `by`.
pub fn split(role: Role, results: Results, by: Str) -> List<Group>? {
  claim if role is :analyst and result is some(groups) { hide_small_ones(groups) }

  all = listed(try splitting_question(results, by))
  match role {
    :owner => all
    :analyst => pooled(all)
  }
}

// Returns none unless these results can be split by this question.
pub fn splitting_question(results: Results, id: Str) -> read QuestionResult? {
  question = try results.questions.first_where(row => row.id == id)
  if question.answer_type is :choice | :yes_no { question } else { none }
}

// Returns the groups that the owner sees. The question's totals already say how large each is.
fn listed(question: QuestionResult) -> List<Group> {
  answered = (question.options else []).map(option => Group {
    heading: :answered(option.id),
    label: option.label,
    submissions: option.count,
  })

  rest = [
    Group { heading: :skipped, submissions: question.skipped },
    Group { heading: :never_asked, submissions: question.never_asked },
  ]

  (answered + rest).filter(group => group.submissions > 0)
}

// No group gives away fewer than five submissions, unless it's the only one.
pub spec fn hide_small_ones(groups: [Group]) -> Bool {
  groups.size == 1 or every group in groups { group.submissions >= 5 }
}

// Returns the groups that an analyst sees.
fn pooled(groups: [Group]) -> List<Group> {
  claim hide_small_ones(result)
  claim every group in result { group.heading is :pooled or group.submissions >= 5 }
  claim result.sum(group => group.submissions) == groups.sum(group => group.submissions)
  claim if groups.all(group => group.submissions >= 5) { result == groups }

  var shown = groups.filter(group => group.submissions >= smallest_group)
  var pool =
    groups.sum(group => if group.submissions < smallest_group { group.submissions } else { 0 })
  if pool == 0 { return shown }
  if pool < smallest_group and last_smallest(shown) is some(at) {
    pool += shown.remove(at).submissions
  }

  shown.push(Group { heading: :pooled, submissions: pool })
  shown
}

fn last_smallest(groups: [Group]) -> Int? {
  least = (try groups.min_by(group => group.submissions)).submissions
  groups.find_last_where(group => group.submissions == least)
}

// Returns the heading of a submission's own group, before any pooling.
pub fn heading_of(by: Str, layout: Layout, values: Kept) -> Heading {
  question = layout.questions.first_where(asked => asked.id == by) else return :never_asked
  match sheets.stored_outcome(question, Kept(), values) {
    :answered(:choice(option)) => :answered(option)
    :answered(:yes_no(is_yes)) => :answered(yes_no_option(is_yes))
    :skipped => :skipped
    :never_asked => :never_asked
    else => panic("a choice or a yes-or-no keeps its type in every edition")
  }
}
