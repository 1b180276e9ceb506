// The figures in the results, and what one stored submission adds to each. These are only for
// proofs, and don't look at a sheet or a tally.
import ./answers { Answer, Kept }
import ./editions { Edition }
import ./meaning { entries_of, is_shown }
import ./questions { Question }
import ./submissions { Answers }

// A number that's kept for each question. `picked` is for an option's id, or "yes" or "no", and
// `sum` is in a Number's units.
pub type Count = answered | skipped | never_asked | picked(Text) | sum

pub type Figure =
  | submissions
  | question(id: Text, count: Count)
  | shown(section: Text)
  | items(section: Text)
  | inside(section: Text, id: Text, count: Count)

pub spec fn share(figure: Figure, edition: Edition, answers: Answers) -> Int {
  opaque

  match figure {
    :submissions => 1
    :question(id, count) => question_share(id, count, edition.questions(), Kept(), answers.values)
    :shown(section) => one_if(not entries_of(answers, section).is_empty())
    :items(section) => entries_of(answers, section).size
    :inside(section, id, count) => {
      found =
        edition.sections().first_where(each_section => each_section.id == section) else return 0
      entries_of(answers, section)
        .sum(kept => question_share(id, count, found.questions, answers.values, kept))
    }
  }
}

// A question was asked if the edition has it and it was shown. If not, it can't have been skipped.
pub spec fn question_share(
  id: Str,
  count: Count,
  questions: [Question],
  outer: Kept,
  kept: Kept,
) -> Int {
  opaque

  was_asked = any question in questions {
    question.id == id and is_shown(question.show_if, outer, kept)
  }

  if not was_asked { return one_if(count is :never_asked) }
  answer = kept.get(id) else return one_if(count is :skipped)
  answer_share(count, answer)
}

pub spec fn answer_share(count: Count, answer: Answer) -> Int {
  match (count, answer) {
    (:answered, _) => 1
    (:picked(option), :yes_no(is_yes)) => one_if(option == if is_yes { "yes" } else { "no" })
    (:picked(option), :choice(id)) => one_if(option == id)
    (:picked(option), :choices(ids)) => ids.count(id => id == option)
    (:sum, :number(value)) => value.units
    else => 0
  }
}

pub spec fn one_if(is_true: Bool) -> Int {
  if is_true { 1 } else { 0 }
}
