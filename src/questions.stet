// What an owner can ask.
import unicode

// Words that a respondent reads, such as a title or a question.
pub type Label = Text
  where not unicode.trim(it).is_empty() and it.char_count() <= 1_000, "must be 1 to 1000 characters"
