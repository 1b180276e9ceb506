// Works out a form's results from nothing but its editions and its stored submissions, as an owner
// could by hand. Each figure is a line such as "kid/age skipped 2".
import json { Tree }
import ./editions { Item }
import ./model
import ./questions { ChoiceRules, ChoicesRules, Question }

// A stored submission, and the items of its edition.
pub data Row { items: List<Item>, answers: Tree }

// The answers of one submission, or of one item in a section, and what came of each question.
data Page { answers: Tree, events: List<Text> }

pub fn recount(editions: [List<Item>], rows: [Row]) -> List<Text> {
  var lines = Set.of([Text("submissions {rows.size}")])
  pages = rows.map(row => Page {
    answers: row.answers,
    events: model.expected(row.items, row.answers).events,
  })

  for item in editions.flat_map(items => copy items) {
    match item {
      :question(question) => lines.extend(question_lines("", question, pages))
      :section(section) => {
        var inner = List<Page>()
        for page in pages {
          for at, answers in page.answers.list_at(section.id) else [] {
            prefix = "{section.id}[{at}]."
            inner.push(Page {
              answers,
              events: page.events.map(event => Text(event.trim_prefix(prefix))),
            })
          }
        }

        shown = pages.count(page => page.events.has("{section.id} shown"))
        items = pages.sum(page => page.events.count(event => event == "{section.id} item"))
        lines.add("{section.id} shown {shown} never_shown {rows.size - shown} items {items}")
        for question in section.questions {
          lines.extend(question_lines("{section.id}/", question, inner))
        }
      }
    }
  }

  lines.keys().sorted()
}

fn question_lines(prefix: Str, question: Question, pages: [Page]) -> List<Text> {
  name = prefix + question.id
  given = pages.filter_map(page => copy page.answers.get(question.id))
  skipped = pages.count(page => page.events.has("{question.id} skipped"))
  var lines: List<Text> = [
    "{name} answered {given.size}",
    "{name} skipped {skipped}",
    "{name} never_asked {pages.size - given.size - skipped}",
  ]

  match question.kind.value {
    :yes_no => for (id, is_yes) in [("yes", true), ("no", false)] {
      lines.push("{name} option {id} {given.count(value => value == :bool(is_yes))}")
    }
    :choice(ChoiceRules { options })
      | :choices(ChoicesRules { options, .. }) => for option in options {
        id = Tree.text(option.id)
        count = given.count(value => value == id or (value is :list(ids) and ids.has(id)))
        lines.push("{name} option {option.id} {count}")
      }
    :number(_) => {
      all = given.filter_map(model.units_of)
      if all.min() is some(least) and all.max() is some(most) {
        lines += ["{name} sum {all.sum()}", "{name} min {least}", "{name} max {most}"]
      }
    }
    :text(_) | :date(_) | :list(_) => {}
  }

  lines
}

// Returns the same lines from the server's reply.
pub fn reported(results: json.Node) -> List<Text> {
  var lines = reported_questions("", results) + ["submissions {results.at("submissions").int()}"]
  for section in results.at("sections").items() {
    id = section.at("id").text()
    figures = ["shown", "never_shown", "items"].map(field => "{field} {section.at(field).int()}")
    lines += reported_questions("{id}/", section) + ["{id} {figures.join(" ")}"]
  }

  lines.sorted()
}

fn reported_questions(prefix: Str, parent: json.Node) -> List<Text> {
  var lines = List<Text>()
  for row in parent.at("questions").items() {
    name = prefix + row.at("id").text()
    for field in ["answered", "skipped", "never_asked"] {
      lines.push("{name} {field} {row.at(field).int()}")
    }

    if row.get("options") is some(options) {
      for option in options.items() {
        lines.push("{name} option {option.at("id").text()} {option.at("count").int()}")
      }
    }

    if row.get("numbers") is some(numbers) {
      for field in ["sum", "min", "max"] {
        lines.push(
          "{name} {field} {numbers.at(field).decimal(Int.min_value(), Int.max_value(), 4)}"
        )
      }
    }
  }

  lines
}
