// Works out a form's results from nothing but its editions and its stored submissions, as an owner
// could by hand. Each figure is a line such as "kid/age skipped 2".
import json { Tree }
import ./editions { Item }
import ./model
import ./questions { ChoiceRules, ChoicesRules, Question }
import ./sections { Section }

// A stored submission, and the items of its edition.
pub data Row { items: List<Item>, answers: Tree }

// The answers of one submission, or of one item in a section, and what came of each question.
// `item` is the list's item that a section's page is for.
data Page { answers: Tree, events: List<Text>, item: Tree = :null }

pub fn recount(editions: [List<Item>], rows: [Row], per_option: Bool = false) -> List<Text> {
  var lines = Set.of([Text("submissions {rows.size}")])
  pages = rows.map(row => Page {
    answers: row.answers,
    events: model.expected(row.items, row.answers).events,
  })

  for item in editions.flat_map(items => copy items) {
    match item {
      :question(question) => lines.extend(question_lines("", question, pages))
      :section(section) => {
        var inner = List<Page>()
        for page in pages {
          for at, answers in page.answers.list_at(section.id) else [] {
            prefix = "{section.id}[{at}]."
            inner.push(Page {
              answers,
              events: page.events.map(event => Text(event.trim_prefix(prefix))),
              item: (page.answers.list_at(section.for_each) else [])[at],
            })
          }
        }

        shown = pages.count(page => page.events.has("{section.id} shown"))
        items = pages.sum(page => page.events.count(event => event == "{section.id} item"))
        lines.add("{section.id} shown {shown} never_shown {rows.size - shown} items {items}")
        for question in section.questions {
          lines.extend(question_lines("{section.id}/", question, inner))
        }

        options = option_ids(editions, section.for_each)
        if per_option and options != [] { lines.extend(per_option_lines(section, options, inner)) }
      }
    }
  }

  lines.keys().sorted()
}

// Returns a question's options, starting with those of the newest edition.
pub fn option_ids(editions: [List<Item>], id: Str) -> List<Text> {
  var ids = List<Text>()
  for item in editions.reversed().flat_map(items => copy items) {
    if item is :question(question) and question.id == id {
      if question.kind.value is :yes_no { return ["yes", "no"] }
      for option in question.kind.value.options() { ids.push_unique(Text(option.id)) }
    }
  }

  ids
}

fn per_option_lines(section: Section, options: [Text], pages: [Page]) -> List<Text> {
  var lines = List<Text>(), listed = List<Text>()
  for option in options {
    own = pages.filter(page => page.item == :text(option))
    if own.is_empty() { continue }
    listed.push("{option} {own.size}")
    for question in section.questions {
      lines += question_lines("{section.id}/{option}/", question, own)
    }
  }

  lines + ["{section.id} per_option {listed}"]
}

data Group { name: Text, rows: List<Row> }

fn groups_of(editions: [List<Item>], rows: [Row], by: Str) -> List<Group> {
  names = option_ids(editions, by).map(id => "answered {id}") + ["skipped", "never_asked"]
  names
    .map(name => Group { name, rows: rows.filter(row => group_name(row, by) == name) })
    .filter(group => not group.rows.is_empty())
}

// Returns each group's name, and then its lines.
pub fn split(
  editions: [List<Item>],
  rows: [Row],
  by: Str,
  per_option: Bool,
  is_analyst: Bool,
) -> List<List<Text>> {
  groups = groups_of(editions, rows, by)
  (if is_analyst { pool(groups) } else { groups }).map(
    group => [copy group.name] + recount(editions, group.rows, per_option)
  )
}

// Returns the rows that gave this answer to this question.
pub fn only(rows: [Row], id: Str, option: Str) -> List<Row> {
  rows.filter(row => group_name(row, id) == "answered {option}")
}

// Returns whether an analyst is refused those rows.
pub fn is_refused_alone(editions: [List<Item>], rows: [Row], id: Str, option: Str) -> Bool {
  size = only(rows, id, option).size
  is_apart = pool(groups_of(editions, rows, id)).any(group => group.name == "answered {option}")
  0 < size < rows.size and not is_apart
}

fn group_name(row: Row, by: Str) -> Text {
  if row.answers.get(by) is some(answer) {
    return "answered {answer.as_text() else if answer == :bool(true) { "yes" } else { "no" }}"
  }

  was_skipped = model.expected(row.items, row.answers).events.has("{by} skipped")
  if was_skipped { "skipped" } else { "never_asked" }
}

fn pool(groups: [Group]) -> List<Group> {
  var others = groups.filter(group => group.rows.size >= 5)
  var rows = groups.filter(group => group.rows.size < 5).flat_map(group => copy group.rows)
  if 1 <= rows.size <= 4 and not others.is_empty() {
    var smallest = 0
    for at, group in others {
      if group.rows.size <= others[smallest].rows.size { smallest = at }
    }

    rows += others.remove(smallest).rows
  }

  if rows.is_empty() { others } else { others + [Group { name: "pooled", rows }] }
}

fn question_lines(prefix: Str, question: Question, pages: [Page]) -> List<Text> {
  name = prefix + question.id
  given = pages.filter_map(page => copy page.answers.get(question.id))
  skipped = pages.count(page => page.events.has("{question.id} skipped"))
  var lines: List<Text> = [
    "{name} answered {given.size}",
    "{name} skipped {skipped}",
    "{name} never_asked {pages.size - given.size - skipped}",
  ]

  match question.kind.value {
    :yes_no => for (id, is_yes) in [("yes", true), ("no", false)] {
      lines.push("{name} option {id} {given.count(value => value == :bool(is_yes))}")
    }
    :choice(ChoiceRules { options })
      | :choices(ChoicesRules { options, .. }) => for option in options {
        id = Tree.text(option.id)
        count = given.count(value => value == id or (value is :list(ids) and ids.has(id)))
        lines.push("{name} option {option.id} {count}")
      }
    :number(_) => {
      all = given.filter_map(model.units_of)
      if all.min() is some(least) and all.max() is some(most) {
        lines += ["{name} sum {all.sum()}", "{name} min {least}", "{name} max {most}"]
      }
    }
    :text(_) | :date(_) | :list(_) => {}
  }

  lines
}

// Returns the same lines from the server's reply.
pub fn reported(results: json.Node) -> List<Text> {
  var lines = reported_questions("", results) + ["submissions {results.at("submissions").int()}"]
  for section in results.at("sections").items() {
    id = section.at("id").text()
    figures = ["shown", "never_shown", "items"].map(field => "{field} {section.at(field).int()}")
    lines += reported_questions("{id}/", section) + ["{id} {figures.join(" ")}"]
    if section.get("per_option") is some(entries) {
      var listed = List<Text>()
      for entry in entries.items() {
        listed.push("{entry.at("id").text()} {entry.at("items").int()}")
        lines += reported_questions("{id}/{entry.at("id").text()}/", entry)
      }

      lines.push("{id} per_option {listed}")
    }
  }

  lines.sorted()
}

pub fn reported_groups(reply: json.Node) -> List<List<Text>> {
  reply.at("groups").list(f: group => {
    var name = Text(group.at("kind").text())
    if group.get("option") is some(option) { name += " {option.text()}" }
    [name] + reported(group.at("results"))
  })
}

fn reported_questions(prefix: Str, parent: json.Node) -> List<Text> {
  var lines = List<Text>()
  for row in parent.at("questions").items() {
    name = prefix + row.at("id").text()
    for field in ["answered", "skipped", "never_asked"] {
      lines.push("{name} {field} {row.at(field).int()}")
    }

    if row.get("options") is some(options) {
      for option in options.items() {
        lines.push("{name} option {option.at("id").text()} {option.at("count").int()}")
      }
    }

    if row.get("numbers") is some(numbers) {
      for field in ["sum", "min", "max"] {
        lines.push(
          "{name} {field} {numbers.at(field).decimal(Int.min_value(), Int.max_value(), 4)}"
        )
      }
    }
  }

  lines
}
