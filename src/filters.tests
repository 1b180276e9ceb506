import ./answers { Kept }
import ./catalog { Catalog }
import ./results { OptionResult }
import ./samples { answer_is, colors, edition, options, question, section, show_if }
import ./tallies { Tally }

fn sample_items() -> List<Text> {
  [
    question("drives", "yes_no"),
    question("car", "choice", colors + show_if(answer_is("drives", "yes"))),
    question("lunch", "choice", options(["eaten", "skipped"])),
    question("paints", "choices", colors),
    section("paint", "paints", [question("is_dry", "yes_no")]),
  ]
}

fn blank_results() -> Results {
  Results.of(Catalog.of(edition(sample_items()).items), Tally.empty())
}

fn listed_filter(only: Str) -> Filter {
  filter = Filter.of(only)
  filter.check_is_listed(blank_results())
  filter
}

test "a filter names a listed option of a choice or a yes-or-no" {
  (id, option) = each(("car", "red"), ("drives", "yes"), ("drives", "no"), ("lunch", "skipped"))
  expect listed_filter("{id}:{option}") == Filter { question: id, option }
}

test "any other filter is refused" {
  for only in [
    "", ":", "car", "car:", ":red", "car:red:blue", "car:Red", "car:red ", "car:eaten",
    "car:skipped", "car:never_asked", "drives:true", "paints:red", "paint:red", "is_dry:yes",
  ] {
    expect listed_filter(only) fails error.Error { status: 400, .. }
  }
}

test "a filter matches just its own answer to its own question" {
  layout = Layout.of(edition(sample_items()))
  all = ["drives:yes", "drives:no", "car:red", "car:blue", "lunch:eaten", "lunch:skipped"].map(
    only => listed_filter(only)
  )

  var answers = Answers { values: Kept(), entries: Map() }
  expect not all.any(filter => filter.matches(layout, answers))

  answers.values["drives"] = :yes_no(true)
  answers.values["car"] = :choice("blue")
  answers.values["paints"] = :choices(["red"])
  expect all.filter(filter => filter.matches(layout, answers)) == [all[0], all[3]]
  expect not all[0].matches(Layout.of(edition([])), Answers { values: Kept(), entries: Map() })
}

// Returns the sizes at which this role is refused the red cars, when all the others are blue.
fn sizes_refused(role: Role, submissions: Int) -> List<Int> {
  var all = Results { ..blank_results(), submissions }
  List.filled_by(submissions + 1, size => size).filter(size => {
    all.questions[1].options = [
      OptionResult { id: "red", label: "Red", count: size },
      OptionResult { id: "blue", label: "Blue", count: submissions - size },
    ]

    Filter.of("car:red").check_may_see(role, size, all) catch _ { return true }
    false
  })
}

test "an analyst is refused one to four submissions, or all but those" {
  expect sizes_refused(:analyst, 11) == [1, 2, 3, 4, 7, 8, 9, 10]
  expect sizes_refused(:analyst, 9) == [1, 2, 3, 4, 5, 6, 7, 8]
  expect sizes_refused(:analyst, 3) == [1, 2]
  expect sizes_refused(:owner, 9) == []
}
