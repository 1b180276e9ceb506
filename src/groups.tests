import ./samples { answer_is, colors, edition, question, show_if }

// The groups are named a, b, c and so on. Returns each that's shown as its name and its size.
fn shown_to_analyst(sizes: [Size]) -> Text {
  all = List.filled_by(sizes.size, at => {
    Group { heading: :answered("abcdef"[at..at + 1]), submissions: sizes[at] }
  })

  pooled(all)
    .map(
      group => "{if group.heading is :answered(name) { name } else { "pool" }}={group.submissions}"
    )
    .join(" ")
}

test "with no small group, there's no pool" {
  expect shown_to_analyst([]) == ""
  expect shown_to_analyst([5, 9]) == "a=5 b=9"
}

test "small groups are pooled, and the pool comes last" {
  expect shown_to_analyst([4, 5, 1, 9]) == "b=5 d=9 pool=5"
}

test "a small pool is joined by the smallest other group, or the last of those that tie" {
  expect shown_to_analyst([9, 6, 4, 7]) == "a=9 d=7 pool=10"
  expect shown_to_analyst([5, 5, 2, 6, 1]) == "a=5 d=6 pool=8"
  expect shown_to_analyst([2, 13]) == "pool=15"
}

test "a pool stays small only if it holds every submission" {
  expect shown_to_analyst([1]) == "pool=1"
  expect shown_to_analyst([3, 1]) == "pool=4"
}

test "a submission's group tells skipped from never asked" {
  layout = Layout.of(edition([
    question("drives", "yes_no"),
    question("car", "choice", colors + show_if(answer_is("drives", "yes"))),
  ]))

  var values = Kept()
  expect heading_of("drives", layout, values) == :skipped
  expect heading_of("car", layout, values) == :never_asked
  expect heading_of("added_later", layout, values) == :never_asked

  values["drives"] = :yes_no(true)
  expect heading_of("drives", layout, values) == :answered("yes")
  expect heading_of("car", layout, values) == :skipped

  values["car"] = :choice("red")
  expect heading_of("car", layout, values) == :answered("red")
}
