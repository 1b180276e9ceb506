import ./samples { colors, edition, places, question }

fn read_as(kind: Str, rules: Str, sent: Str) -> Checked<Answer> {
  [:question(asked)] = edition([question("q", kind, rules)]).items else panic("it has one question")
  read(asked.kind.value, json.parse(sent).tree())
}

fn wrong(kind: Str, rules: Str, sent: Str) -> List<Text> {
  if read_as(kind, rules, sent) is :refused(found) {
    places(found).map(place => Text(place.trim()))
  } else {
    []
  }
}

test "an answer of each type is read" {
  expect read_as("text", "", `" a "`) == :accepted(:text(" a "))
  expect read_as("number", "", "-1.25e1") == :accepted(:number(Number { units: -125_000 }))
  expect read_as("date", "", `"2028-02-29"`) is :accepted(:date(date)) and "{date}" == "2028-02-29"
  expect read_as("yes_no", "", "false") == :accepted(:yes_no(false))
  expect read_as("choice", colors, `"red"`) == :accepted(:choice("red"))
  expect read_as("choices", colors, `["blue","red"]`) == :accepted(:choices(["blue", "red"]))
  expect read_as("list", "", `["Al","Al"]`) == :accepted(:list(["Al", "Al"]))
}

test "an answer of another type is refused" {
  expect wrong("text", "", each("1", "true", `["a"]`, `{}`)) == ["wrong_type"]
  expect wrong("number", "", each(`"1"`, "0.00001", "1000000000000.0001", "1e999"))
    == ["wrong_type"]
  expect wrong("date", "", each(`"2027-02-29"`, `"1/2/2027"`, "20270101")) == ["wrong_type"]
  expect wrong("yes_no", "", each(`"true"`, "0")) == ["wrong_type"]
  expect wrong("choice", colors, `["red"]`) == ["wrong_type"]
  expect wrong("choices", colors, `"red"`) == ["wrong_type"]
  expect wrong("list", "", `"Al"`) == ["wrong_type"]
}

test "limits include their ends" {
  expect wrong("text", `,"max_length":2`, `"éé"`) == []
  expect wrong("text", `,"max_length":2`, `"abc"`) == ["too_long"]

  numbers = `,"min":1,"max":3,"whole":true`
  expect wrong("number", numbers, each("1", "3.0")) == []
  expect wrong("number", numbers, "0") == ["below_min"]
  expect wrong("number", numbers, "3.0001") == ["above_max", "not_whole"]

  dates = `,"min":"2027-01-01","max":"2027-01-31"`
  expect wrong("date", dates, each(`"2027-01-01"`, `"2027-01-31"`)) == []
  expect wrong("date", dates, `"2026-12-31"`) == ["below_min"]
  expect wrong("date", dates, `"9999-12-31"`) == ["above_max"]

  two = `,"min_items":2,"max_items":2`
  expect wrong("list", two, `["a","b"]`) == []
  expect wrong("list", two, `["a"]`) == ["too_few"]
  expect wrong("choices", colors + two, `["red"]`) == ["too_few"]
}

test "each bad item of a list is reported at its position" {
  expect wrong("choice", colors, `"pink"`) == ["unknown_option"]
  expect wrong("choices", colors + `,"max_items":2`, `["red","pink",7,"red"]`)
    == ["too_many", "[1] unknown_option", "[2] wrong_type", "[3] duplicate_choice"]
  expect wrong("list", "", `["a"," ",null,"` + "a".repeat(1_001) + `"]`)
    == ["[1] wrong_type", "[2] wrong_type", "[3] too_long"]
}

test "no and zero are answers, but a blank isn't" {
  expect not is_blank(json.parse(each("false", "0", `[""]`)).tree())
  expect is_blank(json.parse(each("null", `""`, `" \u00a0"`, "[]")).tree())
}
