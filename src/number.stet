// The exact numbers that a form can ask for.
import json

pub const scale = 10_000  // A number has four decimal places.
const max_units = 1_000_000_000_000 * scale

pub type Units = Int where -max_units <= it <= max_units
pub data Number { units: Units }
pub Number is Ordered

// A Decimal would be written as 4.0000, which looks odd for an age or a count.
pub Number is StandIn {
  rejection = "must be between -1e12 and 1e12, with at most 4 decimal places"

  fn stand_in(self) -> json.Number { to_json(@units) }

  fn from_stand_in(take number: json.Number) -> Number? { read(:number(number)) }
}

// Returns none for anything but a number that fits exactly.
pub fn read(sent: json.Tree) -> Number? {
  if sent is not :number(_) { return none }
  Number { units: sent.root().decimal(-max_units, max_units, 4) catch _ { return none } }
}

pub fn Number.is_whole(self) -> Bool { @units % scale == 0 }

pub fn Number.text(self) -> Text { to_json(@units).source }

// This takes an i128 so that it can write a sum too.
pub fn to_json(units: i128) -> json.Number {
  (sign, size) = if units < 0 { ("-", -units) } else { ("", units) }
  digits = "{sign}{size / scale}.{Int(size % scale).zero_pad(4)}"
  json.Number.of(digits.without_trailing_zeros()) else panic("those digits are a JSON number")
}

expect [0, 5, -5, 1_000_000, -15_000].map(units => Number { units }.text())
  == ["0", "0.0005", "-0.0005", "100", "-1.5"]

test "a number reads back as it was written" (number: Number) {
  expect read(:number(to_json(number.units))) == number
}
