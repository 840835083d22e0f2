import json

fn bar_of(typed: Str) -> Bar? { TypedBar.read(typed)?.bar }

test "any reading is read back, with a point or a comma" (reading: Reading) {
  expect bar_of("{reading}".replace(".", each(".", ","))) == reading
}

test "a reading has at most one mark, and three decimals" {
  expect bar_of(each("1.200,5", "1,200.5", "0,200,5", "1 200", "200,0834", ",")) is none
}

test "it may have any keyboard's signs, and marks for the direction of its text" {
  expect bar_of(each("－１．５", "−１，５", "\u{61c}-١٫٥", "\u{200e}-1,5\u{200f}", "\u{feff} -1.5"))
    == -1.5
}

test "a reading that's out of range is refused in the same words as on the server" {
  sent = each(`"250.001"`, `"-10.001"`)
  expect json.decode<Reading>(sent) fails by_server
    and json.decode<TypedReading>(sent) fails by_form
    and "{by_form}" == "{by_server}"
    and "{by_form}".contains("from -10 to 250 bar")
}
