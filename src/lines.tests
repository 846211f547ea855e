test "comments and blank lines are left out, and the rest keep their numbers" {
  lines = split("\u{feff}# a note\r\n\r\n  needs  Form#2,B # why\r\n")
  expect lines.map(line => (line.number, line.indent, line.rest())) == [(3, "  ", "needs Form#2,B")]
}

test "a name runs up to a reserved word or a comma, unless it's quoted" {
  var line = copy split(`नागरिकता प्रमाणपत्र or "Land and  house # tax", Witness statement`)[0]
  expect line.name() == "नागरिकता प्रमाणपत्र" and line.eat("or")
  expect line.name() == `"Land and house # tax"` and line.eat_comma()
  expect line.name() == "Witness statement" and line.is_finished()
  expect line.name() fails Mistake { line: 1, message: "expected a name at the end of the line" }
}

test "a count is a whole number from 1" {
  var line =
    copy split("2 {each("0", "-1", "two", "1.5", "9223372036854775807", "9".repeat(30))}")[0]
  expect line.count() == 2
  expect line.count() fails Mistake { .. }
}

test "broken quotes and control characters are refused" {
  expect split("a\n\"b") fails Mistake { line: 2, message: "a quote isn't closed" }
  expect split("\" \"") fails Mistake { line: 1, .. }
  expect split("a\u{1b}[2J") fails Mistake { line: 1, .. }
}

test "the joiners that Nepali spelling uses are allowed" {
  expect split("र्\u{200d}य र्\u{200c}य").size == 1
}
