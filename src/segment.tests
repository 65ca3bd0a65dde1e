fn shared_word(a: Segment, b: Segment) -> Text? { (try example(a, b)).into_text() }

test "literals and blanks" {
  expect shared_word(literal("new"), literal("new")) == "new"
  expect shared_word(literal("new"), literal("New")) is none
  expect shared_word(literal("new"), blank(:any_byte)) == "new"
  expect shared_word(literal("new"), blank(:digit)) is none
  expect shared_word(literal("007"), blank(:digit)) == "007"
  expect shared_word(literal("-1"), blank(:digit)) is none
  expect shared_word(blank(:any_byte), blank(:digit)) == "1"
}

test "a blank is never empty" {
  expect shared_word(literal(""), blank(each(Cell.digit, Cell.any_byte))) is none
  expect shared_word(literal("v"), blank(:digit, "v")) is none
  expect shared_word(literal(""), anything()) == ""
}

test "blanks with text around them" {
  expect shared_word(blank(:any_byte, "bill-"), blank(:any_byte, after: ".pdf")) == "bill-.pdf"
  expect shared_word(blank(:digit, "bill-"), blank(:any_byte, after: ".pdf")) is none
  expect shared_word(blank(:digit, after: ".pdf"), blank(:any_byte)) == "1.pdf"
  expect shared_word(blank(:digit, after: ".pdf"), blank(:digit, after: ".csv")) is none
}

test "no blank takes a slash" {
  expect not matches(each(anything(), blank(:any_byte)), each("/", "a/b"))
}
