import ./segment { anything, blank, literal }

fn fixed(segments: List<Segment>) -> Pattern { Row { head: segments, gap: none, tail: [] } }

fn catch_all(before: List<Segment>, after: List<Segment> = []) -> Pattern {
  Row { head: before + [blank(:any_byte)], gap: anything(), tail: after }
}

fn shared_address(a: Pattern, b: Pattern) -> Text? {
  (try example(a, b)).map(word => "/{word.utf8_lossy()}").join("")
}

test "each pattern fills the other's blanks" {
  bill = fixed([literal("bills"), blank(:any_byte)])
  expect shared_address(bill, fixed([blank(:any_byte), literal("new")])) == "/bills/new"
  expect shared_address(bill, fixed([blank(:digit), literal("new")])) is none
  expect shared_address(bill, fixed([literal("bills")])) is none
}

test "a catch-all takes one segment or more" {
  help = catch_all([literal("help")])
  expect shared_address(help, fixed([literal("help")])) is none
  expect shared_address(help, fixed([literal("help"), literal("")])) is none
  expect shared_address(help, fixed([literal("help"), blank(:digit), literal("")])) == "/help/1/"
}

test "catch-alls with segments after them" {
  editor = catch_all([], [literal("edit")])
  expect shared_address(editor, catch_all([literal("help")])) == "/help/edit"
  expect shared_address(editor, catch_all([literal("help")], [literal("print")])) is none
}
