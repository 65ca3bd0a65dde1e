import ./segment { Cell, anything, blank, literal }

fn fixed(segments: List<Segment>) -> Pattern { Row { head: segments, gap: none, tail: [] } }

fn catch_all(before: List<Segment>, after: List<Segment> = []) -> Pattern {
  Row { head: before + [blank(:any_byte)], gap: anything(), tail: after }
}

fn shared_address(a: Pattern, b: Pattern) -> Text? {
  (try example(a, b)).map(word => "/{word.utf8_lossy()}").join("")
}

test "each pattern fills the other's blanks" {
  bill = fixed([literal("bills"), blank(:any_byte)])
  expect shared_address(bill, fixed([blank(:any_byte), literal("new")])) == "/bills/new"
  expect shared_address(bill, fixed([blank(:digit), literal("new")])) is none
  expect shared_address(bill, fixed([literal("bills")])) is none
}

test "a catch-all takes one segment or more" {
  help = catch_all([literal("help")])
  expect shared_address(help, fixed([literal("help")])) is none
  expect shared_address(help, fixed([literal("help"), literal("")])) is none
  expect shared_address(help, fixed([literal("help"), blank(:digit), literal("")])) == "/help/1/"
}

test "catch-alls with segments after them" {
  editor = catch_all([], [literal("edit")])
  expect shared_address(editor, catch_all([literal("help")])) == "/help/edit"
  expect shared_address(editor, catch_all([literal("help")], [literal("print")])) is none
}

test "a general pattern covers a specific one, and not the reverse" {
  ladder = [
    catch_all([]),
    catch_all([literal("bills")]),
    fixed([literal("bills"), blank(:any_byte)]),
    fixed([literal("bills"), blank(:digit)]),
    fixed([literal("bills"), blank(:digit, "20")]),
    fixed([literal("bills"), literal("2026")]),
  ]
  for i, wide in ladder {
    for j, narrow in ladder { expect covers(wide, narrow) == (i <= j) }
  }
}

test "patterns that cross don't cover each other" {
  editor = catch_all([], [literal("edit")])
  help = catch_all([literal("help")])
  expect not covers(editor, help) and not covers(help, editor)
}

test "a literal doesn't cover a blank whose usual example it is" {
  (word, cell) = each(("1", Cell.digit), ("x", Cell.any_byte))
  expect not covers(fixed([literal(word)]), fixed([blank(cell)]))
}

test "a pattern may cover what two others share, and neither of them" {
  plan = fixed([literal("plans"), blank(:any_byte)])
  hint = fixed([blank(:any_byte), literal("help")])
  expect covers_shared(fixed([literal("plans"), literal("help")]), plan, hint)
  expect not covers_shared(fixed([literal("plans"), literal("new")]), plan, hint)
}

test "what two patterns share includes where the start of one runs into the end of the other" {
  help = [literal("help")]
  editor = [literal("edit")]
  expect not covers_shared(catch_all(help, editor), catch_all(help), catch_all([], editor))
  expect not covers_shared(
    fixed([blank(:any_byte, "bill-", ".pdf")]),
    fixed([blank(:any_byte, "bill-")]),
    fixed([blank(:any_byte, after: ".pdf")]),
  )
}
