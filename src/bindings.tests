import ./helpers { source_of }

// The lines whose binding of `a` a read of the module's variable may see.
fn visible_lines(code: Str, time: ReadTime) -> List<Int> {
  portal = source_of([("main.py", code)])
  Bindings(portal).visible(0, "a", time).map(site => portal.place(site).line)
}

test "what a read may see depends on when it's made" {
  code = "a = 1\na = 2\nb = a\na = 4"
  expect visible_lines(code, :at_step(2)) == [2]
  expect visible_lines(code, :any_time) == [4, 2, 1]
  expect visible_lines(code, :after_its_end) == [4]
}

test "a binding that may be skipped hides nothing, and nor does a star import" {
  last = each("if c: a = 3", "from b import *")
  expect visible_lines("a = 1\na = 2\n{last}", :after_its_end) == [3, 2]
}
