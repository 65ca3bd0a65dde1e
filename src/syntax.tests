fn steps_of(source: Str, scope: Size = 0) -> List<Step> {
  Syntax.outline(source, "portal.billing", 0).scopes[scope].steps
}

// The names that are called, in order, with a ? after each call that may be skipped.
fn calls_of(source: Str, scope: Size = 0) -> Text {
  var calls = List<Text>()
  for step in steps_of(source, scope) {
    if step.action is :call(call) and call.callee is :variable(name) {
      calls.push(if step.is_conditional { "{name}?" } else { name })
    }
  }

  calls.join(" ")
}

test "calls come in the order that they take effect" {
  expect calls_of("a(b(), k=c())\nd()") == "b c a d"
}

test "decorators are made from the top, and applied from the bottom" {
  callees = steps_of("@a(1)\n@b(2)\ndef page(): c()").filter_map(step => {
    :call(call) = step.action else return none
    some(copy call.callee)
  })

  expect callees == [:variable("a"), :variable("b"), :result(1), :result(0)]
}

test "steps that may be skipped are marked" {
  expect calls_of("if a(): b()\nelse: c()\nd() or e()") == "a b? c? d e?"
  expect calls_of("a() < b() < c()") == "a b c?"
  expect calls_of("try: a()\nexcept E: b()\nfinally: c()") == "a? b? c"
  expect calls_of("for x in a(): b()\nwith open(): d()\nwith suppress(E): e()")
    == "a b? open d suppress e?"
  expect calls_of("with app.app_context(), self._lock: a()\nwith b(), c(): d()") == "a b c? d?"
  expect calls_of("def f():\n a()\n if x: return\n b()", scope: 1) == "a b?"
  expect calls_of("if __name__ == \"__main__\": a()\nif TYPE_CHECKING: b()\nelse: c()") == "c"
}

test "relative imports are made absolute" {
  expect steps_of("from . import a")[0].action == :load_from("portal.billing", "a")
  expect steps_of("from ..plans import a")[0].action == :load_from("portal.plans", "a")
  expect steps_of("from ...plans import a")[0].action == :load_from("...plans", "a")
}

test "only plain functions wait to be called" {
  source = "def a(): pass\ndef b(): yield\nasync def c(): pass\nclass D: pass\nlambda: 1"
  expect Syntax.outline(source, "", 0).scopes.map(scope => scope.kind)
    == [:top_level, :function, :callback, :callback, :class_body, :callback]
}

test "a constant that Stet can't hold is unknown" {
  expect steps_of(each(`x = "\ud800"`, "x = 9223372036854775808"))[0].action == :bind("x", :unknown)
}

test "a file's declared encoding is used" {
  source = concat(["# coding: latin-1\nx = '", [0xe9], "'"])
  expect Syntax.outline(source, "", 0).scopes[0].steps[0].action == :bind("x", :text("é"))
}

test "broken source is refused" {
  expect steps_of("x = 1\ndef (") fails Unparsable { line: 2, .. }
  expect Syntax.outline([each(u8(0), 0xff)], "", 0) fails Unparsable { .. }
}

test "long chains are read" {
  expect steps_of("x = a" + each(" + a".repeat(400), ".a".repeat(200))).size == 1
  expect steps_of("if a: b()" + "\nelif a: b()".repeat(400)).size == 401
}

test "source that's too deep for Python is refused" {
  chain = each(".a".repeat(400), ".a".repeat(100_000), " + a".repeat(100_000))
  expect steps_of("x = a" + chain) fails Unparsable { .. }
}
