import ./helpers { example_conventions, source_of }

// Which of the calls `A()` and `B()` is known to come first, or "?". They are in a.py and b.py,
// unless `main` has its own.
fn first_call(main: Str, others: [(Str, Str)] = [], entry: Str = "main") -> Str {
  portal = source_of([("main.py", main)] + others + [("a.py", "A()"), ("b.py", "B()")])
  conventions = Conventions { ..example_conventions(), entry, loaders: ["scan"] }
  var names = Names(portal, conventions)
  timeline = follow(edit names, conventions)
  [a, b] = ["A", "B"].map(name => {
    site = portal.call_sites().first_where(site => portal.call(site).callee == :variable(name))
      else panic("both are called")
    timeline.event(portal, site)
  }) else panic("there are two names")

  expect not (order.precedes(a, b) and order.precedes(b, a))
  if order.precedes(a, b) { "a" } else if order.precedes(b, a) { "b" } else { "?" }
}

test "modules run once, in the order that they're first imported" {
  expect first_call("import a, b") == "a"
  expect first_call("import c, a, b", [("c.py", "import main, b")]) == "b"
  expect first_call("from p import q", [("p/__init__.py", "import b"), ("p/q.py", "import a")])
    == "b"
}

test "an import that may be skipped only unsettles what it could overtake" {
  expect first_call("import a\nif x: import b") == "a"
  expect first_call("if x: import b\nimport a, b") == "?"
  expect first_call("if x: import c\nimport a, b", [("c.py", "import b")]) == "?"
  expect first_call("try: import a\nexcept ImportError: pass\nimport b") == "?"
}

test "a call that may be skipped isn't known to come first" {
  expect first_call(
    each(
      "A() if x else 0\nB()",
      "A() if x else B()",
      "x or A()\nB()",
      "assert x, A()\nB()",
      "if x: pass\nelif A(): pass\nB()",
      "if x: pass\nelif y: A()\nelse: B()",
      "match x:\n case 1: A()\n case _: B()",
      "try: f(); A()\nexcept E: B()",
      "try: f()\nexcept E: A()\nexcept F: B()",
      "try: f(); A()\nfinally: B()",
      "for x in y: break\nelse: A()\nB()",
      "while x: A()\nB()",
      "[A() for x in y]\nB()",
    )
  ) == "?"
}

test "nor is the body of a function that a call may not run" {
  function = each("async def f(): A()", "def f(): A(); yield", "@hook\ndef f(): A()")
  expect first_call("{function}\nf()\nB()") == "?"
}

test "a page's function may run if the source calls it" {
  expect first_call("@app.page('/')\ndef f(): import b\nf()\nimport a, b") == "?"
}

test "or if the source hands it on" {
  use = each("for g in [f, h]: g()", "at_startup(f)")
  expect first_call("@app.page('/')\ndef f(): import b\n{use}\nimport a, b") == "?"
}

test "a with statement may swallow an error, and skip the rest of its body" {
  expect first_call("with optional():\n import missing, a\nimport b, a") == "?"
}

test "a dict's entries run one after another" { expect first_call(`{1: B(), A(): 2}`) == "b" }

test "an annotation may run" {
  annotated = each("def g(x: f()): pass", "def g() -> f(): pass", "x: f() = 1")
  expect first_call("def f(): import b\n{annotated}\nimport a, b") == "?"
}

test "a module that's never imported has no place in the order" {
  expect first_call(each("import a", "import b", "")) == "?"
}

test "a computed import or a broken file may load anything" {
  loader = each("importlib.import_module(x)", "__import__(x)", "exec(x)", "scan()", "import broken")
  expect first_call("{loader}\nimport a, b", [("broken.py", ")")]) == "?"
  expect first_call("import a\n{loader}\nimport b", [("broken.py", ")")]) == "a"
}

test "a database's exec imports nothing" {
  expect first_call("class Bills:\n def all(self): self.session.exec(query)\nimport a, b") == "a"
}

test "a built-in loader is only that built-in, however it's reached" {
  name = each("exec", "eval")
  (call, expected) = each(
    ("{name}(x)", "?"),
    ("import builtins\nbuiltins.{name}(x)", "?"),
    ("from builtins import {name} as run\nrun(x)", "?"),
    ("mystery.{name}(x)", "a"),
    ("Client().{name}(x)", "a"),
    ("import pandas\npandas.{name}(x)", "a"),
  )
  expect first_call("{call}\nimport a, b") == expected
}

test "pkgutil's loaders are only pkgutil's" {
  name = each("resolve_name", "walk_packages")
  (call, expected) = each(
    ("from pkgutil import {each(name, "*")}\n{name}(x)", "?"),
    ("try: from pkgutil import {name}\nexcept E: {name} = None\n{name}(x)", "?"),
    ("try: import pkgutil\nexcept E: pkgutil = None\npkgutil.{name}(x)", "?"),
    ("import importlib.util\nimportlib.util.{name}(x)", "a"),
    ("def {name}(x): pass\n{name}(x)\nmap({name}, x)", "a"),
    ("{name} = Lookup()\n{name}(x)", "a"),
    ("mystery.{name}(x)\nmap(mystery.{name}, x)", "a"),
  )
  expect first_call("{call}\nimport a, b") == expected
}

test "a loader that's passed on may import anything from there on" {
  loader = each("importlib.import_module", "__import__", "exec", "scan", "spec.loader.exec_module")
  passing = each("later({loader})", "table = \{1: {loader}}", "def f(load={loader}): load(x)")
  expect first_call("{passing}\nimport a, b") == "?"
  expect first_call("import a\n{passing}\nimport b") == "a"
}

test "a loader isn't passed on by importing it, or by an alias that's followed" {
  code = each(
    "from importlib import import_module",
    "from importlib import import_module as load\ndef f(shelf): shelf.load()\nlater(f)",
    "load = __import__\nprint(load.__name__)",
    "try: from importlib import import_module\nexcept E: import_module = __import__",
    "for scan in scans: print(scan)",
    "@app.page('/')\ndef f(): map(import_module, x)",
  )
  expect first_call("{code}\nimport a, b") == "a"
}

test "a package's own names may stand in for its submodules" {
  expect first_call("from p import q\nimport b", [
    ("p/__init__.py", "q = 1"),
    ("p/q.py", "import a"),
  ]) == "?"
  expect first_call("from p import q\nimport b", [
    ("p/__init__.py", "from other import *"),
    ("p/q.py", "import a"),
  ]) == "?"
  expect first_call("from p import *\nimport b, a", [
    ("p/__init__.py", "__all__ = ['q']"),
    ("p/q.py", "import a"),
  ]) == "?"
}

test "so may those that it star-imports, if the source gives it any" {
  (starred, expected) = each(
    (each("q = 1", "from other import *", "from . import q"), "?"),
    (each("", "from .. import *", "def f(): from .. import q"), "a"),
  )
  expect first_call(
    "from p import q\nimport b",
    [
      ("p/__init__.py", "from .views import *"),
      ("p/views/__init__.py", starred),
      ("p/q.py", "import a"),
    ] + if starred == "from . import q" { [("p/views/q.py", "")] } else { [] },
  ) == expected
}

test "a function runs when it's called" {
  expect first_call("def f(): import a\nimport b\nf()") == "b"
  expect first_call("def f(): import a, b", entry: "main:f") == "a"
  expect first_call("@app.page('/')\ndef f(): import b\nimport a, b") == "a"
}

test "a function that others hold may run at any time" {
  held = each(
    "def f(): import b\nlater(f)",
    "def __getattr__(name): import b",
    "@hook\ndef f(): import b",
    "class C:\n def f(self): import b",
  )
  expect first_call("{held}\nimport a, b") == "?"
}

test "a function that's entered again may overtake itself" {
  expect first_call("def f(): import c, b\nf()", [("c.py", "from main import f\nf()\nimport a")])
    == "?"
}

test "a loader of the team's own still runs its body" {
  expect first_call("def scan(): B()\nscan()\nA()\nscan()") == "b"
}

test "the entry has to exist" {
  expect first_call("f = 1", entry: each("nowhere", "main:f", "main:g")) fails NoSuchEntry {}
}
