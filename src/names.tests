import ./helpers { example_conventions, source_of }

// The value that main.py passes to `probe`.
fn probed(main: Str, others: [(Str, Str)] = []) -> Value {
  portal = source_of([("main.py", main)] + others)
  site = portal.call_sites().first_where(site => portal.call(site).callee == :variable("probe"))
    else panic("the test calls probe")
  var names = Names(portal, example_conventions())
  names.value(portal.call(site).arguments[0], site)
}

test "constants are joined" {
  expect probed("A = '/a'\nB = A + '/b'\nprobe(f'\{B}/c')") == :text("/a/b/c")
  expect probed("class Urls: HOME = '/'\nprobe(Urls.HOME)") == :text("/")
  expect probed("A = '/a'\nprobe({each("A + b", `f'{A!r}'`, "A % b")})") == :unknown
}

test "the latest sure assignment counts" {
  expect probed("a = 1\na = 2\nprobe(a)\na = 3") == :number(2)
  expect probed("a = 1\nif c:\n a = 2\n probe(a)") == :number(2)
  expect probed("a = 1\ndef f(): probe(a)") == :number(1)
}

test "a name that may have several values is unknown" {
  expect probed(
    each(
      "from web import *\nprobe(a)\na = 1",
      "a = 1\nif c: a = 2\nprobe(a)",
      "a = 1\nwhile c:\n probe(a)\n a = 2",
      "a = 1\ndef f(): probe(a)\na = 2",
      "a = 1\ndef f(a): probe(a)",
      "a = 1\ndef f():\n global a\n a = 2\nprobe(a)",
      "a = 1\n[probe(a) for a in b]",
      "a = 1\n[a := 2 for _ in b]\nprobe(a)",
      "a = 1\na += 1\nprobe(a)",
      "a = ['GET']\na.append('POST')\nprobe(a)",
    )
  ) == :unknown
}

test "each way to bind a name is seen" {
  expect probed(
    each(
      "def f():\n a = 1\n def g():\n  nonlocal a\n  a = 2\n g()\n probe(a)",
      "a = 1\ntry: f()\nexcept E as a: probe(a)",
      "a = 1\nmatch x:\n case [a]: probe(a)",
      "a = 1\nwith f() as a: probe(a)",
      "a = 1\na, b = c\nprobe(a)",
      "a = 1\ndef f(*a): probe(a)",
      "a = 1\ndef f(**a): probe(a)",
    )
  ) == :unknown
}

test "a method doesn't see its class's names" {
  expect probed("a = 1\nclass C:\n a = 2\n def f(self): probe(a)") == :number(1)
}

test "a star import may leave a name alone" {
  expect probed("a = 1\nfrom b import *\nprobe(a)", [("b.py", "__all__ = []\na = 2")]) == :unknown
}

test "a list that's changed in place is unknown" {
  change = each("a.pop()", "a.add(2)", "a[0] = 2", "del a[0]", "def f(): a.append(2)\nf()")
  expect probed("a = [1]\n{change}\nprobe(a)") == :unknown
  expect probed("a = Section()\n{change}\nprobe(a)") is :object(_)
  expect probed("a = [1]\nb = a[0]\nprobe(a)") == :items([:number(1)])
}

test "a value that's changed from elsewhere is unknown" {
  others = [("b.py", "a = 1\nlisted = [1]\nclass C: a = 1")]
  expect probed(
    each(
      "a = [1]\nb = a\nb.append(2)\nprobe(a)",
      "import b\nb.listed.append(2)\nprobe(b.listed)",
      "import b\nb.a = 2\nprobe(b.a)",
      "from b import C\nC.a = 2\nprobe(C.a)",
      "a = 1\ndef f():\n global a\n if c: a = 2\n probe(a)",
      "a = 1\nfrom local_settings import *\nprobe(a)",
    ),
    others,
  ) == :unknown
}

test "a global is known in the only function that assigns it" {
  expect probed("a = None\ndef f():\n global a\n a = 2\n probe(a)") == :number(2)
}

test "the server calls the factory under any name" {
  entry = [("b.py", "from main import f as create_app")]
  expect probed("def f(a=1): probe(a)\nf(2)", entry) == :unknown
}

test "a class's name may still be the module's" {
  expect probed("a = 1\nclass C:\n if c: a = 2\n probe(a)") == :unknown
  expect probed("a = 1\nclass C:\n a = 2\n probe(a)") == :number(2)
  expect probed("a = 1\nclass C: a = 2\nprobe(C.a)") == :number(2)
  expect probed("a = 1\nclass C(Base): pass\nprobe(C.a)") == :unknown
}

test "names are followed through imports" {
  package = [
    ("p/__init__.py", "from . import urls\nfrom .urls import A as B"),
    ("p/urls.py", "A = 1"),
    ("q/r/s.py", "from p import *"),
  ]
  expect probed(
    each(
      "from p.urls import A\nprobe(A)",
      "from p import urls as u\nprobe(u.A)",
      "import p.urls\nprobe(p.B)",
      "import q.r.s\nprobe(q.r.s.B)",
      "A = 1\nfrom p import *\nprobe(A)",
    ),
    package,
  ) == :number(1)
}

test "a package sees the submodule that it imports" {
  package = [("p/__init__.py", "from . import urls\nprobe(urls.A)"), ("p/urls.py", "A = 1")]
  expect probed("", package) == :number(1)
}

test "every form of import is followed, from every kind of file and scope" {
  (statement, name) = each(
    ("import p.urls", "p.urls.A"),
    ("import p.urls as u", "u.A"),
    ("from p import urls", "urls.A"),
    ("from p import urls as u", "u.A"),
    ("from p.urls import A", "A"),
  )
  code = each(
    "{statement}\nprobe({name})",
    "{statement}\ndef f(): probe({name})",
    "{statement}\nclass C: probe({name})",
    "def f(): {statement}; probe({name})",
  )
  file = each("other.py", "p/__init__.py", "p/views.py", "p/q/__init__.py")
  expect probed("", [(file, code), ("p/urls.py", "A = 1")]) == :number(1)
}

test "circular imports end" {
  imported = each("a", "*")
  expect probed("from b import {imported}\nprobe(a)", [("b.py", "from main import {imported}")])
    == :unknown
}

test "a circle of imports only passes around what it's given" {
  (other, expected) = each(
    (each("from main import a", "from main import *", "import main\na = main.a"), Value.number(1)),
    ("from main import a\n{each("a = 2", "a = a + b", "if c: a = 2", "del a")}", Value.unknown),
  )
  expect probed("a = 1\nfrom b import *\nprobe(a)", [("b.py", other)]) == expected
}

test "an import in a circle may get a submodule before the package has that name" {
  (submodule, expected) = each(("", Value.unknown), ("a = 1", Value.number(1)))
  expect probed("from p.views import a\nprobe(a)", [
    ("p/__init__.py", "from .a import *\nfrom .views import *\nfrom .late import *"),
    ("p/a.py", submodule),
    ("p/views.py", "from . import a"),
    ("p/late.py", "a = 1"),
  ]) == expected
}

test "a callee is seen through aliases" {
  portal = source_of([("main.py", "from web import Section as S\nroute = S().route\nroute()")])
  [made, routed] = portal.call_sites() else panic("there are two calls")
  var names = Names(portal, example_conventions())
  expect names.callee(portal.call(made).callee, made)
    == Callee { owner: Value.module("web"), name: "Section" }
  expect names.callee(portal.call(routed).callee, routed)
    == Callee { owner: Value.object(made), name: "route" }
}

test "a parameter is known if every call passes the same" {
  expect probed("def f(a=1): probe(a)\nf()\nf(1)\nf(a=1)") == :number(1)
  expect probed("def f(a): probe(a)\nf(1)\nimport web\nweb.site.f(2)") == :number(1)
}

test "a parameter is unknown if there may be other calls" {
  expect probed("def create_app(a): probe(a)\ncreate_app(1)") == :unknown
  other = each("f(2)", "f(*more)", "later(f)", "plugin.f(2)", "getattr(plugin, 'f')(2)")
  expect probed("def f(a=1): probe(a)\nf(1)\n{other}") == :unknown
  expect probed("def f(a): probe(a)\nf(1)", [("b.py", "from main import f as g\nlater(g)")])
    == :unknown
}

test "a star shifts the arguments and the parameters after it" {
  expect probed("def f(b, a=2): probe(a)\nf(*more, 1)") == :unknown
  expect probed("def f(*more, a=2): probe(a)\nf(1)") == :number(2)
}

test "a result is followed for a function that's called once" {
  expect probed("def f(a): return a + '/b'\nprobe(f('/a'))") == :text("/a/b")
  :items([first, second]) =
    probed("def f(): return Section()\nprobe([f(), f()])") else panic("it's a pair")
  expect first != second
}

test "a function that may reach its end may return None" {
  (body, expected) = each(
    ("pass", Value.nothing),
    ("if c: return 1", Value.unknown),
    ("for x in c: return 1", Value.unknown),
    ("with suppress(E): g(); return 1", Value.unknown),
    ("try: g(); return 1\n except E: pass", Value.unknown),
    ("if c: return 1\n else: raise E", Value.number(1)),
    ("with lock: return 1", Value.number(1)),
    ("try: g(); return 1\n except E: raise", Value.number(1)),
  )
  expect probed("def f():\n {body}\nprobe(f())") == expected
}
