import ./conventions { RouteRule }
import ./helpers { example_conventions, source_of }

// Each table's paths on a line, and then the warnings.
fn described(code: Str, mounts_are_live: Bool = false) -> List<Text> {
  portal = source_of([("main.py", "app = Portal(); a = Section('/a'); b = Section('/b')\n{code}")])
  var conventions = Conventions { ..example_conventions(), entry: "main", mounts_are_live }
  conventions.routes["page"] = RouteRule { methods: none, is_plain_call: true }
  var names = Names(portal, conventions)
  rebuilt = rebuild(edit names, conventions)
  paths = rebuilt.tables.map(one => one.pages.map(found => copy found.path).join(" "))
  paths + rebuilt.warnings.map(warning => "{warning.place.line}: {warning.message}")
}

test "prefixes nest, and mounts set the order" {
  code = """
    b.page('/<int:id>'); b.page(''); b.page('/')
    a.page('/x'); a.mount(b); a.page('/y')
    app.page(''); app.mount(a, '/v1')
    """
  expect described(code) == ["/ /v1/a/x /v1/a/b/<int:id> /v1/a/b /v1/a/b/ /v1/a/y"]
}

test "a section may be mounted twice, and each app has its own table" {
  expect described("a.page('/x'); app.mount(a); app.mount(a, '/2'); Portal().mount(a)")
    == ["/a/x /2/a/x", "/a/x"]
}

test "an app that's mounted in another is one of its sections" {
  expect described("shop = Portal(); shop.page('/x'); app.mount(shop, '/shop')") == ["/shop/x"]
}

test "an app has its own prefix, if the conventions give it one" {
  portal = source_of([("main.py", "Section('/my').page('/x')(view)")])
  conventions = Conventions { ..example_conventions(), entry: "main", apps: ["Section"] }
  var names = Names(portal, conventions)
  expect rebuild(edit names, conventions).tables[0].pages[0].path == "/my/x"
}

test "only a live mount serves pages that come after it" {
  code = "app.mount(a)\na.page('/x')"
  expect described(code, mounts_are_live: true) == ["/a/x"]
  expect described(code)
    == ["", "3: this is added after its section was mounted, so that mount leaves it out"]
}

test "a mount that runs again picks up later pages" {
  code = each(
    "def add(): app.mount(a)\nadd(); a.page('/x'); add()",
    "for _ in x: app.mount(a); a.page('/x')",
  )
  expect described(code) == ["/a/x"]
}

test "unless each pass of its loop makes a new section" {
  expect described("for _ in x:\n s = Section(); app.mount(s)\n s.page('/x')")
    == ["", "4: this is added after its section was mounted, so that mount leaves it out"]
}

test "or each call, even if the page waits in a hook" {
  adding =
    each("s.page('/x')", "later(lambda: s.page('/x'))", "t = Section(); t.page('/x'); s.mount(t)")
  found = described("def f():\n s = Section(); app.mount(s)\n {adding}\nf(); f()")
  expect found[..2]
    == ["", "4: this is added after its section was mounted, so that mount leaves it out"]
}

test "a new section's page stays if that very section may be mounted after it" {
  code = each(
    "def f():\n s = Section(); later(lambda: app.mount(s)); s.page('/x')\nf(); f()",
    "def f():\n s = Section()\n def g(): app.mount(s); s.page('/x'); x and g()\n g()\nf(); f()",
    "for _ in x:\n s = Section()\n for _ in y: app.mount(s); s.page('/x')",
    "for _ in x:\n s = Section(); y(); app.mount(s); later(lambda: s.page('/x'))",
    "def f():\n global s\n s = Section()\n if x: f()\n app.mount(s); s.page('/x')\nf()",
  )
  expect described(code) == ["/x"]
}

test "a later mount serves the page that a conditional one leaves out" {
  code = "if x: app.mount(a)\na.page('/x')\napp.mount(a, '/2')"
  expect described(code, mounts_are_live: true) == ["/a/x /2/a/x"]
  expect described(code)
    == ["/2/a/x", "3: this is added after its section was mounted, so that mount leaves it out"]
}

test "a page stays if it may come before its mount" {
  code = each(
    "def add(): a.page('/x')\nlater(add)\nif x: app.mount(a)\nadd()",
    "def add(): a.page('/x')\nfor _ in x: app.mount(a); add()",
    "def add(): app.mount(a)\nfor _ in x: add(); a.page('/x')",
    "def f():\n if x: app.mount(a)\n a.page('/x')\n if y: f()\nf()",
    "def f(): a.page('/x')\ndef g(): app.mount(a)\ndef h(): f(); g()\nif x: h()",
  )
  expect described(code) == ["/a/x"]
}

test "pages that are missing or doubtful are reported" {
  expect described("a.page('/x')")
    == ["", "1: this section isn't seen to be mounted, so its pages aren't in the table"]
  expect described("app.page('/<x')")
    == ["", "2: /<x has an unmatched bracket, so it isn't in the table"]
  expect described("def unused(): app.page('/x')")
    == ["/x", "2: the entry isn't seen to reach this, so it may never be registered"]
}

test "circular mounts end" {
  code = "a.page('/x'); a.mount(b); app.mount(a)\nb.mount({each("a", "app")})"
  expect described(code, mounts_are_live: true)
    == ["/a/x", "3: this mounts a section inside itself"]
}
