import ./helpers { example_conventions, source_of }

fn routers_in(code: Str, conventions: Conventions) -> Routers {
  portal = source_of([("main.py", "app = Portal()\n{code}")])
  var names = Names(portal, conventions)
  find(edit names, conventions)
}

// Each route, mount and warning in the code.
fn described(code: Str, conventions: Conventions? = none) -> List<Text> {
  found = routers_in(code, conventions else example_conventions())
  entries = found.entries.values().flat_map(added => added.map(((_, entry)) => match entry {
    :route(route) => "{route.methods.join(",")} {route.path} {route.handler else "-"}"
    :mount(mount) => "mount {mount.prefix}"
  }))

  entries + found.warnings.map(warning => copy warning.message)
}

fn decorated(decorator: Str) -> Text { "@{decorator}\ndef view(): pass" }

test "routes and their methods" {
  expect described(decorated("app.page('/a', methods=None)")) == ["GET /a view"]
  expect described(decorated("app.page('/a', methods='put')")) == ["PUT /a view"]
  expect described(decorated("app.form('/a')")) == ["POST /a view"]
  expect described(decorated("app.page('/a', methods=('put', 'GET', 'get'))"))
    == ["GET,PUT /a view"]
  expect described("app.page('/a')(view)") == ["GET /a -"]
}

test "a text that isn't one method's name isn't taken for one" {
  expect described(decorated("app.page('/a', methods={each("'GET,POST'", "['*']")})"))
    == [Unreadable.methods.message]
}

test "a mount's prefix goes before the section's, or replaces it" {
  code = "app.mount(Section('/a'), under='/v1/')\napp.mount(Section(prefix='b'))"
  expect described(code) == ["mount /v1/a", "mount /b"]

  var replacing = example_conventions()
  replacing.mounts["mount"] = MountRule {
    prefix: Argument { keyword: "under" },
    replaces_prefix: true,
  }

  expect described(code, replacing) == ["mount /v1/", "mount /b"]
}

test "what can't be read is reported" {
  expect described(decorated("mystery.page('/a')")) == [Unreadable.owner.message]
  expect described(decorated("app.page(path)")) == [Unreadable.path.message]
  expect described(decorated("app.page('/a', {each("methods=[m]", "methods=[]", "**more")})"))
    == [Unreadable.methods.message]
  expect described(decorated("app.socket('/a')")) == [Unreadable.decorator.message]
  expect described("later = app.page('/a')") == [Unreadable.unapplied.message]
  expect described("mystery.mount(Section())") == [Unreadable.owner.message]
  expect described("for s in sections: app.mount(s)") == [Unreadable.section.message]
  expect described("app.mount({each("Section(p)", "Section(), p")})") == [Unreadable.prefix.message]
}

test "a prefix that's patched isn't a constant" {
  expect described("s = Section('/a')\ns.prefix = '/b'\napp.mount(s)")
    == [Unreadable.prefix.message]
}

test "an app's own prefix has to be a constant too" {
  conventions = Conventions { ..example_conventions(), apps: ["Section"] }
  expect described("Section(p)", conventions) == [Unreadable.app_prefix.message]
}

test "a route or a mount on an unknown router is reported, however it's written" {
  code = each(
    decorated("mystery.page('<int:id>')"),
    decorated("find_team().section.page('bills')"),
    "mystery.page('/a')(view)",
    "for parent, child in pairs: parent.mount(child)",
  )
  expect described(code) == [Unreadable.owner.message]
}

test "a route isn't lost when its decorator is passed around" {
  code = each(
    "post = partial(app.page, methods=['POST'])\n{decorated("post('/a')")}",
    "def on(router): return router.page('/a')\non(Section())\n{decorated("on(app)")}",
    "add = app.page if c else app.form\n{decorated("add('/a')")}",
    decorated("getattr(app, kind)('/a')"),
    decorated("app.page"),
  )
  expect routers_in(code, example_conventions()).warnings.size == 1
}

test "other calls with the same names are passed over" {
  code = each(
    "disk.mount('/a')\nbook.page('/b')",
    "from unittest import mock\n{decorated("mock.page('a.b')")}",
    "import requests\nrequests.Session().mount(scheme, adapter)",
  )
  expect described(code).is_empty()
}

test "a global decorator needs no app" {
  var conventions = example_conventions()
  conventions.routes["route"] = RouteRule { methods: none, is_global: true }
  found = routers_in("import web\n{decorated(each("route('/a')", "web.route('/a')"))}", conventions)
  expect found.apps.has(:global) and found.entries.keys() == [:global]
}

// The line of each warning, where `route` is global and is imported on line 2.
fn lines_warned_of(code: Str) -> List<Int> {
  var conventions = example_conventions()
  conventions.routes["route"] = RouteRule { methods: none, is_global: true }
  found = routers_in("from web import route\n{code}", conventions)
  Set.of(found.warnings.map(warning => warning.place.line)).keys().sorted()
}

test "a global decorator is warned of at the last line where it can be told" {
  expect lines_warned_of("a = route\nb = a\nlater(b)") == [5]
  expect lines_warned_of("def add(a): a('/a')(view)\nadd(route)\nadd(other)") == [4]
  expect lines_warned_of("if x: a = route\nelse: a = other\nb = a\nb('/a')(view)") == [3]
  expect lines_warned_of("if x: from old import route\nlater(route)") == [4]
  expect lines_warned_of("route = make()\nroute('/a')(view)\nlater(route)") == [5]
}

test "one that's followed gets no warning, and nor does something else of its name" {
  code = each(
    "def add(a): a('/a')(view)\nadd(route)",
    "def add(route=route): route('/a')(view)\nadd()",
    "route = route if x else other\nroute('/a')(view)",
    "def get(): return route\nget()('/a')(view)",
    "def f():\n global a\n a = route\n a('/a')(view)",
    "class Web: a = route\nWeb.a('/a')(view)",
    "if route is not None: print(route.__name__)",
    "a = route\ndef f(request): print(request.a, request.route)",
    "for route in app.routes: print(route)",
    "def f(request):\n route = request.path\n print(route)",
    "class View:\n def route(self): pass\n def f(self): later(self.route)",
    "class View:\n def route(self): pass\nView.route('/a')(view)\ndef f(bus): bus.route()",
    "def f(bus):\n send = bus.route\n send('a')",
    "import buses\ndef f(stop):\n route = buses.plan\n route(stop)",
  )
  expect lines_warned_of(code).is_empty()
}

test "a plain call on an unknown app is reported if the conventions expect one" {
  var conventions = example_conventions()
  conventions.routes["add"] = RouteRule { methods: none, is_plain_call: true }
  expect described("mystery.add('/a', view)", conventions) == [Unreadable.owner.message]
  expect described("tags.add('new')", conventions).is_empty()
}
