// Teams whose conventions aren't the example's.
import server/scenarios { CommandResult }
import ../conventions { Argument, Conventions, RouteRule }
import ../main { run_check, usual, with_portal }

test "another team's conventions" with scenarios {
  team = conventions.parse(concat([
    `{"entry": "app", "blanks": {"form": "{name:kind}", "kinds": {"path": "catch_all_or_empty"}},`,
    `"apps": ["FastAPI"], "sections": {"APIRouter": {"prefix": {"keyword": "prefix"}}},`,
    `"mounts": {"include_router": {}}, "routes": {"get": {}}}`,
  ]))
  app = """
    app = fastapi.FastAPI()
    files = fastapi.APIRouter(prefix="/files")
    @files.get("/\{name:path}")
    async def download(name): return cache.get("/files")
    @files.get("/")
    async def listing(): pass
    app.include_router(files)
    """
  with_portal(team, [("app.py", app)], () => {
    ran = run_check()
    expect ran.stdout.contains("  hidden: GET /files/\n") and ran.stdout.ends_with(" 0 warnings\n")
  })
}

test "a team with braces around its blanks, and a decorator for each method" with scenarios {
  team = conventions.parse(concat([
    `{"entry": "app", "apps": ["Portal"], "redirects": {"Redirect": {"default_status": 307}},`,
    `"blanks": {"form": "{name:kind}", "kinds": {"int": "number", "path": "catch_all_or_empty"}},`,
    `"routes": {"get": {}, "post": {"default_methods": ["POST"]}}}`,
  ]))
  app = """
    from web import Portal, Redirect
    app = Portal()
    @app.get("/files/\{name:path}")
    async def download(name): ...
    @app.get("/files/")
    async def listing(): ...
    @app.post("/pay/\{n:int}")
    async def pay(n): return Redirect("/pay/7")
    """
  stdout = """
    Pages of the app at app.py:2
      GET   /files/\{name:path}  download  app.py:3
      GET   /files/             listing   app.py:5
      POST  /pay/\{n:int}        pay       app.py:7

    Collisions
      hidden: GET /files/
        wins   /files/\{name:path}  download  app.py:3
        loses  /files/             listing   app.py:5

    3 pages, 1 collision (0 harmless), 1 redirect (0 dead, 0 computed), 0 warnings

    """
  with_portal(team, [("app.py", app)], () => {
    expect run_check() == CommandResult { exit_code: 1, stdout }
  })
}

test "a team with global decorators, whose redirects keep the method" with scenarios {
  stdout = """
    Pages
      POST  /pay  pay  app.py:2

    1 page, 0 collisions (0 harmless), 1 redirect (0 dead, 0 computed), 0 warnings

    """
  team = conventions.parse(concat([
    `{"entry": "app", "blanks": {"form": "<name:kind>", "kinds": {}},`,
    `"routes": {"post": {"is_global": true, "default_methods": ["POST"]}},`,
    `"redirects": {"Redirect": {"default_status": 307}}}`,
  ]))
  app = "app = Portal()\n@post('/pay')\ndef pay(): return Redirect('/pay')"
  with_portal(team, [("app.py", app)], () => {
    expect run_check() == CommandResult { exit_code: 0, stdout }
  })
}

const global_route = RouteRule { methods: Argument { keyword: "methods" }, is_global: true }

const with_global_route = Conventions { ..usual, routes: Map.of_pairs([("route", global_route)]) }

test "a global decorator that's passed on gets a warning there" with scenarios {
  passing = each(
    `post = partial(route, methods=["POST"])`,
    "post = route if BETA else other",
    "def add(post=route): post('/bills/<name>')(view)",
  )
  app = """
    from functools import partial
    from web import route
    {passing}
    @post("/bills/<name>")
    def bill(name): ...
    @route("/bills/pay", methods=["POST"])
    def pay(): ...
    """
  stdout = """
    Pages
      POST  /bills/pay  pay  app.py:6

    Warnings
      app.py:3: can't tell what's added with this function, which isn't called here

    1 page, 0 collisions (0 harmless), 0 redirects (0 dead, 0 computed), 1 warning

    """
  with_portal(with_global_route, [("app.py", app)], () => {
    expect run_check() == CommandResult { exit_code: 3, stdout }
  })
}

test "so does each import that may give it another name" with scenarios {
  app = """
    try: from web import route as page
    except ImportError: from old_web import route as page
    @page("/bills")
    def bills(): ...
    """
  warnings = """
    Warnings
      app.py:1: can't tell what's added with this function, which isn't called here
      app.py:2: can't tell what's added with this function, which isn't called here

    """
  with_portal(with_global_route, [("app.py", app)], () => {
    ran = run_check()
    expect ran.exit_code == 3 and ran.stdout.contains(warnings)
  })
}

test "a function's shorthand is only a global decorator if it looks like one" with scenarios {
  var team = usual
  team.routes["get"] = global_route
  app = """
    import cache, web
    def add_pages():
        get = web.on_get
        @get("/usage")
        def usage(): return lookup()
    def lookup():
        get = cache.lookup
        return get("usage")
    def later():
        get = web.on_get
        return get("/bills")
    add_pages()
    """
  stdout = """
    Pages
      GET  /usage  usage  app.py:4

    Warnings
      app.py:11: can't tell when this decorator is applied

    1 page, 0 collisions (0 harmless), 0 redirects (0 dead, 0 computed), 1 warning

    """
  with_portal(team, [("app.py", app)], () => {
    expect run_check() == CommandResult { exit_code: 3, stdout }
  })
}
