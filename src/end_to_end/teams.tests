// Teams whose conventions aren't the example's.
import server/scenarios { CommandResult }
import ../conventions { Argument, Conventions, RouteRule }
import ../main { run_check, usual, with_portal }

test "another team's conventions" with scenarios {
  team = conventions.parse(concat([
    `{"entry": "app", "blanks": {"form": "{name:kind}", "kinds": {"path": "catch_all_or_empty"}},`,
    `"apps": ["FastAPI"], "sections": {"APIRouter": {"prefix": {"keyword": "prefix"}}},`,
    `"mounts": {"include_router": {}}, "routes": {"get": {}}}`,
  ]))
  app = """
    app = fastapi.FastAPI()
    files = fastapi.APIRouter(prefix="/files")
    @files.get("/\{name:path}")
    async def download(name): return cache.get("/files")
    @files.get("/")
    async def listing(): pass
    app.include_router(files)
    """
  with_portal(team, [("app.py", app)], () => {
    ran = run_check()
    expect ran.stdout.contains("  hidden: GET /files/\n") and ran.stdout.ends_with(" 0 warnings\n")
  })
}

test "a team with global decorators, whose redirects keep the method" with scenarios {
  stdout = """
    Pages
      POST  /pay  pay  app.py:2

    1 page, 0 collisions (0 harmless), 1 redirect (0 dead, 0 computed), 0 warnings

    """
  team = conventions.parse(concat([
    `{"entry": "app", "blanks": {"form": "<name:kind>", "kinds": {}},`,
    `"routes": {"post": {"is_global": true, "default_methods": ["POST"]}},`,
    `"redirects": {"Redirect": {"default_status": 307}}}`,
  ]))
  app = "app = Portal()\n@post('/pay')\ndef pay(): return Redirect('/pay')"
  with_portal(team, [("app.py", app)], () => {
    expect run_check() == CommandResult { exit_code: 0, stdout }
  })
}

const global_route = RouteRule { methods: Argument { keyword: "methods" }, is_global: true }

const with_global_route = Conventions { ..usual, routes: Map.of_pairs([("route", global_route)]) }

test "a global decorator that's passed on gets a warning there" with scenarios {
  passing = each(
    `post = partial(route, methods=["POST"])`,
    "post = route if BETA else other",
    "def add(post=route): post('/bills/<name>')(view)",
  )
  app = """
    from functools import partial
    from web import route
    {passing}
    @post("/bills/<name>")
    def bill(name): ...
    @route("/bills/pay", methods=["POST"])
    def pay(): ...
    """
  stdout = """
    Pages
      POST  /bills/pay  pay  app.py:6

    Warnings
      app.py:3: can't tell what's added with this function, which isn't called here

    1 page, 0 collisions (0 harmless), 0 redirects (0 dead, 0 computed), 1 warning

    """
  with_portal(with_global_route, [("app.py", app)], () => {
    expect run_check() == CommandResult { exit_code: 3, stdout }
  })
}

test "so does each import that may give it another name" with scenarios {
  app = """
    try: from web import route as page
    except ImportError: from old_web import route as page
    @page("/bills")
    def bills(): ...
    """
  warnings = """
    Warnings
      app.py:1: can't tell what's added with this function, which isn't called here
      app.py:2: can't tell what's added with this function, which isn't called here

    """
  with_portal(with_global_route, [("app.py", app)], () => {
    ran = run_check()
    expect ran.exit_code == 3 and ran.stdout.contains(warnings)
  })
}
