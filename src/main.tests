// Runs the whole program on a simulated machine. This file tests its command line, and each other
// subject has a file in end_to_end/.
import server/scenarios { CommandResult, run_command, write_file }
import ./conventions { Argument, RouteRule }
import ./end_to_end/samples { billing, general, specific }
import ./helpers { example_conventions }

// A test that needs other conventions says what differs, as in `Conventions { ..usual, entry: … }`.
pub const usual = Conventions { ..example_conventions(), entry: "app" }

// Each file's path and text.
pub type Files = List<(Text, Text)>

// Plays a scene on a machine that has the conventions in team.json, and the files below src/.
pub fn with_portal(team: Conventions, files: Files, scene: fn()) {
  scenarios.run(main, autostart: false, () => {
    write_file("team.json", json.encode(team))
    for (name, text) in files { write_file("src/{name}", text) }
    scene()
  })
}

pub fn run_check() -> CommandResult { run_command("team.json src") }
pub fn ask(request: Str) -> CommandResult { run_command("team.json src --request '{request}'") }

test "an incomplete check doesn't pass" with scenarios {
  with_portal(usual, [("app.py", "app = Portal()\n{specific}")], () => {
    broken = each("app.py", "other.py")
    write_file("src/{broken}", ")")
    ran = run_check()
    expect ran.exit_code == 3
      and ran.stdout.contains("  {broken}:1: can't be read: unmatched ')'\n")
  })
}

test "a folder that can't be listed in full stops the check" with scenarios {
  with_portal(usual, [("app.py", "app = Portal()\n{specific}"), ("other.py", "")], () => {
    scenarios.main_host().edit_disk(disk => { disk.denied = ["src/other.py"] })
    stderr = "portal-routes: \"src\": access is denied\n"
    expect run_check() == CommandResult { exit_code: 2, stderr }
  })
}

test "nor does a check that found no pages" with scenarios {
  with_portal(usual, [("app.py", "app = Portal()")], () => { expect run_check().exit_code == 3 })
}

test "the source folder may be the entry's package" with scenarios {
  files: Files = [
    ("__init__.py", "app = Portal()\nimport site.pages"),
    ("pages.py", "from . import app\n{specific}"),
  ]
  with_portal(Conventions { ..usual, entry: "site" }, files, () => {
    expect run_check().exit_code == 0
  })
}

test "the folder that imports start from may have an __init__.py" with scenarios {
  files: Files = [("__init__.py", ""), ("shop/app.py", "app = Portal()\n{specific}")]
  with_portal(Conventions { ..usual, entry: "shop.app" }, files, () => {
    expect run_check().exit_code == 0
  })
}

test "a file that Python wouldn't import changes nothing" with scenarios {
  files: Files = [
    ("shop/{each("app", "app/__init__")}.py", "app = Portal()\n{specific}"),
    ("shop/__init__.py", ""),
  ]
  with_portal(Conventions { ..usual, entry: "shop.app" }, files, () => {
    command = "team.json {each("src", "src/shop")}"
    expected = run_command(command)
    expect expected.exit_code == 0

    stray = each("__init__", "app", "shop.app", "shop.app/__init__", "shop/shop", "shop/app.old")
    write_file("src/{stray}.py", "")
    expect run_command(command) == expected
  })
}

test "wrong input exits with 2" with scenarios {
  (arguments, message) = each(
    ("team.json nowhere", `"nowhere": no such file or folder`),
    ("team.json src/other", "the conventions' entry isn't in the source"),
    ("src/other/empty.json src", "in the conventions: "),
  )
  with_portal(usual, [("app.py", "app = Portal()"), ("other/empty.json", `{}`)], () => {
    ran = run_command(arguments)
    expect ran.exit_code == 2
      and ran.stdout == ""
      and ran.stderr.starts_with("portal-routes: {message}")
  })
}

test "so does a wrong command line" with scenarios {
  with_portal(usual, [("app.py", "app = Portal()\n{specific}")], () => {
    expect run_command("team.json").exit_code == 2
  })
}

test "another team's conventions" with scenarios {
  team = conventions.parse(concat([
    `{"entry": "app", "blanks": {"form": "{name:kind}", "kinds": {"path": "catch_all_or_empty"}},`,
    `"apps": ["FastAPI"], "sections": {"APIRouter": {"prefix": {"keyword": "prefix"}}},`,
    `"mounts": {"include_router": {}}, "routes": {"get": {}}}`,
  ]))
  app = """
    app = fastapi.FastAPI()
    files = fastapi.APIRouter(prefix="/files")
    @files.get("/\{name:path}")
    async def download(name): return cache.get("/files")
    @files.get("/")
    async def listing(): pass
    app.include_router(files)
    """
  with_portal(team, [("app.py", app)], () => {
    ran = run_check()
    expect ran.stdout.contains("  hidden: GET /files/\n") and ran.stdout.ends_with(" 0 warnings\n")
  })
}

test "a team with global decorators, whose redirects keep the method" with scenarios {
  stdout = """
    Pages
      POST  /pay  pay  app.py:2

    1 page, 0 collisions (0 harmless), 1 redirect (0 dead, 0 computed), 0 warnings

    """
  team = conventions.parse(concat([
    `{"entry": "app", "blanks": {"form": "<name:kind>", "kinds": {}},`,
    `"routes": {"post": {"is_global": true, "default_methods": ["POST"]}},`,
    `"redirects": {"Redirect": {"default_status": 307}}}`,
  ]))
  app = "app = Portal()\n@post('/pay')\ndef pay(): return Redirect('/pay')"
  with_portal(team, [("app.py", app)], () => {
    expect run_check() == CommandResult { exit_code: 0, stdout }
  })
}

const with_static = Conventions { ..usual, served_elsewhere: ["/static"] }

const plans = """
  from web import Portal, Section, redirect
  app = Portal()
  @app.page("/plans/<name>")
  def plan(name): ...
  @app.page("/plans/<int:n>")
  def numbered(n): ...
  @app.page("/plans/compare")
  def compare(): return redirect("/")
  @app.page("/<path:rest>")
  def fallback(rest): ...
  """

const bill_tabs = """
  from web import Portal, Section, redirect
  app = Portal()
  bills = Section("/bills")
  @bills.page("/<int:n>/<tab>")
  def tab(n, tab): ...
  @bills.page("/<int:n>/pay", methods=["POST"])
  def pay(n): return redirect("done")
  app.mount(bills)
  """

const three_apps = """
  import os
  from web import Portal
  app = Portal()
  shop = Portal()
  admin = Portal()
  @app.page("/status")
  def status(): ...
  @shop.page("/cart")
  def cart(): ...
  if os.environ.get("ADMIN"):
      @admin.page("/<tool>")
      def tool(tool): ...
  @app.page("/sims/<uuid:u>")
  def sim(u): ...
  """

test "a request goes to the first page that takes it" with scenarios {
  stdout = """
    GET /plans/compare in the app at app.py:2
      wins   /plans/<name>   plan      app.py:3
      loses  /plans/compare  compare   app.py:7
      loses  /<path:rest>    fallback  app.py:9

    """
  with_portal(with_static, [("app.py", plans)], () => {
    expect ask("/plans/compare") == CommandResult { exit_code: 0, stdout }
  })
}

test "redirects and templates play no part in a request's answer" with scenarios {
  stdout = """
    POST /help/../bills/%37/pay?from=mail#top in the app at app.py:2
      wins  /bills/<int:n>/pay  pay  app.py:6

    """
  request = "post /help/../bills/%37/pay?from=mail#top"
  expected = CommandResult { exit_code: 0, stdout }
  with_portal(Conventions { ..usual, templates: [".html"] }, [("app.py", bill_tabs)], () => {
    expect ask(request) == expected
    write_file("src/t.html", `<a href="/gone">x</a> <a href="near">y</a>`)
    expect ask(request) == expected
    write_file("src/latin.html", [u8(0xe9)])
    expect ask(request) == expected
  })
}

test "a request that nothing serves gets a dead link's message" with scenarios {
  with_portal(with_static, [("app.py", bill_tabs)], () => {
    stdout = "no page at /bills/7/pay accepts DELETE\n"
    expect ask("DELETE /bills/7/pay") == CommandResult { exit_code: 1, stdout }
  })

  with_portal(with_static, [("app.py", each(bill_tabs, ""))], () => {
    stdout = "no page matches /statics\n"
    expect ask("/statics") == CommandResult { exit_code: 1, stdout }
  })
}

test "a request that's served elsewhere goes to no page" with scenarios {
  app = """
    from web import Portal, Section, redirect
    app = Portal()
    @app.page("/<path:rest>", methods=["GET", "PUT"])
    def fallback(rest): ...
    """
  stdout = "/static/terms.pdf is served elsewhere\n"
  with_portal(with_static, [("app.py", each(app, ""))], () => {
    expect ask("PUT /static/terms.pdf") == CommandResult { exit_code: 0, stdout }
  })
}

test "each app that takes a request has a section, and warnings follow" with scenarios {
  stdout = """
    GET /status in the app at app.py:3
      wins  /status  status  app.py:6

    GET /status in the app at app.py:5
      wins  /<tool>  tool  app.py:11  (may not be registered)

    Warnings
      app.py:13: /sims/<uuid:u> has a kind of blank that the conventions don't list, so it isn't in the table

    """
  with_portal(with_static, [("app.py", three_apps)], () => {
    expect ask("GET /status") == CommandResult { exit_code: 3, stdout }
  })
}

test "warnings follow any other answer too" with scenarios {
  warnings = """
    Warnings
      app.py:13: /sims/<uuid:u> has a kind of blank that the conventions don't list, so it isn't in the table

    """
  with_portal(with_static, [("app.py", three_apps)], () => {
    stdout = "no page matches /sims/4?tab=pin\n\n{warnings}"
    expect ask("/sims/4?tab=pin") == CommandResult { exit_code: 1, stdout }
  })

  with_portal(with_static, [("app.py", three_apps)], () => {
    stdout = "/static is served elsewhere\n\n{warnings}"
    expect ask("/static") == CommandResult { exit_code: 3, stdout }
  })
}

test "an answer's warnings are the report's, in its order" with scenarios {
  app = "app = Portal()\n{specific}app.page(path())(view)"
  with_portal(usual, [("app.py", app)], () => {
    for name in ["a", "z"] { write_file("src/{name}.py", ")") }
    warnings = run_check().stdout.split_text("\n\n").list()[1]
    ran = ask("/new")
    expect warnings.lines().size == 4
    expect ran.exit_code == 3 and ran.stdout.ends_with("\n\n{warnings}\n")
  })
}

test "no page wins a request if the source doesn't settle the order" with scenarios {
  app = """
    app = Portal()
    if trial: app.page("/new")(view)
    app.page("/<name>")(view)
    app.page("/<path:rest>")(view)
    """
  stdout = """
    GET /new in the app at app.py:1
      either  /new          -  app.py:2  (may not be registered)
      or      /<name>       -  app.py:3
      loses   /<path:rest>  -  app.py:4

    """
  with_portal(with_static, [("app.py", app)], () => {
    expect ask("/new") == CommandResult { exit_code: 0, stdout }
  })
}

test "an answer names no app for pages that have none" with scenarios {
  team = conventions.parse(concat([
    `{"entry": "app", "blanks": {"form": "<kind:name>", "kinds": {}},`,
    `"routes": {"route": {"is_global": true}}}`,
  ]))
  with_portal(team, [("app.py", "app = Portal()\n@route('/new')\ndef new(): pass")], () => {
    stdout = "GET /new\n  wins  /new  new  app.py:2\n"
    expect ask("/new") == CommandResult { exit_code: 0, stdout }
  })
}

test "a request's control characters aren't printed" with scenarios {
  app = "app = Portal()\n{each("", general)}"
  with_portal(usual, [("app.py", app)], () => {
    expect ask("/a\nb").stdout.contains(" /a\u{fffd}b")
  })
}

test "a wrong request exits with 2, and names the option" with scenarios {
  request = each("GET plans/compare", "GET,POST /plans/compare", "//cdn.example/plans", "")
  with_portal(usual, [("app.py", plans)], () => {
    ran = ask(request)
    expect ran.exit_code == 2 and ran.stdout == "" and ran.stderr.contains("--request")
  })
}

const global_route = RouteRule { methods: Argument { keyword: "methods" }, is_global: true }
const with_global_route = Conventions { ..usual, routes: Map.of_pairs([("route", global_route)]) }

test "a global decorator that's passed on gets a warning there" with scenarios {
  passing = each(
    `post = partial(route, methods=["POST"])`,
    "post = route if BETA else other",
    "def add(post=route): post('/bills/<name>')(view)",
  )
  app = """
    from functools import partial
    from web import route
    {passing}
    @post("/bills/<name>")
    def bill(name): ...
    @route("/bills/pay", methods=["POST"])
    def pay(): ...
    """
  stdout = """
    Pages
      POST  /bills/pay  pay  app.py:6

    Warnings
      app.py:3: can't tell what's added with this function, which isn't called here

    1 page, 0 collisions (0 harmless), 0 redirects (0 dead, 0 computed), 1 warning

    """
  with_portal(with_global_route, [("app.py", app)], () => {
    expect run_check() == CommandResult { exit_code: 3, stdout }
  })
}

test "so does each import that may give it another name" with scenarios {
  app = """
    try: from web import route as page
    except ImportError: from old_web import route as page
    @page("/bills")
    def bills(): ...
    """
  warnings = """
    Warnings
      app.py:1: can't tell what's added with this function, which isn't called here
      app.py:2: can't tell what's added with this function, which isn't called here

    """
  with_portal(with_global_route, [("app.py", app)], () => {
    ran = run_check()
    expect ran.exit_code == 3 and ran.stdout.contains(warnings)
  })
}

test "a package may star-import the views that import its app" with scenarios {
  package = each(".", "app")
  views = """
    from web import redirect
    from {package} import app
    @app.page("/bills")
    def bills(): ...
    @app.page("/")
    def home(): return redirect("/bills")
    """
  stdout = """
    Pages of the app at app/__init__.py:2
      GET  /bills  bills  app/views.py:3
      GET  /       home   app/views.py:5

    2 pages, 0 collisions (0 harmless), 1 redirect (0 dead, 0 computed), 0 warnings

    """
  loading = each("from {package} import views", "from .views import *", "from app.views import *")
  top = "from web import Portal, Section, redirect\napp = Portal()\n{loading}"
  with_portal(usual, [("app/__init__.py", top), ("app/views.py", views)], () => {
    expect run_check() == CommandResult { exit_code: 0, stdout }
  })
}

test "they're dropped from a request too, which is still printed with them" with scenarios {
  stdout = "GET /bills/\u{fffd}7 in the app at app.py:2\n  wins  /bills/<int:n>  bill  app.py:8\n"
  with_portal(with_static, [("app.py", billing)], () => {
    expect ask("/bills/\n7") == CommandResult { exit_code: 0, stdout }
  })
}
