// Runs the whole program on a simulated machine. This file tests its command line, and each other
// subject has a file in end_to_end/.
import server/scenarios { CommandResult, run_command, write_file }
import ./conventions { Argument, RouteRule }
import ./end_to_end/samples { billing, general, specific }
import ./helpers { example_conventions }

// A test that needs other conventions says what differs, as in `Conventions { ..usual, entry: … }`.
pub const usual = Conventions { ..example_conventions(), entry: "app" }

// Each file's path and text.
pub type Files = List<(Text, Text)>

// Plays a scene on a machine that has the conventions in team.json, and the files below src/.
pub fn with_portal(team: Conventions, files: Files, scene: fn()) {
  scenarios.run(main, autostart: false, () => {
    write_file("team.json", json.encode(team))
    for (name, text) in files { write_file("src/{name}", text) }
    scene()
  })
}

pub fn run_check() -> CommandResult { run_command("team.json src") }
pub fn ask(request: Str) -> CommandResult { run_command("team.json src --request '{request}'") }

test "an incomplete check doesn't pass" with scenarios {
  with_portal(usual, [("app.py", "app = Portal()\n{specific}")], () => {
    broken = each("app.py", "other.py")
    write_file("src/{broken}", ")")
    ran = run_check()
    expect ran.exit_code == 3
      and ran.stdout.contains("  {broken}:1: can't be read: unmatched ')'\n")
  })
}

test "a folder that can't be listed in full stops the check" with scenarios {
  with_portal(usual, [("app.py", "app = Portal()\n{specific}"), ("other.py", "")], () => {
    scenarios.main_host().edit_disk(disk => { disk.denied = ["src/other.py"] })
    stderr = "portal-routes: \"src\": access is denied\n"
    expect run_check() == CommandResult { exit_code: 2, stderr }
  })
}

test "nor does a check that found no pages" with scenarios {
  with_portal(usual, [("app.py", "app = Portal()")], () => { expect run_check().exit_code == 3 })
}

test "the source folder may be the entry's package" with scenarios {
  files: Files = [
    ("__init__.py", "app = Portal()\nimport site.pages"),
    ("pages.py", "from . import app\n{specific}"),
  ]
  with_portal(Conventions { ..usual, entry: "site" }, files, () => {
    expect run_check().exit_code == 0
  })
}

test "the folder that imports start from may have an __init__.py" with scenarios {
  files: Files = [("__init__.py", ""), ("shop/app.py", "app = Portal()\n{specific}")]
  with_portal(Conventions { ..usual, entry: "shop.app" }, files, () => {
    expect run_check().exit_code == 0
  })
}

test "a file that Python wouldn't import changes nothing" with scenarios {
  files: Files = [
    ("shop/{each("app", "app/__init__")}.py", "app = Portal()\n{specific}"),
    ("shop/__init__.py", ""),
  ]
  with_portal(Conventions { ..usual, entry: "shop.app" }, files, () => {
    command = "team.json {each("src", "src/shop")}"
    expected = run_command(command)
    expect expected.exit_code == 0

    stray = each("__init__", "app", "shop.app", "shop.app/__init__", "shop/shop", "shop/app.old")
    write_file("src/{stray}.py", "")
    expect run_command(command) == expected
  })
}

test "wrong input exits with 2" with scenarios {
  (arguments, message) = each(
    ("team.json nowhere", `"nowhere": no such file or folder`),
    ("team.json src/other", "the conventions' entry isn't in the source"),
    ("src/other/empty.json src", "in the conventions: "),
  )
  with_portal(usual, [("app.py", "app = Portal()"), ("other/empty.json", `{}`)], () => {
    ran = run_command(arguments)
    expect ran.exit_code == 2
      and ran.stdout == ""
      and ran.stderr.starts_with("portal-routes: {message}")
  })
}

test "so does a wrong command line" with scenarios {
  with_portal(usual, [("app.py", "app = Portal()\n{specific}")], () => {
    expect run_command("team.json").exit_code == 2
  })
}

test "another team's conventions" with scenarios {
  team = conventions.parse(concat([
    `{"entry": "app", "blanks": {"form": "{name:kind}", "kinds": {"path": "catch_all_or_empty"}},`,
    `"apps": ["FastAPI"], "sections": {"APIRouter": {"prefix": {"keyword": "prefix"}}},`,
    `"mounts": {"include_router": {}}, "routes": {"get": {}}}`,
  ]))
  app = """
    app = fastapi.FastAPI()
    files = fastapi.APIRouter(prefix="/files")
    @files.get("/\{name:path}")
    async def download(name): return cache.get("/files")
    @files.get("/")
    async def listing(): pass
    app.include_router(files)
    """
  with_portal(team, [("app.py", app)], () => {
    ran = run_check()
    expect ran.stdout.contains("  hidden: GET /files/\n") and ran.stdout.ends_with(" 0 warnings\n")
  })
}

test "a team with global decorators, whose redirects keep the method" with scenarios {
  stdout = """
    Pages
      POST  /pay  pay  app.py:2

    1 page, 0 collisions (0 harmless), 1 redirect (0 dead, 0 computed), 0 warnings

    """
  team = conventions.parse(concat([
    `{"entry": "app", "blanks": {"form": "<name:kind>", "kinds": {}},`,
    `"routes": {"post": {"is_global": true, "default_methods": ["POST"]}},`,
    `"redirects": {"Redirect": {"default_status": 307}}}`,
  ]))
  app = "app = Portal()\n@post('/pay')\ndef pay(): return Redirect('/pay')"
  with_portal(team, [("app.py", app)], () => {
    expect run_check() == CommandResult { exit_code: 0, stdout }
  })
}

const global_route = RouteRule { methods: Argument { keyword: "methods" }, is_global: true }
const with_global_route = Conventions { ..usual, routes: Map.of_pairs([("route", global_route)]) }

test "a global decorator that's passed on gets a warning there" with scenarios {
  passing = each(
    `post = partial(route, methods=["POST"])`,
    "post = route if BETA else other",
    "def add(post=route): post('/bills/<name>')(view)",
  )
  app = """
    from functools import partial
    from web import route
    {passing}
    @post("/bills/<name>")
    def bill(name): ...
    @route("/bills/pay", methods=["POST"])
    def pay(): ...
    """
  stdout = """
    Pages
      POST  /bills/pay  pay  app.py:6

    Warnings
      app.py:3: can't tell what's added with this function, which isn't called here

    1 page, 0 collisions (0 harmless), 0 redirects (0 dead, 0 computed), 1 warning

    """
  with_portal(with_global_route, [("app.py", app)], () => {
    expect run_check() == CommandResult { exit_code: 3, stdout }
  })
}

test "so does each import that may give it another name" with scenarios {
  app = """
    try: from web import route as page
    except ImportError: from old_web import route as page
    @page("/bills")
    def bills(): ...
    """
  warnings = """
    Warnings
      app.py:1: can't tell what's added with this function, which isn't called here
      app.py:2: can't tell what's added with this function, which isn't called here

    """
  with_portal(with_global_route, [("app.py", app)], () => {
    ran = run_check()
    expect ran.exit_code == 3 and ran.stdout.contains(warnings)
  })
}

test "a package may star-import the views that import its app" with scenarios {
  package = each(".", "app")
  views = """
    from web import redirect
    from {package} import app
    @app.page("/bills")
    def bills(): ...
    @app.page("/")
    def home(): return redirect("/bills")
    """
  stdout = """
    Pages of the app at app/__init__.py:2
      GET  /bills  bills  app/views.py:3
      GET  /       home   app/views.py:5

    2 pages, 0 collisions (0 harmless), 1 redirect (0 dead, 0 computed), 0 warnings

    """
  loading = each("from {package} import views", "from .views import *", "from app.views import *")
  top = "from web import Portal, Section, redirect\napp = Portal()\n{loading}"
  with_portal(usual, [("app/__init__.py", top), ("app/views.py", views)], () => {
    expect run_check() == CommandResult { exit_code: 0, stdout }
  })
}
