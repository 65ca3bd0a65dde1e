// Which page is registered first, and when that can't be told.
import server/scenarios { CommandResult }
import ../conventions { Conventions }
import ../main { Files, ask, run_check, usual, with_portal }
import ./samples { general, specific }

test "a page is registered when its decorator is applied" with scenarios {
  code = each(
    "@app.page('/<name>')\n{specific}",
    "app.page('/<name>')(app.page('/new')(view))",
    "def with_new(): app.page('/new')(view); return keep\n@with_new()\n{general}",
  )
  with_portal(usual, [("app.py", "app = Portal()\n{code}")], () => {
    ran = run_check()
    expect ran.exit_code == 0 and ran.stdout.contains("harmless special case: GET /new\n")
  })
}

test "no winner is named among plugins" with scenarios {
  files: Files = [
    ("app.py", "app = Portal()\nfor name in plugins: import_module(name)"),
    ("a.py", "from app import app\n{general}"),
    ("b.py", "from app import app\n{specific}"),
  ]
  with_portal(usual, files, () => {
    ran = run_check()
    expect ran.exit_code == 1 and ran.stdout.contains("order unknown: GET /new\n")
    expect ran.stdout.count("(may not be registered)") == 2 and not ran.stdout.contains("wins")
  })
}

const with_autodiscover = Conventions { ..usual, loaders: ["autodiscover"] }

// A portal that runs `loading`, and then imports the special plan and the general.
fn two_plans(loading: Str) -> Files {
  [
    ("app.py", "{loading}\nimport special, general"),
    ("core.py", "from web import Portal, Section, redirect\napp = Portal()"),
    ("general.py", "from core import app\n@app.page('/plans/<name>')\ndef plan(name): ..."),
    ("special.py", "from core import app\n@app.page('/plans/compare')\ndef compare(): ..."),
  ]
}

test "no winner is named after a loader is passed on" with scenarios {
  loading = each(
    "from importlib import import_module\nlist(map(import_module, ['general']))",
    "import functools, importlib\nload = functools.partial(importlib.import_module)\nload('general')",
    "from web import autodiscover\nlist(map(autodiscover, ['general']))",
  )
  stdout = """
    Pages of the app at core.py:2
      GET  /plans/<name>   plan     general.py:2
      GET  /plans/compare  compare  special.py:2

    Collisions
      order unknown: GET /plans/compare
        either  /plans/<name>   plan     general.py:2
        or      /plans/compare  compare  special.py:2

    2 pages, 1 collision (0 harmless), 0 redirects (0 dead, 0 computed), 0 warnings

    """
  with_portal(with_autodiscover, two_plans(loading), () => {
    expect run_check() == CommandResult { exit_code: 1, stdout }
  })
}

test "nor after pkgutil may have imported a module" with scenarios {
  stdout = """
    GET /plans/compare in the app at core.py:2
      either  /plans/<name>   plan     general.py:2
      or      /plans/compare  compare  special.py:2

    """
  call = each("resolve_name('general')", "walk_packages(['.'])")
  with_portal(with_autodiscover, two_plans("import pkgutil\npkgutil.{call}"), () => {
    expect ask("/plans/compare") == CommandResult { exit_code: 0, stdout }
  })
}
