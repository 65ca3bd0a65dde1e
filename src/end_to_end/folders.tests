// How the source folder is read, and what's said if some of it can't be.
import server/scenarios { CommandResult, run_command, write_file }
import ../conventions { Conventions }
import ../main { Files, run_check, usual, with_portal }
import ./samples { specific }

test "the source folder may be the entry's package" with scenarios {
  files: Files = [
    ("__init__.py", "app = Portal()\nimport site.pages"),
    ("pages.py", "from . import app\n{specific}"),
  ]
  with_portal(Conventions { ..usual, entry: "site" }, files, () => {
    expect run_check().exit_code == 0
  })
}

test "the folder that imports start from may have an __init__.py" with scenarios {
  files: Files = [("__init__.py", ""), ("shop/app.py", "app = Portal()\n{specific}")]
  with_portal(Conventions { ..usual, entry: "shop.app" }, files, () => {
    expect run_check().exit_code == 0
  })
}

test "a file that Python wouldn't import changes nothing" with scenarios {
  files: Files = [
    ("shop/{each("app", "app/__init__")}.py", "app = Portal()\n{specific}"),
    ("shop/__init__.py", ""),
  ]
  with_portal(Conventions { ..usual, entry: "shop.app" }, files, () => {
    command = "team.json {each("src", "src/shop")}"
    expected = run_command(command)
    expect expected.exit_code == 0

    stray = each("__init__", "app", "shop.app", "shop.app/__init__", "shop/shop", "shop/app.old")
    write_file("src/{stray}.py", "")
    expect run_command(command) == expected
  })
}

test "a package may star-import the views that import its app" with scenarios {
  package = each(".", "app")
  views = """
    from web import redirect
    from {package} import app
    @app.page("/bills")
    def bills(): ...
    @app.page("/")
    def home(): return redirect("/bills")
    """
  stdout = """
    Pages of the app at app/__init__.py:2
      GET  /bills  bills  app/views.py:3
      GET  /       home   app/views.py:5

    2 pages, 0 collisions (0 harmless), 1 redirect (0 dead, 0 computed), 0 warnings

    """
  loading = each("from {package} import views", "from .views import *", "from app.views import *")
  top = "from web import Portal, Section, redirect\napp = Portal()\n{loading}"
  with_portal(usual, [("app/__init__.py", top), ("app/views.py", views)], () => {
    expect run_check() == CommandResult { exit_code: 0, stdout }
  })
}

test "an incomplete check doesn't pass" with scenarios {
  with_portal(usual, [("app.py", "app = Portal()\n{specific}")], () => {
    broken = each("app.py", "other.py")
    write_file("src/{broken}", ")")
    ran = run_check()
    expect ran.exit_code == 3
      and ran.stdout.contains("  {broken}:1: can't be read: unmatched ')'\n")
  })
}

test "nor does a check that found no pages" with scenarios {
  with_portal(usual, [("app.py", "app = Portal()")], () => { expect run_check().exit_code == 3 })
}

test "each page or file that can't be read gets a warning of its own" with scenarios {
  app = """
    from web import Portal, setting
    app = Portal()
    @app.page("/")
    def home(): ...
    @app.page(setting("HELP"))
    def hint(): ...
    @app.page("/pay", methods=setting("METHODS"))
    def pay(): ...
    @app.socket("/chat")
    def chat(): ...
    """
  stdout = """
    Pages of the app at app.py:2
      GET  /  home  app.py:3

    Warnings
      app.py:5: this page's address isn't a constant
      app.py:7: this page's methods aren't a constant list of names
      app.py:9: this looks like a route, but the conventions don't describe it
      old.py:2: can't be read: unmatched ')'

    1 page, 0 collisions (0 harmless), 0 redirects (0 dead, 0 computed), 4 warnings

    """
  with_portal(usual, [("app.py", app), ("old.py", "x = 1\n)")], () => {
    expect run_check() == CommandResult { exit_code: 3, stdout }
  })
}

test "a folder that can't be listed in full stops the check" with scenarios {
  with_portal(usual, [("app.py", "app = Portal()\n{specific}"), ("other.py", "")], () => {
    scenarios.main_host().edit_disk(disk => { disk.denied = ["src/other.py"] })
    stderr = "portal-routes: \"src\": access is denied\n"
    expect run_check() == CommandResult { exit_code: 2, stderr }
  })
}

test "the check stops if the entry's factory isn't there" with scenarios {
  app = """
    from web import Portal
    app = Portal()
    @app.page("/")
    def home(): ...
    """
  stderr = "portal-routes: the conventions' entry isn't in the source\n"
  with_portal(Conventions { ..usual, entry: "app:create_app" }, [("app.py", app)], () => {
    expect run_check() == CommandResult { exit_code: 2, stderr }
  })
}
