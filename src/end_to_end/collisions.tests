// What the report says of pages that one request could go to.
import server/scenarios { CommandResult }
import ../main { Files, run_check, usual, with_portal }
import ./samples { general, specific }

test "a hidden page fails the check" with scenarios {
  stdout = """
    Pages of the app at app.py:1
      GET  /<name>  plan  app.py:2
      GET  /new     new   app.py:4

    Collisions
      hidden: GET /new
        wins   /<name>  plan  app.py:2
        loses  /new     new   app.py:4

    2 pages, 1 collision (0 harmless), 0 redirects (0 dead, 0 computed), 0 warnings

    """
  app = "app = Portal()\n{general}{specific}"
  with_portal(usual, [("app.py", app)], () => {
    expect run_check() == CommandResult { exit_code: 1, stdout }
  })
}

test "a special case passes" with scenarios {
  files: Files = [("app.py", "app = Portal()\n{specific}{general}"), ("tests/broken.py", ")")]
  with_portal(usual, files, () => {
    ran = run_check()
    expect ran.exit_code == 0 and ran.stdout.contains("harmless special case: GET /new\n")
  })
}

test "special cases that together hide a page fail the check" with scenarios {
  var team = usual
  team.blanks.kinds["rest"] = :catch_all_or_empty
  code = ["/<x>", "/<x>/<rest:r>", "/<path:p>"].map(path => "app.page('{path}')(view)\n").join("")
  with_portal(team, [("app.py", "app = Portal()\n{code}")], () => {
    ran = run_check()
    finding =
      "Pages that their special cases hide\n  app.py:4: no GET request is left for /<path:p>\n\n"
    expect ran.exit_code == 1 and ran.stdout.contains(finding)
  })
}

test "they only hide it for the methods that they accept" with scenarios {
  var team = usual
  team.blanks.kinds["rest"] = :catch_all_or_empty
  app = """
    from web import Portal
    app = Portal()
    @app.page("/f/<a>")
    def one(a): ...
    @app.page("/f/<a>/<rest:b>")
    def two(a, b): ...
    @app.page("/f/<path:p>", methods=["GET", "PUT"])
    def file(p): ...
    """
  stdout = """
    Pages of the app at app.py:2
      GET      /f/<a>           one   app.py:3
      GET      /f/<a>/<rest:b>  two   app.py:5
      GET,PUT  /f/<path:p>      file  app.py:7

    Collisions
      harmless special case: GET /f/x
        wins   /f/<a>       one   app.py:3
        loses  /f/<path:p>  file  app.py:7
      harmless special case: GET /f/x/
        wins   /f/<a>/<rest:b>  two   app.py:5
        loses  /f/<path:p>      file  app.py:7

    Pages that their special cases hide
      app.py:7: no GET request is left for /f/<path:p>

    3 pages, 2 collisions (2 harmless), 0 redirects (0 dead, 0 computed), 0 warnings

    """
  with_portal(team, [("app.py", app)], () => {
    expect run_check() == CommandResult { exit_code: 1, stdout }
  })
}

test "a partly hidden page fails the check" with scenarios {
  app = "app = Portal()\napp.page('/a/<x>')(view)\napp.page('/<x>/b')(view)"
  with_portal(usual, [("app.py", app)], () => {
    ran = run_check()
    finding = """
        partly hidden: GET /a/b
          wins   /a/<x>  -  app.py:2
          loses  /<x>/b  -  app.py:3
      """
    expect ran.exit_code == 1 and ran.stdout.contains(finding)
  })
}

test "a fault in a second app outweighs a harmless case and a warning" with scenarios {
  app = "app = Portal()\n{specific}{general}redirect('next')\napp = Portal()\n{general}{specific}"
  with_portal(usual, [("app.py", app)], () => {
    ran = run_check()
    summary = "4 pages, 2 collisions (1 harmless), 0 redirects (0 dead, 0 computed), 1 warning\n"
    expect ran.exit_code == 1 and ran.stdout.ends_with(summary)
  })
}

test "an overlap that has its own page is harmless" with scenarios {
  app = """
    from web import Portal
    app = Portal()
    @app.page("/plans/help")
    def both(): ...
    @app.page("/plans/<name>")
    def plan(name): ...
    @app.page("/<topic>/help")
    def hint(topic): ...
    """
  stdout = """
    Pages of the app at app.py:2
      GET  /plans/help    both  app.py:3
      GET  /plans/<name>  plan  app.py:5
      GET  /<topic>/help  hint  app.py:7

    Collisions
      harmless special case: GET /plans/help
        wins   /plans/help    both  app.py:3
        loses  /plans/<name>  plan  app.py:5
      harmless special case: GET /plans/help
        wins   /plans/help    both  app.py:3
        loses  /<topic>/help  hint  app.py:7
      harmless overlap: GET /plans/help
        wins   /plans/help    both  app.py:3
        loses  /plans/<name>  plan  app.py:5
        loses  /<topic>/help  hint  app.py:7

    3 pages, 3 collisions (3 harmless), 0 redirects (0 dead, 0 computed), 0 warnings

    """
  with_portal(usual, [("app.py", app)], () => {
    expect run_check() == CommandResult { exit_code: 0, stdout }
  })
}

test "it's harmless even if the order of the two is unknown" with scenarios {
  app = """
    from web import Portal, is_on
    app = Portal()
    @app.page("/plans/help")
    def both(): ...
    if is_on("plans"):
        @app.page("/plans/<name>")
        def plan(name): ...
    if is_on("help"):
        @app.page("/<topic>/help")
        def hint(topic): ...
    """
  stdout = """
    Pages of the app at app.py:2
      GET  /plans/help    both  app.py:3
      GET  /plans/<name>  plan  app.py:6  (may not be registered)
      GET  /<topic>/help  hint  app.py:9  (may not be registered)

    Collisions
      harmless special case: GET /plans/help
        wins   /plans/help    both  app.py:3
        loses  /plans/<name>  plan  app.py:6
      harmless special case: GET /plans/help
        wins   /plans/help    both  app.py:3
        loses  /<topic>/help  hint  app.py:9
      harmless overlap: GET /plans/help
        wins   /plans/help    both  app.py:3
        loses  /plans/<name>  plan  app.py:6
        loses  /<topic>/help  hint  app.py:9

    3 pages, 3 collisions (3 harmless), 0 redirects (0 dead, 0 computed), 0 warnings

    """
  with_portal(usual, [("app.py", app)], () => {
    expect run_check() == CommandResult { exit_code: 0, stdout }
  })
}

test "it isn't if that page lacks a method that the two share" with scenarios {
  app = """
    from web import Portal
    app = Portal()
    @app.page("/plans/help")
    def both(): ...
    @app.page("/plans/<name>", methods=["GET", "POST"])
    def plan(name): ...
    @app.page("/<topic>/help", methods=["GET", "POST"])
    def hint(topic): ...
    """
  stdout = """
    Pages of the app at app.py:2
      GET       /plans/help    both  app.py:3
      GET,POST  /plans/<name>  plan  app.py:5
      GET,POST  /<topic>/help  hint  app.py:7

    Collisions
      harmless special case: GET /plans/help
        wins   /plans/help    both  app.py:3
        loses  /plans/<name>  plan  app.py:5
      harmless special case: GET /plans/help
        wins   /plans/help    both  app.py:3
        loses  /<topic>/help  hint  app.py:7
      partly hidden: GET,POST /plans/help
        wins   /plans/<name>  plan  app.py:5
        loses  /<topic>/help  hint  app.py:7

    3 pages, 3 collisions (2 harmless), 0 redirects (0 dead, 0 computed), 0 warnings

    """
  with_portal(usual, [("app.py", app)], () => {
    expect run_check() == CommandResult { exit_code: 1, stdout }
  })
}

test "nor if it lacks an address that they share" with scenarios {
  app = """
    from web import Portal
    app = Portal()
    @app.page("/plans/help/<int:n>")
    def both(n): ...
    @app.page("/plans/<name>/<tab>")
    def plan(name, tab): ...
    @app.page("/<topic>/help/<tab>")
    def hint(topic, tab): ...
    """
  stdout = """
    Pages of the app at app.py:2
      GET  /plans/help/<int:n>  both  app.py:3
      GET  /plans/<name>/<tab>  plan  app.py:5
      GET  /<topic>/help/<tab>  hint  app.py:7

    Collisions
      harmless special case: GET /plans/help/1
        wins   /plans/help/<int:n>  both  app.py:3
        loses  /plans/<name>/<tab>  plan  app.py:5
      harmless special case: GET /plans/help/1
        wins   /plans/help/<int:n>  both  app.py:3
        loses  /<topic>/help/<tab>  hint  app.py:7
      partly hidden: GET /plans/help/x
        wins   /plans/<name>/<tab>  plan  app.py:5
        loses  /<topic>/help/<tab>  hint  app.py:7

    3 pages, 3 collisions (2 harmless), 0 redirects (0 dead, 0 computed), 0 warnings

    """
  with_portal(usual, [("app.py", app)], () => {
    expect run_check() == CommandResult { exit_code: 1, stdout }
  })
}
