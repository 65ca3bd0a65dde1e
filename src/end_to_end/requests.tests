// What --request answers.
import server/scenarios { CommandResult, write_file }
import ../conventions { Conventions }
import ../main { ask, run_check, usual, with_portal }
import ./samples { billing, general, specific }

const with_static = Conventions { ..usual, served_elsewhere: ["/static"] }

const plans = """
  from web import Portal, Section, redirect
  app = Portal()
  @app.page("/plans/<name>")
  def plan(name): ...
  @app.page("/plans/<int:n>")
  def numbered(n): ...
  @app.page("/plans/compare")
  def compare(): return redirect("/")
  @app.page("/<path:rest>")
  def fallback(rest): ...
  """

const bill_tabs = """
  from web import Portal, Section, redirect
  app = Portal()
  bills = Section("/bills")
  @bills.page("/<int:n>/<tab>")
  def tab(n, tab): ...
  @bills.page("/<int:n>/pay", methods=["POST"])
  def pay(n): return redirect("done")
  app.mount(bills)
  """

const three_apps = """
  import os
  from web import Portal
  app = Portal()
  shop = Portal()
  admin = Portal()
  @app.page("/status")
  def status(): ...
  @shop.page("/cart")
  def cart(): ...
  if os.environ.get("ADMIN"):
      @admin.page("/<tool>")
      def tool(tool): ...
  @app.page("/sims/<uuid:u>")
  def sim(u): ...
  """

test "a request goes to the first page that takes it" with scenarios {
  stdout = """
    GET /plans/compare in the app at app.py:2
      wins   /plans/<name>   plan      app.py:3
      loses  /plans/compare  compare   app.py:7
      loses  /<path:rest>    fallback  app.py:9

    """
  with_portal(with_static, [("app.py", plans)], () => {
    expect ask("/plans/compare") == CommandResult { exit_code: 0, stdout }
  })
}

test "no page wins a request if the source doesn't settle the order" with scenarios {
  app = """
    app = Portal()
    if trial: app.page("/new")(view)
    app.page("/<name>")(view)
    app.page("/<path:rest>")(view)
    """
  stdout = """
    GET /new in the app at app.py:1
      either  /new          -  app.py:2  (may not be registered)
      or      /<name>       -  app.py:3
      loses   /<path:rest>  -  app.py:4

    """
  with_portal(with_static, [("app.py", app)], () => {
    expect ask("/new") == CommandResult { exit_code: 0, stdout }
  })
}

test "a request that nothing serves gets a dead link's message" with scenarios {
  with_portal(with_static, [("app.py", bill_tabs)], () => {
    stdout = "no page at /bills/7/pay accepts DELETE\n"
    expect ask("DELETE /bills/7/pay") == CommandResult { exit_code: 1, stdout }
  })

  with_portal(with_static, [("app.py", each(bill_tabs, ""))], () => {
    stdout = "no page matches /statics\n"
    expect ask("/statics") == CommandResult { exit_code: 1, stdout }
  })
}

test "a request that's served elsewhere goes to no page" with scenarios {
  app = """
    from web import Portal, Section, redirect
    app = Portal()
    @app.page("/<path:rest>", methods=["GET", "PUT"])
    def fallback(rest): ...
    """
  stdout = "/static/terms.pdf is served elsewhere\n"
  with_portal(with_static, [("app.py", each(app, ""))], () => {
    expect ask("PUT /static/terms.pdf") == CommandResult { exit_code: 0, stdout }
  })
}

test "an answer names no app for pages that have none" with scenarios {
  team = conventions.parse(concat([
    `{"entry": "app", "blanks": {"form": "<kind:name>", "kinds": {}},`,
    `"routes": {"route": {"is_global": true}}}`,
  ]))
  with_portal(team, [("app.py", "app = Portal()\n@route('/new')\ndef new(): pass")], () => {
    stdout = "GET /new\n  wins  /new  new  app.py:2\n"
    expect ask("/new") == CommandResult { exit_code: 0, stdout }
  })
}

test "each app that takes a request has a section, and warnings follow" with scenarios {
  stdout = """
    GET /status in the app at app.py:3
      wins  /status  status  app.py:6

    GET /status in the app at app.py:5
      wins  /<tool>  tool  app.py:11  (may not be registered)

    Warnings
      app.py:13: /sims/<uuid:u> has a kind of blank that the conventions don't list, so it isn't in the table

    """
  with_portal(with_static, [("app.py", three_apps)], () => {
    expect ask("GET /status") == CommandResult { exit_code: 3, stdout }
  })
}

test "warnings follow any other answer too" with scenarios {
  warnings = """
    Warnings
      app.py:13: /sims/<uuid:u> has a kind of blank that the conventions don't list, so it isn't in the table

    """
  with_portal(with_static, [("app.py", three_apps)], () => {
    stdout = "no page matches /sims/4?tab=pin\n\n{warnings}"
    expect ask("/sims/4?tab=pin") == CommandResult { exit_code: 1, stdout }
  })

  with_portal(with_static, [("app.py", three_apps)], () => {
    stdout = "/static is served elsewhere\n\n{warnings}"
    expect ask("/static") == CommandResult { exit_code: 3, stdout }
  })
}

test "an answer's warnings are the report's, in its order" with scenarios {
  app = "app = Portal()\n{specific}app.page(path())(view)"
  with_portal(usual, [("app.py", app)], () => {
    for name in ["a", "z"] { write_file("src/{name}.py", ")") }
    warnings = run_check().stdout.split_text("\n\n").list()[1]
    ran = ask("/new")
    expect warnings.lines().size == 4
    expect ran.exit_code == 3 and ran.stdout.ends_with("\n\n{warnings}\n")
  })
}

test "redirects and templates play no part in a request's answer" with scenarios {
  stdout = """
    POST /help/../bills/%37/pay?from=mail#top in the app at app.py:2
      wins  /bills/<int:n>/pay  pay  app.py:6

    """
  request = "post /help/../bills/%37/pay?from=mail#top"
  expected = CommandResult { exit_code: 0, stdout }
  with_portal(Conventions { ..usual, templates: [".html"] }, [("app.py", bill_tabs)], () => {
    expect ask(request) == expected
    write_file("src/t.html", `<a href="/gone">x</a> <a href="near">y</a>`)
    expect ask(request) == expected
    write_file("src/latin.html", [u8(0xe9)])
    expect ask(request) == expected
  })
}

test "a request's control characters aren't printed" with scenarios {
  app = "app = Portal()\n{each("", general)}"
  with_portal(usual, [("app.py", app)], () => {
    expect ask("/a\nb").stdout.contains(" /a\u{fffd}b")
  })
}

test "tabs and line breaks are dropped from a request, which is still printed with them"
    with scenarios {
  stdout = "GET /bills/\u{fffd}7 in the app at app.py:2\n  wins  /bills/<int:n>  bill  app.py:8\n"
  with_portal(with_static, [("app.py", billing)], () => {
    expect ask("/bills/\n7") == CommandResult { exit_code: 0, stdout }
  })
}

test "a wrong request exits with 2, and names the option" with scenarios {
  request = each("GET plans/compare", "GET,POST /plans/compare", "//cdn.example/plans", "")
  with_portal(usual, [("app.py", plans)], () => {
    ran = ask(request)
    expect ran.exit_code == 2 and ran.stdout == "" and ran.stderr.contains("--request")
  })
}
