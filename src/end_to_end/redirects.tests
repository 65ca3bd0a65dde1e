// Which calls are redirects, and which of those lead nowhere.
import server/scenarios { CommandResult }
import ../conventions { Conventions }
import ../main { run_check, usual, with_portal }
import ./samples { specific }

test "a redirect that leads nowhere fails the check" with scenarios {
  app = "app = Portal()\n{specific}redirect('/new')\nredirect('/old')"
  with_portal(usual, [("app.py", app)], () => {
    ran = run_check()
    expect ran.exit_code == 1
    expect ran.stdout.contains("Redirects that lead nowhere\n  app.py:5: no page matches /old\n\n")
  })
}

test "a redirect may lead to a page of any app, if that accepts GET" with scenarios {
  code = "Portal().page('/a')(view)\napp.form('/b')(view)\nredirect('/a')\nredirect('/b')"
  with_portal(usual, [("app.py", "app = Portal()\n{code}")], () => {
    ran = run_check()
    expect ran.exit_code == 1
    expect ran.stdout.contains("nowhere\n  app.py:5: no page at /b accepts GET\n\n")
  })
}

test "a redirect passes if its only page may or may not be registered" with scenarios {
  app = """
    import os
    from web import Portal, Section, redirect
    app = Portal()
    esim = Section("/esim")
    @esim.page("/order")
    def order(): ...
    if os.environ.get("ESIM"):
        app.mount(esim)
    @app.page("/")
    def home(): return redirect("/esim/order")
    """
  stdout = """
    Pages of the app at app.py:3
      GET  /esim/order  order  app.py:5  (may not be registered)
      GET  /            home   app.py:9

    2 pages, 0 collisions (0 harmless), 1 redirect (0 dead, 0 computed), 0 warnings

    """
  with_portal(usual, [("app.py", app)], () => {
    expect run_check() == CommandResult { exit_code: 0, stdout }
  })
}

test "a redirect may lead to an address that's served elsewhere, or below one" with scenarios {
  (entry, link, exit_code) = each(
    (each("/static", "/static/"), each("/static", "/static/", "/static/a/b.pdf"), 0),
    (each("/static", "/static/"), each("/statics", "/", "/a/static", "/static/../a"), 1),
    ("/", each("/", "/a/b"), 0),
    (each("/my files", "/my%20files"), each("/my files/a", "/my%20files"), 0),
    ("/<name>", "/a", 1),
    ("/new", "/new", 0),
  )
  app = "app = Portal()\n{specific}redirect('{link}')"
  with_portal(Conventions { ..usual, served_elsewhere: [entry] }, [("app.py", app)], () => {
    ran = run_check()
    expect ran.exit_code == exit_code and ran.stdout.contains("\n1 page, 0 collisions")
  })
}

test "a call is a redirect if the name that's written is listed" with scenarios {
  imports = each(
    "from web import Portal, RedirectResponse as redirect",
    "from web import Portal; from go import redirect",
  )
  app = """
    {imports}
    app = Portal()
    @app.page("/")
    def home(): return redirect("/gone")
    @app.page("/old")
    def old(): return redirect("/")
    """
  stdout = """
    Pages of the app at app.py:2
      GET  /     home  app.py:3
      GET  /old  old   app.py:5

    Redirects that lead nowhere
      app.py:4: no page matches /gone

    2 pages, 0 collisions (0 harmless), 2 redirects (1 dead, 0 computed), 0 warnings

    """
  go = "def see_other(to): ...\nredirect = see_other"
  with_portal(usual, [("app.py", app), ("go.py", go)], () => {
    expect run_check() == CommandResult { exit_code: 1, stdout }
  })
}

test "a call of a partial is a redirect, with the partial's status unless it gives its own"
    with scenarios {
  app = """
    from functools import partial
    from web import Portal, redirect
    moved = partial(redirect, code=301)
    resend = partial(redirect, code=307)
    app = Portal()
    @app.page("/pay", methods=["POST"])
    def pay(): return moved("/nowhere")
    @app.page("/old", methods=["POST"])
    def old(again):
        if again: return resend("/pay")
        return resend("/pay", code=302)
    """
  stdout = """
    Pages of the app at app.py:5
      POST  /pay  pay  app.py:6
      POST  /old  old  app.py:8

    Redirects that lead nowhere
      app.py:7: no page matches /nowhere
      app.py:11: no page at /pay accepts GET

    2 pages, 0 collisions (0 harmless), 3 redirects (2 dead, 0 computed), 0 warnings

    """
  with_portal(usual, [("app.py", app)], () => {
    expect run_check() == CommandResult { exit_code: 1, stdout }
  })
}

test "a partial that's given its target is one redirect, at its own line" with scenarios {
  app = """
    from web import Portal
    from go import moved, to_login
    app = Portal()
    @app.page("/")
    def home(): return to_login()
    @app.page("/old")
    def old(): return moved("/")
    """
  go = """
    import functools
    from web import redirect
    moved = functools.partial(redirect, code=301)
    to_login = functools.partial(redirect, "/login")
    """
  stdout = """
    Pages of the app at app.py:3
      GET  /     home  app.py:4
      GET  /old  old   app.py:6

    Redirects that lead nowhere
      go.py:4: no page matches /login

    2 pages, 0 collisions (0 harmless), 2 redirects (1 dead, 0 computed), 0 warnings

    """
  with_portal(usual, [("app.py", app), ("go.py", go)], () => {
    expect run_check() == CommandResult { exit_code: 1, stdout }
  })
}

test "a redirect uses a name's last sure partial, but not its last constant" with scenarios {
  app = """
    from functools import partial
    from web import Portal, redirect, BETA
    app = Portal()
    resend = partial(redirect, code=301)
    resend = partial(redirect, code=307)
    go = partial(redirect, code=301)
    if BETA: go = partial(redirect, code=307)
    HOME = "/"
    HOME = "/gone"
    @app.page("/pay", methods=["POST"])
    def pay(step):
        if step == 1: return resend("/pay")
        if step == 2: return go("/pay")
        return redirect(HOME)
    """
  stdout = """
    Pages of the app at app.py:3
      POST  /pay  pay  app.py:10

    Redirects that lead nowhere
      app.py:13: no page at /pay accepts GET

    1 page, 0 collisions (0 harmless), 3 redirects (1 dead, 1 computed), 0 warnings

    """
  with_portal(usual, [("app.py", app)], () => {
    expect run_check() == CommandResult { exit_code: 1, stdout }
  })
}
