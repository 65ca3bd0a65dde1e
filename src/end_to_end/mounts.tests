// Which of a section's pages a mount serves.
import server/scenarios { CommandResult }
import ../conventions { Conventions }
import ../main { run_check, usual, with_portal }

test "a mount that may be skipped still leaves out a page that comes after it" with scenarios {
  app = """
    import os
    from web import Portal, Section, redirect
    app = Portal()
    esim = Section("/esim")
    if os.environ.get("ESIM"):
        app.mount(esim)
    @esim.page("/order")
    def order(): ...
    @app.page("/")
    def home(): return redirect("/esim/order")
    """
  stdout = """
    Pages of the app at app.py:3
      GET  /  home  app.py:9

    Redirects that lead nowhere
      app.py:10: no page matches /esim/order

    Warnings
      app.py:7: this is added after its section was mounted, so that mount leaves it out

    1 page, 0 collisions (0 harmless), 1 redirect (1 dead, 0 computed), 1 warning

    """
  with_portal(usual, [("app.py", app)], () => {
    expect run_check() == CommandResult { exit_code: 1, stdout }
  })
}

const with_factory = Conventions { ..usual, entry: "app:create_app" }

test "each call of a factory makes a new section, which its mount leaves empty" with scenarios {
  calls = each("", "app = create_app()", "if DEBUG: app = create_app()\nelse: app = create_app()")
  app = """
    from web import Portal, Section, redirect
    def create_app():
        app = Portal()
        s = Section("/bills")
        app.mount(s)
        @s.page("/latest")
        def latest(): ...
        @app.page("/")
        def home(): return redirect("/bills/latest")
        return app
    {calls}
    """
  stdout = """
    Pages of the app at app.py:3
      GET  /  home  app.py:8

    Redirects that lead nowhere
      app.py:9: no page matches /bills/latest

    Warnings
      app.py:6: this is added after its section was mounted, so that mount leaves it out

    1 page, 0 collisions (0 harmless), 1 redirect (1 dead, 0 computed), 1 warning

    """
  with_portal(with_factory, [("app.py", app)], () => {
    expect run_check() == CommandResult { exit_code: 1, stdout }
  })
}

test "a section that's made outside the factory may be mounted again" with scenarios {
  app = """
    from web import Portal, Section, redirect
    s = Section("/bills")
    def create_app():
        app = Portal()
        app.mount(s)
        @s.page("/latest")
        def latest(): ...
        @app.page("/")
        def home(): return redirect("/bills/latest")
        return app
    app = create_app()
    """
  stdout = """
    Pages of the app at app.py:4
      GET  /bills/latest  latest  app.py:6  (may not be registered)
      GET  /              home    app.py:8

    2 pages, 0 collisions (0 harmless), 1 redirect (0 dead, 0 computed), 0 warnings

    """
  with_portal(with_factory, [("app.py", app)], () => {
    expect run_check() == CommandResult { exit_code: 0, stdout }
  })
}
