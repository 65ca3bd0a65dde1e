// Which of a section's pages a mount serves.
import server/scenarios { CommandResult }
import ../conventions { Conventions, RouteRule }
import ../main { run_check, usual, with_portal }

test "a mount that may be skipped still leaves out a page that comes after it" with scenarios {
  app = """
    import os
    from web import Portal, Section, redirect
    app = Portal()
    esim = Section("/esim")
    if os.environ.get("ESIM"):
        app.mount(esim)
    @esim.page("/order")
    def order(): ...
    @app.page("/")
    def home(): return redirect("/esim/order")
    """
  stdout = """
    Pages of the app at app.py:3
      GET  /  home  app.py:9

    Redirects that lead nowhere
      app.py:10: no page matches /esim/order

    Warnings
      app.py:7: this is added after its section was mounted, so that mount leaves it out

    1 page, 0 collisions (0 harmless), 1 redirect (1 dead, 0 computed), 1 warning

    """
  with_portal(usual, [("app.py", app)], () => {
    expect run_check() == CommandResult { exit_code: 1, stdout }
  })
}

const with_factory = Conventions { ..usual, entry: "app:create_app" }

test "each call of a factory makes a new section, which its mount leaves empty" with scenarios {
  calls = each("", "app = create_app()", "if DEBUG: app = create_app()\nelse: app = create_app()")
  app = """
    from web import Portal, Section, redirect
    def create_app():
        app = Portal()
        s = Section("/bills")
        app.mount(s)
        @s.page("/latest")
        def latest(): ...
        @app.page("/")
        def home(): return redirect("/bills/latest")
        return app
    {calls}
    """
  stdout = """
    Pages of the app at app.py:3
      GET  /  home  app.py:8

    Redirects that lead nowhere
      app.py:9: no page matches /bills/latest

    Warnings
      app.py:6: this is added after its section was mounted, so that mount leaves it out

    1 page, 0 collisions (0 harmless), 1 redirect (1 dead, 0 computed), 1 warning

    """
  with_portal(with_factory, [("app.py", app)], () => {
    expect run_check() == CommandResult { exit_code: 1, stdout }
  })
}

test "a section that's made outside the factory may be mounted again" with scenarios {
  app = """
    from web import Portal, Section, redirect
    s = Section("/bills")
    def create_app():
        app = Portal()
        app.mount(s)
        @s.page("/latest")
        def latest(): ...
        @app.page("/")
        def home(): return redirect("/bills/latest")
        return app
    app = create_app()
    """
  stdout = """
    Pages of the app at app.py:4
      GET  /bills/latest  latest  app.py:6  (may not be registered)
      GET  /              home    app.py:8

    2 pages, 0 collisions (0 harmless), 1 redirect (0 dead, 0 computed), 0 warnings

    """
  with_portal(with_factory, [("app.py", app)], () => {
    expect run_check() == CommandResult { exit_code: 0, stdout }
  })
}

test "live mounts nest, and their prefixes may replace a section's own" with scenarios {
  var team = Conventions { ..with_factory, mounts_are_live: true }
  team.mounts["mount"].replaces_prefix = true
  team.routes["add"] = RouteRule { methods: none, is_plain_call: true }
  app = """
    from web import Portal, Section, view
    def create_app():
        app = Portal()
        account = Section("/account")
        bills = Section("/bills/")
        app.mount(account, under="/my")
        account.mount(bills)
        bills.add("/<int:n>", view)
        account.add("", view)
        return app
    app = create_app()
    """
  stdout = """
    Pages of the app at app.py:3
      GET  /my/bills/<int:n>  -  app.py:8
      GET  /my                -  app.py:9

    2 pages, 0 collisions (0 harmless), 0 redirects (0 dead, 0 computed), 0 warnings

    """
  with_portal(team, [("app.py", app)], () => {
    expect run_check() == CommandResult { exit_code: 0, stdout }
  })
}

test "an unmounted section, a circular mount and an unreached page get warnings" with scenarios {
  app = """
    from web import Portal, Section
    app = Portal()
    shop = Section("/shop")
    sims = Section("/sims")
    @shop.page("/cart")
    def cart(): ...
    @sims.page("/pin")
    def pin(): ...
    app.mount(shop)
    shop.mount(shop)
    """
  stdout = """
    Pages of the app at app.py:2
      GET  /beta       beta  extra.py:2  (may not be registered)
      GET  /shop/cart  cart  app.py:5

    Warnings
      app.py:4: this section isn't seen to be mounted, so its pages aren't in the table
      app.py:10: this mounts a section inside itself
      extra.py:2: the entry isn't seen to reach this, so it may never be registered

    2 pages, 0 collisions (0 harmless), 0 redirects (0 dead, 0 computed), 3 warnings

    """
  with_portal(
    Conventions { ..usual, mounts_are_live: true },
    [("app.py", app), ("extra.py", "from app import app\n@app.page('/beta')\ndef beta(): ...")],
    () => { expect run_check() == CommandResult { exit_code: 3, stdout } },
  )
}
