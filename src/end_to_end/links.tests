// Which templates are read, and which of their links and forms lead nowhere.
import server/scenarios { CommandResult, write_file }
import ../conventions { Conventions }
import ../main { Files, run_check, usual, with_portal }
import ./samples { billing }

const with_templates = Conventions { ..usual, templates: [".html"] }

test "a link or a form that leads nowhere fails the check" with scenarios {
  menu = """
    <a href="/">Home</a> <a href="/bills/7?print=1#total">Bill</a>
    <a href="/top-up">Top up</a> <a href="/bills/latest">Latest</a>
    <img src="/logo.png">
    """
  bill = """
    <form action="/bills/7/pay" method="post"></form>
    <form action="/bills/7" method="post"></form>
    <form action="/top-up"></form>
    <form action="/" method="put"></form>
    """
  stdout = """
    Pages of the app at app.py:2
      GET   /                   home    app.py:4
      POST  /top-up             top_up  app.py:6
      GET   /bills/<int:n>      bill    app.py:8
      POST  /bills/<int:n>/pay  pay     app.py:10

    Links that lead nowhere
      templates/bill.html:2: no page at /bills/7 accepts POST
      templates/bill.html:3: no page at /top-up accepts GET
      templates/menu.html:2: no page at /top-up accepts GET
      templates/menu.html:2: no page matches /bills/latest

    4 pages, 0 collisions (0 harmless), 0 redirects (0 dead, 0 computed), 8 links (4 dead, 0 computed), 0 warnings

    """
  files: Files = [
    ("app.py", billing),
    ("templates/menu.html", menu),
    ("templates/bill.html", bill),
    ("old/menu.html", `<a href="/gone">Gone</a>`),
    ("notes.txt", `<a href="/gone">Gone</a>`),
  ]
  with_portal(Conventions { ..with_templates, exclude: ["old"] }, files, () => {
    expect run_check() == CommandResult { exit_code: 1, stdout }
  })
}

test "a link passes if some filling of its holes is served" with scenarios {
  html = """
    <a href="/bills/\{\{ bill.id }}">Bill</a>
    <a href="/bils/\{\{ bill.id }}">Bill</a>
    <a href="/bills/no-\{\{ bill.id }}">Bill</a>
    <a href="/bills/20\{\{ year }}\{\{ month }}">Bill</a>
    <a href="/bills/\{\{ bill.id }}/pay">Pay</a>
    <form method="post" action="/bills/\{\{ rest }}"></form>
    <form method="post" action="/top-up\{\{ more }}"></form>
    <form method="\{\{ how }}" action="/top-up"></form>
    <form method="\{\{ how }}" action="/\{\{ area }}/pya"></form>
    """
  stdout = """
    Pages of the app at app.py:2
      GET   /                   home    app.py:4
      POST  /top-up             top_up  app.py:6
      GET   /bills/<int:n>      bill    app.py:8
      POST  /bills/<int:n>/pay  pay     app.py:10

    Links that lead nowhere
      t.html:2: no page matches /bils/\{\{ bill.id }}
      t.html:3: no page matches /bills/no-\{\{ bill.id }}
      t.html:5: no page at /bills/\{\{ bill.id }}/pay accepts GET
      t.html:9: no page matches /\{\{ area }}/pya

    4 pages, 0 collisions (0 harmless), 0 redirects (0 dead, 0 computed), 9 links (4 dead, 0 computed), 0 warnings

    """
  with_portal(with_templates, [("app.py", billing), ("t.html", html)], () => {
    expect run_check() == CommandResult { exit_code: 1, stdout }
  })
}

test "a link may lead to an address that's served elsewhere" with scenarios {
  app = """
    from web import Portal, redirect
    app = Portal()
    @app.page("/terms")
    def terms(): return redirect("/static/terms.pdf")
    @app.page("/shop/prices")
    def prices(): return redirect("/statics/prices.pdf")
    """
  html = """
    <a href="/static/\{\{ name }}.pdf">Leaflet</a>
    <form action="/shop" method="post"></form>
    <a href="/\{\{ folder }}/guide.pdf">Guide</a>
    <a href="/static/../guide.pdf">Guide</a>
    """
  stdout = """
    Pages of the app at app.py:2
      GET  /terms        terms   app.py:3
      GET  /shop/prices  prices  app.py:5

    Redirects that lead nowhere
      app.py:6: no page matches /statics/prices.pdf

    Links that lead nowhere
      t.html:4: no page matches /static/../guide.pdf

    2 pages, 0 collisions (0 harmless), 2 redirects (1 dead, 0 computed), 4 links (1 dead, 0 computed), 0 warnings

    """
  team = Conventions { ..with_templates, served_elsewhere: ["/static", "/shop/"] }
  with_portal(team, [("app.py", app), ("t.html", html)], () => {
    expect run_check() == CommandResult { exit_code: 1, stdout }
  })
}

test "a link passes if its only page may or may not be registered" with scenarios {
  app = """
    import os
    from web import Portal
    app = Portal()
    if os.environ.get("HELP"):
        @app.page("/help/<path:topic>/print")
        def printed(topic): ...
    """
  stdout = """
    Pages of the app at app.py:3
      GET  /help/<path:topic>/print  printed  app.py:5  (may not be registered)

    1 page, 0 collisions (0 harmless), 0 redirects (0 dead, 0 computed), 1 link (0 dead, 0 computed), 0 warnings

    """
  files: Files = [
    ("app.py", app),
    ("mail/welcome.html.j2", `<a href="/{{ area }}/esim/{{ step }}">Help</a>`),
  ]
  with_portal(Conventions { ..usual, templates: [".html", ".j2"] }, files, () => {
    expect run_check() == CommandResult { exit_code: 0, stdout }
  })
}

test "tags are read as a browser reads them" with scenarios {
  html = """
    <!-- <a href="/old">Old</a> --> \{# <a href="/older">Older</a> #}
    <script>show('<a href="/scripted">');</script>
    <A title="1 > 0" data-href="/data"
       HREF = ' /gone?a=1&amp;b=2 '>Gone</A>
    <FORM ACTION=/top&#45;up METHOD=Post></FORM>
    <a \{% if n > 0 %}href="/bills/\{\{ row["a/b?"] }}"\{% else %}href="/none"\{% endif %}>Bill</a>
    <map><area href="/shops"></map> Write href="/text" for a link.
    """
  stdout = """
    Pages of the app at app.py:2
      GET   /                   home    app.py:4
      POST  /top-up             top_up  app.py:6
      GET   /bills/<int:n>      bill    app.py:8
      POST  /bills/<int:n>/pay  pay     app.py:10

    Links that lead nowhere
      t.html:4: no page matches /gone?a=1&amp;b=2
      t.html:6: no page matches /none
      t.html:7: no page matches /shops

    4 pages, 0 collisions (0 harmless), 0 redirects (0 dead, 0 computed), 5 links (3 dead, 0 computed), 0 warnings

    """
  with_portal(with_templates, [("app.py", billing), ("t.html", html)], () => {
    expect run_check() == CommandResult { exit_code: 1, stdout }
  })
}

test "tabs and line breaks are dropped from an address, but not spaces or escapes" with scenarios {
  app = """
    from web import Portal, Section, redirect
    app = Portal()
    @app.page("/search")
    def search(): return redirect("/bills/\\t7")
    @app.page("/bills/<int:n>")
    def bill(n): ...
    """
  html = """
    <a href="/bills/
    7">a</a>
    <a href="/sea\trch\r
    ?q=1">b</a>
    <a href="/bills/%0A7">c</a>
    <a href="/bills/ 7">d</a>
    """
  stdout = """
    Pages of the app at app.py:2
      GET  /search         search  app.py:3
      GET  /bills/<int:n>  bill    app.py:5

    Links that lead nowhere
      t.html:5: no page matches /bills/%0A7
      t.html:6: no page matches /bills/ 7

    2 pages, 0 collisions (0 harmless), 1 redirect (0 dead, 0 computed), 4 links (2 dead, 0 computed), 0 warnings

    """
  with_portal(with_templates, [("app.py", app), ("t.html", html)], () => {
    expect run_check() == CommandResult { exit_code: 1, stdout }
  })
}

test "some links are only counted, warned of or ignored" with scenarios {
  html = """
    <a href="\{\{ url_for("home") }}">Home</a>
    <a href="/gone\{% if all %}/all\{% endif %}">All</a>
    <a href="/gone/\{\{ n }}/../x">Up</a>
    <a href="/?\{% if all %}all=1\{% endif %}">Home</a>
    <a href="https://shop.example/\{\{ n }}">Shop</a> <a href="tel:150">Call</a>
    <a href="#top">Top</a> <a href="?page=\{\{ n }}">Next</a> <form method="post"></form>
    <a href="bills/\{\{ n }}">Bill</a>
    """
  stdout = """
    Pages of the app at app.py:2
      GET   /                   home    app.py:4
      POST  /top-up             top_up  app.py:6
      GET   /bills/<int:n>      bill    app.py:8
      POST  /bills/<int:n>/pay  pay     app.py:10

    Warnings
      t.html:7: the link to bills/\{\{ n }} is relative, so it isn't checked

    4 pages, 0 collisions (0 harmless), 0 redirects (0 dead, 0 computed), 4 links (0 dead, 3 computed), 1 warning

    """
  with_portal(with_templates, [("app.py", billing), ("t.html", html)], () => {
    expect run_check() == CommandResult { exit_code: 3, stdout }
  })
}

test "templates aren't read unless their endings are listed" with scenarios {
  stdout = """
    Pages of the app at app.py:2
      GET   /                   home    app.py:4
      POST  /top-up             top_up  app.py:6
      GET   /bills/<int:n>      bill    app.py:8
      POST  /bills/<int:n>/pay  pay     app.py:10

    4 pages, 0 collisions (0 harmless), 0 redirects (0 dead, 0 computed), 0 warnings

    """
  files: Files = [("app.py", billing), ("t.html", `<a href="/gone">Gone</a>`)]
  with_portal(Conventions { ..usual, templates: [] }, files, () => {
    expect run_check() == CommandResult { exit_code: 0, stdout }
  })
}

test "the check stops if no file has one of them" with scenarios {
  name = each("t.html", "old/t.htm", ".t.htm", "t.htm/t.txt")
  stderr = "portal-routes: no file in the source has a template's ending\n"
  files: Files = [("app.py", billing), (name, `<a href="/gone">Gone</a>`)]
  with_portal(Conventions { ..usual, templates: [".htm"], exclude: ["old"] }, files, () => {
    expect run_check() == CommandResult { exit_code: 2, stderr }
  })
}

test "a template that isn't UTF-8 gets a warning" with scenarios {
  with_portal(with_templates, [("app.py", billing)], () => {
    write_file("src/t.html", concat([`<a href="/gone">`, [0xe9]]))
    ran = run_check()
    expect ran.exit_code == 3 and ran.stdout.contains("Warnings\n  t.html:1: can't be read: ")
    expect ran.stdout.ends_with(", 0 links (0 dead, 0 computed), 1 warning\n")
  })
}
