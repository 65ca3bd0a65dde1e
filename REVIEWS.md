# Reviews
Each review is as it was written. Since then, bugs 5, 6, 7 and 9 have been fixed, and so have the line
break in bug 4 and the layout with `from .views import *`. Bug 11 now takes about 12 s.

## 2027-01-08, at 40645a9
I read the code and ran the built program. I tried about 40 odd values of `--request`, about 60
templates by hand, and 3,000 made-up ones against what Jinja renders in every branch. I also tried
apps inside apps, partials, symbolic links, pipes, odd names and encodings, a file cut short, deep
and huge files, and a whole Python installation as the source. Nothing panicked. Portals of 5,000
pages, with catch-alls or 20,000 links, took one to six seconds.

The inputs below use example/conventions.json, with `"entry": "app"`. Drop its `templates` where
there's no template. The portal for bugs 2 to 4 has `GET /search`, `POST /pay` and
`GET /bills/<int:n>`.

### Bugs, worst first
**1. An app loses its table if another app only *may* mount it.**

    import os
    from web import Portal, redirect
    app = Portal()
    @app.page("/bills")
    def bills(): ...
    @app.page("/")
    def home(): return redirect("/bills")
    if os.environ.get("PREVIEW"):
        outer = Portal()
        outer.mount(app, "/preview")

- Right: without `PREVIEW`, `app` is the only app, and it serves `/bills`. NOTES.md gives each app
  its own table. So the redirect passes, and `--request /bills` names `bills`.
- Seen: the only table has `/preview/bills` and `/preview/`. The report calls the redirect dead, and
  `--request /bills` prints `no page matches /bills`. Both exit with 1, with no warning.
- It's the same if the mount is in a `preview.py` that nothing imports, so that no startup runs it.
  There is then a warning, but only that the mount may never be registered.

**2. A form's `action` is judged with the `method` of the opposite branch.**

    <form {% if a %}action="/pay"{% else %}method="post"{% endif %}>

- Right: the only form that goes to `/pay` has no method, so it needs GET. It's dead, with exit 1
  (rule 13).
- Seen: `1 link (0 dead, 0 computed), 0 warnings`, and exit 0.
- Working forms fail too. With `action="/search"` above, or with the form below, it prints
  `no page at /search accepts POST` and exits with 1, though no branch posts to `/search`.

      <form {% if a %}action="/pay" {% if b %}class="x"{% endif %} method="post"{% else %}action="/search"{% endif %}>

**3. A link in an `else` is lost if the first branch leaves a quote or a `textarea` open.** Each of
these is a template of its own:

    {% if a %}<a href="/search" class="on{% else %}<a href="/gone" class="off{% endif %} big">x</a>
    {% if a %}<textarea name="x">{% else %}<a href="/gone">{% endif %}v{% if a %}</textarea>{% else %}</a>{% endif %}

- Right: `/gone` is dead, with exit 1. Both render as sound HTML either way, with that link when `a`
  is false. The ticket for links says that "links in every branch of a condition count".
- Seen: exit 0 with no warning. `/gone` isn't even counted as computed.

**4. Some working links are called dead.** Each should pass. Each gets `no page matches`, and exit 1.
- `<a href="/search⏎?q=1">`, where ⏎ is a line break. A browser drops it, and the ticket says to read
  tags as a browser does.
- `<a href="/bills/⏎   {{- id }}">`. The `-` strips the space before it, so it renders as `/bills/7`.
- `<a href="/bills/{{ pick({"a": {"b": 1}}) }}">`. It's one hole, and the ticket says that nothing
  inside markup has any meaning.

### For the owner to decide
These are documented or could be meant, but each could hurt a user. I saw each one.
- **Text that looks like markup can hide the rest of a template.** Both of these give 0 links and
  exit 0, though README.md says that `raw` and `comment` hide nothing. Should they get a warning?

      {% raw %}<style>@media print{#nav{display:none}}</style>{% endraw %} <a href="/gone"> {# note #}
      {% comment %}Put each <script> last{% endcomment %}<a href="/gone">

- **A link that starts with `/{{ lang }}` can hardly fail.** With `/static` served elsewhere, or any
  page like `/help/<topic>`, the typo `/{{ lang }}/bils` passes. If all of a portal's links start that
  way, they're all counted as checked, and none really is.
- **Some plainly dead addresses are only counted as computed:** `href="/gone{% if p %}?p=2{% endif %}"`,
  `href="{% if a %}/gone{% else %}/{% endif %}"` and `redirect(n or "/gone")`.
- **Some aren't even counted:** `formaction="/gone"`, and `go("/gone")` after
  `go = redirect if X else other`.
- **A form or a redirect can pass with a method that its page refuses.** If `/pay` only takes POST,
  `<form action="/pay" {% if a %}method="post"{% endif %}>` passes, and so does
  `redirect("/pay", HTTPStatus.FOUND)`. So does a 307 from a POST page to one that only takes GET.
- **A redirect passes on a page that its visitor can't reach.** That may be another app's page. Or it
  may be in a module that nothing imports, which loses its warning once startup calls any loader,
  even `import_module("json")`.
- **`--request` can name the wrong winner, with exit 0.** If the app first imports an excluded module
  that adds `/plans/<n>`, it still says that `/plans/compare` wins.
- **A line pasted from a log is misread.** `--request "GET /bills HTTP/1.1"` takes ` HTTP/1.1` for
  part of the address. So `/<a>/<b>` wins and `/bills` isn't listed, with exit 0. Should it be refused?
- **A template can still change `--request`'s exit code.** One that's a symbolic link out of the source
  folder gets a warning, and exit 3. NOTES.md says that of any such link, but the ticket says that
  templates' warnings play no part.
- **A list of methods that's changed through `*args` is read as it was.** `add(*[M])` appended POST,
  and the table showed only GET, with no warning. You accepted this limit earlier.
- **`<base>` isn't read,** so `/faq` is called dead under `<base href="https://help.example/">`.

## 2027-01-08, again, at 69504f3
The code is as it was above, so those findings stand. I looked mostly at how Python is read: global
decorators, loaders, settings modules, star and circular imports, aliases and factories. I wrote about
40 small portals, and started most of them in Python to compare. I also tried 16 odd conventions,
control characters in patterns, 90,000 collisions and a chain of 3,000 imports. Nothing panicked. In
1,000 made-up tables, the pages said to be hidden by their special cases were just those that a
search of short addresses found.

The inputs use example/conventions.json with `"entry": "app"` and no `templates`, unless they say
more. `web` and `site_settings` are installed outside the source folder.

### Bugs, worst first
**5. A page is silently lost if its `is_global` decorator is passed around.** The conventions have
`"routes": {"route": {"is_global": true, "methods": {"keyword": "methods"}}}`.

    from functools import partial
    from web import route
    post = partial(route, methods=["POST"])
    @post("/bills/<name>")
    def bill(name): ...
    @route("/bills/pay", methods=["POST"])
    def pay(): ...

- Right: `bill` hides `pay`, so exit 1, or else a warning that `bill` can't be read (rule 7).
- Seen: only `/bills/pay` is listed, with no collision, no warning and exit 0.
- A `@page(…)` is lost too after `page = route if X else other`, inside `def add(page=route)`, or
  after a `try` and its `except` each import `route as page`, from different modules.

**6. The wrong winner is named if `import_module` isn't called directly.** general.py adds
`/plans/<name>` and special.py adds `/plans/compare`, both to the app of core.py. This is app.py:

    from importlib import import_module
    list(map(import_module, ["general"]))
    import special, general

- Right: `/plans/<name>` always comes first, so it's hidden or order unknown, with exit 1 (rule 3). A
  plain `import_module("general")` does give order unknown.
- Seen: `harmless special case`, `wins /plans/compare`, no warning and exit 0.
- It's the same with `load("general")` after `load = partial(import_module, package=__package__)`,
  and where `pkgutil.resolve_name` or `pkgutil.walk_packages` does the importing. README.md says that
  "`import_module` and its like are already known".

**7. A dead redirect passes if the factory is called from two places.** The entry is `app:create_app`.

    from web import Portal, Section, redirect
    def create_app():
        app = Portal()
        s = Section("/bills")
        app.mount(s)
        @s.page("/latest")
        def latest(): ...
        @app.page("/")
        def home(): return redirect("/bills/latest")
        return app
    app = create_app()

- Right: each call mounts a new, empty section, so no startup serves `/bills/latest`. The page is left
  out with a warning, and the redirect is dead, with exit 1. That's what it prints without the last
  line. The ticket in 148b4b0 calls such a pass a fault.
- Seen: the page "may not be registered", with `0 dead`, no warning and exit 0.
  `--request /bills/latest` says that it wins.
- It's the same with the entry `app` and one call in each branch of an `if`, or with a section that's
  made, mounted and then filled inside a loop.

**8. A setting that an outside star import gives is guessed at.** `site_settings` has
`PREFIX = "/plans"`. app.py has `from settings import PREFIX`, and adds `PREFIX + "/<name>"` and then
`/plans/compare`. defaults.py has `PREFIX = "/old"`. Each line here is a settings.py of its own:

    from defaults import * ⏎ from site_settings import *
    from defaults import PREFIX ⏎ from site_settings import *
    PREFIX = "/old" ⏎ from local import *        # local.py is `from site_settings import *`
    import os ⏎ from site_settings import * ⏎ if os.environ.get("BETA"): PREFIX = "/beta"

- Right: a warning that the address isn't a constant, and exit 3 (rule 7, and NOTES.md on a name
  that's "followed by a star import of outside code"). In Python, `/plans/compare` is hidden.
- Seen: `/old/<name>`, or `/beta/<name>` for the last, is listed as sure, with no warning and exit 0.
- It's also `/old/<name>` if `PREFIX = "/old"` is then replaced by `globals().update(…)`, `exec(…)` or
  `setattr(sys.modules[__name__], "PREFIX", "/plans")`.

**9. A call of `redirect` isn't checked if that name is an alias.**

    from web import Portal, RedirectResponse as redirect
    app = Portal()
    @app.page("/")
    def h(): return redirect("/gone")

- Right: it's dead, with exit 1. The conventions list `redirect`, and README.md says that "calls go by
  their last name".
- Seen: `0 redirects`, no warning and exit 0. It's the same if `redirect` comes from a module of the
  portal that has `def see_other(to): …` and `redirect = see_other`.

**10. Other modules' functions are taken for `is_global` routes.** The conventions have the global
routes `get` and `patch`, the latter for PATCH. The portal imports `get` from `web`.
- Input: `import requests`, and `requests.get("https://meter.example/usage")` in a page's function.
  Or `import mock`, and a function under `@mock.patch("os.getcwd")`.
- Right: neither is a route, so each is passed over, as README.md says of a call on anything else.
- Seen: the first gets `can't tell when this decorator is applied`, so a sound portal exits with 3. The
  second puts `PATCH /os.getcwd` in the table.

**11. Star imports in both directions take minutes.** app.py is `import views`. views/\_\_init\_\_.py
makes `app`, and then has `from .m0 import *` and so on, for 500 modules. Each of those begins with
`from . import *`, and has ten pages that each call a helper of their own.
- Right: "a portal of 5,000 pages takes under two seconds". It does take 1.7 s if the modules get
  `app` from a core.py instead.
- Seen: the right counts after 236 s. With 200 modules it took 14 s, and with 100, 2.6 s.

### For the owner to decide
I saw each of these too.
- **A common layout gives no pages at all.** The package has `app = Portal()` and then
  `from .views import *`, and views.py has `from . import app`. Every route gets a warning, and working
  redirects are called dead. So it is after `app, s = Portal(), Section("/bills")`.
- **A slip in the conventions can turn a check off.** `"redirects": {"web.redirect": {}}` is accepted,
  and gives `0 redirects` and exit 0. `"exclude": ["./app.py"]` excludes nothing.
- **A decorator that the conventions leave out can go unnoticed.** `@app.get(path="/<a>")` gets no
  warning, and the page that it hides passes.
- **A page below `served_elsewhere` passes,** though another server takes all of its requests. I tried
  `/static/terms`.
- **A page passes if it's only left addresses with a doubled slash,** as `/f/<path:p>` is behind
  `/f/<a>`, `/f/<a>/` and `/f/<a>/<path:b>`.
- **`with fail_open():` is trusted to run its whole body,** since its name ends in `open`. It swallowed
  an error before a page, and `--request` said that the page wins, with no mark.
- **The table's order can contradict a collision.** In a module that's imported under an `if`, stacked
  decorators are listed top first, while the collision rightly says that the lower one wins.
- **`formmethod` isn't read.** `<form action="/pay"><button formmethod="post">` is called dead if
  `/pay` only takes POST.
