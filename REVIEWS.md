# Reviews

## 2027-01-08, at 40645a9
I read the code and ran the built program. I tried about 40 odd values of `--request`, about 60
templates by hand, and 3,000 made-up ones against what Jinja renders in every branch. I also tried
apps inside apps, partials, symbolic links, pipes, odd names and encodings, a file cut short, deep
and huge files, and a whole Python installation as the source. Nothing panicked. Portals of 5,000
pages, with catch-alls or 20,000 links, took one to six seconds.

The inputs below use example/conventions.json, with `"entry": "app"`. Drop its `templates` where
there's no template. The portal for bugs 2 to 4 has `GET /search`, `POST /pay` and
`GET /bills/<int:n>`.

### Bugs, worst first
**1. An app loses its table if another app only *may* mount it.**

    import os
    from web import Portal, redirect
    app = Portal()
    @app.page("/bills")
    def bills(): ...
    @app.page("/")
    def home(): return redirect("/bills")
    if os.environ.get("PREVIEW"):
        outer = Portal()
        outer.mount(app, "/preview")

- Right: without `PREVIEW`, `app` is the only app, and it serves `/bills`. NOTES.md gives each app
  its own table. So the redirect passes, and `--request /bills` names `bills`.
- Seen: the only table has `/preview/bills` and `/preview/`. The report calls the redirect dead, and
  `--request /bills` prints `no page matches /bills`. Both exit with 1, with no warning.
- It's the same if the mount is in a `preview.py` that nothing imports, so that no startup runs it.
  There is then a warning, but only that the mount may never be registered.

**2. A form's `action` is judged with the `method` of the opposite branch.**

    <form {% if a %}action="/pay"{% else %}method="post"{% endif %}>

- Right: the only form that goes to `/pay` has no method, so it needs GET. It's dead, with exit 1
  (rule 13).
- Seen: `1 link (0 dead, 0 computed), 0 warnings`, and exit 0.
- Working forms fail too. With `action="/search"` above, or with the form below, it prints
  `no page at /search accepts POST` and exits with 1, though no branch posts to `/search`.

      <form {% if a %}action="/pay" {% if b %}class="x"{% endif %} method="post"{% else %}action="/search"{% endif %}>

**3. A link in an `else` is lost if the first branch leaves a quote or a `textarea` open.** Each of
these is a template of its own:

    {% if a %}<a href="/search" class="on{% else %}<a href="/gone" class="off{% endif %} big">x</a>
    {% if a %}<textarea name="x">{% else %}<a href="/gone">{% endif %}v{% if a %}</textarea>{% else %}</a>{% endif %}

- Right: `/gone` is dead, with exit 1. Both render as sound HTML either way, with that link when `a`
  is false. The ticket for links says that "links in every branch of a condition count".
- Seen: exit 0 with no warning. `/gone` isn't even counted as computed.

**4. Some working links are called dead.** Each should pass. Each gets `no page matches`, and exit 1.
- `<a href="/search⏎?q=1">`, where ⏎ is a line break. A browser drops it, and the ticket says to read
  tags as a browser does.
- `<a href="/bills/⏎   {{- id }}">`. The `-` strips the space before it, so it renders as `/bills/7`.
- `<a href="/bills/{{ pick({"a": {"b": 1}}) }}">`. It's one hole, and the ticket says that nothing
  inside markup has any meaning.

### For the owner to decide
These are documented or could be meant, but each could hurt a user. I saw each one.
- **Text that looks like markup can hide the rest of a template.** Both of these give 0 links and
  exit 0, though README.md says that `raw` and `comment` hide nothing. Should they get a warning?

      {% raw %}<style>@media print{#nav{display:none}}</style>{% endraw %} <a href="/gone"> {# note #}
      {% comment %}Put each <script> last{% endcomment %}<a href="/gone">

- **A link that starts with `/{{ lang }}` can hardly fail.** With `/static` served elsewhere, or any
  page like `/help/<topic>`, the typo `/{{ lang }}/bils` passes. If all of a portal's links start that
  way, they're all counted as checked, and none really is.
- **Some plainly dead addresses are only counted as computed:** `href="/gone{% if p %}?p=2{% endif %}"`,
  `href="{% if a %}/gone{% else %}/{% endif %}"` and `redirect(n or "/gone")`.
- **Some aren't even counted:** `formaction="/gone"`, and `go("/gone")` after
  `go = redirect if X else other`.
- **A form or a redirect can pass with a method that its page refuses.** If `/pay` only takes POST,
  `<form action="/pay" {% if a %}method="post"{% endif %}>` passes, and so does
  `redirect("/pay", HTTPStatus.FOUND)`. So does a 307 from a POST page to one that only takes GET.
- **A redirect passes on a page that its visitor can't reach.** That may be another app's page. Or it
  may be in a module that nothing imports, which loses its warning once startup calls any loader,
  even `import_module("json")`.
- **`--request` can name the wrong winner, with exit 0.** If the app first imports an excluded module
  that adds `/plans/<n>`, it still says that `/plans/compare` wins.
- **A line pasted from a log is misread.** `--request "GET /bills HTTP/1.1"` takes ` HTTP/1.1` for
  part of the address. So `/<a>/<b>` wins and `/bills` isn't listed, with exit 0. Should it be refused?
- **A template can still change `--request`'s exit code.** One that's a symbolic link out of the source
  folder gets a warning, and exit 3. NOTES.md says that of any such link, but the ticket says that
  templates' warnings play no part.
- **A list of methods that's changed through `*args` is read as it was.** `add(*[M])` appended POST,
  and the table showed only GET, with no warning. You accepted this limit earlier.
- **`<base>` isn't read,** so `/faq` is called dead under `<base href="https://help.example/">`.
