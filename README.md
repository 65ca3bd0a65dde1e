# portal-routes

When many teams add pages to one web portal, a general address pattern such as `/plans/<name>` can
swallow a specific one such as `/plans/compare`. This command rebuilds the portal's address table from
its Python source. It reports the pages that earlier patterns hide, and the redirects, links and forms
that lead nowhere. It parses the source with Python's `ast` module, and never runs it.

## Checking a portal
To build it, you need Stet, `cc`, and a Python (3.11 or later) that knows your portal's syntax. Run
these from the top of this project to check [the example portal](example/portal):

    stet build
    tmp/main example/conventions.json example

The first argument says [how your team declares pages](#conventions). The second is the folder that
imports start from, or else the entry's own top package. If you move the program, keep its
`main.foreign` folder beside it.

[The report](example/report.txt) lists each app's pages, and then what's wrong with them. For instance,
portal/plans.py registers a general page before a specific one:

    section = Section("/plans")

    @section.page("/<name>")
    def plan(name): ...

    @section.page("/compare")
    def compare(): ...

No visitor can reach `compare`, so the report names both pages and an address that they share:

    hidden: GET /plans/compare
      wins   /plans/<name>   plan     portal/plans.py:6
      loses  /plans/compare  compare  portal/plans.py:10

In portal/billing/invoices.py, an invoice's page takes a number, but a redirect gives it a word:

    @invoices.page("/<int:number>")
    def invoice(number): ...

    @invoices.form("/<int:number>/pay")
    def pay(number):
        return redirect("/account/billing/invoices/latest")

The report says that this redirect leads nowhere, or is *dead*:

    portal/billing/invoices.py:12: no page matches /account/billing/invoices/latest

Two pages of an app *collide* if one request could go to either. Each collision gets a verdict:

| A collision is | When, for the methods shown |
|-|-|
| hidden | the earlier page matches all of the later one's addresses |
| partly hidden | each page also has addresses of its own |
| harmless special case | the earlier page is a narrower form of the later one |
| harmless overlap | one third page is a harmless special case of both, and wins every request that they share |
| order unknown | the source isn't seen to settle which is registered first, so no winner is named |

The command exits with 1 for a dead redirect or link, a collision that isn't harmless, or a page whose
special cases together take all of its requests for some method. It exits with 2 if it can't run.
Otherwise it exits with 3 if there are warnings or no pages, and with 0 if all is well. A warning
means that the table may be incomplete, so read those before you trust a dead redirect or link.

## Which page gets a request
To ask about one request in place of the whole report, add `--request`. It takes an address, or a
method, one space and an address, as in `"POST /bills/7/pay"`. The method may be in any case, and is
GET if it's left out. The address has to begin with `/` and stay on the site, and is read as a
redirect's is.

    tmp/main example/conventions.json example --request /plans/compare

That prints:

    GET /plans/compare in the app at portal/app.py:7
      wins   /plans/<name>   plan     portal/plans.py:6
      loses  /plans/compare  compare  portal/plans.py:10

Each app lists all of its pages that match the address and accept the method. If the source isn't
seen to settle which of them gets the request, none wins, and those that may are listed as `either`
and `or`. If there's no such page, it prints what it would for a dead link. If the address is served
elsewhere, it just says so.

Redirects and templates play no part, but any other warnings follow the answer. It exits with 1 if
nothing serves the request, with 2 if it can't run, and otherwise with 3 if there are warnings, or 0.

## Conventions
A JSON file says how your team declares pages. Start from [the example](example/conventions.json).
Calls go by their last name, such as `page` for `@section.page(…)`. After
`from web import Response as redirect`, a call counts if either name is listed, and `Response` decides
if both are. Only a method of an app or a section has to be listed by its own name. An *argument* is
written `{"position": 0, "keyword": "prefix"}`, with either or both. The first three fields are required.

| Field | Meaning |
|-|-|
| `entry` | What the server imports, as `module`, or `module:factory` if it then calls a function |
| `blanks` | `form` is `<kind:name>`, `<name:kind>`, `{kind:name}` or `{name:kind}`. `kinds` maps each of your words to `text`, `number`, `catch_all` or `catch_all_or_empty` |
| `routes` | For each decorator: the arguments `path` (the first, by default) and `methods`; `default_methods` (GET); `is_global` if it needs no app, as in `@route(…)`; and `is_plain_call` if it isn't a decorator, like `app.add_url_rule(…)` |
| `apps` | The calls that make an app |
| `sections` | For each call that makes a group of pages: its `prefix` argument. List an app's call here too if it takes a prefix |
| `mounts` | For each method that nests a section: the arguments `section` (the first) and `prefix`; and `replaces_prefix` if that prefix replaces the section's own instead of going before it |
| `mounts_are_live` | True if a mount also serves pages that are added to its section afterward |
| `redirects` | For each call: the arguments `target` (the first) and `status`; and `default_status` (302) |
| `loaders` | Outside functions that import your modules, such as a framework's `autodiscover`. Those below are already known |
| `exclude` | Files and folders to skip, by name or by path |
| `templates` | File endings, such as `[".html"]`, whose links and forms are checked. If you list some and no such file is found, it exits with 2 |
| `served_elsewhere` | Addresses that another server answers, such as `["/static"]`. Each begins with `/`. It and all that's below it count as served, for any method, in redirects and links |

The known loaders are anything named `import_module`, `__import__`, `exec_module`, `load_module` or
`import_string`, Python's own `exec` and `eval`, and `pkgutil.resolve_name` and
`pkgutil.walk_packages`. A loader may import any module from the line where it's called or passed on,
as to `map` or `partial`. An `is_global` decorator gets a warning where it's passed on like that.

## Links in templates
A link is the `href` of an `a` or an `area`, or the `action` of a `form`. It needs a page of any app
for GET, or for POST if it's a form whose `method` is `post`. If that has markup, any method will do.

`{{ … }}` is a hole, which may be filled with nothing, part of a segment or several, but never so as
to make a `.` or `..` segment or a leading `//`. A link passes if *some* filling is served, which
needn't be the one that your page makes. So once `/static` is served elsewhere,
`/{{ area }}/anything` passes.

Queries and fragments aren't checked, and neither are these links:

| Link | What's done |
|-|-|
| Its path begins with a hole, has `{% … %}`, or has both a hole and a `.` or `..` segment | It's counted as computed |
| It's relative, like `bills/7` | It gets a warning |
| Its template is unreadable or isn't UTF-8 | The file gets a warning |
| It leads to another host or scheme, or to the same page, as a form with no `action` does | It's ignored |
| It's inside `<!-- -->`, `{# #}`, markup, `script`, `style`, `textarea` or `title` | It's ignored |
| It's in another attribute or tag, such as `src`, `formaction` or `link`, or one that a hole writes | It's ignored |

As in a browser, each tab, line feed and carriage return is dropped from an address before it's read.
That goes for redirects and `--request` too. A space inside it stays, and so does `%0A`.

## How sure it is
The judging is proved, and the reading and printing are only tested. If your source and templates are
read rightly, then the collisions, the winners, the dead redirects and links, and the exit code for
those findings are right. A page or a link that's misread can still give a wrong answer, as
[the known limits](#known-limits) show. The program hasn't been tried on a real portal.

### What's proved
The proofs start from what was read: each app's pages, the redirects, the links, and the *timings*,
which say how early and how late each line can run. A *startup* is any that fits the timings. An
address is *served* if a page of any app matches it and accepts its method, or if it's served
elsewhere. That page may be one that's marked "may not be registered".

- **Patterns.** A pattern in the table is compared as it's written. src/written.stet says what that
  means for each kind of blank.
- **Examples.** Every example address, once its `%` escapes are decoded, matches both patterns as
  they're written. A browser would ask for just that address, unless the patterns force a `.` or `..`
  segment or a leading `//` on every address of that many segments.
- **Collisions.** Every two pages of an app that one request could go to are found. A collision
  names all of the methods that both accept and no others, so pages that share none never collide.
- **Verdicts.** Hidden, partly hidden and harmless each mean just what the table of collisions above
  says, over all addresses. Except for a harmless overlap, each is about its two pages alone.
- **Overlaps.** A collision is a harmless overlap exactly when a third page qualifies, and the first
  such page in the table wins. In no startup does either loser get a request that the two share.
- **Winners.** Every startup that registers a loser also registers its winner, and does so first.
- **Redirects.** A checked redirect is called dead exactly when its address isn't served.
- **Links.** A checked link is called dead exactly when no filling of its holes is served. One with
  no markup is judged by the same rule as a redirect.
- **Line breaks.** A tab, a line feed or a carriage return anywhere in an address never changes what
  it's read as, whether or not it has holes. Taking the address from its tag, its call or the command
  line is only tested.
- **A report's exit code.** It's the one given above for the findings, and 2 if the run fails. No
  page, redirect, link or warning that was read is left out of the findings. So after 0 or 3:
  - Every checked redirect is served, and so is some filling of every checked link.
  - Wherever two pages of an app share a request, one is narrower and sure to come first, or they're
    a harmless overlap.
  - Every page has, for each of its methods, an address that none of its special cases take.
- **Requests.** Unless its address is served elsewhere, a `--request` finds exactly the pages that
  match it and accept its method, app by app. A page that gets it in some startup is never said to
  lose, and no other page of its app is said to win. The exit code is the one given above. For GET,
  it's 1 exactly when an ordinary redirect to that address would be called dead.

### What's only tested
- **Reading the source** is only tested. That includes finding the routes and redirects, following
  names, nesting prefixes, and working out the timings. It also includes which apps get a table, which
  pages a mount leaves out, which are marked "may not be registered", and what gets a warning.
- **Reading templates** is only tested, including which method a form needs and which links are
  computed. So is reading the conventions, the command line, a redirect's status, and an address's
  query and dot segments.
- **Printing** is only tested, including that every finding appears, in the right words and order.
- Only tests show that a supported pattern is accepted, that a winner is named when the source does
  settle it, and that special cases are only said to hide a page if they leave it no address.
- Only tests show that templates leave the table and the collisions alone, and that `--request` reads
  the same tables as the report does, and no template.

Indexes and `require` lines that the compiler can't prove are checked as the program runs, and stop
it with 101 if they fail. It isn't proved that this never happens.

The tests in src/end_to_end/ run the whole program, with a file for each subject. The scripts in test/
make up thousands of portals, start them in Python, and compare what really happens with the report.
To run all of the checks, use `stet prove --thorough` and then `stet test --thorough --scripts`.

## Known limits
The program takes your framework to serve the first pattern that matches, in the order of
registration. For one that ranks patterns itself, the winners that it names don't apply.

Each of these gives a wrong answer:
- An app loses its own table if another app only may mount it, as under an `if`. Its pages are only
  listed below that mount, so a working redirect to one can be called dead.
- A setting keeps its old value if it's replaced by `globals().update(…)`, or indirectly by a star
  import of outside code. That happens if the old value was itself imported, or if the new one comes
  through a star import of one of your modules. There's no warning.
- A form can take the opposite branch's method. So
  `<form {% if a %}action="/pay"{% else %}method="post"{% endif %}>` is checked for POST.
- If one branch leaves a quote or a `textarea` open, a link in the next branch is missed.
- `{% comment %}` and `{% raw %}` aren't understood, so links inside them are checked, and a
  `<script>` inside a `{% comment %}` hides the rest of the template.
- The white space that `{{-` strips is kept, and a `}}` inside a hole ends it early. Either can get a
  working link called dead.
- `<base>` and `formmethod` aren't read, so a link or a form that relies on one can be called dead.
- A global route goes by its name in any module. If one is named `get`, then `requests.get(…)` is
  taken for it, and gets a warning.

These mistakes pass silently:
- A dotted name in `redirects`, such as `web.redirect`, matches no call, so nothing is checked for it.
- A decorator that the conventions don't list gets no warning if its path is given by keyword, as in
  `@app.get(path="/bills")`.
- A page below `served_elsewhere` passes, though another server takes all of its requests.

The reading assumes that:
- A page's function doesn't run during startup unless the source calls it or passes it on. Its other
  decorators don't call it.
- Outside code, which includes what you `exclude`, adds no pages, changes none of your values, and
  only imports your modules through the `loaders`. No function of yours is fetched by a computed
  name.
- An object isn't used in a way that matters after its trail is lost. It's followed through names,
  containers and the calls that name a function. It's lost in a copy, such as `list(sections)`, in a
  call's `*args`, and in an attribute or a method that's used from another file on an object of
  unknown class. While it's followed, a route, a mount or a change that can't be read gets a warning.
- A loader or a global decorator is first named in a way that can be seen: by an import, by its bare
  name, or as an attribute of a module that's imported. One that's only fetched by a computed name, or
  from a module that can't be told, isn't followed.
- A mount may still run after a later line if it's in a hook, a method, a module that a loader may
  import, or one that's imported by code that repeats around that line. That line's page then "may
  not be registered". So may one whose section is made anew each time, but kept in a `global` or an
  attribute.
- A call on anything else is only a route if it looks like one. That's a decorator of the
  conventions that's applied on the spot, or a plain call whose path isn't a bare word, as in
  `settings.get("key")`. Those get a warning, and others are passed over.
- A redirect is made by calling its function by name, by a plain alias, or through a
  `functools.partial` of one of those. Where such a partial is only seen to be one thing that a call
  might use, as when it's kept in a container or on an object, the call gets a warning.

A portal of 5,000 pages takes under two seconds. The time grows with the square of that count. With
20,000 links, half of them with holes, it takes two to six seconds on four cores, the most when all
are dead. That part grows with pages times links. A `--request` takes under a second.
Star imports in both directions are slower: 500 such modules take about 12 seconds.
