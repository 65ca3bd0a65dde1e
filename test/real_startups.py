#!/usr/bin/env python3
"""Makes up portals, really starts each under every setting, and compares that with what the program says."""
import importlib
import itertools
import random
import re
import sys
import types
from collections import Counter
from pathlib import Path
from typing import NamedTuple
from urllib.parse import unquote, urljoin, urlsplit

import harness

MODULES = ["p.a", "p.b", "p.q", "p.q.c", "p.q.d"]
ROUTERS = ["app", "outer", "inner"]
PATHS = ["/a", "/7", "/<x>", "/<int:x>", "/<path:x>", "/a/<x>", "/<path:x>/a", "/a<x>", "/<int:x>a"]
PATHS += ["", "/", "a/", "<x>", "/.<x>", "/<x>.", "/é%41?"]
OWN_PREFIXES = ["", "None", "'/a'", "'7/'", "prefix='/<int:s>'", "prefix='/'", "BASE + '/7'"]
LINKS = ["/", "/a", "/a/", "/7?next=/a/b", "/a#/7", "/%37", "/a/7/", "/b/7a", "/b/c/../../a", "/b/%2e%2e", "/a%2Fb"]
UNJUDGED_LINKS = ["https://pay.example/b", "//cdn.example/b", "b/c", "?page=2", "/computed"]
STATUSES = ["", "", ", 301", ", 307", ", code=303", ", code=308", ", code=int('307')"]
BLANKS = {"": "[^/]+", "int:": "[0-9]+", "path:": "[^/].*"}
DOUBTS = ["call", "load", "if", "for", "helper", "hook", "lookup"]
FLAG_COUNT = 3


class Author:
    """Writes source in which each way to reach a page gives it a different path."""

    def __init__(self, seed):
        self.random, self.ids = random.Random(seed), itertools.count()
        # With every kind of doubt in every portal, few orders between modules would be settled.
        self.unused = self.random.sample(DOUBTS, self.random.randint(0, len(DOUBTS)))
        self.mounted_bare = set()

    def block(self, depth, most):
        count = self.random.randint(1, most)
        return [line for _ in range(count) for line in self.statement(depth)]

    def body(self, depth, most=3):
        return ["    " + line for line in self.block(depth + 1, most)]

    def router(self, name):
        """Names a router, at times in a way that the reading can't follow."""
        is_looked_up = "lookup" not in self.unused and self.random.random() < 0.25
        return f"[{name}][0]" if is_looked_up else name

    def route(self):
        pick = self.random.choice
        methods = pick([["GET"], ["GET"], ["POST"], ["GET", "POST"]])
        return f"{self.router(pick(['app', *ROUTERS]))}.page({pick(PATHS)!r}, methods={methods})"

    def mount_arguments(self, child, id):
        """Only one of a section's mounts may go without a name in its prefix."""
        section = self.router(child)
        if child not in self.mounted_bare and self.random.random() < 0.4:
            self.mounted_bare.add(child)
            return section + self.random.choice(["", ", None", ", ''", ", '/'"])
        return section + self.random.choice([f", '/<m{id}>'", f", '<m{id}>/'", f", under='/<m{id}>'"])

    def redirect(self):
        link = self.random.choice(LINKS * 3 + UNJUDGED_LINKS)
        target = f"str({link!r})" if link == "/computed" else repr(link)
        if link.startswith("/a"):
            target = self.random.choice([target, f"BASE + {link[2:]!r}", f"f'{{BASE}}{link[2:]}'"])
        return f"web.redirect({target}{self.random.choice(STATUSES)})"

    def statement(self, depth):
        pick, id = self.random.choice, next(self.ids)
        flag, module = f"web.flags[{self.random.randrange(FLAG_COUNT)}]", pick(MODULES)
        kinds = {"page": 12, "import": 8, "mount": 3, "call": 1, "load": 0.5, "fire": 1}
        if depth < 2:
            kinds |= {"if": 2, "for": 1, "helper": 1, "hook": 1, "class": 1}
        kinds |= dict.fromkeys(self.unused, 0)
        match self.random.choices(list(kinds), kinds.values())[0]:
            case "page":
                routes = [self.route() for _ in range(pick([1, 1, 1, 2]))]
                decorated = [f"@{route}" for route in routes] + [f"def v{id}(): return {self.redirect()}"]
                return pick([decorated, [f"{route}(" for route in routes] + ["None" + ")" * len(routes)]])
            case "import":
                return [pick([f"import {module}", "from {} import {}".format(*module.rsplit(".", 1))])]
            case "mount":
                parent, child = pick(list(itertools.combinations(ROUTERS, 2)))
                return [f"{self.router(parent)}.mount({self.mount_arguments(child, id)})"]
            case "call":
                return [f"from {module} import setup as s{id}", f"s{id}()"]
            case "load":
                return [f"web.import_module({module!r})"]
            case "fire":
                return ["while web.hooks: web.hooks.pop()()"]
            case "if":
                return [f"if {flag}:", *self.body(depth), "else:", *self.body(depth)]
            case "for":
                return [f"for _ in range(2 * {flag}):", *self.body(depth)]
            case "helper":
                leave = f"    if {flag}: return"
                return [f"def f{id}(app):", *self.body(depth), leave, *self.body(depth), f"f{id}(app)"]
            case "hook":
                return [f"def f{id}():", *self.body(depth), f"web.hooks.append(f{id})"]
            case "class":
                return [f"class C{id}:", *self.body(depth)]

    def write(self, folder):
        (folder / "p/q").mkdir(parents=True)
        sections = [f"{name} = Section({self.random.choice(OWN_PREFIXES)})" for name in ROUTERS[1:]]
        app = f"app = Portal({self.random.choice(['', self.random.choice(OWN_PREFIXES)])})"
        (folder / "core.py").write_text("\n".join(["from web import *", "BASE = '/a'", app, *sections]))
        for file in ["start", "p/__init__", "p/a", "p/b", "p/q/__init__", "p/q/c", "p/q/d"]:
            header = ["import web", "from core import BASE, app, outer, inner", "def setup():"]
            (folder / f"{file}.py").write_text("\n".join(header + self.body(0) + self.block(0, 6)))


class Hooks(list):
    """Stops a portal whose hook keeps adding itself, as Python stops one that recurses."""

    run_count = 0

    def pop(self):
        self.run_count += 1
        if self.run_count > 1000:
            raise RecursionError
        return super().pop()


def below(prefix, path):
    return f"{prefix.rstrip('/')}/{path.lstrip('/')}" if prefix and path else prefix or path


class Page(NamedTuple):
    path: str
    view: object
    methods: set
    place: str
    lines: set  # The places of its route and of its mounts.
    notes: set  # What became of its sections' own prefixes.

    def row(self):
        """The path, handler and place that the report should show."""
        return below("/", self.path), self.view.__name__ if self.view else "-", self.place


def real_table(folder, flags, is_live, replaces):
    """Returns the pages by their rows, in order, or None if the portal can't start."""

    class Router:
        def __init__(self, prefix=None):
            self.prefix, self.entries = prefix, []

        def page(self, path, methods):
            place = harness.calling_place(folder)

            def register(view):
                self.entries.append(lambda: [Page(path, view, set(methods), place, {place}, set())])
                return view

            return register

        def mount(self, section, under=None):
            place, copied = harness.calling_place(folder), section.pages()
            own = None if replaces and under is not None else section.prefix
            notes = {"own prefix" if own else "replaced prefix"} if section.prefix else set()
            self.entries.append(
                lambda: [
                    page._replace(
                        path=below(under, below(own, page.path)), lines=page.lines | {place}, notes=page.notes | notes
                    )
                    for page in (section.pages() if is_live else copied)
                ]
            )

        def pages(self):
            return list({page.row(): page for entry in self.entries for page in entry()}.values())

    already_loaded = set(sys.modules)
    web = sys.modules["web"] = types.ModuleType("web")
    vars(web).update(Portal=Router, Section=Router, flags=flags, hooks=Hooks(), import_module=importlib.import_module)
    web.redirect = lambda link, code=302: (harness.calling_place(folder), link, code)
    sys.path.insert(0, str(folder))
    try:
        importlib.import_module("start").setup()
        app = sys.modules["core"].app
        pages = [page._replace(path=below(app.prefix, page.path)) for page in app.pages()]
        return {page.row(): page for page in pages}
    except RecursionError:
        return None
    finally:
        sys.path.pop(0)
        for name in set(sys.modules) - already_loaded:
            del sys.modules[name]


def conventions_for(is_live, replaces):
    return {
        "entry": "start:setup",
        "apps": ["Portal"],
        "sections": dict.fromkeys(["Portal", "Section"], {"prefix": {"position": 0, "keyword": "prefix"}}),
        "mounts": {"mount": {"prefix": {"position": 1, "keyword": "under"}, "replaces_prefix": replaces}},
        "routes": {"page": {"methods": {"keyword": "methods"}}},
        "redirects": {"redirect": {"status": {"position": 1, "keyword": "code"}}},
        "mounts_are_live": is_live,
    }


def matches(path, link):
    """Whether a pattern takes the request that a browser makes for a link."""
    # A browser takes %2e for a dot, though urljoin doesn't.
    url = urlsplit(urljoin("http://portal.example/", link.replace("%2e", ".")))
    regex = re.sub(r"<(\w+:|)\w+>", lambda blank: BLANKS[blank[1]], re.escape(path))
    return url.netloc == "portal.example" and re.fullmatch(regex, unquote(url.path))


def exit_code_for(report):
    if re.search(r"^(  hidden:|  partly hidden:|  order unknown:|Pages that their|Redirects that)", report, re.M):
        return 1
    return 0 if report.startswith("Pages") and "\nWarnings\n" not in report else 3


def complaint_about(link, status, methods):
    """What's wrong with following a redirect to these pages, if anything is."""
    if link in UNJUDGED_LINKS:
        return None
    accepted = {method for (path, *_), names in methods.items() if matches(path, link) for method in names}
    if not accepted:
        return f"no page matches {link}"
    return None if "GET" in accepted or status in (307, 308) else f"no page at {link} accepts GET"


def check_redirects(seed, redirects, report, methods, seen):
    """They're followed to the listed pages, which have been compared with the real ones."""
    complaints = dict(re.findall(r"^  (\S+): (no page .*)", report, re.M))
    for place, link, status in redirects:
        expected = complaint_about(link, status, methods)
        assert complaints.get(place) == expected, (seed, place, expected)
        seen["redirects" if expected is None else "wrong method" if "GET" in expected else "no page"] += 1


def check_request(folder, conventions, method, link, methods, startups, seen):
    answer, exit_code = harness.run(folder, conventions, "--request", f"{method} {link}")
    lines = re.findall(r"^  (wins|loses|either|or) +(\S+) +(\S+) +(\S+)", answer, re.M)
    takers = {row for row in methods if method in methods[row] and matches(row[0], link)}
    assert {line[1:] for line in lines} == takers, (folder, answer)
    assert exit_code == (1 if not takers else 3 if "\nWarnings\n" in answer else 0), (folder, answer)

    labels = "".join(f"{line[0]} " for line in lines)
    assert re.fullmatch("((wins |either (or )+)(loses )*)?", labels), (folder, answer)
    seen.update(f"request: {label}" for label in set(labels.split()) or ["dead"])
    leaders = {line[1:] for line in lines if line[0] != "loses"}
    for real in startups:
        first = next((row for row in real if row in takers), None)
        assert first is None or first in leaders, (folder, answer, first)


def check(seed, seen):
    folder, is_live, replaces = Path(f"portal{seed}").resolve(), seed % 2 == 0, seed % 4 < 2
    Author(seed).write(folder)
    conventions = conventions_for(is_live, replaces)
    report, exit_code = harness.run(folder, conventions)
    assert exit_code == exit_code_for(report), (seed, exit_code)
    rows = re.findall(r"^  ([A-Z,]+) +(\S+) +(\S+) +(\S+)(.*)", report, re.M)
    methods = {tuple(page): set(names.split(",")) for names, *page, _ in rows}
    certain = {tuple(page) for _, *page, doubt in rows if not doubt}
    unread = set(re.findall(r"^  (\S+): can't tell", report, re.M))
    wins = []
    for shared, example, third, label, *pages in re.findall(
        r"^  [a-z ]+: (\S+) (\S+)(?:\n    wins (.*))?\n    (\w+) (.*)\n    \w+ (.*)", report, re.M
    ):
        first, second = (tuple(page.split()) for page in pages)
        assert matches(first[0], example) and matches(second[0], example), (seed, example)
        assert set(shared.split(",")) == methods[first] & methods[second], (seed, first, second)
        seen[label] += 1
        if label == "wins":
            wins.append((first, second))
        if winner := tuple(third.split()):
            assert matches(winner[0], example) and set(shared.split(",")) <= methods[winner], (seed, winner)
            wins += [(winner, first), (winner, second)]

    redirects, startups = set(), []
    for flags in itertools.product([False, True], repeat=FLAG_COUNT):
        real = real_table(folder, flags, is_live, replaces)
        if real is None:
            continue
        seen["startups"] += 1
        startups.append(real)
        assert certain <= set(real), (seed, flags, "not registered", certain - set(real))
        for row, page in real.items():
            if row in methods:
                assert methods[row] == page.methods, (seed, row)
                seen.update(page.notes)
            else:
                assert page.lines & unread, (seed, flags, "not listed, and no warning is at its lines", row)
                seen["warned of"] += 1
        order = list(real)
        for winner, loser in wins:
            assert loser not in order or winner in order[: order.index(loser)], (seed, flags, winner, loser)
        redirects |= {page.view() for page in real.values() if page.view}

    check_redirects(seed, redirects, report, methods, seen)
    pick = random.Random(seed).choice
    check_request(folder, conventions, pick(["GET", "POST"]), pick(LINKS), methods, startups, seen)


def main(portal_count=150):
    sys.setrecursionlimit(200)
    seen = Counter()
    for seed in range(int(portal_count)):
        check(seed, seen)
    print(dict(seen))
    for kind in ["wins", "either", "startups", "warned of", "own prefix", "replaced prefix"]:
        assert seen[kind] > 500, ("too little was compared", kind)
    requests = [f"request: {label}" for label in ["wins", "either", "loses", "dead"]]
    for kind in ["redirects", "no page", "wrong method", "loses", *requests]:
        assert seen[kind] > 10, ("too little was compared", kind)


main(*sys.argv[1:])
