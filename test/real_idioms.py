#!/usr/bin/env python3
"""Writes a small portal for each combination of Python's idioms, really starts it, and compares that with the report.

real_startups.py varies the shape of a portal. This varies how each of its lines is written.
"""
import contextlib
import functools
import importlib
import itertools
import re
import sys
import types
from collections import defaultdict
from typing import NamedTuple

import harness

# Each of these gives the name NEW to the object that's called OLD.
CARRIERS = [
    "NEW = OLD",
    "NEW = OLD if web.yes else None",
    "NEW = None or OLD",
    "NEW = None\nif web.yes: NEW = OLD",
    "NEW, _ = OLD, 0",
    "NEW = (NEW_too := OLD)",
    "for NEW in [OLD]: pass",
    "for _, NEW in {'key': OLD}.items(): pass",
    "match [OLD]:\n case [NEW]: pass",
    "NEW = [each for each in [OLD]][0]",
    "NEW_box = {}\nNEW_box['key'] = OLD\nNEW = NEW_box.get('key')",
    "NEW_box = []\nNEW_box.append(OLD)\nNEW = NEW_box.pop()",
    "NEW_box = []\nNEW_box += [OLD]\nNEW = NEW_box[0]",
    "def NEW_of(it): return it\nNEW_of(0)\nNEW = NEW_of(OLD)",
    "def NEW_of(*, it): return it\nNEW_of(it=0)\nNEW = NEW_of(it=OLD)",
    "def NEW_of(it=OLD): return it\nNEW = NEW_of()",
    "def NEW_all(): yield OLD\n[NEW] = NEW_all()",
    "def NEW_set():\n global NEW\n NEW = OLD\nNEW_set()",
    "class NEW_box: NEW_it = OLD\nNEW = NEW_box().NEW_it",
    "class NEW_box:\n def __init__(self, it): self.NEW_it = it\n def NEW_get(self): return self.NEW_it\n"
    "NEW = NEW_box(OLD).NEW_get()",
    "from .OLD_named import OLD as NEW",
    "from . import OLD_starred\nNEW = OLD_starred.OLD",
]

# An object's trail may be lost in these, but that of a function of the conventions may not.
FUNCTION_CARRIERS = CARRIERS + [
    "NEW = functools.partial(OLD)",
    "NEW = OLD.__call__",
    "[NEW] = list([OLD])",
    "[NEW] = [OLD][:]",
    "[NEW] = [OLD] * 1",
    "[NEW] = [] + [OLD]",
    "[NEW] = [*[OLD]]",
    "[NEW] = {OLD: 0}",
    "NEW = (lambda: OLD)()",
    "NEW = (lambda it=OLD: it)()",
    "def NEW_of(it): return it\nNEW = NEW_of(OLD)",
    "def NEW_of(*more): return more[0]\nNEW = NEW_of(OLD)",
    "def NEW_of(it): return it\nNEW = NEW_of(*[], OLD)",
    "def NEW_of(it): return it\nNEW = NEW_of(**{'it': OLD})",
    "def NEW_of(): return OLD\nNEW_of()\nNEW = NEW_of()",
    "try: NEW = OLD\nexcept ImportError: NEW = print",
    "class NEW_base: NEW_it = OLD\nclass NEW_box(NEW_base): pass\nNEW = NEW_box.NEW_it",
    "class NEW_base:\n def __init_subclass__(cls, it): cls.it = it\nclass NEW_box(NEW_base, it=OLD): pass\n"
    "NEW = NEW_box.it",
]

HEADER = "import functools, web\napp = web.Portal()\ndef view(): pass\n"


class Case(NamedTuple):
    code: str
    files: dict = {}
    may_warn: bool = True  # Otherwise the portal has to be read in full.
    target_count: int = 1  # How many places give the redirect of `visit` its target.


def carried(start, end, may_warn=True, carriers=(CARRIERS, CARRIERS)):
    """Cases where what `start` calls `first` comes to `end` as `last`, by any two carriers."""
    for one, two in itertools.product(*carriers):
        middle = [one.replace("OLD", "first").replace("NEW", "next"), two.replace("OLD", "next").replace("NEW", "last")]
        code = "\n".join([start, *middle, end])
        files = {f"{name}_named": f"from . import {name}" for name in ["first", "next"]}
        files |= {f"{name}_starred": "from . import *" for name in ["first", "next"]}
        yield Case(code, {name: text for name, text in files.items() if name in code}, may_warn)


def route_cases():
    """A route is listed or warned of, whichever part of it is passed around."""
    yield from carried("first = app", "decorate = last.page('a')\n@decorate\ndef shown(): pass")
    yield from carried("first = app", "last.add('a', view)")
    yield from carried("first = app", "functools.partial(last.page, '/a')()(view)")
    yield from carried("first = app.page", "last('/a')(view)")
    yield from carried("first = getattr(app, 'PAGE'.lower())", "last('/a')(view)")
    yield from carried("first = [app][0].page('/a')", "last(view)")
    yield from carried("first = web.Book()", "app.page('/a')(view)\nshown = last.page(1), str(last.page)", False)


def value_cases():
    """A page is only listed with its real address and methods, however they were changed."""
    for change in ["last.append('POST')", "last += ['POST']", "last[:] = ['PUT']", "del last[0]"]:
        yield from carried("first = ['GET', 'PUT']", f"{change}\napp.page('/a', methods=first)(view)")
    for case in carried("first = ['GET']", "len(last)\napp.page('/a', methods=first)(view)"):
        yield case._replace(may_warn="_box =" in case.code)  # A change to a container counts for its items.
    yield from carried("first = ('GET',)", "last += ('POST',)\napp.page('/a', methods=first)(view)", False)
    for patch in ["last.last_path = '/b'", "last.last_path += '/b'", "setattr(last, 'last_path', '/b')"]:
        end = f"{patch}\napp.page(first.last_path)(view)"
        yield from carried("class first: last_path = '/a'", end)
        for case in carried("from . import urls as first", end):
            yield case._replace(files=case.files | {"urls": "last_path = '/a'"})

    assignments = ["if not web.yes: path = '/b'", "path = '/b'; move()", "move()"]
    for (outer, declaration), assignment in itertools.product([("if 1", "global"), ("def f()", "nonlocal")], assignments):
        move = f"def move():\n  {declaration} path\n  path = '/c'"
        declare = f"def declare():\n  {declaration} path\n  {assignment}\n  app.page(path)(view)"
        yield Case(f"def f(): pass\n{outer}:\n path = '/a'\n {move}\n {declare}\n declare()\nf()")
    yield Case("class C:\n path = '/a'\n @classmethod\n def move(cls): cls.path = '/b'\nC.move()\napp.page(C.path)(view)")
    for use in ["app.page(path)(view)", "def declare(): app.page(path)(view)\ndeclare()"]:
        yield Case(f"path = '/a'\nfrom web import *\n{use}")
        yield Case(f"from web import *\npath = '/a'\n{use}", may_warn=False)


# Every place where Python takes an expression or a body. A and B each register a page.
POSITIONS = """
    A, B ; [A, *[B]] ; {A, B} ; {A: B} ; {1: A, B: 2} ; {**{1: A}, B: 2} ; f"{A}{B}" ; f"{1:{A}}{B}" ; A + B ; A * -B
    A if B else 0 ; 0 if A else B ; A or B ; A and B ; 2 < A < B ; [0, 0][A:B] ; [A, 0][B] ; (x := A), B
    max(A, B) ; dict(x=A, y=B) ; print(end=''*A, *[]*B) ; dict(**{'x': A}, y=B) ; [0, 0][A] = B ; [0, 0][A] += B
    del [0, 0][A], [0, 0][B] ; assert A, B ; [A for _ in [B]] ; [A for _ in [0] if B] ; {A: B for _ in [0]}
    (A for _ in [B]) ; lambda x=A: B ; x: A = B ; x: A ; def f(x=A, *, y=B): pass ; def f(x: A = B): pass
    def f(*x: A) -> B: pass ; def f(): x: A = 0|f() ; @[str, str][A]|def f(x=B): pass ; class C([0, int][A]): B
    for [0, 0][A] in [B]: pass ; for _ in []: A|else: B ; while not A: B ; if not A: B ; match 0:| case 1 if A: B
    try: 1/0, A|except Exception: B ; try: A|except [B]: pass ; try: raise OSError(A) from OSError(B)|except: pass
    with web.quietly(): 1/0, A ; with web.quietly(), [1/0, A]: pass ; with web.quietly() as [0, 0][A]: B
"""


RIVALS = {name: f"from . import app, view\napp.page('/<{name}>')(view)" for name in "ab"}


def order_cases():
    """A winner really comes first, wherever the call that registers it is."""
    loaders = "".join(f"def first_{name}():\n from . import {name}\n return 1\n" for name in "ab")
    for position, imports in itertools.product(re.split(r" ; |\n +", POSITIONS.strip()), ["a, b", "b, a"]):
        code = re.sub(r"\b[AB]\b", lambda letter: f"first_{letter[0].lower()}()", position.replace("|", "\n"))
        yield Case(f"{loaders}{code}\nfrom . import {imports}", RIVALS, may_warn=False)
    for case in carried("@app.page('/')\ndef first(*_): from . import b", "last()\nfrom . import a, b", False):
        yield case._replace(files=case.files | RIVALS)


def ways_to_name(module, name):
    """Each of these gives the name `first` to a function from outside."""
    return [
        f"import {module}\nfirst = {module}.{name}",
        f"from {module} import {name} as first",
        f"from {module} import *\nfirst = {name}",
        f"import {module}\nfirst = getattr({module}, '{name}')",
        f"try: from {module} import {name} as first\nexcept ImportError: from old import {name} as first",
        f"try: from {module} import {name}\nexcept ImportError: {name} = None\nfirst = {name}",
        f"try: import {module} as lib\nexcept ImportError: import old as lib\nfirst = lib.{name}",
    ]


def global_cases():
    """A page of a global decorator is listed or warned of, however the decorator gets to it."""
    end = "@last('/last/g')\ndef shown(): pass"
    yield from carried("first = web.route", end, carriers=[FUNCTION_CARRIERS] * 2)
    made_here = "def route(path): return web.register(path)\nfirst = route"
    for start in [*ways_to_name("web", "route"), made_here]:
        yield from carried(start, end, carriers=(["NEW = OLD"], ["NEW = OLD", *FUNCTION_CARRIERS[len(CARRIERS):]]))

    followed = ["NEW = OLD", "from .OLD_named import OLD as NEW", "def NEW_of(it): return it\nNEW = NEW_of(OLD)"]
    for start in ways_to_name("web", "route")[:2]:
        yield from carried(start, end, False, [followed] * 2)
    others = "from web import route\nroute('/last/g')(view)\ndef show(route): str(route)\nfor route in [0]: show(route)"
    yield from carried(f"{others}\nroute = 0\nfirst = route", "str(last)", False, (["NEW = OLD"], CARRIERS))


def loader_cases():
    """A winner really comes first, however a loader gets to where it's called."""
    end = "last(__name__ + '.b')\nfrom . import a, b"
    starts = [
        *ways_to_name("web", "autodiscover"),
        *ways_to_name("importlib", "import_module"),
        *(way for way in ways_to_name("pkgutil", "resolve_name") if "*" not in way),  # It's not in __all__.
        "first = __import__",
    ]
    for start in starts:
        ways = FUNCTION_CARRIERS if start == starts[0] else ["NEW = OLD", "NEW = functools.partial(OLD)"]
        for case in carried(start, end, False, (["NEW = OLD"], ways)):
            yield case._replace(files=case.files | RIVALS)
    for start, name, files in renamings("autodiscover"):
        yield Case(f"{start}\n{name}(__name__ + '.b')\nfrom . import a, b", files | RIVALS, may_warn=False)


# Each of these keeps MADE, a partial of WRAPPED, under a name, and ends with that name. REMADE wraps `next` instead.
KEEPERS = [
    "last = MADE|last",
    "last = MADE|from . import other|other.last",
    "next = MADE|last = next|last",
    "class next: last = MADE|next.last",
    "last = print|last = MADE|last",
    "last = None|if web.yes: last = MADE|last",
    "if web.yes: next = MADE|else: next = MADE|from .other import next as last|last",
    "try: last = MADE|except ImportError: last = MADE|last = functools.partial(last)|last",
    "last = MADE|for _ in 'ab': last = functools.partial(last)|last",
    "last = None|def next(): global last; last = MADE|next()|last",
    "try: next = WRAPPED|except ImportError: next = None|last = REMADE|last",
    "from web import redirect, send|redirect = send = MADE|redirect",
    "from web import redirect, send|redirect = send = MADE|send",
]


def redirect_cases():
    """A redirect is dead just when it really is, however partials share out its arguments."""
    # Any app's page may take a redirect, and other cases have pages for every address of one segment.
    pages = "app.page('/')(view)\napp.page('/last/a', methods=['POST'])(view)\n"
    for end in ["last('/last/a')", "functools.partial(last, '/last/a')()"]:
        yield from carried(f"{pages}first = functools.partial(web.send, 0, code=301)", f"def visit(): return {end}")

    # The arguments of an inner partial, of an outer one and of the call.
    shares = ["", "0", "'/last/a'", "to='/last/a'", "to='/last/b'"]
    shares += ["303", "308", "code=303", "code=308", "'/last/a', code=303"]
    for function, (inner, outer, own) in itertools.product([redirect, send], itertools.product(shares, repeat=3)):
        # A partial's target is checked even if it's given again, so the one that's replaced has a page.
        outer = "to='/'" if "to=" in outer and "to=" in own else outer
        inner = "to='/'" if "to=" in inner and "to=" in outer + own else inner
        wrapped = f"web.{function.__name__}"
        made = f"functools.partial(functools.partial({wrapped}, {inner}), {outer})"
        try:
            target, _ = eval(f"{made.replace('/last', '/partial')}({own})")
        except TypeError:
            continue
        for keeper in KEEPERS:
            kept = keeper.replace("WRAPPED", wrapped).replace("REMADE", made.replace(wrapped, "next"))
            *lines, name = kept.replace("MADE", made).split("|")
            code = pages + "\n".join([*lines, f"def visit(): return {name}({own})"])
            files = {"other": "from . import *"} if "other" in code else {}
            yield Case(code, files, may_warn=False, target_count=keeper.count("MADE") if "partial" in target else 1)


def renamings(name):
    """Each of these makes `name` an alias of web.unlisted_`name`, and ends with a way to call it."""
    real = f"unlisted_{name}"
    givers = [
        f"from web import {real} as {name}",
        f"{name} = web.{real}",
        f"def own(*given, **named): return web.{real}(*given, **named)\n{name} = own",
        f"class Tools: own = web.{real}\n{name} = Tools.own",
    ]
    for giver in givers:
        yield giver, name, {}
        yield f"{giver}\nlast = {name}", "last", {}
        for taker, written in [
            (f"from .other import {name}", name),
            (f"from .other import {name} as last", "last"),
            ("from .other import *", name),
            ("from . import other", f"other.{name}"),
        ]:
            yield taker, written, {"other": f"import web\n{giver}"}


def renamed_cases():
    """A call is read if the conventions list any name that it goes by."""
    for start, name, files in renamings("redirect"):
        for call in [f"{name}('/last/a')", f"functools.partial({name}, code=301)('/last/a')"]:
            yield Case(f"{start}\ndef visit(): return {call}", files, may_warn=False)
    for start, name, files in renamings("route"):
        yield Case(f"{start}\n{name}('/last/g')(view)", files, may_warn=False)
        yield Case(f"{start}\nfunctools.partial({name})('/last/g')(view)", files)
    for start, name, files in renamings("Portal"):
        if "def own" not in start + str(files):  # The app would be what that function returns.
            yield Case(f"{start}\napp = {name}()\napp.page('/a')(view)", files, may_warn=False)


def redirect(to, code=302):
    if type(to) is not str or code not in range(300, 400):
        raise TypeError
    return to, code


def send(request, to, code=307):
    return redirect(to, code)


class Router:
    def __init__(self):
        self.pages = []

    def add(self, path, view, methods=("GET",)):
        self.pages.append((",".join(sorted(methods)), "/" + path.lstrip("/")))
        return view

    def page(self, path, methods=("GET",)):
        return functools.partial(self.add, path, methods=methods)


class Book:
    """Not a router, though its method has a route's name."""

    def page(self, number):
        return number


web = types.SimpleNamespace(Portal=Router, Book=Book, redirect=redirect, send=send, yes=True, path="/web")
web.quietly = functools.partial(contextlib.suppress, ZeroDivisionError)
global_app = Router()
web.route = web.register = global_app.page
web.autodiscover = importlib.import_module.__call__  # Unlike a function, this isn't bound by a class.
vars(web).update({f"unlisted_{name}": value for name, value in vars(web).items()})

CONVENTIONS = {
    "apps": ["Portal"],
    "loaders": ["autodiscover"],
    "routes": {
        "page": {"methods": {"keyword": "methods"}},
        "add": {"is_plain_call": True},
        "route": {"is_global": True},
    },
    "redirects": {
        name: {
            "target": {"position": at, "keyword": "to"},
            "status": {"position": at + 1, "keyword": "code"},
            "default_status": status,
        }
        for name, at, status in [("redirect", 0, 302), ("send", 1, 307)]
    },
}


def modules_of(package, case):
    """Cases may share one run of the program, so each gets a package and names of its own."""

    def own(text):
        return re.sub(r"\b(first|next|last)", rf"\1_{package}", text)

    return {own(name): own(text) for name, text in {"__init__": HEADER + case.code, **case.files}.items()}


def complaints_about(link, status, pages):
    accepted = [methods for methods, path in pages if path == link]
    if not accepted:
        return [f"no page matches {link}"]
    return [] if "GET" in accepted or status in (307, 308) else [f"no page at {link} accepts GET"]


def fault(case, package, report):
    global_app.pages.clear()
    portal = importlib.import_module(package)
    real = portal.app.pages + global_app.pages
    listed = re.findall(r"^  ([A-Z,]+) +(\S+)", report, re.M)
    has_warning = re.search(r"^  case\S+: (?!no page )", report, re.M)
    if has_warning and not case.may_warn:
        return "a needless warning"
    if set(listed) - set(real):
        return "a page that isn't real"
    if set(real) - set(listed) and not has_warning:
        return "a page is missing, with no warning"
    dead = complaints_about(*portal.visit(), real) * case.target_count if hasattr(portal, "visit") else []
    complaints = re.findall(r"^  case\S+: (no page .*)", report, re.M)
    if complaints and complaints != dead:
        return "a redirect is wrongly called dead"
    if dead and not complaints and not has_warning:
        return "a dead redirect is missed, with no warning"
    order = [path for _, path in real]
    for winner, loser in re.findall(r"wins +(\S+).*\n +loses +(\S+)", report):
        if order.index(loser) < order.index(winner):
            return "the wrong winner"


def check_together(cases, number):
    """Returns the faults, and how many of the cases have a winner."""
    folder = f"run{number}"
    cases = {f"case{number}_{at}": case for at, case in enumerate(cases)}
    harness.write_packages(folder, {package: modules_of(package, case) for package, case in cases.items()})
    reports = harness.reports_by_package(folder, CONVENTIONS)
    sys.path.insert(0, folder)
    faults = [
        f"{found}:\n{case.code}\n{reports[package]}"
        for package, case in cases.items()
        if (found := fault(case, package, reports[package]))
    ]
    return faults, sum(" wins " in report for report in reports.values())


def main():
    sys.modules["web"] = web

    # A loader would unsettle the order of every case after its own, so each has a run to itself.
    together = [*route_cases(), *global_cases(), *value_cases(), *order_cases(), *redirect_cases(), *renamed_cases()]
    runs = [together, *([one] for one in loader_cases())]
    found, winner_counts = zip(*map(check_together, runs, itertools.count()))
    faults = sum(found, [])
    harness.expect_no_faults(faults, sum(map(len, runs)))
    assert sum(winner_counts) > 40, "too few winners were named"


main()
