#!/usr/bin/env python3
"""Makes up portals, really starts each under every setting, and compares that with the report."""
import importlib
import itertools
import json
import os
import random
import re
import subprocess
import sys
import types
from collections import Counter
from pathlib import Path

MODULES = ["p.a", "p.b", "p.q", "p.q.c", "p.q.d"]
ROUTERS = ["app", "outer", "inner"]
PATHS = ["/a", "/7", "/<x>", "/<int:x>", "/<path:x>", "/a/<x>", "/<path:x>/a", "/a<x>", "/<int:x>a"]
BLANKS = {"": "[^/]+", "int:": "[0-9]+", "path:": "[^/].*"}
DOUBTS = ["call", "load", "if", "for", "helper", "hook"]
FLAG_COUNT = 3


class Author:
    """Writes source in which each page and each mount has a name of its own."""

    def __init__(self, seed):
        self.random, self.ids = random.Random(seed), itertools.count()
        # With every kind of doubt in every portal, few orders between modules would be settled.
        self.unused = self.random.sample(DOUBTS, self.random.randint(0, len(DOUBTS)))

    def block(self, depth, most):
        count = self.random.randint(1, most)
        return [line for _ in range(count) for line in self.statement(depth)]

    def body(self, depth, most=3):
        return ["    " + line for line in self.block(depth + 1, most)]

    def statement(self, depth):
        pick, id = self.random.choice, next(self.ids)
        flag, module = f"web.flags[{self.random.randrange(FLAG_COUNT)}]", pick(MODULES)
        kinds = {"page": 12, "import": 8, "mount": 3, "call": 1, "load": 0.5, "fire": 1}
        if depth < 2:
            kinds |= {"if": 2, "for": 1, "helper": 1, "hook": 1, "class": 1}
        kinds |= dict.fromkeys(self.unused, 0)
        match self.random.choices(list(kinds), kinds.values())[0]:
            case "page":
                methods = pick([["GET"], ["GET"], ["POST"], ["GET", "POST"]])
                router = pick(["app", *ROUTERS])
                return [f"@{router}.page({pick(PATHS)!r}, methods={methods})", f"def v{id}(): pass"]
            case "import":
                return [pick([f"import {module}", "from {} import {}".format(*module.rsplit(".", 1))])]
            case "mount":
                parent, child = pick(list(itertools.combinations(ROUTERS, 2)))
                return [f"{parent}.mount({child}, '/<m{id}>')"]
            case "call":
                return [f"from {module} import setup as s{id}", f"s{id}()"]
            case "load":
                return [f"web.import_module({module!r})"]
            case "fire":
                return ["while web.hooks: web.hooks.pop()()"]
            case "if":
                return [f"if {flag}:", *self.body(depth), "else:", *self.body(depth)]
            case "for":
                return [f"for _ in range(2 * {flag}):", *self.body(depth)]
            case "helper":
                leave = f"    if {flag}: return"
                return [f"def f{id}(app):", *self.body(depth), leave, *self.body(depth), f"f{id}(app)"]
            case "hook":
                return [f"def f{id}():", *self.body(depth), f"web.hooks.append(f{id})"]
            case "class":
                return [f"class C{id}:", *self.body(depth)]

    def write(self, folder):
        (folder / "p/q").mkdir(parents=True)
        (folder / "core.py").write_text("from web import *\napp = Portal()\nouter = Section()\ninner = Section()")
        for file in ["start", "p/__init__", "p/a", "p/b", "p/q/__init__", "p/q/c", "p/q/d"]:
            header = ["import web", "from core import app, outer, inner", "def setup():"]
            (folder / f"{file}.py").write_text("\n".join(header + self.body(0) + self.block(0, 6)))


def real_table(folder, flags, is_live):
    """Returns the (path, handler) of each page, in order, or None if the portal can't start."""

    class Router:
        def __init__(self):
            self.entries = []

        def page(self, path, methods):
            return lambda view: self.entries.append(lambda: [(path, view.__name__)])

        def mount(self, section, prefix):
            copied = section.pages()
            self.entries.append(
                lambda: [(prefix + path, view) for path, view in (section.pages() if is_live else copied)]
            )

        def pages(self):
            return list(dict.fromkeys(page for entry in self.entries for page in entry()))

    already_loaded = set(sys.modules)
    web = sys.modules["web"] = types.ModuleType("web")
    vars(web).update(Portal=Router, Section=Router, flags=flags, hooks=[], import_module=importlib.import_module)
    sys.path.insert(0, str(folder))
    try:
        importlib.import_module("start").setup()
        return sys.modules["core"].app.pages()
    except RecursionError:
        return None
    finally:
        sys.path.pop(0)
        for name in set(sys.modules) - already_loaded:
            del sys.modules[name]


def report_on(folder, is_live):
    conventions = {
        "entry": "start:setup",
        "blanks": {"form": "<kind:name>", "kinds": {"int": "number", "path": "catch_all"}},
        "apps": ["Portal"],
        "sections": {"Section": {}},
        "mounts": {"mount": {"prefix": {"position": 1}}},
        "routes": {"page": {"methods": {"keyword": "methods"}}},
        "mounts_are_live": is_live,
    }
    (folder / "team.json").write_text(json.dumps(conventions))
    ran = subprocess.run([os.environ["PROGRAM"], folder / "team.json", folder], capture_output=True, text=True)
    assert ran.stderr == "" and ran.stdout, ran
    return ran.stdout


def matches(path, address):
    return re.fullmatch(re.sub(r"<(\w+:|)\w+>", lambda blank: BLANKS[blank[1]], path), address)


def check(seed, seen):
    folder, is_live = Path(f"portal{seed}").resolve(), seed % 2 == 0
    Author(seed).write(folder)
    report = report_on(folder, is_live)
    rows = re.findall(r"^  ([A-Z,]+) +(\S+) +(v\d+) +\S+(.*)", report, re.M)
    methods = {(path, view): set(names.split(",")) for names, path, view, _ in rows}
    certain = {(path, view) for _, path, view, doubt in rows if not doubt}
    wins = []
    for shared, example, label, *pages in re.findall(
        r"^  [a-z ]+: (\S+) (\S+)\n +(\w+) +(\S+) +(\w+).*\n +\w+ +(\S+) +(\w+)", report, re.M
    ):
        first, second = tuple(pages[:2]), tuple(pages[2:])
        assert matches(first[0], example) and matches(second[0], example), (seed, example)
        assert set(shared.split(",")) == methods[first] & methods[second], (seed, first, second)
        seen[label] += 1
        if label == "wins":
            wins.append((first, second))

    for flags in itertools.product([False, True], repeat=FLAG_COUNT):
        real = real_table(folder, flags, is_live)
        if real is None:
            continue
        seen["startups"] += 1
        assert certain <= set(real), (seed, flags, "not registered", certain - set(real))
        if "can't tell" not in report:
            assert set(real) <= set(methods), (seed, flags, "not listed", set(real) - set(methods))
        for winner, loser in wins:
            assert loser not in real or winner in real[: real.index(loser)], (seed, flags, winner, loser)


def main(portal_count=150):
    sys.dont_write_bytecode = True
    sys.setrecursionlimit(200)
    seen = Counter()
    for seed in range(int(portal_count)):
        check(seed, seen)
    print(dict(seen))
    assert min(seen["wins"], seen["either"], seen["startups"]) > 500, "too little was compared"


main(*sys.argv[1:])
