#!/usr/bin/env python3
"""Starts portals that mount a section and add a page to it, in either order, where mounts aren't live.

A page has to be listed, and a redirect to it has to pass, just if some startup serves it.
"""
import importlib
import itertools
import re
import sys
import textwrap
import types

import harness

CONVENTIONS = {
    "apps": ["Portal"],
    "sections": {"Section": {}},
    "mounts": {"mount": {}},
    "routes": {"add": {"is_plain_call": True}},
    "redirects": {"redirect": {}},
}

# Each of these runs BODY at that point, or not at all. An import runs it as a module.
WRAPPERS = [
    "BODY",
    "if FLAG:\n BODY",
    "if not FLAG: pass\nelse:\n BODY",
    "try:\n 1 / FLAG\n BODY\nexcept ZeroDivisionError: pass",
    "for _ in range(2 * FLAG):\n BODY",
    "class NAME:\n BODY",
    "def NAME():\n BODY\nNAME()",
    "def NAME():\n BODY\nNAME(); NAME()",
    "def NAME():\n if not FLAG: return\n BODY\nNAME()",
    "from . import NAME",
]

# These run it again at the end of startup. After them, a page that's never served may be listed.
DEFERRERS = [
    "def NAME():\n BODY\nweb.hooks.append(NAME)",
    "def NAME():\n BODY\nif FLAG: NAME()\nweb.hooks.append(lambda: NAME())",
    "def NAME():\n BODY\n yield\nweb.hooks.append(NAME().__next__)",
    "if FLAG: from . import NAME\ndef NAME_load(): from . import NAME\nweb.hooks.append(NAME_load)",
]

# Each of these runs BODY more than once, or from more than one place.
REPEATERS = [
    "for again in range(3):\n BODY",
    "def NAME(again):\n BODY\nNAME(0); NAME(1)",
    "def NAME(again):\n BODY\nif FLAG: NAME(0)\nelse: NAME(0)",
    "def NAME(again):\n BODY\nfor each in range(2): NAME(each)",
    "def NAME(again):\n BODY\nweb.hooks += [lambda: NAME(1), lambda: NAME(0)]",
    "def NAME():\n for again in range(2):\n  BODY\nNAME(); NAME()",
]

# In each of these, every pass has a section of its own.
RENEWALS = [
    "section = web.Section()\nFIRST\nSECOND",
    "made = web.Section()\nsection = made\nFIRST\nSECOND",
    "def NAME(): return web.Section()\nsection = NAME()\nFIRST\nSECOND",
    "def NAME():\n section = web.Section()\n FIRST\n return section\nsection = NAME()\nSECOND",
    "def NAME(section):\n FIRST\n SECOND\nNAME(web.Section())",
    "def NAME(section):\n FIRST\n SECOND\nmade = web.Section()\nNAME(made); NAME(section=made)",
    "section = web.Section()\nfor _ in range(2):\n FIRST\n SECOND",
]

# In these, a loop's pass may use the section of an earlier one. So a page that's never served may be listed.
LEFTOVERS = [
    "if not again: section = web.Section()\nFIRST\nSECOND",
    "if again:\n FIRST\nsection = web.Section()\nSECOND",
    "made = web.Section()\nif again:\n FIRST\nsection = made\nSECOND",
    "made = web.Section()\nif not again: section = made\nFIRST\nSECOND",
    "made = web.Section()\nif not again: kept = made\nsection = kept\nFIRST\nSECOND",
]


class Portal:
    def __init__(self, package):
        self.package, self.ids, self.files, self.is_settled = package, itertools.count(), {}, True
        self.mount, self.page = "app.mount(section)", f"section.add('/{package}')"

    def wrap(self, code, flag, *wrappers):
        for wrapper in wrappers:
            name = f"{self.package}_{next(self.ids)}"
            makes_a_method = wrapper.startswith("class") and "def " in code  # Anyone may call that later.
            self.is_settled &= wrapper not in DEFERRERS and not makes_a_method
            if "BODY" not in wrapper:
                self.files[name] = code
            around = wrapper.replace("NAME", name).replace("FLAG", f"web.flags[{flag}]")
            code = put(around, "BODY", code)
        return code

    def write(self, *statements, sections="outer = web.Section(); section = web.Section()"):
        header = f"import web\napp = web.Portal(); {sections}"
        redirect = f"def visit(): web.redirect('/{self.package}')"
        self.code = "\n".join([header, redirect, *statements])
        return self

    def modules(self):
        header = "import web\nfrom . import app, outer, section\n"
        return {"__init__": self.code} | {name: header + code for name, code in self.files.items()}

    def repeat(self, repeater, making, first, second):
        body = put(put(making.replace("NAME", f"{self.package}_maker"), "FIRST", first), "SECOND", second)
        return self.write(self.wrap(body, 1, repeater), sections="")

    def is_served(self, flags):
        vars(web).update(flags=flags, hooks=[])
        app = importlib.import_module(self.package).app
        while web.hooks:
            web.hooks.pop()()
        for name in [self.package, *(f"{self.package}.{name}" for name in self.files)]:
            sys.modules.pop(name, None)
        return bool(app)


def put(around, word, code):
    return re.sub(f"( *){word}", lambda found: textwrap.indent(code, found[1]), around)


class Router(set):
    mount = set.update


web = sys.modules["web"] = types.SimpleNamespace(Portal=Router, Section=Router)


def write_portals():
    fresh = (Portal(f"case{number}") for number in itertools.count())
    every = WRAPPERS + DEFERRERS
    for (one, two, other, order), portal in zip(itertools.product(WRAPPERS, every, every, [1, -1]), fresh):
        yield portal.write(*[portal.wrap(portal.mount, 0, one, two), portal.wrap(portal.page, 1, other)][::order])

    for (one, both), portal in zip(itertools.product(WRAPPERS, every), fresh):
        together = f"{portal.wrap(portal.mount, 0, one)}\n{portal.page}"
        # As README.md says, an import in code that repeats is taken to run on any pass.
        portal.is_settled &= not ("import" in one and ("range" in both or "; NAME()" in both))
        yield portal.write(portal.wrap(together, 1, both, "if FLAG:\n BODY"))

    for (one, again), portal in zip(itertools.product(every, repeat=2), fresh):
        yield portal.write(portal.wrap(portal.mount, 0, one), portal.page, portal.wrap(portal.mount, 1, again))

    for (one, two, order), portal in zip(itertools.product(every, every, itertools.permutations(range(3))), fresh):
        steps = [portal.wrap("app.mount(outer)", 0, one), portal.wrap("outer.mount(section)", 1, two), portal.page]
        portal.is_settled |= one in WRAPPERS and order.index(0) < order.index(2)
        yield portal.write(*(steps[at] for at in order))

    inline = [one for one in WRAPPERS if "import" not in one]
    choices = itertools.product(REPEATERS, RENEWALS, inline, inline[::2], [1, -1])
    for (repeater, renewal, one, other, order), portal in zip(choices, fresh):
        first, second = [portal.wrap(portal.mount, 0, one), portal.wrap(portal.page, 1, other)][::order]
        yield portal.repeat(repeater, renewal, first, second)

    choices = itertools.product([each for each in REPEATERS if "for again" in each], LEFTOVERS, inline, [1, -1])
    for (repeater, leftover, one, order), portal in zip(choices, fresh):
        first, second = [portal.wrap(portal.mount, 0, one), portal.page][::order]
        portal.is_settled = False
        yield portal.repeat(repeater, leftover, first, second)


def main():
    portals = list(write_portals())
    harness.write_packages(".", {portal.package: portal.modules() for portal in portals})
    report, _ = harness.run(".", CONVENTIONS)
    assert "can't" not in report, report
    listed = set(re.findall(r"^  GET +/(\w+)", report, re.M))
    dead = set(re.findall(r"no page matches /(\w+)", report))
    warned_of = set(re.findall(r"(\w+)/\S+: this is added after its section was mounted", report))

    def fault(portal):
        is_served = any(portal.is_served(flags) for flags in itertools.product([True, False], repeat=2))
        is_listed = portal.package in listed
        if is_served and not is_listed:
            return "a real page is left out"
        if is_listed and not is_served and portal.is_settled:
            return "a page is listed though no startup serves it"
        if is_listed == (portal.package in dead):
            return "the redirect's verdict doesn't fit the table"
        if not is_listed and portal.package not in warned_of:
            return "a page is left out with no warning"

    sys.path.insert(0, ".")
    faults = [f"{found}:\n{portal.code}\n{portal.files}" for portal in portals if (found := fault(portal))]
    harness.expect_no_faults(faults, len(portals))
    assert min(len(listed), len(dead)) > 1000, "too little was compared"


main()
