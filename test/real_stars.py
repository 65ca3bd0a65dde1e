#!/usr/bin/env python3
"""Starts packages that star-import the modules which add their pages, and compares that with the report.

Unless a module gives `app` another value, the stars may make no difference to the report. If one does, a
page may only be listed in the app that really has it.
"""
import importlib
import itertools
import re
import sys
import types

import harness

CONVENTIONS = {
    "apps": ["Portal"],
    "routes": {"add": {"is_plain_call": True}},
}

# Each of these gets the app of the package PKG.
GETTERS = [
    "from . import app",
    "from PKG import app",
    "from . import *",
    "import PKG\napp = PKG.app",
    "from .relay import app",
    "from .relay import *",
    "try: from . import app\nexcept ImportError: from PKG import app",
]

# The package loads `one` and then `two`, or `both` does. Each LOAD is a star import, or else a plain one.
LOADINGS = [
    "LOAD one\nLOAD two",
    "LOAD both",
    "LOAD one\nfrom . import two",
    "from . import one\nLOAD two",
    "LOAD two\nfrom . import one",
    "LOAD one\nLOAD two\napp.add('/end')",
]

# `one` ends with one of these. All but the first give `app` another value.
ENDINGS = [
    "",
    "app = web.Portal()",
    "if web.yes: app = web.Portal()",
    "from .spare import app",
    "from .spare import *",
    "def swap():\n global app\n app = web.Portal()\nswap()",
    "for app in [web.Portal()]: pass",
]


def files_of(loading, first, second, ending):
    return {
        "__init__": f"import web\napp = web.Portal()\n{loading}",
        "both": "LOAD one\nLOAD two",
        "one": f"import web\n{first}\nfrom . import urls\napp.add(urls.ANY)\n{ending}",
        "two": f"{second}\nfrom . import urls\napp.add(urls.NEW)",
        "relay": "from . import app",
        "spare": "import web\napp = web.Portal()",
        "urls": "ANY = '/<name>'\nNEW = '/new'",
    }


def with_loads_as(load, cases):
    """Fills in each LOAD and PKG."""
    return {
        package: {name: re.sub(r"LOAD (\w+)", load, code).replace("PKG", package) for name, code in files.items()}
        for package, files in cases.items()
    }


class Portal:
    def __init__(self):
        self.place = harness.calling_place("starred")

    def add(self, path):
        real_pages.add((self.place, harness.calling_place("starred")))


real_pages = set()  # The place of each page's app, and its own.
sys.modules["web"] = types.SimpleNamespace(Portal=Portal, yes=True)


def fault(package, report):
    real_pages.clear()
    importlib.import_module(package)
    listed = {
        (app, page)
        for app, rows in re.findall(r"^Pages of the app at (\S+)\n((?:  GET .*\n)*)", report, re.M)
        for page in re.findall(r"case\S+", rows)
    }
    if listed - real_pages:
        return "a page is listed in the wrong app"
    if any(f"{page}: can't tell" not in report for _, page in real_pages - listed):
        return "a page is missing, with no warning"


def main():
    choices = {f"case{at}": one for at, one in enumerate(itertools.product(LOADINGS, GETTERS, GETTERS, ENDINGS))}
    cases = {package: files_of(*choice) for package, choice in choices.items()}
    sound = {package: cases[package] for package, (*_, ending) in choices.items() if not ending}
    harness.write_packages("starred", with_loads_as(r"from .\1 import *", cases))
    starred = harness.reports_by_package("starred", CONVENTIONS)
    harness.write_packages("plain", with_loads_as(r"from . import \1", sound))
    plain = harness.reports_by_package("plain", CONVENTIONS)
    assert all("\n    wins " in plain[package] for package in sound), "too little was compared"

    sys.path.insert(0, "starred")
    faults = []
    for package in cases:
        differs = package in sound and starred[package] != plain[package]
        if found := "the stars change the report" if differs else fault(package, starred[package]):
            faults.append(f"{found}:\n{choices[package]}\n{starred[package]}")
    harness.expect_no_faults(faults, len(cases))


main()
