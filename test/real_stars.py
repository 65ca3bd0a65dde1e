#!/usr/bin/env python3
"""Starts packages that star-import the modules which add their pages, and compares that with the report.

Unless a module gives `app` another value, the stars may make no difference to the report. If one does, a
page may only be listed in the app that really has it.
"""
import importlib
import itertools
import json
import os
import re
import subprocess
import sys
import types
from collections import defaultdict
from pathlib import Path

# Each of these gets the app of the package PKG.
GETTERS = [
    "from . import app",
    "from PKG import app",
    "from . import *",
    "import PKG\napp = PKG.app",
    "from .relay import app",
    "from .relay import *",
    "try: from . import app\nexcept ImportError: from PKG import app",
]

# The package loads `one` and then `two`, or `both` does. Each LOAD is a star import, or else a plain one.
LOADINGS = [
    "LOAD one\nLOAD two",
    "LOAD both",
    "LOAD one\nfrom . import two",
    "from . import one\nLOAD two",
    "LOAD two\nfrom . import one",
    "LOAD one\nLOAD two\napp.add('/end')",
]

# `one` ends with one of these. All but the first give `app` another value.
ENDINGS = [
    "",
    "app = web.Portal()",
    "if web.yes: app = web.Portal()",
    "from .spare import app",
    "from .spare import *",
    "def swap():\n global app\n app = web.Portal()\nswap()",
    "for app in [web.Portal()]: pass",
]


def files_of(loading, first, second, ending):
    return {
        "__init__": f"import web\napp = web.Portal()\n{loading}",
        "both": "LOAD one\nLOAD two",
        "one": f"import web\n{first}\nfrom . import urls\napp.add(urls.ANY)\n{ending}",
        "two": f"{second}\nfrom . import urls\napp.add(urls.NEW)",
        "relay": "from . import app",
        "spare": "import web\napp = web.Portal()",
        "urls": "ANY = '/<name>'\nNEW = '/new'",
    }


def reports_in(folder, load, cases):
    """Each package's lines of the report."""
    for package, files in cases.items():
        Path(folder, package).mkdir(parents=True)
        for name, code in files.items():
            Path(folder, package, f"{name}.py").write_text(re.sub(r"LOAD (\w+)", load, code).replace("PKG", package))
    Path(folder, "start.py").write_text("".join(f"import {package}\n" for package in cases))
    ran = subprocess.run([os.environ["PROGRAM"], "team.json", folder], capture_output=True, text=True)
    assert ran.stderr == "", ran.stderr
    reports = defaultdict(str)
    for line in ran.stdout.splitlines():
        if package := re.search(r"(case\d+)/", line):
            reports[package[1]] += " ".join(line.split()) + "\n"
    return reports


def calling_place():
    frame = sys._getframe(2)
    return re.search(r"case\d+/.*", frame.f_code.co_filename)[0] + f":{frame.f_lineno}"


class Portal:
    def __init__(self):
        self.place = calling_place()

    def add(self, path):
        real_pages.add((self.place, calling_place()))


real_pages = set()  # The place of each page's app, and its own.
sys.modules["web"] = types.SimpleNamespace(Portal=Portal, yes=True)


def fault(package, report):
    real_pages.clear()
    importlib.import_module(package)
    listed = {
        (app, page)
        for app, rows in re.findall(r"^Pages of the app at (\S+)\n((?:GET .*\n)*)", report, re.M)
        for page in re.findall(r"case\S+", rows)
    }
    if listed - real_pages:
        return "a page is listed in the wrong app"
    if any(f"{page}: can't tell" not in report for _, page in real_pages - listed):
        return "a page is missing, with no warning"


def main():
    Path("team.json").write_text(json.dumps({
        "entry": "start",
        "blanks": {"form": "<kind:name>", "kinds": {}},
        "apps": ["Portal"],
        "routes": {"add": {"is_plain_call": True}},
    }))
    choices = {f"case{at}": one for at, one in enumerate(itertools.product(LOADINGS, GETTERS, GETTERS, ENDINGS))}
    cases = {package: files_of(*choice) for package, choice in choices.items()}
    sound = {package: cases[package] for package, (*_, ending) in choices.items() if not ending}
    starred = reports_in("starred", r"from .\1 import *", cases)
    plain = reports_in("plain", r"from . import \1", sound)
    assert all("\nwins " in plain[package] for package in sound), "too little was compared"

    sys.dont_write_bytecode = True
    sys.path.insert(0, "starred")
    faults = []
    for package in cases:
        differs = package in sound and starred[package] != plain[package]
        if found := "the stars change the report" if differs else fault(package, starred[package]):
            faults.append(f"{found}:\n{choices[package]}\n{starred[package]}")
    assert not faults, "\n".join([*faults[:5], f"{len(faults)} of {len(cases)} portals are misread"])


main()
