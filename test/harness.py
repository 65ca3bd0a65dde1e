"""What the scripts share: writing a portal, running the program on it, and reporting what it misreads."""
import json
import os
import re
import subprocess
import sys
from collections import defaultdict
from pathlib import Path

sys.dont_write_bytecode = True  # The scripts import thousands of portals.

USUAL_CONVENTIONS = {
    "entry": "start",
    "blanks": {"form": "<kind:name>", "kinds": {"int": "number", "path": "catch_all", "rest": "catch_all_or_empty"}},
}


def run(folder, conventions, *options):
    """Returns the program's output and exit code. The conventions are added to the usual ones."""
    Path("team.json").write_text(json.dumps(USUAL_CONVENTIONS | conventions))
    ran = subprocess.run([os.environ["PROGRAM"], *options, "team.json", folder], capture_output=True, text=True)
    assert ran.stderr == "" and ran.stdout, ran
    return ran.stdout, ran.returncode


def write_packages(folder, packages):
    """Many small portals share one run. Each is a package, given as its modules' code by name."""
    for package, modules in packages.items():
        Path(folder, package).mkdir(parents=True)
        for name, code in modules.items():
            Path(folder, package, f"{name}.py").write_text(code)
    Path(folder, "start.py").write_text("".join(f"import {package}\n" for package in packages))


def reports_by_package(folder, conventions):
    """Each package's lines of the report, without the padding between columns. Its name begins with "case"."""
    report, _ = run(folder, conventions)
    assert "can't be read" not in report, report
    reports = defaultdict(str)
    for line in report.splitlines(keepends=True):
        if package := re.search(r"(case\w+)/", line):
            reports[package[1]] += re.sub(r"(?<=\S) +", " ", line)
    return reports


def calling_place(folder):
    """The line of the portal that called a fake framework's method, as the report writes it."""
    frame = sys._getframe(2)
    return f"{os.path.relpath(frame.f_code.co_filename, folder)}:{frame.f_lineno}"


def expect_no_faults(faults, portal_count):
    assert not faults, "\n".join([*faults[:5], f"{len(faults)} of {portal_count} portals are misread"])
