#!/usr/bin/env python3
"""Makes up portals and links, and compares each link's verdict with a search through its fillings."""
import random
import re
from collections import Counter
from pathlib import Path
from urllib.parse import urljoin

import harness

CONVENTIONS = {"routes": {"page": {"is_global": True, "methods": {"position": 1}}}, "redirects": {"redirect": {}}}

WORDS = ["a", "b", "ab", "1", "a1", "a.", "", ".", ".."]
BLANKS = ["<t>", "<int:n>", "a<int:n>", "<t>.b", ".<t>", "<int:n>1"]
CATCH_ALLS = ["<path:p>", "<rest:r>"]
IN_WORD, IN_PATH = "ab1.", "ab1./"

# What each blank, or a hole, stands for: some letters, and whether they may come any number of times.
MEANINGS = {
    "<t>": [(IN_WORD, False), (IN_WORD, True)],
    "<int:n>": [("1", False), ("1", True)],
    "<path:p>": [(IN_WORD, False), (IN_PATH, True)],
    "<rest:r>": [(IN_PATH, True)],
    "*": [(IN_PATH, True)],
}


def spelled_out(path):
    return [step for part in re.findall("<.*?>|.", path) for step in MEANINGS.get(part, [(part, False)])]


def can_reach(link, page):
    """Writes every path that suits both, a letter at a time, remembering only its last few."""
    banned = r"^\^//|/\.\.?[/$]" if "*" in link else "(?!)"
    link, page = (spelled_out(path + "$") for path in (link, page))
    seen, pending = set(), [(0, 0, "^")]
    while pending:
        i, j, recent = state = pending.pop()
        if state in seen or re.search(banned, recent):
            continue
        if recent.endswith("$"):
            return True
        seen.add(state)
        (ours, we_repeat), (theirs, they_repeat) = link[i], page[j]
        pending += [(i + we_repeat, j, recent), (i, j + they_repeat, recent)]
        for letter in set(ours) & set(theirs):
            kind = letter if letter in "./$" else "x"
            pending.append((i + (not we_repeat), j + (not they_repeat), recent[-3:] + kind))
    return False


def verdict(link, method, served):
    if link.startswith("//"):
        return "ignored"
    if {".", ".."} & set(link.split("/")):
        if "*" in link:
            return "computed"
        # Python would drop the empty segments, which a browser keeps.
        link = urljoin("http://h", re.sub("(?<=/)(?=/)", "_", link))[len("http://h"):].replace("_", "")
    methods = {accepted for page, accepted in served if can_reach(link, page)}
    if not methods:
        return "no page matches"
    return "passes" if method in methods or method == "{{ how }}" else "no page at"


def random_page(rng):
    words = rng.choices(WORDS + BLANKS, k=rng.randint(1, 3))
    if rng.random() < 0.3:
        words[rng.randrange(len(words))] = rng.choice(CATCH_ALLS)
    return "/" + "/".join(words), rng.choice(["GET", "POST"])


def random_link(rng):
    path = "/".join(rng.choices(WORDS, k=rng.randint(1, 4)))
    for _ in range(rng.choice([0, 0, 1, 2, 3])):
        at = rng.randint(0, len(path))
        path = path[:at] + "*" + path[at + rng.randrange(3):]
    return "/" + path, rng.choice(["GET", "GET", "POST", "{{ how }}"])


def written(rng, link, method):
    def spell(letter):
        if letter == "*":
            return rng.choice(["{{x}}", """{{ x["/?#>'"] }}"""])
        return rng.choice([letter, f"&#{ord(letter)};", letter if letter == "/" else f"%{ord(letter):x}"])

    def gap():
        return rng.choice(["&#9;", "&#10;", "&#13;"]) if rng.random() < 0.05 else ""

    address = "".join(gap() + spell(letter) for letter in link) + rng.choice(["", "?a=/{% b %}", "#{{ c }}"])
    value = rng.choice(["%s", '"%s"', "' %s '"]) % address
    return f"<a href={value}>" if method == "GET" else f"<form action={value} method='{method}'>"


def about_pages(report):
    return [section for section in report.split("\n\n") if section.startswith(("Pages", "Collisions"))]


def check(seed):
    rng = random.Random(seed)
    pages = [random_page(rng) for _ in range(rng.randint(1, 4))]
    elsewhere = rng.choice([[], [], ["/ab"], ["/a/1/"]])
    links = [random_link(rng) for _ in range(300)]
    Path("t.html").write_text("".join(written(rng, *link) + "\n" for link in links))
    Path("start.py").write_text(
        "".join(f"redirect('{link}')\n" for link, _ in links)
        + "".join(f"@page('{page}', ['{method}'])\ndef view(): ...\n" for page, method in pages)
    )
    report, _ = harness.run(".", CONVENTIONS | {"templates": [".html"], "served_elsewhere": elsewhere})
    without_links, _ = harness.run(".", CONVENTIONS)
    assert about_pages(report) == about_pages(without_links), (seed, "the table changed")

    others = [entry.rstrip("/") + below for entry in elsewhere for below in ["", "/<rest:r>"]]
    served = pages + [(path, method) for path in others for method in ["GET", "POST"]]
    verdicts = [verdict(*link, served) for link in links]
    dead = dict(re.findall(r"^  (\S+): (no page \w+)", report, re.M))
    for line, ((link, method), wanted) in enumerate(zip(links, verdicts), 1):
        found = dead.get(f"t.html:{line}")
        assert found == (wanted if wanted.startswith("no page") else None), (seed, link, method, served, found)
        assert "*" in link or method != "GET" or found == dead.get(f"start.py:{line}"), (seed, link)

    counts = Counter(verdicts)
    summary = rf" {len(links) - counts['ignored']} links \(\d+ dead, {counts['computed']} computed\), 0 warnings"
    assert re.search(summary, report), (seed, summary, report)
    return counts


totals = sum(map(check, range(60)), Counter())
assert len(totals) == 5 and min(totals.values()) > 500, ("too little was compared", totals)
