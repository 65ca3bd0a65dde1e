# Notes

## Open questions
None.

## Rules that must always hold
1. Every example address, as it's printed, matches both of the patterns, as they're written, that
   it's said to confuse.
2. Pages that have no request method in common never collide, and a collision names every method
   that its pages share.
3. When the source doesn't settle which page is registered first, no winner is claimed.
4. If one request could go to two pages of the table, I'm told.
5. A page is only called hidden if the winner matches every one of its addresses.
6. A redirect is only said to lead nowhere if no page of the table would take it.
7. A route or a file that can't be read is reported, and never guessed at.
8. A collision is only called harmless if the winner is strictly narrower than each loser.
9. A report's exit code is 1 exactly when there's a dead redirect or link, a collision that isn't
   harmless, or a page that its special cases hide. It's never 0 with a warning or with no pages.
10. A redirect made through a named `partial` gets the same verdict as the same call written out.
11. In a harmless overlap, neither loser gets any request that the two share, in any startup.
12. After a pass, every page has, for each of its methods, an address that none of its special cases
    take.
13. A checked link is called dead exactly when no filling of its holes is served with its method.
14. A link that needs GET and has no markup gets the same verdict as an ordinary redirect to that
    address.
15. Templates never change the table or the collisions. Without `templates` and `served_elsewhere`,
    they change nothing in the report.
16. Unless its address is served elsewhere, the pages listed for a `--request` are exactly those that
    match the address and accept the method.
17. A GET `--request` exits with 1 exactly when an ordinary redirect to its address would be dead.
18. `--request` changes no report or exit code of a run that doesn't give it.
19. No winner is named that a loader's import could overturn.
20. A page of a global decorator is either in the table or accounted for by a warning.
21. Tabs and line breaks inside an address never change its verdict.
22. A `--request` whose order isn't settled has `either` and `or`, and no winner.

## Other rules
- The framework serves the first pattern that matches.
- Two pages' methods are "different" when they share none. A page for GET and POST collides with a
  page for GET, and the collision names only GET.
- No word stands for every method. `ANY` is one method's name, and doesn't collide with GET.
- A specific page before a general one is listed, as harmless. Special cases that together leave a
  page no request fail the check.
- A redirect passes if its only page may or may not be registered.
- Importing an excluded module gets no warning.
- Addresses are compared exactly: case counts, and `/bills` isn't `/bills/`, even for a redirect.
- A number is one or more ASCII digits. A text blank, or one with no kind, is never empty.
- A catch-all takes one or more segments, and only `catch_all_or_empty` lets the first be empty.
- A segment may have one blank with text around it, and a pattern one catch-all, as a whole segment
  anywhere. Any other pattern is left out, with a warning.
- An example avoids a `.` or `..` segment and a leading `//`, unless a pattern spells one out.
- A prefix and what's below it are joined by one slash. An empty path is the prefix itself.
- Methods are compared in capitals, and GET doesn't imply HEAD.
- A method is one word of letters, digits, `-` and `_`. A page with any other gets a warning.
- A collision is a harmless overlap if one third page of the app wins a harmless special case against
  each of the two, and takes every method and address that they share, even if their own order is
  unknown. The first such page in the table wins, and the two lose in the table's order.
- Any other verdict is about its two pages alone. Other pages may take the example from both.
- A page that may not be registered only wins over pages that can't be registered without it.
- Where mounts aren't live, a mount leaves out a page, with a warning, if it's seen that it can't run
  after the page is added. That holds even if it may be skipped. A later mount still serves the page.
- A mount that runs again doesn't pick up that page if each call, or each turn of a loop, is seen to
  make a new section. That isn't seen of one that's kept in a `global` or in an attribute.
- A loader or a global decorator isn't passed on by an import, or by an alias or a parameter whose
  calls are all seen to be its own. One that's put in a container, an attribute or a choice of values
  is, even if nothing is seen to call it.
- The warning for a global decorator that's passed on is at the last line where it could be told,
  unless that line has another. A function of its name from any module counts as it.
- Pages in opposite branches of an `if` are still compared, and their order is unknown.
- Code under `if __name__ == "__main__"` or `if TYPE_CHECKING` is ignored.
- Each app has its own table and collisions. A redirect may lead to a page of any app.
- A constant, or a sum or f-string of text constants, counts as a literal.
- A list of methods isn't a constant if it, or a container that it's put in, may be changed in
  place, even afterward. A tuple avoids that.
- Nor is a name that's patched, as in `urls.PAY = …`, or followed by a star import of outside code.
- A star import of one of the source's modules may bring any of its names, whatever `__all__` says.
  So a name is unknown if that module may give it another value, but not if it only imports it back.
- A section's prefix is patched by assigning the attribute that has its keyword's name, or `prefix`
  if it has no keyword.
- A `with` may skip part of its body, unless its manager's name ends in the word `open`, `lock`,
  `app_context` or `request_context`.
- A line break that's written as a character reference, such as `&#10;`, is dropped from a link too.
- In a redirect, `%2E` counts as a dot, `%2F` as a slash, and a stray `%` as itself.
- Computed redirects are only counted, relative ones get a warning, and those to another host or to
  the same page are ignored.
- A call of a `functools.partial` of a redirect function is a redirect at the call's line. The
  partial's keywords count unless the call gives them again, as its `**kwargs` may.
- A partial that's given the target is one redirect, at its own line, even if it's never called. One
  with no target isn't counted.
- If a partial has its target, a call's status counts toward that one redirect, which is dead if any
  call's would be. A call that replaces the target by keyword is a redirect of its own.
- A call of a partial on an object, as in `self.moved(…)`, or in a container isn't judged, and gets a
  warning.
- If a function's name isn't listed, but several aliases on the way to it are, the one nearest to the
  function decides. A listed alias doesn't make a call count that doesn't go through it.
- A function's own variable that has a global decorator's name, as in `get = cache.lookup`, is only
  taken for it if the call is applied as a decorator, or its path has a slash.
- A call of a name with several assignments is a redirect if any of them is a redirect function or a
  partial of one, and is dead if it would be with any.
- A redirect needs a page for GET, unless its status is 307, 308 or computed.
- An entry of `served_elsewhere` has its escapes and dot segments read as a redirect's are.
- An empty list of `templates` is the same as none. A template that can't be read counts as found.
- Markup is found before HTML is, even in a script. A `{{`, `{%` or `{#` that's never closed is text.
- A `{# … #}` inside an address or a method stands for nothing.
- A repeated attribute is ignored, as in a browser, unless there's a `{% … %}` between the two.
- If a condition picks among a form's `method` attributes, an `action` goes with the one in its own
  branch. If it has none there, and the others disagree, it may use any method.
- A tag inside `textarea` or `title` is text, as in a browser, and so isn't a link.
- Just the first word of `{% … %}` is read, to see where a branch ends. So
  `{% if a %}href=/x{% else %}href=/y{% endif %}` has two links.
- A link that begins with text, and is relative or leads to another host, isn't counted as computed,
  whatever markup follows.
- A filling never completes a `%` escape or a character reference, nor makes the path begin with `//`,
  which would name a host. A link that has a hole and begins with `/%2F` is computed.
- The source folder is the entry's top package if it has an `__init__.py` and the rest of the entry's
  name is in it. So with an entry of one word, that file alone decides.
- Files and folders whose names begin with a dot are skipped. A link to a folder, or one that leaves
  the source folder, gets a warning and isn't followed.
- A folder that can't be listed stops the check, with 2.
- A `--request` that begins with `/`, after any tabs and line breaks, is all address, even if it has
  a space.
- If a `--request` has no winner, any page that's sure to be behind another follows the `either` and
  `or` lines, and `loses`. The request is served, so this doesn't exit with 1.
- With `--request`, templates aren't looked for, so it doesn't matter if none is found.
- A `--request` that's served elsewhere exits with 0 or 3, even if the portal has no pages.
