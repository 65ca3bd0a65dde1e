# Notes

## Open questions
None.

## Rules that must always hold
README.md's known limits name the inputs that are still misread in spite of these.

1. Every example address, as it's printed, matches both of the patterns, as they're written, that
   it's said to confuse.
2. Two pages of a table collide exactly when one request could go to both. So pages that have no
   method in common never collide, and a collision names just the methods that its pages share.
3. When the source doesn't settle which page is registered first, as when a loader's import could
   overturn the order, no winner is named. A report or a `--request` then says `either` and `or`.
4. A page is only called hidden if the winner matches every one of its addresses.
5. A collision is only called harmless if the winner is strictly narrower than each loser. In a
   harmless overlap, neither loser gets any request that the two share, in any startup.
6. A checked redirect or link is called dead exactly when its address isn't served with its method.
   For a link with holes, that means that no filling of them is served.
7. An address gets the same verdict from an ordinary redirect, a link that needs GET and has no markup,
   and a GET `--request`. Tabs and line breaks in it change nothing, and nor does making a redirect
   through a named `partial`.
8. A route or a file that can't be read gets a warning, and is never guessed at. That includes a page
   of a global decorator that's passed on.
9. A report's exit code is 1 exactly when there's a dead redirect or link, a collision that isn't
   harmless, or a page whose special cases leave it no address for one of its methods. It's never 0
   with a warning or with no pages.
10. Templates never change the table or the collisions.
11. Unless its address is served elsewhere, the pages listed for a `--request` are exactly those that
    match the address and accept the method.

## Other rules

### Patterns, methods and collisions
- Addresses are compared exactly: case counts, and `/bills` isn't `/bills/`, even for a redirect.
- A number is one or more ASCII digits. A text blank, or one with no kind, is never empty.
- A catch-all takes one or more segments, and only `catch_all_or_empty` lets the first be empty.
- A segment may have one blank with text around it, and a pattern one catch-all, as a whole segment
  anywhere. Any other pattern is left out, with a warning.
- A prefix and what's below it are joined by one slash. An empty path is the prefix itself.
- A method is one word of letters, digits, `-` and `_`. A page with any other gets a warning.
- Methods are compared in capitals, and none stands for another: GET doesn't imply HEAD, and `ANY`
  doesn't collide with GET.
- An overlap can be harmless even if its two losers' own order is unknown. They're listed in the
  table's order.
- A third page may take a collision's example from both of its pages.

### Files
- The source folder is the entry's top package if it has an `__init__.py` and the rest of the entry's
  name is in it. So with an entry of one word, that file alone decides.
- Files and folders whose names begin with a dot are skipped. A link to a folder, or one that leaves
  the source folder, gets a warning and isn't followed.
- A folder that can't be listed stops the check, with 2.
- Importing an excluded module gets no warning.
- An empty list of `templates` is the same as none. A template that can't be read counts as found.

### Names and constants
- A constant, or a sum or f-string of text constants, counts as a literal.
- A list of methods isn't a constant if it, or a container that it's put in, may be changed in
  place, even afterward. A tuple avoids that.
- A name isn't a constant if it's patched, as in `urls.PAY = …`, or if its assignment is followed by a
  star import of outside code.
- A star import of one of the source's modules may bring any of its names, whatever `__all__` says.
  So a name is unknown if that module may give it another value, but not if it only imports it back.
- A section's prefix is patched by assigning the attribute that has its keyword's name, or `prefix`
  if it has no keyword.
- If a function's name isn't listed, but several aliases on the way to it are, the one nearest to the
  function decides. A listed alias doesn't make a call count that doesn't go through it.
- A function's own variable that has a global decorator's name, as in `get = cache.lookup`, is only
  taken for it if the call is applied as a decorator, or its path has a slash.
- A loader or a global decorator isn't passed on by an import, or by an alias or a parameter whose
  calls are all seen to be its own. One that's put in a container, an attribute or a choice of values
  is, even if nothing is seen to call it.
- The warning for a global decorator that's passed on is at the last line where it could be told,
  unless that line has another.

### Startup and mounts
- Code under `if __name__ == "__main__"` or `if TYPE_CHECKING` is ignored.
- Pages in opposite branches of an `if` are still compared, and their order is unknown.
- A `with` may skip part of its body, unless its manager's name ends in the word `open`, `lock`,
  `app_context` or `request_context`.
- Where mounts aren't live, a mount leaves out a page, with a warning, if it's seen that it can't run
  after the page is added. That holds even if it may be skipped. A later mount still serves the page.
- A mount that runs again doesn't pick up that page if each call, or each turn of a loop, is seen to
  make a new section.

### Redirects
- A redirect needs a page for GET, unless its status is 307, 308 or computed.
- Computed redirects are only counted, relative ones get a warning, and those to another host or to
  the same page are ignored.
- In a redirect, `%2E` counts as a dot, `%2F` as a slash, and a stray `%` as itself.
- An entry of `served_elsewhere` has its escapes and dot segments read as a redirect's are.
- A call of a `functools.partial` of a redirect function is a redirect at the call's line. The
  partial's keywords count unless the call gives them again, as its `**kwargs` may.
- A partial that's given the target is one redirect, at its own line, even if it's never called. It's
  dead if it would be with any call's status. A call that replaces the target by keyword is a redirect
  of its own, and a partial with no target isn't counted.
- A call of a name with several assignments is a redirect if any of them is a redirect function or a
  partial of one, and is dead if it would be with any.

### Links
- Markup is found before HTML is, even in a script. A `{{`, `{%` or `{#` that's never closed is text.
- A `{# … #}` inside an address or a method stands for nothing.
- Just the first word of `{% … %}` is read, to see where a branch ends. So
  `{% if a %}href=/x{% else %}href=/y{% endif %}` has two links.
- A repeated attribute is ignored, as in a browser, unless there's a `{% … %}` between the two.
- If a condition picks among a form's `method` attributes, an `action` goes with the one in its own
  branch. If it has none there, and the others disagree, it may use any method.
- A line break that's written as a character reference, such as `&#10;`, is dropped from a link too.
- A link that begins with text, and is relative or leads to another host, isn't counted as computed,
  whatever markup follows.
- A filling never completes a `%` escape or a character reference, nor makes the path begin with `//`,
  which would name a host. A link that has a hole and begins with `/%2F` is computed.

### Requests
- A `--request` that begins with `/`, after any tabs and line breaks, is all address, even if it has
  a space.
- If a `--request` has no winner, any page that's sure to be behind another follows the `either` and
  `or` lines, and `loses`.
- With `--request`, templates aren't looked for, so it doesn't matter if none is found.
