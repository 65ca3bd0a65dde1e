# Notes

## Open questions
- **Does "different request methods" mean that two pages share none?** It's read that way. A page
  for GET and POST does collide with a page for GET, and the collision names only GET.
- **Is a specific page that comes before a general one a collision?** It's listed as one, with an
  example, but as a harmless special case that doesn't fail the check.
- **Does the portal's framework serve the first pattern that matches?** "Hidden by earlier patterns"
  is taken to say so. For a framework that ranks patterns itself, the winners don't apply.

## Rules that must always hold
1. Every example address matches both of the patterns that it's said to confuse.
2. Pages that have no request method in common never collide.
3. When the source doesn't settle which page is registered first, no winner is claimed.
4. If one request could go to two pages of the table, I'm told.
5. A page is only called hidden if the winner matches every one of its addresses.
6. A redirect is only said to lead nowhere if no page of the table would take it.
7. A route or a file that can't be read is reported, and never guessed at.

## Other rules
- Addresses are compared exactly: case counts, and `/bills` isn't `/bills/`, even for a redirect.
- A number is one or more ASCII digits. A text blank, or one with no kind, is never empty.
- A catch-all takes one or more segments, and only `catch_all_or_empty` lets the first be empty.
- A segment may have one blank with text around it, and a pattern one catch-all, as a whole segment
  anywhere. Any other pattern is left out, with a warning.
- A prefix and what's below it are joined by one slash. An empty path is the prefix itself.
- Methods are compared in capitals, and GET doesn't imply HEAD.
- A verdict is about its two pages alone. A third, earlier page may take the example from both.
- A page that may not be registered only wins over pages that can't be registered without it.
- Pages in opposite branches of an `if` are still compared, and their order is unknown.
- Code under `if __name__ == "__main__"` or `if TYPE_CHECKING` is ignored.
- Each app has its own table and collisions. A redirect may lead to a page of any app.
- A constant, or a sum or f-string of text constants, counts as a literal.
- Computed redirects are only counted, relative ones get a warning, and those to another host or to
  the same page are ignored.
- A redirect needs a page for GET, unless its status is 307, 308 or computed.
- Files and folders whose names begin with a dot are skipped. A link to a folder, or one that leaves
  the source folder, gets a warning and isn't followed.
