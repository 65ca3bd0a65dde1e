# Notes

## Open questions
- **Does "different request methods" mean that two pages share none?** It's read that way. A page
  for GET and POST does collide with a page for GET, and the collision names only GET.
- **Is a specific page that comes before a general one a collision?** It's listed as one, with an
  example, but as a harmless special case that doesn't fail the check.
- **Does the portal's framework serve the first pattern that matches?** "Hidden by earlier patterns"
  is taken to say so. For a framework that ranks patterns itself, the winners don't apply.

## Rules that must always hold
1. Every example address matches both of the patterns that it's said to confuse.
2. Pages that have no request method in common never collide.
3. When the source doesn't settle which page is registered first, no winner is claimed.
4. If one request could go to two pages of the table, I'm told.
5. A page is only called hidden if the winner matches every one of its addresses.
6. A redirect is only said to lead nowhere if no page of the table would take it.
7. A route or a file that can't be read is reported, and never guessed at.
