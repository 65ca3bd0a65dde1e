import ./address as links
import ./helpers { page_at }

fn verdict(earlier: Str, later: Str) -> Verdict? {
  find([page_at(1, earlier), page_at(2, later)], false).first()?.verdict
}

test "the verdict says how much the earlier page takes" {
  expect verdict("/plans/<name>", each("/plans/new", "/plans/<int:id>", "/plans/<id>")) == :hidden
  expect verdict("/plans/<name>", "/<team>/new") == :partly_hidden
  expect verdict("/plans/new", "/plans/<name>") == :special_case
  expect verdict("/plans/<int:id>", "/plans/new") is none
}

// NOTES.md asks whether this should fail the check.
test "special cases are harmless even if together they take every address" {
  pages = [page_at(1, "/<x>"), page_at(2, "/<x>/<rest:r>"), page_at(3, "/<path:p>")]
  expect find(pages, false).map(collision => collision.verdict) == [:special_case, :special_case]
}

test "only shared methods collide" {
  form = page_at(1, "/pay", ["GET", "POST"])
  expect find([form, page_at(2, "/pay", ["PUT"])], false).is_empty()
  expect find([form, page_at(2, "/pay", [])], false).is_empty()
  expect find([form, page_at(2, "/pay", ["POST", "PUT"])], false)[0].methods == ["POST"]
}

test "a collision names every shared method" {
  pages = [page_at(1, "/pay", ["PUT", "GET", "POST"]), page_at(2, "/pay", ["POST", "HEAD", "PUT"])]
  expect find(pages, false)[0].methods == ["PUT", "POST"]
}

test "the winner comes from the registrations, and not from the list" {
  collision = find([page_at(2, "/a"), page_at(1, "/<x>")], false)[0]
  expect collision.first == 1 and collision.verdict == :hidden
  expect find([page_at(1, "/<x>"), page_at(none, "/a")], false)[0].verdict == :order_unknown
}

fn printed_example(earlier: Str, later: Str) -> Text {
  links.text(find([page_at(1, earlier), page_at(2, later)], false)[0].example)
}

test "an example isn't an address that a browser would change" {
  expect printed_example("/a/.<x>", "/a/<x>.") == "/a/.x."
  expect printed_example("/<rest:r>/edit", "/<rest:r>/<x>") == "/x/edit"
  expect printed_example("/<rest:r>", "/<rest:r>") == "/"
}

test "unless a pattern spells that address out" {
  path = each("/a/.", "/a/../b", "//a")
  expect printed_example("/<rest:r>", path) == path
}

table Piece | text: Str {
  word      | "a"
  digit     | "1"
  empty     | ""
  name      | "<x>"
  number    | "<int:x>"
  prefixed  | "a<x>"
  suffixed  | "<int:x>1"
}

type Pieces = List<Piece> where it.size <= 2
type Sketch = fixed(Piece, Pieces) | open(Piece?, may_be_empty: Bool, Piece?)

fn Sketch.path(self) -> Text {
  match self {
    :fixed(first, more) => "/{first.text}" + more.map(piece => "/{piece.text}").join("")
    :open(before, may_be_empty, after) => {
      blank = if may_be_empty { "/<rest:r>" } else { "/<path:r>" }
      "{slashed(before)}{blank}{slashed(after)}"
    }
  }
}

fn slashed(piece: Piece?) -> Text {
  if piece is some(one) { "/{one.text}" } else { "" }
}

fn short_addresses() -> List<Address> {
  var addresses: List<Address> = [[]], at = 0
  while addresses[at].size < 4 {
    for word in ["", "a", "b", "1", "2", "a1", "21"] {
      addresses.push(addresses[at] + [copy word.bytes])
    }

    at += 1
  }

  addresses
}

test "verdicts agree with trying every short address" (a: Sketch, b: Sketch) {
  earlier = page_at(1, a.path()).pattern
  later = page_at(2, b.path()).pattern
  seen = Set.of(
    short_addresses()
      .map(address => (pattern.matches(earlier, address), pattern.matches(later, address)))
  )
  expected: Verdict? = match (
    seen.has((true, true)),
    seen.has((true, false)),
    seen.has((false, true)),
  ) {
    (false, _, _) => none
    (true, _, false) => :hidden
    (true, false, true) => :special_case
    (true, true, true) => :partly_hidden
  }

  expect verdict(a.path(), b.path()) == expected
}
