import ./address as links
import ./helpers { page_at }

fn verdict(earlier: Str, later: Str) -> Verdict? {
  find([page_at(1, earlier), page_at(2, later)], false).first()?.verdict
}

test "the verdict says how much the earlier page takes" {
  expect verdict("/plans/<name>", each("/plans/new", "/plans/<int:id>", "/plans/<id>")) == :hidden
  expect verdict("/plans/<name>", "/<team>/new") == :partly_hidden
  expect verdict("/plans/new", "/plans/<name>") == :special_case
  expect verdict("/plans/<int:id>", "/plans/new") is none
}

test "special cases that are each harmless may together take every address" {
  pages = [page_at(1, "/<x>"), page_at(2, "/<x>/<rest:r>"), page_at(3, "/<path:p>")]
  expect find(pages, false).map(collision => collision.verdict) == [:special_case, :special_case]
  expect find_crowded_out(pages, false) == [CrowdedOut { page: pages[2], method: "GET" }]
}

test "they only do so for a method that they all accept" {
  both: List<Text> = ["GET", "POST"]
  pages = [
    page_at(1, "/<x>", both),
    page_at(2, "/<x>/<rest:r>", ["POST"]),
    page_at(3, "/<path:p>", both),
  ]
  expect find_crowded_out(pages, false).map(lost => copy lost.method) == ["POST"]
}

test "a number is crowded out by a case for every first digit" {
  var pages: List<Page> = [page_at(2, "/<int:n>")]
  for digit in 0..10 {
    pages.append([page_at(1, "/{digit}"), page_at(1, "/{digit}<int:n>")])
  }

  expect find_crowded_out(pages, false).size == 1

  _ = pages.remove(each(1..21))
  expect find_crowded_out(pages, false).is_empty()
}

test "only shared methods collide" {
  form = page_at(1, "/pay", ["GET", "POST"])
  expect find([form, page_at(2, "/pay", ["PUT"])], false).is_empty()
  expect find([form, page_at(2, "/pay", [])], false).is_empty()
  expect find([form, page_at(2, "/pay", ["POST", "PUT"])], false)[0].methods == ["POST"]
}

test "a collision names every shared method" {
  pages = [page_at(1, "/pay", ["PUT", "GET", "POST"]), page_at(2, "/pay", ["POST", "HEAD", "PUT"])]
  expect find(pages, false)[0].methods == ["PUT", "POST"]
}

test "the winner comes from the registrations, and not from the list" {
  collision = find([page_at(2, "/a"), page_at(1, "/<x>")], false)[0]
  expect collision.first == 1 and collision.verdict == :hidden
  expect find([page_at(1, "/<x>"), page_at(none, "/a")], false)[0].verdict == :order_unknown
}

// The verdict between the last two pages.
fn last_verdict(pages: [Page]) -> Verdict? { find(pages, false).last()?.verdict }

fn crossing(methods: List<Text> = ["GET"]) -> List<Page> {
  [page_at(5, "/plans/<name>", methods + ["PUT"]), page_at(7, "/<topic>/help", methods + ["HEAD"])]
}

test "an overlap's page only needs the methods that the two share" {
  expect last_verdict([page_at(1, "/plans/help")] + crossing()) == :overlap(0)
}

test "it has to be a special case of both" {
  third = each(
    page_at(6, "/plans/help"),
    page_at(none, "/plans/help"),
    page_at(1, "/plans/help", ["PUT", "HEAD"]),
    page_at(1, "/plans/h<rest>"),
    page_at(1, "/<x>/<y>"),
  )
  expect last_verdict([third] + crossing()) == :partly_hidden
}

test "pages that only cover an overlap together don't settle it" {
  halves = [page_at(1, "/plans/help"), page_at(2, "/plans/help", ["POST"])]
  expect last_verdict(halves + crossing(["GET", "POST"])) == :partly_hidden
}

test "an overlap's winner and losers go by the table's order" {
  thirds = [page_at(2, "/plans/help"), page_at(1, "/plans/help")]
  collision = find(thirds + crossing().reversed(), false).last() else panic("they collide")
  expect collision.verdict == :overlap(0) and collision.first == 2 and collision.second == 3
}

test "an overlap's page may have blanks" {
  rest = each("<int:n>", "<path:p>", "<rest:r>/edit")
  pages = [page_at(1, "/a/b/{rest}"), page_at(2, "/a/<x>/{rest}"), page_at(3, "/<x>/b/<rest:r>")]
  expect last_verdict(pages) == :overlap(0)
}

fn printed_example(earlier: Str, later: Str) -> Text {
  links.text(find([page_at(1, earlier), page_at(2, later)], false)[0].example)
}

test "an example isn't an address that a browser would change" {
  expect printed_example("/a/.<x>", "/a/<x>.") == "/a/.x."
  expect printed_example("/<rest:r>/edit", "/<rest:r>/<x>") == "/x/edit"
  expect printed_example("/<rest:r>", "/<rest:r>") == "/"
}

test "unless a pattern spells that address out" {
  path = each("/a/.", "/a/../b", "//a")
  expect printed_example("/<rest:r>", path) == path
}

table Piece | text: Str {
  word      | "a"
  digit     | "1"
  empty     | ""
  name      | "<x>"
  number    | "<int:x>"
  prefixed  | "a<x>"
  suffixed  | "<int:x>1"
}

type Pieces = List<Piece> where it.size <= 2
type Sketch = fixed(Piece, Pieces) | open(Piece?, may_be_empty: Bool, Piece?)

fn Sketch.path(self) -> Text {
  match self {
    :fixed(first, more) => "/{first.text}" + more.map(piece => "/{piece.text}").join("")
    :open(before, may_be_empty, after) => {
      blank = if may_be_empty { "/<rest:r>" } else { "/<path:r>" }
      "{slashed(before)}{blank}{slashed(after)}"
    }
  }
}

fn slashed(piece: Piece?) -> Text {
  if piece is some(one) { "/{one.text}" } else { "" }
}

fn short_addresses() -> List<Address> {
  var addresses: List<Address> = [[]], at = 0
  while addresses[at].size < 4 {
    for word in ["", "a", "b", "1", "2", "a1", "21"] {
      addresses.push(addresses[at] + [copy word.bytes])
    }

    at += 1
  }

  addresses
}

test "verdicts agree with trying every short address" (a: Sketch, b: Sketch) {
  earlier = page_at(1, a.path()).pattern
  later = page_at(2, b.path()).pattern
  seen = Set.of(
    short_addresses()
      .map(address => (pattern.matches(earlier, address), pattern.matches(later, address)))
  )
  expected: Verdict? = match (
    seen.has((true, true)),
    seen.has((true, false)),
    seen.has((false, true)),
  ) {
    (false, _, _) => none
    (true, _, false) => :hidden
    (true, false, true) => :special_case
    (true, true, true) => :partly_hidden
  }

  expect verdict(a.path(), b.path()) == expected
}

test "an overlap is harmless just if the third page has exactly the shared short addresses" {
  pieces = ["a", "<x>", "<int:x>", "a<x>", "<path:p>", "<rest:r>"]
  var paths: List<Text> = ["/<path:p>", "/<rest:r>", "/a/<rest:r>/a"]
  for i, one in pieces {
    for j, two in pieces {
      if i < 4 or j < 4 { paths.push("/{one}/{two}") }  // A pattern has one catch-all at most.
    }
  }

  patterns = paths.map(path => copy page_at(1, path).pattern)
  matchers =
    Set.of(short_addresses().map(address => patterns.map(one => pattern.matches(one, address))))
  for third in 0..paths.size {
    for b in 0..paths.size {
      for a in 0..b {
        is_harmless = matchers.all(matched => matched[third] == (matched[a] and matched[b]))
          and [a, b].all(loser => matchers.any(matched => matched[loser] and not matched[third]))
        pages = [page_at(1, paths[third]), page_at(2, paths[a]), page_at(3, paths[b])]
        expect (last_verdict(pages) == :overlap(0)) == is_harmless
      }
    }
  }
}

test "an address is left over whenever a short one is" {
  paths = [
    "/", "/<x>", "/<path:p>", "/<rest:r>", "/<x>/<rest:r>", "//<rest:r>", "/<rest:r>/<x>",
    "/<path:p>/", "/<int:n>/<rest:r>",
  ]
  patterns = paths.map(path => copy page_at(1, path).pattern)
  matchers =
    Set.of(short_addresses().map(address => patterns.map(one => pattern.matches(one, address))))
  for chosen in 0..(1 << paths.size) {
    rivals = List.filled_by(paths.size, at => at).filter(at => ((chosen >> at) & 1) == 1)
    for wide in 0..paths.size {
      is_left = matchers.any(matched => matched[wide] and not rivals.any(at => matched[at]))
      expect (pattern.leftover(patterns[wide], rivals.map(at => copy patterns[at])) is not none)
        == is_left
    }
  }
}
