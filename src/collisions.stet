// Finds the pairs of pages that one request could go to.
part overlaps

import ./order { Run }
import ./page { Page }
import ./pattern { Address }
import ./requests { Request, accepts, gets, is_registered }

// The first three cases say that a collision's first page wins.
pub type Verdict =
  | hidden                 // The winner matches all of the other's addresses.
  | partly_hidden          // Each page also has addresses of its own.
  | special_case           // The winner is a narrower form of the other.
  | overlap(winner: Size)  // A special case of both pages takes all that they share.
  | order_unknown

pub fn Verdict.is_harmless(self) -> Bool { self is :special_case | :overlap(_) }

// `first` and `second` are positions in the table, as an overlap's winner is.
pub data Collision {
  first: Size,
  second: Size,
  methods: List<Text>,
  example: Address,
  verdict: Verdict,
}

pub fn find(pages: [Page], are_mounts_live: Bool) -> List<Collision> {
  claim are_exact(result, pages, are_mounts_live)
  claim has_exact_overlaps(result, pages)

  pairs = find_pairs(pages, are_mounts_live)
  special_cases = special_cases_by_page(pairs, pages.size)
  found = pairs.map(collision => settle(collision, pages, special_cases))
  prove every i in 0..pairs.size { is_settled_form(found[i], pairs[i], pairs, pages) }
  proof settling_is_exact(found, pairs, pages, are_mounts_live)
  found
}

// Each verdict here is about its two pages alone.
fn find_pairs(pages: [Page], are_mounts_live: Bool) -> List<Collision> {
  claim are_exact(result, pages, are_mounts_live)
  claim every collision in result { collision.verdict is not :overlap(_) }

  var found = List<Collision>()
  for b in 0..pages.size {
    for a in 0..b {
      invariant every j in 0..b {
        every i in 0..j { is_told(found, pages, i, j) }
      }

      if compare(pages, a, b, are_mounts_live) is some(collision) { found.push(collision) }
    }
  }

  found
}

fn compare(pages: [Page], a: Size, b: Size, are_mounts_live: Bool) -> Collision? {
  require a < b < pages.size
  claim if result is some(collision) {
    is_true(collision, pages, are_mounts_live) and is_between(collision, a, b)
  }

  claim if result is none { not share_a_request(pages[a], pages[b]) }

  example = try pattern.example(pages[a].pattern, pages[b].pattern)
  methods = pages[a].methods.filter(method => pages[b].methods.has(method))
  if methods.is_empty() { return none }

  (first, second) = if order.is_ahead(pages[b].chain, pages[a].chain, are_mounts_live) {
    (b, a)
  } else {
    (a, b)
  }

  Collision {
    first,
    second,
    methods,
    example,
    verdict: judge(pages[first], pages[second], are_mounts_live),
  }
}

fn judge(first: Page, second: Page, are_mounts_live: Bool) -> Verdict {
  if not order.is_ahead(first.chain, second.chain, are_mounts_live) { return :order_unknown }
  if pattern.covers(first.pattern, second.pattern) { return :hidden }
  if pattern.covers(second.pattern, first.pattern) { :special_case } else { :partly_hidden }
}

// A page whose special cases, though each is harmless, together take all of one method's requests.
pub data CrowdedOut { page: Page, method: Text }

pub fn find_crowded_out(pages: [Page], are_mounts_live: Bool) -> List<CrowdedOut> {
  claim if result.is_empty() { are_reachable(pages, are_mounts_live) }

  var found = List<CrowdedOut>()
  for page in pages {
    for method in page.methods {
      if is_crowded_out(page, method, pages, are_mounts_live) {
        found.push(CrowdedOut { page: page, method })
      }
    }
  }

  found
}

fn is_crowded_out(page: Page, method: Text, pages: [Page], are_mounts_live: Bool) -> Bool {
  claim result or keeps_a_request(page, method, pages, are_mounts_live)

  special_cases = pages.filter(
    other => other.methods.has(method) and is_special_case(other, page, are_mounts_live)
  )
  pattern.leftover(page.pattern, special_cases.map(other => copy other.pattern)) is none
}

fn is_special_case(narrow: Page, wide: Page, are_mounts_live: Bool) -> Bool {
  claim result == is_exception_to(narrow, wide, are_mounts_live)

  // Few pages overlap at all, and that's much quicker to see.
  pattern.example(narrow.pattern, wide.pattern) is not none
    and judge(narrow, wide, are_mounts_live) == :special_case
}

// Each collision is true, and none is left out.
pub spec fn are_exact(found: [Collision], pages: [Page], are_mounts_live: Bool) -> Bool {
  are_true = every collision in found { is_true(collision, pages, are_mounts_live) }
  are_true and every b in 0..pages.size {
    every a in 0..b { is_told(found, pages, a, b) }
  }
}

// The rules that every collision keeps.
spec fn is_true(collision: Collision, pages: [Page], are_mounts_live: Bool) -> Bool {
  first = pages.get(collision.first) else return false
  second = pages.get(collision.second) else return false
  is_example_shared = pattern.matches(first.pattern, collision.example)
    and pattern.matches(second.pattern, collision.example)
  is_link_if_possible = pattern.is_linkable(collision.example)
    or not pattern.share_a_link(first.pattern, second.pattern, collision.example.size)
  names_the_shared_methods = collision.methods.size > 0 and every method: Text {
    collision.methods.has(method) == (first.methods.has(method) and second.methods.has(method))
  }

  collision.first != collision.second
    and is_example_shared
    and is_link_if_possible
    and names_the_shared_methods
    and is_deserved(collision.verdict, first, second, pages, are_mounts_live)
}

spec fn is_deserved(
  verdict: Verdict,
  first: Page,
  second: Page,
  pages: [Page],
  are_mounts_live: Bool,
) -> Bool {
  first_wins = order.is_ahead(first.chain, second.chain, are_mounts_live)
  second_wins = order.is_ahead(second.chain, first.chain, are_mounts_live)
  first_has_its_own = not pattern.includes(second.pattern, first.pattern)
  second_has_its_own = not pattern.includes(first.pattern, second.pattern)
  match verdict {
    :hidden => first_wins and not second_has_its_own
    :partly_hidden => first_wins and second_has_its_own and first_has_its_own
    :special_case => first_wins and second_has_its_own and not first_has_its_own
    :overlap(winner) =>
      pages.get(winner) is some(third) and settles(third, first, second, are_mounts_live)
    :order_unknown => not first_wins and not second_wins
  }
}

spec fn is_told(found: [Collision], pages: [Page], a: Int, b: Int) -> Bool {
  if share_a_request(pages[a], pages[b]) {
    any collision in found { is_between(collision, a, b) }
  }
}

spec fn share_a_request(a: Page, b: Page) -> Bool {
  pattern.overlap(a.pattern, b.pattern) and any method in a.methods { b.methods.has(method) }
}

spec fn is_between(collision: Collision, a: Int, b: Int) -> Bool {
  (collision.first == a and collision.second == b)
    or (collision.first == b and collision.second == a)
}

// No page loses a request, except to a narrower page that's sure to come first.
pub spec fn are_safe(pages: [Page], are_mounts_live: Bool) -> Bool {
  every b in 0..pages.size {
    every a in 0..b {
      not share_a_request(pages[a], pages[b])
        or is_exception_to(pages[a], pages[b], are_mounts_live)
        or is_exception_to(pages[b], pages[a], are_mounts_live)
        or any third in pages { settles(third, pages[a], pages[b], are_mounts_live) }
    }
  }
}

spec fn is_exception_to(narrow: Page, wide: Page, are_mounts_live: Bool) -> Bool {
  order.is_ahead(narrow.chain, wide.chain, are_mounts_live)
    and pattern.overlap(narrow.pattern, wide.pattern)
    and pattern.includes(wide.pattern, narrow.pattern)
    and not pattern.includes(narrow.pattern, wide.pattern)
}

// Each page is left a request for each of its methods, after all of its special cases.
pub spec fn are_reachable(pages: [Page], are_mounts_live: Bool) -> Bool {
  every page in pages {
    every method in page.methods { keeps_a_request(page, method, pages, are_mounts_live) }
  }
}

spec fn keeps_a_request(page: Page, method: Text, pages: [Page], are_mounts_live: Bool) -> Bool {
  any address: Address {
    pattern.matches(page.pattern, address) and every other in pages {
      if other.methods.has(method) and is_exception_to(other, page, are_mounts_live) {
        not pattern.matches(other.pattern, address)
      }
    }
  }
}
