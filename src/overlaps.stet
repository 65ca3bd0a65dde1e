// Finds the collisions that a third page makes harmless.
part of collisions

fn special_cases_by_page(found: [Collision], page_count: Size) -> List<Set<Size>> {
  claim result.size == page_count
  claim every loser in 0..page_count {
    every winner: Size {
      result[loser].has(winner) == wins_special_case(found, winner, loser)
    }
  }

  var winners = List.filled(page_count, Set<Size>())
  for collision in found {
    if collision.verdict == :special_case { winners[collision.second].add(collision.first) }
  }

  winners
}

// Makes a collision a harmless overlap, if it has a page of its own.
fn settle(collision: Collision, pages: [Page], special_cases: [Set<Size>]) -> Collision {
  (a, b) = (collision.first, collision.second)
  winner = find_own_page(a, b, pages, special_cases) else return collision
  Collision { ..collision, first: min(a, b), second: max(a, b), verdict: :overlap(winner) }
}

fn find_own_page(a: Size, b: Size, pages: [Page], special_cases: [Set<Size>]) -> Size? {
  require max(a, b) < pages.size, special_cases.size == pages.size
  claim if result is some(winner) { is_own_page(winner, a, b, pages, special_cases) }
  claim every third in 0..pages.size {
    if is_own_page(third, a, b, pages, special_cases) { result is some(winner) and winner <= third }
  }

  var first: Size? = none
  for third in special_cases[a] {
    if special_cases[b].has(third) and takes_all_shared(pages[third], pages[a], pages[b]) {
      first = min(third, first else third)
    }
  }

  first
}

spec fn is_own_page(
  third: Size,
  a: Size,
  b: Size,
  pages: [Page],
  special_cases: [Set<Size>],
) -> Bool {
  third < pages.size
    and special_cases[a].has(third)
    and special_cases[b].has(third)
    and accepts_shared_requests(pages[third], pages[a], pages[b])
}

fn takes_all_shared(third: Page, a: Page, b: Page) -> Bool {
  claim result == accepts_shared_requests(third, a, b)

  a.methods.all(method => third.methods.has(method) or not b.methods.has(method))
    and pattern.covers_shared(third.pattern, a.pattern, b.pattern)
}

// A collision is an overlap just if some page qualifies, and then the first of those wins.
pub spec fn has_exact_overlaps(found: [Collision], pages: [Page]) -> Bool {
  every collision in found {
    match collision.verdict {
      :overlap(winner) => collision.first < collision.second
        and qualifies(winner, collision, found, pages)
        and every earlier in 0..winner { not qualifies(earlier, collision, found, pages) }
      else => every third in 0..pages.size { not qualifies(third, collision, found, pages) }
    }
  }
}

spec fn qualifies(third: Int, collision: Collision, found: [Collision], pages: [Page]) -> Bool {
  winner = pages.get(third) else return false
  first = pages.get(collision.first) else return false
  second = pages.get(collision.second) else return false
  wins_special_case(found, third, collision.first)
    and wins_special_case(found, third, collision.second)
    and accepts_shared_requests(winner, first, second)
}

spec fn wins_special_case(found: [Collision], winner: Int, loser: Int) -> Bool {
  any collision in found {
    collision.verdict == :special_case and collision.first == winner and collision.second == loser
  }
}

spec fn accepts_shared_requests(third: Page, a: Page, b: Page) -> Bool {
  pattern.includes_shared(third.pattern, a.pattern, b.pattern) and every method in a.methods {
    if b.methods.has(method) { third.methods.has(method) }
  }
}

spec fn settles(third: Page, a: Page, b: Page, are_mounts_live: Bool) -> Bool {
  is_exception_to(third, a, are_mounts_live)
    and is_exception_to(third, b, are_mounts_live)
    and accepts_shared_requests(third, a, b)
}

// What `settle` makes of one pair.
spec fn is_settled_form(
  settled: Collision,
  pair: Collision,
  pairs: [Collision],
  pages: [Page],
) -> Bool {
  match settled.verdict {
    :overlap(winner) => settled.first < settled.second
      and is_between(settled, pair.first, pair.second)
      and settled.methods == pair.methods
      and settled.example == pair.example
      and qualifies(winner, pair, pairs, pages)
      and every earlier in 0..winner { not qualifies(earlier, pair, pairs, pages) }
    else => settled == pair
      and every third in 0..pages.size { not qualifies(third, pair, pairs, pages) }
  }
}

proof fn settling_is_exact(
  found: [Collision],
  pairs: [Collision],
  pages: [Page],
  are_mounts_live: Bool,
) {
  require are_exact(pairs, pages, are_mounts_live), found.size == pairs.size
  require every i in 0..pairs.size { is_settled_form(found[i], pairs[i], pairs, pages) }
  claim are_exact(found, pages, are_mounts_live)
  claim has_exact_overlaps(found, pages)

  prove every i in 0..pairs.size {
    is_true(found[i], pages, are_mounts_live)
      and (pairs[i].verdict != :special_case or found[i] == pairs[i])
  } by {
    settling_keeps_truth(found[i], pairs[i], pairs, pages, are_mounts_live)
  }

  prove every i in 0..pairs.size {
    every third: Int {
      qualifies(third, found[i], found, pages) == qualifies(third, pairs[i], pairs, pages)
    }
  }
}

proof fn settling_keeps_truth(
  settled: Collision,
  pair: Collision,
  pairs: [Collision],
  pages: [Page],
  are_mounts_live: Bool,
) {
  require every collision in pairs { is_true(collision, pages, are_mounts_live) }
  require is_true(pair, pages, are_mounts_live), is_settled_form(settled, pair, pairs, pages)
  claim is_true(settled, pages, are_mounts_live)

  // A special case shares all of its winner's addresses, so no narrower page has them all.
  claim if pair.verdict == :special_case { settled == pair }
}

// The harm to rule out: in some startup, a loser of a harmless overlap gets a shared request.
pub proof fn overlap_losers_get_nothing_shared(
  found: [Collision],
  pages: [Page],
  are_mounts_live: Bool,
  collision: Collision,
  run: Run,
  request: Request,
) {
  require are_exact(found, pages, are_mounts_live), found.has(collision)
  require collision.verdict is :overlap(_)
  require accepts(pages[collision.first], request), accepts(pages[collision.second], request)
  require every a in pages {
    every b in pages { order.is_possible(run, a.chain + b.chain) }
  }

  claim not gets(pages[collision.first], request, pages, run)
  claim not gets(pages[collision.second], request, pages, run)

  if collision.verdict is :overlap(winner) {
    exception_takes_request(
      pages[winner],
      pages[collision.first],
      pages,
      are_mounts_live,
      run,
      request,
    )
    exception_takes_request(
      pages[winner],
      pages[collision.second],
      pages,
      are_mounts_live,
      run,
      request,
    )
  }
}

proof fn exception_takes_request(
  narrow: Page,
  wide: Page,
  pages: [Page],
  are_mounts_live: Bool,
  run: Run,
  request: Request,
) {
  require pages.has(narrow),
    is_exception_to(narrow, wide, are_mounts_live),
    accepts(narrow, request)
  require order.is_possible(run, narrow.chain + wide.chain)
  claim not gets(wide, request, pages, run)

  if is_registered(wide, run) {
    order.winner_is_first_in_every_run(narrow.chain, wide.chain, are_mounts_live, run)
  }
}
