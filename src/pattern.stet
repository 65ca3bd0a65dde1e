// Compares address patterns, segment by segment. A catch-all blank is a pattern's gap.
import ./row { Row, settled_size, settled_size_of_three }
import ./segment { Segment }

pub type Pattern = Row<Segment>

// The words that follow each slash: "/bills/" is ["bills", ""].
pub type Address = List<List<u8>>

// Each word after a slash, with no escapes.
pub spec fn joined_path(address: Address) -> [u8] { address.flat_map(word => "/".bytes + word) }

pub fn matches(pattern: Pattern, address: Address) -> Bool {
  pattern.allows_size(address.size)
    and every i in 0..address.size { segment.matches(pattern.at(address.size, i), address[i]) }
}

// The same as `matches`, for an address of any length.
pub spec fn takes(pattern: Pattern, address: Address) -> Bool {
  row.holds(pattern, address, (piece, word) => segment.takes(piece, word))
}

pub proof fn takes_what_it_matches(pattern: Pattern, address: Address) {
  claim takes(pattern, address) == matches(pattern, address)
}

pub fn at_or_below(prefix: Address) -> Pattern {
  claim every address: Address {
    matches(result, address)
      == (prefix.is_prefix_of(address) and every word in address { not word.has('/') })
  }

  Row { head: prefix.map(word => segment.literal(word)), gap: segment.anything(), tail: [] }
}

fn example_of_size(a: Pattern, b: Pattern, size: Size) -> Address? {
  claim if result is some(address) { matches(a, address) and matches(b, address) }
  claim if result is some(address) { address.size == size }
  claim if result is none { not meet_at_size(a, b, size) }
  claim if result is some(address) and share_a_link(a, b, address.size) { is_linkable(address) }

  if not (a.allows_size(size) and b.allows_size(size)) { return none }

  var address = Address()
  for i in 0..size {
    address.push(try segment.example(a.at(size, i), b.at(size, i), is_leading: i == 0 and size > 1))
  }

  address
}

// An address that matches both patterns, with as few segments as possible.
pub fn example(a: Pattern, b: Pattern) -> Address? {
  claim if result is some(address) { matches(a, address) and matches(b, address) }
  claim if result is none { not overlap(a, b) }
  claim if result is some(address) and share_a_link(a, b, address.size) { is_linkable(address) }

  for size in max(a.min_size(), b.min_size())..settled_size(a, b) + 1 {
    if example_of_size(a, b, size) is some(address) { return address }
  }

  none
}

pub spec fn overlap(a: Pattern, b: Pattern) -> Bool {
  any address: Address { matches(a, address) and matches(b, address) }
}

// Whether a browser would ask for just this address, if it were given a link to it.
pub spec fn is_linkable(address: Address) -> Bool {
  every i in 0..address.size { segment.is_linkable(address[i], i == 0 and address.size > 1) }
}

pub spec fn share_a_link(a: Pattern, b: Pattern, size: Int) -> Bool {
  any link: Address {
    link.size == size and is_linkable(link) and matches(a, link) and matches(b, link)
  }
}

spec fn meet_at_size(a: Pattern, b: Pattern, size: Size) -> Bool {
  a.allows_size(size)
    and b.allows_size(size)
    and every i in 0..size { segment.overlap(a.at(size, i), b.at(size, i)) }
}

spec fn covers_at_size(wide: Pattern, a: Pattern, b: Pattern, size: Size) -> Bool {
  if not meet_at_size(a, b, size) { return true }
  wide.allows_size(size) and every i in 0..size {
    segment.covers(wide.at(size, i), a.at(size, i), b.at(size, i))
  }
}

// Whether `wide` matches every address that `narrow` does.
pub spec fn includes(wide: Pattern, narrow: Pattern) -> Bool {
  every address: Address {
    if matches(narrow, address) { matches(wide, address) }
  }
}

pub fn covers(wide: Pattern, narrow: Pattern) -> Bool {
  claim result == includes(wide, narrow)

  covers_shared(wide, narrow, narrow)
}

// Whether `wide` matches every address that `a` and `b` share.
pub spec fn includes_shared(wide: Pattern, a: Pattern, b: Pattern) -> Bool {
  every address: Address {
    if matches(a, address) and matches(b, address) { matches(wide, address) }
  }
}

pub fn covers_shared(wide: Pattern, a: Pattern, b: Pattern) -> Bool {
  claim result == includes_shared(wide, a, b)

  uncovered_address(wide, a, b) is none
}

// An address of `wide` that none of its rivals match.
pub fn leftover(wide: Pattern, rivals: [Pattern]) -> Address? {
  claim if result is some(address) {
    matches(wide, address) and every rival in rivals { not matches(rival, address) }
  }

  for address in row.samples(
    wide,
    rivals,
    segment.samples,
    (piece, word) => segment.matches(piece, word),
  ) {
    if matches(wide, address) and not rivals.any(rival => matches(rival, address)) {
      return address
    }
  }

  none
}

// An address that `a` and `b` share and `wide` doesn't match.
fn uncovered_address(wide: Pattern, a: Pattern, b: Pattern) -> Address? {
  claim if result is some(address) {
    matches(a, address) and matches(b, address) and not matches(wide, address)
  }

  claim if result is none { includes_shared(wide, a, b) }

  for size in 0..settled_size_of_three(wide, a, b) + 1 {
    if uncovered_of_size(wide, a, b, size) is some(address) { return address }
  }

  prove every address: Address {
    if matches(a, address) and matches(b, address) { matches(wide, address) }
  } by {
    covered_addresses_match(wide, a, b, address)
  }

  none
}

fn uncovered_of_size(wide: Pattern, a: Pattern, b: Pattern, size: Size) -> Address? {
  claim if result is some(address) {
    matches(a, address) and matches(b, address) and not matches(wide, address)
  }

  claim if result is none { covers_at_size(wide, a, b, size) }

  if not (a.allows_size(size) and b.allows_size(size)) { return none }
  if not wide.allows_size(size) { return example_of_size(a, b, size) }
  for i in 0..size {
    if segment.uncovered_word(wide.at(size, i), a.at(size, i), b.at(size, i)) is some(word) {
      var address = try example_of_size(a, b, size)
      address[i] = word
      return address
    }
  }

  none
}

proof fn covered_addresses_match(wide: Pattern, a: Pattern, b: Pattern, address: Address) {
  require every size in 0..settled_size_of_three(wide, a, b) + 1 {
    covers_at_size(wide, a, b, size)
  }

  require matches(a, address), matches(b, address)
  claim matches(wide, address)

  size = min(address.size, settled_size_of_three(wide, a, b))
  prove meet_at_size(a, b, size)
  prove every i in 0..address.size { segment.matches(wide.at(address.size, i), address[i]) } by {
    j = row.settled_index(wide, a, b, address.size, i)
    prove segment.covers(wide.at(size, j), a.at(size, j), b.at(size, j))
  }
}
