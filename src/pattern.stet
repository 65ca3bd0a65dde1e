// Compares address patterns, segment by segment. A catch-all blank is a pattern's gap.
import ./row { Row, settled_size }
import ./segment { Segment }

pub type Pattern = Row<Segment>

// The words that follow each slash: "/bills/" is ["bills", ""].
pub type Address = List<List<u8>>

pub fn matches(pattern: Pattern, address: Address) -> Bool {
  pattern.allows_size(address.size)
    and every i in 0..address.size { segment.matches(pattern.at(address.size, i), address[i]) }
}

fn example_of_size(a: Pattern, b: Pattern, size: Size) -> Address? {
  claim if result is some(address) { matches(a, address) and matches(b, address) }
  claim if result is none { not meet_at_size(a, b, size) }
  claim if result is some(address) and share_a_link(a, b, address.size) { is_linkable(address) }

  if not (a.allows_size(size) and b.allows_size(size)) { return none }

  var address = Address()
  for i in 0..size {
    address.push(try segment.example(a.at(size, i), b.at(size, i), is_leading: i == 0 and size > 1))
  }

  address
}

// An address that matches both patterns, with as few segments as possible.
pub fn example(a: Pattern, b: Pattern) -> Address? {
  claim if result is some(address) { matches(a, address) and matches(b, address) }
  claim if result is none { not overlap(a, b) }
  claim if result is some(address) and share_a_link(a, b, address.size) { is_linkable(address) }

  for size in max(a.min_size(), b.min_size())..settled_size(a, b) + 1 {
    if example_of_size(a, b, size) is some(address) { return address }
  }

  none
}

pub spec fn overlap(a: Pattern, b: Pattern) -> Bool {
  any address: Address { matches(a, address) and matches(b, address) }
}

// Whether a browser would ask for just this address, if it were given a link to it.
pub spec fn is_linkable(address: Address) -> Bool {
  every i in 0..address.size { segment.is_linkable(address[i], i == 0 and address.size > 1) }
}

pub spec fn share_a_link(a: Pattern, b: Pattern, size: Int) -> Bool {
  any link: Address {
    link.size == size and is_linkable(link) and matches(a, link) and matches(b, link)
  }
}

spec fn meet_at_size(a: Pattern, b: Pattern, size: Size) -> Bool {
  a.allows_size(size)
    and b.allows_size(size)
    and every i in 0..size { segment.overlap(a.at(size, i), b.at(size, i)) }
}

fn covers_at_size(wide: Pattern, narrow: Pattern, size: Int) -> Bool {
  if not narrow.allows_size(size) { return true }
  wide.allows_size(size)
    and every i in 0..size { segment.covers(wide.at(size, i), narrow.at(size, i)) }
}

// Whether `wide` matches every address that `narrow` does.
pub spec fn includes(wide: Pattern, narrow: Pattern) -> Bool {
  every address: Address {
    if matches(narrow, address) { matches(wide, address) }
  }
}

pub fn covers(wide: Pattern, narrow: Pattern) -> Bool {
  claim result == includes(wide, narrow)

  uncovered_address(wide, narrow) is none
}

// An address of `wide` that none of its rivals match.
pub fn leftover(wide: Pattern, rivals: [Pattern]) -> Address? {
  claim if result is some(address) {
    matches(wide, address) and every rival in rivals { not matches(rival, address) }
  }

  for address in row.samples(
    wide,
    rivals,
    segment.samples,
    (piece, word) => segment.matches(piece, word),
  ) {
    if matches(wide, address) and not rivals.any(rival => matches(rival, address)) {
      return address
    }
  }

  none
}

// An address that `narrow` matches and `wide` doesn't.
fn uncovered_address(wide: Pattern, narrow: Pattern) -> Address? {
  claim if result is some(address) { matches(narrow, address) and not matches(wide, address) }
  claim if result is none { includes(wide, narrow) }

  for size in 0..settled_size(wide, narrow) + 1 {
    if not covers_at_size(wide, narrow, size) { return unlikeliest_of_size(wide, narrow, size) }
  }

  prove every address: Address {
    if matches(narrow, address) { matches(wide, address) }
  } by {
    covered_addresses_match(wide, narrow, address)
  }

  none
}

fn unlikeliest_of_size(wide: Pattern, narrow: Pattern, size: Size) -> Address {
  require narrow.allows_size(size)
  claim matches(narrow, result)
  claim if matches(wide, result) { covers_at_size(wide, narrow, size) }

  rival = if wide.allows_size(size) { wide } else { narrow }
  var address = Address()
  for i in 0..size {
    address.push(segment.unlikeliest_word(rival.at(size, i), narrow.at(size, i)))
  }

  address
}

proof fn covered_addresses_match(wide: Pattern, narrow: Pattern, address: Address) {
  require every size in 0..settled_size(wide, narrow) + 1 { covers_at_size(wide, narrow, size) }
  require matches(narrow, address)
  claim matches(wide, address)

  size = min(address.size, settled_size(wide, narrow))
  prove covers_at_size(wide, narrow, size)
  prove every i in 0..address.size { segment.matches(wide.at(address.size, i), address[i]) } by {
    j = row.settled_index(wide, narrow, address.size, i)
    segment.covered_words_match(wide.at(size, j), narrow.at(size, j), address[i])
  }
}
