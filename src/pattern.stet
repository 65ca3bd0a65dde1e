// Compares address patterns, segment by segment. A catch-all blank is a pattern's gap.
import ./row { Row, settled_size }
import ./segment { Segment }

pub type Pattern = Row<Segment>

// The words that follow each slash: "/bills/" is ["bills", ""].
pub type Address = List<List<u8>>

pub fn matches(pattern: Pattern, address: Address) -> Bool {
  pattern.allows_size(address.size)
    and every i in 0..address.size { segment.matches(pattern.at(address.size, i), address[i]) }
}

fn example_of_size(a: Pattern, b: Pattern, size: Size) -> Address? {
  claim if result is some(address) { matches(a, address) and matches(b, address) }
  claim if result is none { not meet_at_size(a, b, size) }

  if not (a.allows_size(size) and b.allows_size(size)) { return none }

  var address = Address()
  for i in 0..size {
    address.push(try segment.example(a.at(size, i), b.at(size, i)))
  }

  address
}

// An address that matches both patterns, with as few segments as possible.
pub fn example(a: Pattern, b: Pattern) -> Address? {
  claim if result is some(address) { matches(a, address) and matches(b, address) }
  claim if result is none { not overlap(a, b) }

  for size in max(a.min_size(), b.min_size())..settled_size(a, b) + 1 {
    if example_of_size(a, b, size) is some(address) { return address }
  }

  none
}

pub spec fn overlap(a: Pattern, b: Pattern) -> Bool {
  any address: Address { matches(a, address) and matches(b, address) }
}

spec fn meet_at_size(a: Pattern, b: Pattern, size: Size) -> Bool {
  a.allows_size(size)
    and b.allows_size(size)
    and every i in 0..size { segment.overlap(a.at(size, i), b.at(size, i)) }
}

fn covers_at_size(wide: Pattern, narrow: Pattern, size: Int) -> Bool {
  if not narrow.allows_size(size) { return true }
  wide.allows_size(size)
    and every i in 0..size { segment.covers(wide.at(size, i), narrow.at(size, i)) }
}

// Whether `wide` matches every address that `narrow` does.
pub fn covers(wide: Pattern, narrow: Pattern) -> Bool {
  every size in 0..settled_size(wide, narrow) + 1 { covers_at_size(wide, narrow, size) }
}

pub proof fn covered_addresses_match(wide: Pattern, narrow: Pattern, address: Address) {
  require covers(wide, narrow), matches(narrow, address)
  claim matches(wide, address)

  size = min(address.size, settled_size(wide, narrow))
  prove covers_at_size(wide, narrow, size)
  prove every i in 0..address.size { segment.matches(wide.at(address.size, i), address[i]) } by {
    j = row.settled_index(wide, narrow, address.size, i)
    segment.covered_words_match(wide.at(size, j), narrow.at(size, j), address[i])
  }
}
