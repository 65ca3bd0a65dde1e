// Compares the parts of patterns that stand between two slashes.
import ./row { Row, settled_size, settled_size_of_three }

// A slash would end the segment, so no cell accepts one.
type WordByte = u8 where it != '/'

pub type Cell = exactly(WordByte) | digit | any_byte
pub type Segment = Row<Cell>

pub fn literal(word: [u8]) -> Segment {
  claim every other: List<u8> { matches(result, other) == (other == word) }

  Row { head: exact_cells(word), gap: none, tail: [] }
}

// One or more of `cell`, between two literal texts.
pub fn blank(cell: Cell, before: [u8] = "", after: [u8] = "") -> Segment {
  claim every word: List<u8> {
    matches(result, word)
      == (word.size > before.size + after.size
        and word.starts_with(before)
        and word.ends_with(after)
        and every i in before.size..word.size - after.size { cell.accepts(word[i]) })
  }

  Row { head: exact_cells(before) + [cell], gap: cell, tail: exact_cells(after) }
}

// Matches every word, even an empty one.
pub fn anything() -> Segment {
  claim every word: List<u8> { word.has('/') or matches(result, word) }

  Row { head: [], gap: Cell.any_byte, tail: [] }
}

fn exact_cells(word: [u8]) -> List<Cell> {
  require not word.has('/')

  word.map(byte => Cell.exactly(byte))
}

pub fn Cell.accepts(self, byte: u8) -> Bool {
  match self {
    :exactly(wanted) => byte == wanted
    :digit => '0' <= byte <= '9'
    :any_byte => byte != '/'
  }
}

pub fn matches(segment: Segment, word: [u8]) -> Bool {
  claim if result { not word.has('/') }

  segment.allows_size(word.size)
    and every i in 0..word.size { segment.at(word.size, i).accepts(word[i]) }
}

// The same as `matches`, for a word of any length.
pub spec fn takes(segment: Segment, word: [u8]) -> Bool {
  row.holds(segment, word, (cell, byte) => cell.accepts(byte))
}

// If any byte suits both cells, this one does.
table likeliest_byte(a: Cell, b: Cell) -> u8 {
  :exactly(byte) | _              => byte
  _              | :exactly(byte) => byte
  :any_byte      | :any_byte      => 'x'
  _              | _              => '1'
}

fn cells_meet(a: Cell, b: Cell) -> Bool {
  byte = likeliest_byte(a, b)
  a.accepts(byte) and b.accepts(byte)
}

fn meet_at_size(a: Segment, b: Segment, size: Int) -> Bool {
  a.allows_size(size)
    and b.allows_size(size)
    and every i in 0..size { cells_meet(a.at(size, i), b.at(size, i)) }
}

// Whether a browser leaves the word alone. It resolves dots, and takes what follows a leading "//"
// for a host. A word is leading if it's the first of several.
pub fn is_linkable(word: [u8], is_leading: Bool) -> Bool {
  word != "." and word != ".." and not (is_leading and word.is_empty())
}

// Every word of this size or more is linkable.
const linkable_size = 3

// The shortest linkable word that matches both segments, or else any word that does.
pub fn example(a: Segment, b: Segment, is_leading: Bool = false) -> List<u8>? {
  claim if result is some(word) { matches(a, word) and matches(b, word) }
  claim if result is none { not overlap(a, b) }
  claim if result is some(word) and not is_linkable(word, is_leading) {
    every other: List<u8> {
      if matches(a, other) and matches(b, other) { not is_linkable(other, is_leading) }
    }
  }

  largest = max(settled_size(a, b), linkable_size)

  // No larger size needs to be tried.
  prove every word: List<u8> {
    if matches(a, word) and matches(b, word) { meet_at_size(a, b, min(word.size, largest)) }
  } by {
    small_sizes_suffice(a, b, word, largest)  // A longer word can be cut down to this size.
  }

  var fallback: List<u8>? = none
  for size in max(a.min_size(), b.min_size())..largest + 1 {
    invariant every passed: List<u8> {
      if matches(a, passed) and matches(b, passed) and min(passed.size, largest) < size {
        fallback is not none and not is_linkable(passed, is_leading)
      }
    }

    if not meet_at_size(a, b, size) { continue }
    word = List.filled_by(size, i => likeliest_byte(a.at(size, i), b.at(size, i)))
    if is_linkable(word, is_leading) { return word }
    fallback = word
  }

  fallback
}

pub spec fn overlap(a: Segment, b: Segment) -> Bool {
  any word: List<u8> { matches(a, word) and matches(b, word) }
}

// A longer word that both segments match still matches with its middle cut out.
proof fn small_sizes_suffice(a: Segment, b: Segment, word: List<u8>, largest: Int) {
  require largest >= settled_size(a, b)
  claim if matches(a, word) and matches(b, word) { meet_at_size(a, b, min(word.size, largest)) }
}

table cell_covers(wide: Cell, narrow: Cell) -> Bool {
  _         | :exactly(byte) => wide.accepts(byte)
  :any_byte | _              => true
  :digit    | :digit         => true
  _         | _              => false
}

// Of two cells that meet, one accepts just the bytes that both do.
fn narrower(a: Cell, b: Cell) -> Cell {
  if cell_covers(a, b) { b } else { a }
}

fn covers_at_size(wide: Segment, a: Segment, b: Segment, size: Int) -> Bool {
  if not meet_at_size(a, b, size) { return true }
  wide.allows_size(size) and every i in 0..size {
    cell_covers(wide.at(size, i), narrower(a.at(size, i), b.at(size, i)))
  }
}

// Whether `wide` matches every word that `a` and `b` share.
pub spec fn covers(wide: Segment, a: Segment, b: Segment) -> Bool {
  every word: List<u8> {
    if matches(a, word) and matches(b, word) { matches(wide, word) }
  }
}

// `narrow` accepts this byte. If it accepts any that `wide` doesn't, this is one.
table unlikeliest_byte(wide: Cell, narrow: Cell) -> u8 {
  _             | :exactly(byte) => byte
  :exactly('1') | :digit         => '2'
  _             | :digit         => '1'
  :exactly('x') | :any_byte      => 'y'
  _             | :any_byte      => 'x'
}

// A word that `a` and `b` share and `wide` doesn't match.
pub fn uncovered_word(wide: Segment, a: Segment, b: Segment) -> List<u8>? {
  claim if result is some(word) {
    matches(a, word) and matches(b, word) and not matches(wide, word)
  }

  claim if result is none { covers(wide, a, b) }

  for size in 0..settled_size_of_three(wide, a, b) + 1 {
    if not covers_at_size(wide, a, b, size) { return unlikeliest_of_size(wide, a, b, size) }
  }

  prove every word: List<u8> {
    if matches(a, word) and matches(b, word) { matches(wide, word) }
  } by {
    covered_words_match(wide, a, b, word)
  }

  none
}

fn unlikeliest_of_size(wide: Segment, a: Segment, b: Segment, size: Size) -> List<u8> {
  require meet_at_size(a, b, size)
  claim matches(a, result) and matches(b, result)
  claim if matches(wide, result) { covers_at_size(wide, a, b, size) }

  rival = if wide.allows_size(size) { wide } else { a }
  List.filled_by(
    size,
    i => unlikeliest_byte(rival.at(size, i), narrower(a.at(size, i), b.at(size, i))),
  )
}

proof fn covered_words_match(wide: Segment, a: Segment, b: Segment, word: List<u8>) {
  require every size in 0..settled_size_of_three(wide, a, b) + 1 {
    covers_at_size(wide, a, b, size)
  }

  require matches(a, word), matches(b, word)
  claim matches(wide, word)

  size = min(word.size, settled_size_of_three(wide, a, b))
  small_sizes_suffice(a, b, word, settled_size_of_three(wide, a, b))
  prove covers_at_size(wide, a, b, size)
  prove every i in 0..word.size { wide.at(word.size, i).accepts(word[i]) } by {
    j = row.settled_index(wide, a, b, word.size, i)
    prove cell_covers(wide.at(size, j), narrower(a.at(size, j), b.at(size, j)))
  }
}

// Words of the segment. For any other word, one of these matches none but the same rivals.
pub fn samples(segment: Segment, rivals: [Segment]) -> List<List<u8>> {
  row.samples(
    segment,
    rivals,
    (cell, _) => cell.telling_bytes(),
    (cell, byte) => cell.accepts(byte),
  )
}

fn Cell.telling_bytes(self) -> List<u8> {
  match self {
    :exactly(byte) => [byte]
    :digit => copy "0123456789".bytes
    :any_byte => [0xff]  // No text has this byte, so it stands for one that no pattern spells out.
  }
}
