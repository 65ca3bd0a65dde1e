// The shape that patterns have at both of their levels. An address pattern is a row of segments,
// and a segment is a row of characters.

// A fixed start and end, with any number of copies of `gap` between them, if there is one.
pub data Row<T> { head: List<T>, gap: T?, tail: List<T> }

pub fn Row.min_size(self) -> Int { @head.size + @tail.size }

pub fn Row.allows_size(self, size: Int) -> Bool {
  if @gap is none { size == @min_size() } else { size >= @min_size() }
}

// The item at `index`, when the row is stretched to `size` items.
pub fn Row.at(self, size: Int, index: Int) -> read T {
  require @allows_size(size), 0 <= index < size

  if index < @head.size { return @head[index] }
  if size - index <= @tail.size { return @tail[@tail.size - (size - index)] }
  @gap else panic("only a row with a gap is stretched")
}

// Whether the values line up with the row, and each suits the item in its place.
pub spec fn holds<T, W: Exact>(row: Row<T>, values: [W], suits: fn(T, W) -> Bool) -> Bool {
  tail_start = values.size - row.tail.size
  row.head.size <= tail_start
    and every i in 0..row.head.size { suits(row.head[i], values[i]) }
    and every i in row.head.size..tail_start { row.gap is some(item) and suits(item, values[i]) }
    and every i in tail_start..values.size { suits(row.tail[i - tail_start], values[i]) }
}

// At this size, both heads are clear of both tails. Stretching the two rows further only repeats
// the pair of items in the middle, so a comparison needn't try larger sizes.
pub fn settled_size<T>(a: Row<T>, b: Row<T>) -> Int {
  max(a.head.size, b.head.size) + 1 + max(a.tail.size, b.tail.size)
}

pub fn settled_size_of_three<T>(a: Row<T>, b: Row<T>, c: Row<T>) -> Int {
  max(a.head.size, max(b.head.size, c.head.size))
    + 1
    + max(a.tail.size, max(b.tail.size, c.tail.size))
}

// Where the items at `index` go, when three rows of `size` items shrink to their settled size.
pub spec fn settled_index<T>(a: Row<T>, b: Row<T>, c: Row<T>, size: Int, index: Int) -> Int {
  middle = max(a.head.size, max(b.head.size, c.head.size))
  excess = max(size - settled_size_of_three(a, b, c), 0)
  if index <= middle { index } else { max(index - excess, middle) }
}

// Ways to fill in a row, one for each set of its rivals that would match too. `choices` gives
// what's worth trying for one item, given the rivals' items in the same place.
pub fn samples<T: Copy, W: Copy + Owned>(
  row: Row<T>,
  rivals: [Row<T>],
  choices: fn(T, [T]) -> List<W>,
  accepts: fn(T, W) -> Bool,
) -> List<List<W>> {
  longest_head =
    (rivals.map(rival => rival.head.size) + [row.head.size]).max() else panic("it has one")
  longest_tail =
    (rivals.map(rival => rival.tail.size) + [row.tail.size]).max() else panic("it has one")

  // These are keyed by the positions of the rivals that still match.
  var found = Map<List<Int>, List<W>>()
  for size in row.min_size()..=longest_head + 1 + longest_tail {
    if not row.allows_size(size) { break }
    fitting = List.filled_by(rivals.size, at => at).filter(at => rivals[at].allows_size(size))
    var starts = Map<List<Int>, List<W>>()
    starts[fitting] = []
    for i in 0..size {
      for matching, start in replace(edit starts, Map()) {
        for choice in choices(row.at(size, i), matching.map(at => copy rivals[at].at(size, i))) {
          starts[matching.filter(at => accepts(rivals[at].at(size, i), choice))] = start + [choice]
        }
      }
    }

    for matching, sample in starts { found[matching] = sample }
  }

  found.values()
}
