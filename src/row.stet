// The shape that patterns have at both of their levels. An address pattern is a row of segments,
// and a segment is a row of characters.

// A fixed start and end, with any number of copies of `gap` between them, if there is one.
pub data Row<T> { head: List<T>, gap: T?, tail: List<T> }

pub fn Row.min_size(self) -> Int { @head.size + @tail.size }

pub fn Row.allows_size(self, size: Int) -> Bool {
  if @gap is none { size == @min_size() } else { size >= @min_size() }
}

// The item at `index`, when the row is stretched to `size` items.
pub fn Row.at(self, size: Int, index: Int) -> read T {
  require @allows_size(size), 0 <= index < size

  if index < @head.size { return @head[index] }
  if size - index <= @tail.size { return @tail[@tail.size - (size - index)] }
  @gap else panic("only a row with a gap is stretched")
}

// At this size, both heads are clear of both tails. Stretching the two rows further only repeats
// the pair of items in the middle, so a comparison needn't try larger sizes.
pub fn settled_size<T>(a: Row<T>, b: Row<T>) -> Int {
  max(a.head.size, b.head.size) + 1 + max(a.tail.size, b.tail.size)
}

// Where the pair of items at `index` goes, when rows of `size` items shrink to their settled size.
pub spec fn settled_index<T>(a: Row<T>, b: Row<T>, size: Int, index: Int) -> Int {
  middle = max(a.head.size, b.head.size)
  excess = max(size - settled_size(a, b), 0)
  if index <= middle { index } else { max(index - excess, middle) }
}
