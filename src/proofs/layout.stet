// Why a pattern's shapes take just the paths of its addresses.
part of shape

spec fn ones(cells: [Cell]) -> [Step] { cells.map(cell => Step.one(cell)) }

spec fn run_of(gap: Cell?) -> [Step] {
  if gap is some(cell) { [Step.run(cell)] } else { [] }
}

spec fn segment_steps(piece: Segment) -> [Step] {
  opaque
  [Step.slash] + ones(piece.head) + run_of(piece.gap) + ones(piece.tail)
}

spec fn row_steps(pieces: [Segment]) -> [Step] { pieces.flat_map(piece => segment_steps(piece)) }

spec fn gap_steps(is_filled: Bool) -> [Step] {
  if is_filled { [Step.slash, Step.anything] } else { [] }
}

spec fn pattern_steps(served: Pattern, is_filled: Bool) -> [Step] {
  opaque
  row_steps(served.head) + gap_steps(is_filled) + row_steps(served.tail)
}

// Where the text passes from `a` to `b`, and from `b` to `c`.
spec fn borders(a: [Step], b: [Step], c: [Step], text: [u8]) -> (Int, Int) {
  opaque

  require accepts(a + b + c, text)
  claim 0 <= result.0 <= result.1 <= text.size
  claim accepts(a, text[..result.0])
    and accepts(b, text[result.0..result.1])
    and accepts(c, text[result.1..])

  end = taken_by_first(a + b, c, text)
  start = taken_by_first(a, b, text[..end])
  prove text[..end][..start] == text[..start] and text[..end][start..] == text[start..end]
  (start, end)
}

proof fn ones_take_a_byte_each(cells: [Cell], text: [u8]) {
  decreases cells.size
  claim accepts(ones(cells), text)
    == (text.size == cells.size and every i in 0..cells.size { cells[i].accepts(text[i]) })

  if cells.size > 0 and text.size > 0 { ones_take_a_byte_each(cells[1..], text[1..]) }
}

proof fn repeat_takes_many(step: Step, text: [u8]) {
  decreases text.size
  require step.repeats()
  claim accepts([step], text) == every byte in text { step.takes(byte) }

  if text.size > 0 { repeat_takes_many(step, text[1..]) }
}

proof fn run_takes_the_gap(gap: Cell?, text: [u8]) {
  claim accepts(run_of(gap), text)
    == every byte in text { gap is some(cell) and cell.accepts(byte) }
}

proof fn segment_is_laid_out(piece: Segment, text: [u8]) {
  claim accepts(segment_steps(piece), text)
    == (text.starts_with("/") and segment.takes(piece, text[1..]))

  inner = ones(piece.head) + run_of(piece.gap) + ones(piece.tail)
  if text.size > 0 {
    if segment.takes(piece, text[1..]) { word_is_accepted(piece, text[1..]) }
    if accepts(inner, text[1..]) { word_is_taken(piece, text[1..]) }
  }
}

proof fn word_is_accepted(piece: Segment, word: [u8]) {
  require segment.takes(piece, word)
  claim accepts(ones(piece.head) + run_of(piece.gap) + ones(piece.tail), word)

  (start, end) = (piece.head.size, word.size - piece.tail.size)
  ones_take_a_byte_each(piece.head, word[..start])
  run_takes_the_gap(piece.gap, word[start..end])
  steps_join(
    ones(piece.head) + run_of(piece.gap),
    word[..start] + word[start..end],
    ones(piece.tail),
    word[end..],
  )
}

proof fn word_is_taken(piece: Segment, word: [u8]) {
  require accepts(ones(piece.head) + run_of(piece.gap) + ones(piece.tail), word)
  claim segment.takes(piece, word)

  (start, end) = borders(ones(piece.head), run_of(piece.gap), ones(piece.tail), word)
  ones_take_a_byte_each(piece.head, word[..start])
  run_takes_the_gap(piece.gap, word[start..end])
  ones_take_a_byte_each(piece.tail, word[end..])
}

pub proof fn paths_join(a: Address, b: Address) {
  claim joined_path(a + b) == joined_path(a) + joined_path(b)
}

proof fn row_is_accepted(pieces: [Segment], words: Address) {
  decreases pieces.size
  require words.size == pieces.size, every i in 0..words.size { segment.takes(pieces[i], words[i]) }
  claim accepts(row_steps(pieces), joined_path(words))

  if pieces.size == 0 { return }
  last = pieces.size - 1
  row_is_accepted(pieces[..last], words[..last])
  text = "/".bytes + words[last]
  segment_is_laid_out(pieces[last], text)
  steps_join(
    row_steps(pieces[..last]),
    joined_path(words[..last]),
    segment_steps(pieces[last]),
    text,
  )
}

spec fn row_words(pieces: [Segment], text: [u8]) -> Address {
  decreases pieces.size
  require accepts(row_steps(pieces), text)
  claim result.size == pieces.size and joined_path(result) == text
  claim every i in 0..result.size { segment.takes(pieces[i], result[i]) }

  if pieces.size == 0 { return [] }
  last = pieces.size - 1
  prove row_steps(pieces) == row_steps(pieces[..last]) + segment_steps(pieces[last])
  at = taken_by_first(row_steps(pieces[..last]), segment_steps(pieces[last]), text)
  proof segment_is_laid_out(pieces[last], text[at..])
  (earlier, word) = (row_words(pieces[..last], text[..at]), text[at..][1..])
  proof paths_join(earlier, [word])
  prove joined_path([word]) == text[at..]
  earlier + [word]
}

proof fn gap_is_laid_out(is_filled: Bool, text: [u8]) {
  claim accepts(gap_steps(is_filled), text)
    == if is_filled { text.starts_with("/") } else { text.size == 0 }

  if text.size > 0 { repeat_takes_many(:anything, text[1..]) }
}

pub proof fn path_begins_with_a_slash(words: Address) {
  claim if words.size > 0 {
    joined_path(words).starts_with("/")
  } else {
    joined_path(words).size == 0
  }
}

spec fn gap_words(text: [u8]) -> Address {
  decreases text.size
  require text.size == 0 or text[0] == '/'
  claim joined_path(result) == text and (result.size > 0) == (text.size > 0)
  claim every word in result { not word.has('/') }

  if text.size == 0 { return [] }
  end = 1 + text[1..].find_or_end('/')
  (word, later) = (text[1..end], gap_words(text[end..]))
  proof paths_join([word], later)
  prove joined_path([word]) == text[..end]
  [word] + later
}

proof fn address_is_accepted(served: Pattern, address: Address) {
  require pattern.takes(served, address)
  claim accepts(pattern_steps(served, address.size > served.min_size()), joined_path(address))

  (start, end) = (served.head.size, address.size - served.tail.size)
  (head, middle, tail) = (address[..start], address[start..end], address[end..])
  row_is_accepted(served.head, head)
  path_begins_with_a_slash(middle)
  gap_is_laid_out(start < end, joined_path(middle))
  steps_join(
    row_steps(served.head) + gap_steps(start < end),
    joined_path(head + middle),
    row_steps(served.tail),
    joined_path(tail),
  )
}

spec fn address_in(served: Pattern, is_filled: Bool, text: [u8]) -> Address {
  opaque

  require accepts(pattern_steps(served, is_filled), text)
  require if is_filled { served.gap is some(gap) and is_anything(gap) }
  claim joined_path(result) == text and (result.size > served.min_size()) == is_filled
  claim pattern.takes(served, result)

  (start, end) = borders(row_steps(served.head), gap_steps(is_filled), row_steps(served.tail), text)
  proof gap_is_laid_out(is_filled, text[start..end])
  head = row_words(served.head, text[..start])
  middle = gap_words(text[start..end])
  tail = row_words(served.tail, text[end..])
  prove every word in middle { served.gap is some(gap) and segment.takes(gap, word) }
  proof paths_join(head, middle)
  proof paths_join(head + middle, tail)
  prove text[..start] + text[start..end] + text[end..] == text
  head + middle + tail
}
