// A pattern laid out byte by byte, slashes and all, for comparing it with text that may begin or
// end anywhere in a segment.
part proofs/steps, proofs/layout, proofs/linkable

import ./pattern { Address, Pattern, joined_path }
import ./segment { Cell, Segment }

// A run takes any number of bytes that suit its cell, and `anything` takes any text at all.
pub type Step = slash | one(Cell) | run(Cell) | anything
pub type Shape = List<Step>

fn Step.repeats(self) -> Bool { self is :run(_) | :anything }

fn Step.takes(self, byte: u8) -> Bool {
  match self {
    :slash => byte == '/'
    :one(cell) | :run(cell) => cell.accepts(byte)
    :anything => true
  }
}

// One shape has nothing in the pattern's gap, and another has some segments there. Either is left
// out if it spells something that a browser would change.
pub fn linkable_shapes(served: Pattern) -> List<Shape> {
  require is_regular(served)
  claim are_shapes_of(result, served)

  (head, tail) = (served.head.flat_map(steps_of), served.tail.flat_map(steps_of))
  prove pattern_steps(served, false) == head + tail
  prove pattern_steps(served, true) == head + [:slash, :anything] + tail
  var shapes = List<Shape>()
  if is_linkable_at_size(served, served.min_size()) { shapes.push(head + tail) }
  if served.gap is not none and is_linkable_at_size(served, served.min_size() + 1) {
    shapes.push(head + [:slash, :anything] + tail)
  }

  proof shapes_are_exact(shapes, served)
  shapes
}

// An address and a text of any length, which code might have no room for.
pub spec data Filled { address: Address }
pub spec data Spelled { text: List<u8> }

// Whether the pattern matches the address, and a browser would ask for just that address.
pub spec fn is_served(served: Pattern, filled: Filled) -> Bool {
  opaque
  pattern.takes(served, filled.address) and are_kept(filled.address)
}

spec fn are_kept(address: Address) -> Bool {
  every i in 0..address.size { is_kept(address[i], i == 0 and address.size > 1) }
}

// The same as `segment.is_linkable`, for a word of any length.
pub spec fn is_kept(word: [u8], is_leading: Bool) -> Bool {
  word != "." and word != ".." and not (is_leading and word.size == 0)
}

pub spec fn are_shapes_of(shapes: [Shape], served: Pattern) -> Bool {
  opaque
  miss_nothing = every filled: Filled {
    if is_served(served, filled) {
      any steps in shapes { accepts(steps, joined_path(filled.address)) }
    }
  }

  miss_nothing and every steps in shapes { takes_only_paths_of(steps, served) }
}

pub spec fn takes_only_paths_of(steps: [Step], served: Pattern) -> Bool {
  opaque
  every spelled: Spelled {
    if accepts(steps, spelled.text) {
      any filled: Filled { is_nearly_served(served, spelled.text, filled) }
    }
  }
}

// The path is served, once any words that a browser would change are made longer.
pub spec fn is_nearly_served(served: Pattern, path: [u8], filled: Filled) -> Bool {
  opaque
  joined_path(filled.address) == path and pattern.takes(served, padded(filled.address))
}

pub spec fn padded(address: Address) -> Address {
  opaque

  claim result.size == address.size
  claim every i in 0..address.size {
    result[i] == padded_word(address[i], i == 0 and address.size > 1)
  }

  claim are_kept(result)

  range_list(0, address.size).map(i => padded_word(address[i], i == 0 and address.size > 1))
}

pub spec fn padded_word(word: [u8], is_leading: Bool) -> [u8] {
  claim is_kept(result, is_leading)

  if is_kept(word, is_leading) { word } else { "...".bytes + word }
}

fn steps_of(piece: Segment) -> Shape {
  claim result == segment_steps(piece)

  gap: Shape = if piece.gap is some(cell) { [:run(cell)] } else { [] }
  [Step.slash]
    + piece.head.map(cell => Step.one(cell))
    + gap
    + piece.tail.map(cell => Step.one(cell))
}

fn is_linkable_at_size(served: Pattern, size: Int) -> Bool {
  require served.allows_size(size)

  every i in 0..size {
    not spells_unlinkable(served.at(size, i), is_leading: i == 0 and size > 1)
  }
}

fn spells_unlinkable(piece: Segment, is_leading: Bool) -> Bool {
  spells(piece, ".") or spells(piece, "..") or (is_leading and spells(piece, ""))
}

fn spells(piece: Segment, word: [u8]) -> Bool {
  piece.gap is none
    and piece.tail.is_empty()
    and piece.head.size == word.size
    and every i in 0..word.size { piece.head[i] is :exactly(byte) and byte == word[i] }
}

// This holds for every pattern that can be written. Its gap takes anything, and no blank is limited
// to words that a browser would change.
fn is_regular(served: Pattern) -> Bool {
  if served.gap is some(gap) and not is_anything(gap) { return false }
  served.head.all(can_be_padded) and served.tail.all(can_be_padded)
}

fn is_anything(piece: Segment) -> Bool { piece.min_size() == 0 and piece.gap is some(:any_byte) }

fn can_be_padded(piece: Segment) -> Bool {
  can_swap(piece, "", "...") and can_swap(piece, ".", "....") and can_swap(piece, "..", ".....")
}

fn can_swap(piece: Segment, word: [u8], longer: [u8]) -> Bool {
  not segment.matches(piece, word) or spells(piece, word) or segment.matches(piece, longer)
}

// Whether the first steps can take all of `text`, and leave the last `left` for what comes after
// it. A step that repeats may take some of the text and still be left.
pub spec fn leaves(steps: [Step], text: [u8], left: Int) -> Bool {
  decreases steps.size + text.size
  claim if result { 0 <= left <= steps.size }

  if text.size == 0 and steps.size == left { return true }
  step = steps.first() else return false
  if step.repeats() and leaves(steps[1..], text, left) { return true }
  text.size > 0 and step.takes(text[0]) and leaves(after_a_byte(steps), text[1..], left)
}

spec fn after_a_byte(steps: [Step]) -> [Step] {
  require steps.size > 0

  if steps[0].repeats() { steps } else { steps[1..] }
}

pub spec fn accepts(steps: [Step], text: [u8]) -> Bool { leaves(steps, text, 0) }

pub spec fn leaves_between(steps: [Step], text: [u8], fewest: Int, most: Int) -> Bool {
  any left in fewest..most + 1 { leaves(steps, text, left) }
}

pub inline fn can_take(steps: [Step], text: [u8], fewest: Size, most: Size) -> Bool {
  require fewest <= most
  claim result == leaves_between(steps, text, fewest, most)

  // Nearly every try fails at its first byte, and this saves it a call.
  if steps.first() is some(step)
      and text.first() is some(byte)
      and not step.repeats()
      and not step.takes(byte) {
    return false
  }

  search(steps, text, fewest, most)
}

fn search(steps: [Step], text: [u8], fewest: Size, most: Size) -> Bool {
  require fewest <= most
  claim result == leaves_between(steps, text, fewest, most)

  var at: Size = 0
  for i, byte in text {
    invariant every left in fewest..most + 1 {
      leaves(steps, text, left) == leaves(steps[at..], text[i..], left)
    }

    step = steps.get(at) else return false
    if step.repeats() {
      if can_take(steps[at + 1..], text[i..], fewest, most) { return true }
    } else {
      at += 1
    }

    if not step.takes(byte) { return false }
  }

  prove every left in fewest..most + 1 {
    leaves(steps, text, left)
      == (left <= steps.size - at and every i in at..steps.size - left { steps[i].repeats() })
  } by {
    only_repeats_take_nothing(steps[at..], left)
  }

  steps.size - at >= fewest and every i in at..steps.size - most { steps[i].repeats() }
}
