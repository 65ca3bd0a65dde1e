// A path with holes, each of which may be filled with any text.
part proofs/fits, proofs/padding

import ./pattern { Address, Pattern, joined_path }
import ./shape { Filled, Shape, Spelled, Step, can_take }

// The decoded text around the holes. There's a hole between each piece and the next.
pub data Stencil { pieces: List<List<u8>> }
  where pieces.size >= 2 and pieces[0].starts_with("/") and is_left_alone(pieces)

// Returns none if a browser would change the path, whatever fills its holes.
pub fn of(pieces: [List<u8>]) -> Stencil? {
  require pieces.size >= 2, pieces[0].starts_with("/")

  if is_left_alone(pieces) { Stencil { pieces } } else { none }
}

fn is_left_alone(pieces: [List<u8>]) -> Bool {
  require pieces.size > 0

  end = pieces[pieces.size - 1]
  has_dots = end.ends_with("/.")
    or end.ends_with("/..")
    or pieces.any(piece => piece.contains("/./") or piece.contains("/../"))
  not has_dots and not pieces[0].starts_with("//")
}

// Whether some filling of the holes matches the pattern.
pub spec fn Stencil.can_reach(self, served: Pattern) -> Bool {
  opaque
  any filled: Filled {
    can_spell(@pieces, joined_path(filled.address)) and shape.is_served(served, filled)
  }
}

// Whether `text` is the pieces in order, with anything between them.
pub spec fn can_spell(pieces: [List<u8>], text: [u8]) -> Bool {
  decreases pieces.size

  first = pieces.first() else return false
  if pieces.size == 1 { return text == first }
  text.starts_with(first)
    and any at in first.size..text.size + 1 { can_spell(pieces[1..], text[at..]) }
}

pub fn Stencil.fits_any(self, shapes: [Shape]) -> Bool {
  claim every served: Pattern {
    if shape.are_shapes_of(shapes, served) { result == @can_reach(served) }
  } by {
    shapes_decide(self, shapes, served)
  }

  shapes.any(steps => @fits(steps))
}

// Whether the steps take some filling of the holes.
spec fn meet(steps: [Step], pieces: [List<u8>]) -> Bool {
  any spelled: Spelled { is_shared(steps, pieces, spelled) }
}

spec fn is_shared(steps: [Step], pieces: [List<u8>], spelled: Spelled) -> Bool {
  opaque
  can_spell(pieces, spelled.text) and shape.accepts(steps, spelled.text)
}

// A hole can stand for any steps. So, from the end, each piece is put as late as it can go.
fn Stencil.fits(self, steps: [Step]) -> Bool {
  claim result == meet(steps, @pieces)

  proof first_piece_is_taken(steps, @pieces)

  // This rules out most pages quickly.
  if not can_take(steps, @pieces[0], 0, steps.size) { return false }

  var needed: Size = 0
  for i in reverse 1..@pieces.size {
    invariant if i == @pieces.size { needed == 0 } else { is_fewest(steps, @pieces[i..], needed) }

    most = if i == @pieces.size - 1 { 0 } else { steps.size }
    prove every count in 0..steps.size + 1 {
      meet(ending(steps, count), @pieces[i..])
        == shape.leaves_between(ending(steps, count), @pieces[i], needed, most)
    } by {
      if i < @pieces.size - 1 { earlier_piece(steps, @pieces[i..], needed, count) }
    }

    proof later_pieces_are_taken(steps, @pieces, i)
    needed = steps_needed(steps, @pieces[i], needed, most) else return false
  }

  proof earlier_piece(steps, @pieces, needed, steps.size)
  can_take(steps, @pieces[0], needed, steps.size)
}

// The smallest number of final steps that can take the piece.
fn steps_needed(steps: [Step], piece: [u8], fewest: Size, most: Size) -> Size? {
  require fewest <= most
  claim if result is some(count) {
    count <= steps.size and shape.leaves_between(ending(steps, count), piece, fewest, most)
  }

  claim every count in 0..(result else (steps.size + 1)) {
    not shape.leaves_between(ending(steps, count), piece, fewest, most)
  }

  for count in fewest..steps.size + 1 {
    if can_take(steps[steps.size - count..], piece, fewest, most) { return count }
  }

  none
}

spec fn ending(steps: [Step], count: Int) -> [Step] {
  opaque

  require 0 <= count <= steps.size

  steps[steps.size - count..]
}
