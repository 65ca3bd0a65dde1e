// Why it's enough to put each piece as late as it can go.
part of stencil

spec fn is_fewest(steps: [Step], pieces: [List<u8>], count: Int) -> Bool {
  0 <= count <= steps.size
    and meet(ending(steps, count), pieces)
    and every fewer in 0..count { not meet(ending(steps, fewer), pieces) }
}

proof fn meet_at(steps: [Step], pieces: [List<u8>], text: [u8]) {
  require can_spell(pieces, text), shape.accepts(steps, text)
  claim meet(steps, pieces)
}

proof fn earlier_piece(steps: [Step], pieces: [List<u8>], needed: Int, count: Int) {
  require pieces.size > 1, is_fewest(steps, pieces[1..], needed), 0 <= count <= steps.size
  claim meet(ending(steps, count), pieces)
    == shape.leaves_between(ending(steps, count), pieces[0], needed, steps.size)

  used = ending(steps, count)
  prove every spelled: Spelled {
    if is_shared(used, pieces, spelled) {
      shape.leaves_between(used, pieces[0], needed, steps.size)
    }
  } by {
    (left, later) = around_hole(used, pieces, spelled.text)
    prove ending(used, later) == ending(steps, later)
  }

  prove every left in needed..steps.size + 1 {
    if shape.leaves(used, pieces[0], left) { meet(used, pieces) }
  } by {
    fill_hole(used, pieces, left, needed)
  }
}

// How many steps are left where the first hole begins, and where it ends.
spec fn around_hole(steps: [Step], pieces: [List<u8>], text: [u8]) -> (Int, Int) {
  require pieces.size > 1, can_spell(pieces, text), shape.accepts(steps, text)
  claim shape.leaves(steps, pieces[0], result.0) and 0 <= result.1 <= result.0
  claim meet(ending(steps, result.1), pieces[1..])

  (start, end) = (pieces[0].size, hole_end(pieces, text, pieces[0].size))
  left = shape.left_after(steps, text, start)
  later = shape.left_after(ending(steps, left), text[start..], end - start)
  prove text[start..][end - start..] == text[end..]
  prove ending(steps, left)[left - later..] == ending(steps, later)
  proof meet_at(ending(steps, later), pieces[1..], text[end..])
  prove text[..start] == pieces[0]
  (left, later)
}

spec fn hole_end(pieces: [List<u8>], text: [u8], from: Int) -> Int {
  decreases text.size - from
  require pieces.size > 1, from >= 0
  require any at in from..text.size + 1 { can_spell(pieces[1..], text[at..]) }
  claim from <= result <= text.size and can_spell(pieces[1..], text[result..])

  if can_spell(pieces[1..], text[from..]) { from } else { hole_end(pieces, text, from + 1) }
}

proof fn fill_hole(steps: [Step], pieces: [List<u8>], left: Int, later: Int) {
  require pieces.size > 1, shape.leaves(steps, pieces[0], left), 0 <= later <= left
  require meet(ending(steps, later), pieces[1..])
  claim meet(steps, pieces)

  rest = ending(steps, left)
  filling = shape.filler(rest, later)
  prove every spelled: Spelled {
    if is_shared(ending(steps, later), pieces[1..], spelled) { meet(steps, pieces) }
  } by {
    shape.texts_join(rest, filling, later, spelled.text)
    shape.texts_join(steps, pieces[0], left, filling + spelled.text)
    text = pieces[0] + (filling + spelled.text)
    prove text[pieces[0].size + filling.size..] == spelled.text
  }
}

proof fn first_piece_is_taken(steps: [Step], pieces: [List<u8>]) {
  require pieces.size > 1
  claim if meet(steps, pieces) { shape.leaves_between(steps, pieces[0], 0, steps.size) }

  prove every spelled: Spelled {
    if is_shared(steps, pieces, spelled) { shape.leaves_between(steps, pieces[0], 0, steps.size) }
  } by {
    prove shape.leaves(steps, pieces[0], around_hole(steps, pieces, spelled.text).0)
  }
}

proof fn later_pieces_are_taken(steps: [Step], pieces: [List<u8>], from: Int) {
  require 0 <= from < pieces.size
  claim if meet(steps, pieces) {
    any count in 0..steps.size + 1 { meet(ending(steps, count), pieces[from..]) }
  }

  prove every spelled: Spelled {
    if is_shared(steps, pieces, spelled) {
      any count in 0..steps.size + 1 { meet(ending(steps, count), pieces[from..]) }
    }
  } by {
    prove meet(ending(steps, left_for(steps, pieces, spelled.text, from)), pieces[from..])
  }
}

// How many steps are left where a piece begins.
spec fn left_for(steps: [Step], pieces: [List<u8>], text: [u8], piece: Int) -> Int {
  decreases piece
  require 0 <= piece < pieces.size, can_spell(pieces, text), shape.accepts(steps, text)
  claim 0 <= result <= steps.size and meet(ending(steps, result), pieces[piece..])

  if piece == 0 {
    proof meet_at(steps, pieces, text)
    prove ending(steps, steps.size) == steps
    return steps.size
  }

  end = hole_end(pieces, text, pieces[0].size)
  rest = ending(steps, shape.left_after(steps, text, end))
  left = left_for(rest, pieces[1..], text[end..], piece - 1)
  prove ending(rest, left) == ending(steps, left) and pieces[1..][piece - 1..] == pieces[piece..]
  left
}
