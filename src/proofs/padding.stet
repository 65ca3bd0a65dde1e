// Why a filling that makes a dot segment, or begins with "//", can give way to one that doesn't. No
// piece spells out such a word, so a hole touches it, and can add to it.
part of stencil

// The word runs from `start` to `end`.
spec fn is_changed_word(text: [u8], start: Int, end: Int) -> Bool {
  1 <= start <= end <= text.size
    and text[start - 1] == '/'
    and (end == text.size or text[end] == '/')
    and if start == end {
      start == 1 and end < text.size
    } else {
      end - start <= 2 and text[start] == '.' and text[end - 1] == '.'
    }
}

spec fn have_no_dots(pieces: [List<u8>]) -> Bool {
  pieces.size > 0
    and not pieces[pieces.size - 1].ends_with("/.")
    and not pieces[pieces.size - 1].ends_with("/..")
    and every piece in pieces { not piece.contains("/./") and not piece.contains("/../") }
}

proof fn word_can_be_padded(pieces: [List<u8>], text: [u8], start: Int, end: Int) {
  decreases pieces.size
  require can_spell(pieces, text), have_no_dots(pieces), is_changed_word(text, start, end)
  require start < end
    or (pieces.size > 1 and pieces[0].size > 0 and not pieces[0].starts_with("//"))
  claim can_spell(pieces, text[..start] + "...".bytes + text[start..])

  first = pieces[0]
  prove first.size <= end by {
    prove if first.size > end and end == start + 1 { appears_at(first, "/./", start - 1) }
    prove if first.size > end and end == start + 2 { appears_at(first, "/../", start - 1) }
  }

  longer = text[..start] + "...".bytes + text[start..]
  at = hole_end(pieces, text, first.size)
  if at < start {
    rest = text[at..]
    word_can_be_padded(pieces[1..], rest, start - at, end - at)
    prove longer[at..] == rest[..start - at] + "...".bytes + rest[start - at..]
  } else {
    prove longer[at + 3..] == text[at..]
  }
}

proof fn middle_word_can_be_padded(holes: Stencil, before: Address, word: [u8], after: Address) {
  require can_spell(holes.pieces, joined_path(before + [word] + after))
  claim can_spell(
    holes.pieces,
    joined_path(before + [shape.padded_word(word, before.size == 0 and after.size > 0)] + after),
  )

  if shape.is_kept(word, before.size == 0 and after.size > 0) { return }
  text = joined_path(before + [word] + after)
  start = joined_path(before).size + 1
  path_around(before, word, after)
  shape.path_begins_with_a_slash(after)
  word_can_be_padded(holes.pieces, text, start, start + word.size)
}

proof fn path_around(before: Address, word: [u8], after: Address) {
  claim joined_path(before + [word] + after)
    == joined_path(before) + "/".bytes + word + joined_path(after)
}

proof fn words_can_be_padded(holes: Stencil, address: Address, count: Int) {
  decreases count
  require can_spell(holes.pieces, joined_path(address)), 0 <= count <= address.size
  claim can_spell(holes.pieces, joined_path(shape.padded(address)[..count] + address[count..]))

  padded = shape.padded(address)
  if count == 0 { return }

  last = count - 1
  words_can_be_padded(holes, address, last)
  middle_word_can_be_padded(holes, padded[..last], address[last], address[count..])
}

proof fn shapes_decide(holes: Stencil, shapes: [Shape], served: Pattern) {
  require shape.are_shapes_of(shapes, served)
  claim holes.can_reach(served) == any steps in shapes { meet(steps, holes.pieces) }

  prove every steps in shapes {
    if meet(steps, holes.pieces) { holes.can_reach(served) }
  } by {
    meeting_reaches(holes, steps, served)
  }
}

proof fn meeting_reaches(holes: Stencil, steps: [Step], served: Pattern) {
  require shape.takes_only_paths_of(steps, served), meet(steps, holes.pieces)
  claim holes.can_reach(served)

  prove every spelled: Spelled {
    if is_shared(steps, holes.pieces, spelled) { holes.can_reach(served) }
  } by {
    prove every filled: Filled {
      if shape.is_nearly_served(served, spelled.text, filled) { holes.can_reach(served) }
    } by {
      words_can_be_padded(holes, filled.address, filled.address.size)
    }
  }
}
