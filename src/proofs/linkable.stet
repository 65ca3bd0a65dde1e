// Why a shape is left out just if a browser would change every address that it takes.
part of shape

spec fn has_shape(served: Pattern, is_filled: Bool) -> Bool {
  opaque
  (served.gap is not none or not is_filled)
    and is_linkable_at_size(served, served.min_size() + if is_filled { 1 } else { 0 })
}

proof fn padded_word_is_taken(piece: Segment, word: [u8], is_leading: Bool) {
  require segment.takes(piece, word),
    is_anything(piece) or (can_be_padded(piece) and not spells_unlinkable(piece, is_leading))
  claim segment.takes(piece, padded_word(word, is_leading))
}

proof fn kept_address_has_a_shape(served: Pattern, address: Address) {
  require is_regular(served), pattern.takes(served, address), are_kept(address)
  claim has_shape(served, address.size > served.min_size())
}

proof fn padded_address_is_taken(served: Pattern, address: Address) {
  require is_regular(served),
    pattern.takes(served, address),
    has_shape(served, address.size > served.min_size())
  claim pattern.takes(served, padded(address))

  (start, end) = (served.head.size, address.size - served.tail.size)
  prove every i in 0..start { segment.takes(served.head[i], padded(address)[i]) } by {
    padded_word_is_taken(served.head[i], address[i], i == 0 and address.size > 1)
  }

  prove every i in end..address.size { segment.takes(served.tail[i - end], padded(address)[i]) }
}

proof fn shapes_are_exact(shapes: [Shape], served: Pattern) {
  require is_regular(served)
  require every is_filled: Bool {
    if has_shape(served, is_filled) { shapes.has(pattern_steps(served, is_filled)) }
  }

  require every steps in shapes {
    any is_filled: Bool {
      has_shape(served, is_filled) and steps == pattern_steps(served, is_filled)
    }
  }

  claim are_shapes_of(shapes, served)

  prove every filled: Filled {
    if is_served(served, filled) {
      any steps in shapes { accepts(steps, joined_path(filled.address)) }
    }
  } by {
    kept_address_has_a_shape(served, filled.address)
    address_is_accepted(served, filled.address)
  }

  // Each shape is one of two.
  prove every steps in shapes { takes_only_paths_of(steps, served) } by {
    if has_shape(served, true) { shape_takes_only_paths(served, true) }
    if has_shape(served, false) { shape_takes_only_paths(served, false) }  // The other of the two.
  }
}

proof fn shape_takes_only_paths(served: Pattern, is_filled: Bool) {
  require is_regular(served), has_shape(served, is_filled)
  claim takes_only_paths_of(pattern_steps(served, is_filled), served)

  prove every spelled: Spelled {
    if accepts(pattern_steps(served, is_filled), spelled.text) {
      any filled: Filled { is_nearly_served(served, spelled.text, filled) }
    }
  } by {
    address = address_in(served, is_filled, spelled.text)
    padded_address_is_taken(served, address)
  }
}
