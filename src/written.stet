// Says which addresses a pattern matches, straight from its text. Only claims use this. It's what
// the parser and the comparisons are proved against, so it mustn't call them.
import ./notation { Kind, Notation }
import ./pattern { Address }

pub spec fn matches(notation: Notation, path: [u8], address: Address) -> Bool {
  pieces_match(notation, (path.strip_prefix("/") else path).parts('/'), address)
}

// Each piece takes one word. Any others have to come right after a catch-all's.
pub spec fn pieces_match(notation: Notation, pieces: [[u8]], address: Address) -> Bool {
  extra = address.size - pieces.size
  catch_all = pieces.find_where(piece => is_catch_all(notation, piece))
  if extra < 0 or (extra > 0 and catch_all is none) { return false }
  if any word in address { word.has('/') } { return false }

  every i in 0..pieces.size {
    is_after = catch_all is some(at) and at < i
    takes(notation, pieces[i], address[if is_after { i + extra } else { i }])
  }
}

pub spec fn is_catch_all(notation: Notation, piece: [u8]) -> Bool {
  opaque
  blank_in(notation, piece)?.kind is some(:catch_all | :catch_all_or_empty)
}

pub spec fn takes(notation: Notation, piece: [u8], word: [u8]) -> Bool {
  opaque
  blank = blank_in(notation, piece) else return word == piece
  start = blank.before.size
  end = word.size - blank.after.size
  if not (word.starts_with(blank.before) and word.ends_with(blank.after)) { return false }
  match blank.kind {
    :text | :catch_all => start < end
    :number => start < end and every i in start..end { word[i] is '0'..='9' }
    :catch_all_or_empty => start <= end
  }
}

spec data Blank { before: List<u8>, kind: Kind, after: List<u8> }

spec fn blank_in(notation: Notation, piece: [u8]) -> Blank? {
  (before, rest) = piece.cut(notation.form.open)
  (inside, after) = (try rest).cut(notation.form.close)
  (left, right) = inside.cut(':')
  kind = match right {
    none => Kind.text
    some(word) => try kind_named(notation, if notation.form.is_kind_first { left } else { word })
  }

  Blank { before, kind, after: try after }
}

// A proof's text has no limit on its size, so it can't be passed to `kinds.get`.
spec fn kind_named(notation: Notation, word: [u8]) -> Kind? {
  name = try notation.kinds.keys().first_where(known => known == word)
  notation.kinds.get(name)
}
