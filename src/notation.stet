// Reads a pattern as the team writes it, such as /bills/<int:id>/<path:rest>.
import json { Json }
import ./pattern { Address, Pattern }
import ./row { Row }
import ./segment { Segment }
import ./written

pub table Form    | open: u8 | close: u8 | is_kind_first: Bool {
  angle_kind_name | '<'      | '>'       | true
  angle_name_kind | '<'      | '>'       | false
  brace_kind_name | '{'      | '}'       | true
  brace_name_kind | '{'      | '}'       | false
}

pub Form is Json {
  angle_kind_name as "<kind:name>"
  angle_name_kind as "<name:kind>"
  brace_kind_name as "\{kind:name}"
  brace_name_kind as "\{name:kind}"
}

pub type Kind = text | number | catch_all | catch_all_or_empty

// `kinds` gives the meaning of each of the team's words, such as "int".
pub data Notation is Json { form: Form, kinds: Map<Text, Kind> }

pub table Unsupported | message: Str {
  stray_bracket       | "has an unmatched bracket"
  unknown_kind        | "has a kind of blank that the conventions don't list"
  crowded_segment     | "has several blanks in one segment"
  partial_catch_all   | "has a catch-all that isn't a whole segment"
  several_catch_alls  | "has several catch-alls"
}

// A catch-all holds the first of the segments that it takes.
type Piece = single(Segment) | catch_all(Segment)

pub fn Notation.parse(self, path: Str) -> Pattern {
  claim if succeeds { @means(path, result) }

  pieces = path.trim_prefix("/").split('/').list()
  parsed = @parse_pieces(pieces)
  prove every address: Address {
    pattern.matches(parsed, address) == written.pieces_match(self, pieces, address)
  } by {
    lined_up_patterns_agree(self, pieces, parsed, address)
  }

  parsed
}

fn Notation.parse_pieces(self, pieces: [Str]) -> Pattern {
  claim if succeeds { @lines_up(pieces, result) }

  var parsed: Pattern = Row { head: [], gap: none, tail: [] }
  for at, text in pieces {
    // The pieces so far make a whole pattern of their own.
    invariant @lines_up(pieces[..at], parsed)

    match @parse_piece(text) {
      :single(next) => if parsed.gap is none {
        parsed.head.push(next)
      } else {
        parsed.tail.push(next)
      }
      :catch_all(first) => {
        if parsed.gap is not none { fail Unsupported.several_catch_alls }
        parsed.head.push(first)
        parsed.gap = segment.anything()
      }
    }
  }

  parsed
}

fn Notation.parse_piece(self, text: Str) -> Piece {
  claim if succeeds {
    result is :single(first) | :catch_all(first) and @piece_means(text, first)
  }

  claim if succeeds {
    (result is :catch_all(_)) == written.is_catch_all(self, text)
  }

  (before, opened) = text.cut(@form.open)
  if before.has(@form.close) { fail Unsupported.stray_bracket }
  rest = opened else return :single(segment.literal(text))
  (inside, some(after)) = rest.cut(@form.close) else fail Unsupported.stray_bracket
  if rest.has(@form.open) { fail Unsupported.crowded_segment }
  if after.has(@form.close) { fail Unsupported.stray_bracket }

  match @kind_of(inside) {
    :text => :single(segment.blank(:any_byte, before, after))
    :number => :single(segment.blank(:digit, before, after))
    :catch_all | :catch_all_or_empty if before != "" or after != "" =>
      fail Unsupported.partial_catch_all
    :catch_all => :catch_all(segment.blank(:any_byte))
    :catch_all_or_empty => :catch_all(segment.anything())
  }
}

fn Notation.kind_of(self, blank: Str) -> Kind {
  (first, some(second)) = blank.cut(':') else return :text
  @kinds.get(if @form.is_kind_first { first } else { second }) else fail Unsupported.unknown_kind
}

// The parsed pattern matches just the addresses that the written one does.
pub spec fn Notation.means(self, path: Str, parsed: Pattern) -> Bool {
  every address: Address {
    pattern.matches(parsed, address) == written.matches(self, path, address)
  }
}

// Each piece has its segment, and the gap comes right after the only catch-all.
spec fn Notation.lines_up(self, pieces: [Str], parsed: Pattern) -> Bool {
  head_size = parsed.head.size
  if pieces.size != head_size + parsed.tail.size { return false }
  if parsed.gap is some(gap) {
    if head_size == 0 or not is_anything(gap) { return false }
  } else if parsed.tail.size > 0 {
    return false
  }

  every i in 0..pieces.size {
    @piece_means(pieces[i], if i < head_size { parsed.head[i] } else { parsed.tail[i - head_size] })
      and written.is_catch_all(self, pieces[i]) == (parsed.gap is not none and i == head_size - 1)
  }
}

spec fn is_anything(gap: Segment) -> Bool {
  every word: List<u8> { word.has('/') or segment.matches(gap, word) }
}

spec fn Notation.piece_means(self, piece: Str, parsed: Segment) -> Bool {
  every word: List<u8> {
    word.has('/') or segment.matches(parsed, word) == written.takes(self, piece, word)
  }
}

proof fn lined_up_patterns_agree(
  notation: Notation,
  pieces: [Str],
  parsed: Pattern,
  address: Address,
) {
  require notation.lines_up(pieces, parsed)
  claim pattern.matches(parsed, address) == written.pieces_match(notation, pieces, address)

  catch_all = pieces.find_where(piece => written.is_catch_all(notation, piece))
  if parsed.gap is not none {
    prove written.is_catch_all(notation, pieces[parsed.head.size - 1])
    prove catch_all is some(at) and at == parsed.head.size - 1
  }
}
