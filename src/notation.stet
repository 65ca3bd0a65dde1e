// Reads a pattern as the team writes it, such as /bills/<int:id>/<path:rest>.
import json { Json }
import ./pattern { Pattern }
import ./row { Row }
import ./segment { Segment }

pub table Form    | open: u8 | close: u8 | is_kind_first: Bool {
  angle_kind_name | '<'      | '>'       | true
  angle_name_kind | '<'      | '>'       | false
  brace_kind_name | '{'      | '}'       | true
  brace_name_kind | '{'      | '}'       | false
}

pub Form is Json {
  angle_kind_name as "<kind:name>"
  angle_name_kind as "<name:kind>"
  brace_kind_name as "\{kind:name}"
  brace_name_kind as "\{name:kind}"
}

pub type Kind = text | number | catch_all | catch_all_or_empty

// `kinds` gives the meaning of each of the team's words, such as "int".
pub data Notation is Json { form: Form, kinds: Map<Text, Kind> }

pub table Unsupported | message: Str {
  stray_bracket       | "has an unmatched bracket"
  unknown_kind        | "has a kind of blank that the conventions don't list"
  crowded_segment     | "has several blanks in one segment"
  partial_catch_all   | "has a catch-all that isn't a whole segment"
  several_catch_alls  | "has several catch-alls"
}

// A catch-all holds the first of the segments that it takes.
type Piece = single(Segment) | catch_all(Segment)

pub fn Notation.parse(self, path: Str) -> Pattern {
  var parsed: Pattern = Row { head: [], gap: none, tail: [] }
  for text in path.trim_prefix("/").split('/') {
    match @parse_piece(text) {
      :single(next) => if parsed.gap is none {
        parsed.head.push(next)
      } else {
        parsed.tail.push(next)
      }
      :catch_all(first) => {
        if parsed.gap is not none { fail Unsupported.several_catch_alls }
        parsed.head.push(first)
        parsed.gap = segment.anything()
      }
    }
  }

  parsed
}

fn Notation.parse_piece(self, text: Str) -> Piece {
  (before, opened) = text.cut(@form.open)
  if before.has(@form.close) { fail Unsupported.stray_bracket }
  rest = opened else return :single(segment.literal(text))
  (inside, some(after)) = rest.cut(@form.close) else fail Unsupported.stray_bracket
  if rest.has(@form.open) { fail Unsupported.crowded_segment }
  if after.has(@form.close) { fail Unsupported.stray_bracket }

  match @kind_of(inside) {
    :text => :single(segment.blank(:any_byte, before, after))
    :number => :single(segment.blank(:digit, before, after))
    :catch_all | :catch_all_or_empty if before != "" or after != "" =>
      fail Unsupported.partial_catch_all
    :catch_all => :catch_all(segment.blank(:any_byte))
    :catch_all_or_empty => :catch_all(segment.anything())
  }
}

fn Notation.kind_of(self, blank: Str) -> Kind {
  (first, some(second)) = blank.cut(':') else return :text
  @kinds.get(if @form.is_kind_first { first } else { second }) else fail Unsupported.unknown_kind
}
