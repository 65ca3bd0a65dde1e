// Finds a template's markup, and hides it so that the rest can be read as HTML.
import html
import ./page { Place }

// These stand for markup. No UTF-8 text has them, and they mean nothing in HTML or in an address.
pub const hole: u8 = 0xfd       // {{ … }}
pub const statement: u8 = 0xfe  // {% … %}
pub const comment: u8 = 0xff    // {# … #}

pub fn is_markup(byte: u8) -> Bool { byte >= hole }

table Brackets | open: Str | close: Str | mask: u8 {
  of_hole      | `{{`      | `}}`       | hole
  of_statement | `{%`      | `%}`       | statement
  of_comment   | `{#`      | `#}`       | comment
}

// A statement that ends one branch of a condition or a loop, such as `else` or `endif`.
pub data BranchEnd { block_start: Size, is_last: Bool }

pub type Template {
  pub readonly file: Text,
  pub readonly text: Text,
  pub readonly masked: List<u8>,  // The text, with each byte of markup replaced.
  pub readonly branch_ends: Map<Size, BranchEnd> = Map(),
  line_ends: List<Size>,
}

pub fn Template.new(file: Str, text: Str) -> Template {
  var made = Template { file, text, masked: text.bytes, line_ends: line_ends(text) }
  var open_blocks = List<Size>()
  for (brackets, start, end) in find_markup(text) {
    for at in start..end { made.masked[at] = brackets.mask }
    if brackets is not :of_statement { continue }
    match first_word(text[start..end]) {
      "if" | "for" => open_blocks.push(start)
      "elif" | "else" | "empty" => if open_blocks.last() is some(block_start) {
        made.branch_ends[start] = BranchEnd { block_start, is_last: false }
      }
      "endif" | "endfor" => if open_blocks.pop() is some(block_start) {
        made.branch_ends[start] = BranchEnd { block_start, is_last: true }
      }
      else => {}
    }
  }

  made
}

fn find_markup(text: [u8]) -> List<(Brackets, Size, Size)> {
  var found = List<(Brackets, Size, Size)>(), at: Size = 0
  var closable = Brackets.all.map(brackets => brackets)
  while at < text.size {
    brackets = closable.first_where(one => text[at..].starts_with(one.open)) else {
      at += 1
      continue
    }

    if text[at + 2..].find_bytes(brackets.close) is some(size) {
      found.push((brackets, at, at + size + 4))
      at += size + 4
    } else {
      closable.retain(one => one != brackets)  // No later one of its kind is closed either.
    }
  }

  found
}

const before_word = ascii_set("\{%-+ \t\r\n")
const word_bytes = ascii_set_where(c => c.is_letter() or c.is_digit() or c == '_')

fn first_word(markup: Str) -> Str {
  start = markup.skip(0, before_word)
  markup[start..markup.skip(start, word_bytes)]
}

fn line_ends(text: [u8]) -> List<Size> {
  var ends = List<Size>()
  for at, byte in text {
    if byte == '\n' or (byte == '\r' and text.get(at + 1) != '\n') { ends.push(at) }
  }

  ends
}

pub fn Template.place(self, at: Size) -> Place {
  Place { file: @file, line: 1 + @line_ends.partition_point(end => end < at) }
}

// An attribute's value with its character references decoded, and one byte for each run of holes or
// of statements.
pub fn Template.decoded(self, start: Size, end: Size) -> List<u8> {
  var value = List<u8>()
  shown = @masked[start..end].filter(byte => byte != comment)
  for run in shown.chunks_by(byte => if is_markup(byte) { byte } else { 0 }) {
    if run.utf8() is some(text) {
      value.extend(html.unescape_attribute(text))
    } else {
      value.push(run[0])
    }
  }

  value
}
