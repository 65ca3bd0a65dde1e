// Finds a template's start tags as a browser would, but with the attributes of every branch.
import html/scan
import ./template { Template, is_markup }

pub data Attribute {
  name: Text,  // In lowercase.
  start: Size,
  value_start: Size,
  value_end: Size,
  branch: Int,  // Attributes of a tag share this if there's no statement between them.
}

// The name is empty if a statement comes right after the `<`.
pub data Tag { name: Text, branch: Int, attributes: List<Attribute> = [] }

// Where a condition picks the name, as in `{% if … %}<b{% else %}<a{% endif %}>`, it has been read
// as an attribute.
pub fn Tag.may_be(self, name: Str) -> Bool {
  as_attribute: Text = if @name.is_empty() { name } else { "<{name}" }
  @name == name or @attributes.any(one => one.name == as_attribute and one.branch != @branch)
}

pub fn find(template: Template) -> List<Tag> {
  var reader = Reader { template }
  while reader.at < template.masked.size { reader.read_next() }
  reader.tags
}

// Part of the template that's inside a tag. A tag has several if each branch ends it in its own
// way.
data Stretch { start: Size, end: Size, tag: Size }

type Reader {
  template: read Template,
  at: Size = 0,
  branch: Int = 0,
  is_in_svg: Bool = false,
  tags: List<Tag> = [],
  stretches: List<Stretch> = [],
}

const spaces = ascii_set(" \t\r\n\u{c}")

fn ends_name(byte: u8) -> Bool { spaces.has(byte) or byte is '/' | '>' }

// Neither of these puts text of its own in the page.
fn is_silent(byte: u8) -> Bool { byte == template.statement or byte == template.comment }

fn Reader.read_next(edit self) {
  match scan.markup_at(@template.masked, @at) {
    :comment => @at = scan.comment(@template.masked, @at).end
    :start_tag => {
      @at += 1
      name = @read_name(byte => ends_name(byte) or is_markup(byte))
      @read_tag(name)
    }
    :end_tag | :empty_end_tag => {
      if scan.is_end_tag(@template.masked, @at, "svg") { @is_in_svg = false }
      @skip_while(byte => byte != '>')
    }
    :text if @template.masked[@at..].starts_with(['<', template.statement]) => {
      @at += 1
      @read_tag("")
    }
    :text => if @resumed_tag() is some(tag) { @finish_tag(tag) } else { @at += 1 }
  }
}

// In `<a {% if … %}>…{% else %}>`, the second branch begins inside the tag too.
fn Reader.resumed_tag(self) -> Size? {
  if @template.masked[@at] != template.statement { return none }
  end = try @template.branch_ends.get(@at)
  around = try @stretches.get(@stretches.partition_point(one => one.end <= end.block_start))
  if around.start <= end.block_start and not end.is_last { around.tag } else { none }
}

fn Reader.read_tag(edit self, name: Str) {
  @tags.push(Tag { name, branch: @branch })
  @finish_tag(@tags.size - 1)
}

fn Reader.finish_tag(edit self, tag: Size) {
  start = @at
  attributes = @read_attributes() else return
  @tags[tag].attributes.append(attributes)
  @stretches.push(Stretch { start, end: @at, tag })

  name = @tags[tag].name
  is_self_closing = @template.masked[..@at].ends_with("/>")
  if name == "svg" and not is_self_closing { @is_in_svg = true }
  if name is "script" | "style" | "textarea" | "title" and not (is_self_closing and @is_in_svg) {
    @at = scan.raw_text_end(@template.masked, @at, name)
  }
}

// Returns none if the template ends inside the tag.
fn Reader.read_attributes(edit self) -> List<Attribute>? {
  var attributes = List<Attribute>()
  loop {
    byte = try @template.masked.get(@at)
    if ends_name(byte) or is_silent(byte) {
      @at += 1
      if byte == '>' { return attributes }
      if byte == template.statement { @branch += 1 }
    } else {
      attributes.push(@read_attribute())
    }
  }
}

fn Reader.read_attribute(edit self) -> Attribute {
  start = @at

  // A hole before a name usually holds other attributes.
  name = if @template.masked[start] == template.hole {
    @read_name(byte => byte != template.hole)
  } else {
    @read_name(byte => ends_name(byte) or is_silent(byte) or byte == '=')
  }

  (value_start, value_end) = @read_value()
  Attribute { name, start, value_start, value_end, branch: @branch }
}

fn Reader.read_name(edit self, is_end: fn(u8) -> Bool) -> Text {
  start = @at
  @at += 1
  @skip_while(byte => not is_end(byte))
  @template.text[start..@at].lower_ascii()
}

fn Reader.read_value(edit self) -> (Size, Size) {
  name_end = @at
  @skip_while(byte => spaces.has(byte) or is_silent(byte))
  if @template.masked.get(@at) != '=' {
    @at = name_end
    return (name_end, name_end)
  }

  @at += 1
  @skip_while(byte => spaces.has(byte) or byte == template.comment)
  start = @at
  if @template.masked.get(start) is some(quote) and quote is '"' | '\'' {
    @at += 1
    @skip_while(byte => byte != quote)
    end = @at
    if end < @template.masked.size { @at += 1 }
    return (start + 1, end)
  }

  while not @ends_unquoted_value(start) { @at += 1 }
  (start, @at)
}

// Such a value can't go on past the end of the branch that it began in.
fn Reader.ends_unquoted_value(self, start: Size) -> Bool {
  byte = @template.masked.get(@at) else return true
  spaces.has(byte)
    or byte == '>'
    or (@template.branch_ends.get(@at) is some(end) and end.block_start < start)
}

fn Reader.skip_while(edit self, is_skipped: fn(u8) -> Bool) {
  while @template.masked.get(@at) is some(byte) and is_skipped(byte) { @at += 1 }
}
