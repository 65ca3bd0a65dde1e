// Shows a hole as H and a statement as S.
fn decoded(text: Str) -> Text {
  Template("t.html", text)
    .decoded(0, text.size)
    .replace([hole], "H")
    .replace([statement], "S")
    .utf8_lossy()
}

test "markup ends at its first closing bracket, whatever is in it" {
  expect decoded(`a{{ "é%} {# }}b{% '}}>' %}c}}`) == "aHbSc}}"
  expect decoded(`{{a}}{{b}}{%%}{%}%}`) == "HS"
}

test "a comment stands for nothing" { expect decoded(`a{# {{ b }} #}c`) == "ac" }

test "a bracket that's never closed is text" {
  expect decoded(`{# {% {{ a }} {{ {#`) == `{# {% H {{ {#`
}

test "character references are decoded, and never make markup" {
  expect decoded("&#47;&amp;&eacute;&copy=1") == "/&é&copy=1"
  expect decoded("&#123;&#123;a}}&#xfd;") == `{{a}}ý`
}

test "a line ends as it does in Python" {
  text = "a\nb\r\nc\r\{\{\n}}d"
  lines = "abcd".bytes.map(byte => Template("t.html", text).place(text.find_or_end(byte)).line)
  expect lines == [1, 2, 3, 5]
}

test "a branch belongs to the innermost block" {
  text = `{%if a%}{%- for b %}{%else%}{%endfor%}{%iffy%}{% endif%}{%else%}`
  expect Template("t.html", text).branch_ends.map((at, end) => (at, end.block_start, end.is_last))
    == [(20, 8, false), (28, 8, true), (46, 0, true)]
}
