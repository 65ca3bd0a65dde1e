// The value of each href, after its tag's name.
fn hrefs(text: Str) -> List<Text> {
  find(Template("t.html", text)).flat_map(
    tag => tag.attributes
      .filter(one => one.name == "href")
      .map(one => "{tag.name} {text[one.value_start..one.value_end]}")
  )
}

test "a tag is read as a browser reads it" {
  text = each(
    `<A HREF="/a">`,
    `<a href='/a'/>`,
    `<a href=/a>`,
    "<a\r\nhref\t=\n/a\nid=b>",
    `<a/href="/a">`,
    `<a title="1 > 0 href='/b'"href="/a">`,
    `<a data-href="/b" download href="/a">`,
    `1 < 2 <<a é="é" =x href="/a">`,
    `it's <a title=it's href="/a"> href="/b"`,
  )
  expect hrefs(text) == ["a /a"]
}

test "comments and raw text hold no tags" {
  (open, close) = each(
    ("<!-- >", "-->"),
    (`{#`, `#}`),
    (`{{`, `}}`),
    (`{%`, `%}`),
    ("<SCRIPT></scripts>", "</Script >"),
    ("<script/>", "</script>"),
    ("<svg></svg><style/>", "</style>"),
    ("<textarea>", "</textarea>"),
    ("<title>", "</title>"),
    (`<!-- {{ "-->" }}`, "--!>"),
    (`<script>{{ "</script>" }}`, "</script>"),
  )
  expect hrefs("{open}<a href=/hidden>{close}<a href=/a>") == ["a /a"]
}

test "these hide nothing" {
  before = each(
    "<!-->",
    "<!doctype html>",
    "<svg><title/><style/></svg>",
    "<noscript>",
    `{# <!-- <script> #}`,
    `<p title="<!--">`,
    `<style>@media print{#a{top:0}}</style>`,
    "<script>'<!--'</script>",
  )
  expect hrefs("{before}<a href=/a>") == ["a /a"]
}

test "markup doesn't end a tag or a value" {
  expect hrefs(`<a href="/{{ a["b"] }}">`) == [`a /{{ a["b"] }}`]
  expect hrefs(`<a href=/{{ a > b }}{% if c %}d{% endif %}>`)
    == [`a /{{ a > b }}{% if c %}d{% endif %}`]
  text = each(
    `<a{{ more }} href="/a">`,
    `<a {{ more }}href="/a">`,
    `<a {# href="/b"> #}href="/a">`,
    `<a {{ name }}=" href=/b " data-{{ x }}href="/b" href="/a">`,
  )
  expect hrefs(text) == ["a /a"]
}

test "every branch of a tag is read" {
  quote = each(`"`, "")
  (inside, after) = each(("", ">"), (">text", " href=/c>"))
  (a, b) = ("href={quote}/a{quote}{inside}", "href={quote}/b{quote}{inside}")
  expect hrefs("<a \{% if n > 0 %}{a}\{% else %}{b}\{% endif %}{after}") == ["a /a", "a /b"]
}

test "a branch that begins outside a tag is text" {
  expect hrefs(`<p>{% if a %}<a href="/a">{% else %}href="/b">{% endif %}`) == ["a /a"]
}

test "a condition may pick a tag's name" {
  text = each(`{% if x %}<b{% else %} <a{% endif %}>`, `<{% if x %}b{% else %}a{% endif %}>`)
  expect find(Template("t.html", text)) is [tag]
    and tag.may_be(each("a", "b"))
    and not tag.may_be("p")
  expect not find(Template("t.html", each("<b <a>", `<b {% if x %}a{% endif %}>`)))[0].may_be("a")
}

test "a tag that's cut off has no attributes" {
  text = `<a href="/a" id='b' c = d>`
  expect hrefs(text[..each(0..text.size)]).is_empty()
}

const scraps =
  `<a|</|<!--|-->|<script|<svg|<| |href|=|"|'|/|>|é|{{|}}|{#|#}|{%|{%if%}|{%else%}|{%endif%}`

test "any jumble can be read, and no attribute is read twice" (picks: List<u8>) {
  choices = scraps.split('|').list()
  text = picks.map(pick => choices[Int(pick) % choices.size]).join("")
  starts = find(Template("t.html", text)).flat_map(tag => tag.attributes.map(one => one.start))
  expect Set.of(starts).size == starts.size and hrefs(text).size <= text.count("href")
}
