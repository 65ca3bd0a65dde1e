import ./helpers { described }

fn links_in(text: Str) -> List<Text> { described(find([Template("t.html", text)])) }

test "only some attributes of some tags are links" {
  expect links_in("<a href=/a><area\nhref=\n' /b\n'><form\naction=/c>")
    == ["1 /a GET", "2 /b GET", "5 /c GET"]
  expect links_in("<link href=/a><abbr href=/a><a action=/a><form href=/a></a href=/a>").is_empty()
}

test "a form's method" {
  (attributes, method) = each(
    (
      each("method=pOsT", "method=p&#111;st", "method=post method=get", `method="{# #}post"`),
      "POST",
    ),
    (each("", "method", "method=put", "method=' post'", "method=get method=post"), "GET"),
    (each(`method={{ m }}`, `method="{% if a %}post{% endif %}"`), "any"),
    (`{% if a %}method=post{% endif %}`, "POST"),
    (`{% if a %}method=post{% else %}method=get{% endif %}`, "any"),
  )
  text = each("<form {attributes} action=/a>", "<form action=/a {attributes}>")
  expect links_in(text) == ["1 /a {method}"]
  expect links_in("<a {attributes} href=/a>") == ["1 /a GET"]
}

test "an action goes with the method in its own branch, or else the one that's shared" {
  expect links_in(`<form {% if a %}action=/a method=post{% else %}action=/b{% endif %}>`)
    == ["1 /a POST", "1 /b GET"]
  text = each(
    `<form method=post {% if a %}action=/a>{% else %}action=/b>{% endif %}`,
    `{% if a %}<form action="/a"{% else %}<form action="/b"{% endif %} method=post>`,
  )
  expect links_in(text) == ["1 /a POST", "1 /b POST"]
}

test "a repeat only counts in another branch" {
  expect links_in("<a href=/a href=/b>") == ["1 /a GET"]
  expect links_in(`<a {% if a %}href=/a><area href=/b>{% else %}href=/a>{% endif %}`)
    == ["1 /a GET", "1 /b GET", "1 /a GET"]
}

test "links to other hosts and to the same page are ignored" {
  link =
    each("", " ", "#a", "&#35;a", `?{% a %}`, `//{{ host }}/a`, `http{% s %}://a/`, `tel:{{ n }}`)
  expect links_in("<a href='{link}'>").is_empty()
}

test "a relative link gets a warning" {
  expect links_in("<a href='{each("a", `../{{ a }}`, `a/{% b %}`, `a{{ b|c:d }}`)}'>")
    == ["1 warning"]
}

test "a link may be computed" {
  link = each(` {{ a }}/b`, `{{ scheme }}://a`, `{% url a %}`, `/a{% b %}`, `{# a #}{{ b }}`)
  expect links_in("<a href='{link}'>") == ["computed"]
}

test "markup in a query or a fragment doesn't matter" {
  link = each(`/a?{% b %}`, `/a/..#{{ b }}`, `/a&quest;{% b %}`)
  expect links_in("<a href='{link}'>") == ["1 {link} GET"]
}

test "a link with both a hole and a dot segment is computed" {
  (dots, end) = (each(".", "..", "%2e%2E"), each("", "/b", "%2Fb", "?b"))
  expect links_in("<a href='/\{\{ a }}/{dots}{end}'>") == ["computed"]

  link = each(`/{{ a }}.`, `/..{{ a }}/b`, `/{{ "/../" }}`, `/{{ a }}?/../`, `/.../{{ a }}`)
  expect links_in("<a href='{link}'>") == ["1 {link} GET"]
}
