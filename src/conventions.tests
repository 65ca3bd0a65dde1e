// A file with one route. It has only the required fields, unless `more` gives another.
fn file_with(form: Str = "<kind:name>", route: Str = "", more: Str = "") -> Text {
  """
    \{ "entry": "app", {more}
      "blanks": \{ "form": "{form}", "kinds": \{} },
      "routes": \{ "page": \{ {route} } } }
    """
}

fn complaint(file: Str) -> Text {
  _ = parse(file) catch e { return "{e}" }
  "none"
}

test "what's left out has a default" {
  rule = parse(file_with()).routes["page"]
  expect rule.path == Argument { position: 0 } and rule.default_methods == ["GET"]
}

test "a list that's left out is the same as an empty one" {
  field = each("loaders", "exclude", "templates", "served_elsewhere")
  expect parse(file_with(more: "\"{field}\": [],")) == parse(file_with())
}

test "a mistake is refused, with its place" {
  expect complaint(file_with(more: "\n\"exclued\": [],"))
    .starts_with("line 2: exclued isn't allowed here")
  expect complaint(file_with(route: `"methods": {}`))
    == `"routes.*.methods, line 3": needs a position or a keyword`
  expect complaint(file_with(route: `"default_methods": []`))
    == `"routes.*.default_methods, line 3": needs at least one method`
  expect complaint(file_with(route: `"default_methods": ["*"]`))
    .ends_with("isn't the name of one method")
  expect complaint(file_with(form: ":name")).starts_with(`"blanks.form": must be "<kind:name>"`)
}

test "an address that's served elsewhere begins with a slash" {
  entry = each("static", "", "https://cdn.example/")
  expect complaint(file_with(more: "\"served_elsewhere\": [\"{entry}\"],"))
    .ends_with("must begin with /")
}
