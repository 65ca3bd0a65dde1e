import ./helpers { example_conventions, example_json }

fn complaint(old_text: Str, new_text: Str) -> Text {
  _ = parse(example_json.replace(old_text, new_text)) catch e { return "{e}" }
  "none"
}

test "what's left out has a default" {
  rule = example_conventions().routes.get("page") else panic("the example has it")
  expect rule.path == Argument { position: 0 } and rule.default_methods == ["GET"]
}

test "a mistake is refused, with its place" {
  expect complaint(`"exclude"`, `"exclued"`).starts_with("line 21: exclued isn't allowed here")
  expect complaint(`"keyword": "methods"`, "")
    == `"routes.*.methods, line 15": needs a position or a keyword`
  expect complaint(`["POST"]`, "[]")
    == `"routes.*.default_methods, line 16": needs at least one method`
  expect complaint(`"POST"`, `"*"`).ends_with("isn't the name of one method")
  expect complaint("<kind:name>", ":name").starts_with(`"blanks.form": must be "<kind:name>"`)
}

test "an address that's served elsewhere begins with a slash" {
  entry = each("static", "", "https://cdn.example/")
  expect complaint(`"exclude"`, "\"served_elsewhere\": [\"{entry}\"], \"exclude\"")
    .ends_with("must begin with /")
}
