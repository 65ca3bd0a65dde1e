import ./helpers { usual_notation }

fn accepts(path: Str, address: Str) -> Bool {
  pattern.matches(
    usual_notation().parse(path),
    address[1..].split('/').map(word => copy word.bytes),
  )
}

test "each form spells the same blanks" {
  expected = usual_notation().parse("/a/<int:id>/<name>/<path:more>")
  expect usual_notation(:angle_name_kind).parse("/a/<id:int>/<name>/<more:path>") == expected
  expect usual_notation(:brace_kind_name).parse(`/a/{int:id}/{name}/{path:more}`) == expected
  expect usual_notation(:brace_name_kind).parse(`/a/{id:int}/{name}/{more:path}`) == expected
}

test "what each kind of blank takes" {
  expect accepts("/", "/") and not accepts("/", "/a")
  expect accepts("/a/", "/a/") and not accepts("/a/", "/a")
  expect accepts("/<int>", "/word") and not accepts("/<int>", each("/", "/a/b"))
  expect accepts("/<int:n>", "/042") and not accepts("/<int:n>", each("/", "/4a", "/-4"))
  expect accepts("/v<int:n>.pdf", "/v2.pdf") and not accepts("/v<int:n>.pdf", "/v.pdf")
}

test "what a catch-all takes" {
  expect accepts("/<path:p>/edit", "/a//b/edit") and not accepts("/<path:p>/edit", "/edit")
  expect not accepts("/a/<path:p>", "/a/")
  expect accepts("/a/<rest:p>", each("/a/", "/a/b/c")) and not accepts("/a/<rest:p>", "/a")
}

test "a pattern that can't be compared is refused" {
  expect usual_notation().parse(each("/<a", "/a>", "/<a>>", "/<a/b>")) fails :stray_bracket
  expect usual_notation().parse(each("/<uuid:a>", "/<int(min=5):a>")) fails :unknown_kind
  expect usual_notation().parse("/<a>-<b>") fails :crowded_segment
  expect usual_notation().parse("/<path:a>.pdf") fails :partial_catch_all
  expect usual_notation().parse("/<path:a>/x/<path:b>") fails :several_catch_alls
}

test "any text is read or refused" (path: Text, form: Form) {
  parsed = usual_notation(form).parse(path) catch _ { return }
  expect pattern.example(parsed, parsed) is not none and pattern.covers(parsed, parsed)
}
