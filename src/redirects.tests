import ./helpers { example_conventions, page_at, source_of }

fn redirects_in(code: Str) -> Redirects {
  portal = source_of([("main.py", "PAY = '/pay'\ndef view(id): {code}")])
  var names = Names(portal, example_conventions())
  find(edit names, example_conventions())
}

fn fate_of(arguments: Str) -> Fate {
  pages = [
    page_at(1, "/pay", ["POST"]),
    page_at(2, "/bills/7", ["PUT"]),
    page_at(3, "/bills/<int:id>"),
  ]
  redirects_in("return web.redirect({arguments})").literal[0].fate(pages)
}

test "a redirect needs a page that matches" {
  expect fate_of("'/bills/7?paid=1'") == :arrives
  expect fate_of(each("'/bills/latest'", "'/bills/7/'", "PAY + '/done'")) == :no_page
}

test "it's followed by GET, unless its status may keep the method" {
  expect fate_of(each("PAY", "PAY, 303")) == :wrong_method
  expect fate_of(each("PAY, 307", "PAY, code=308", "PAY, code=id")) == :arrives
}

test "other redirects aren't judged" {
  found = redirects_in(`redirect(f"/bills/{id}"); redirect("https://a.example/"); redirect("done")`)
  expect found.literal.is_empty() and found.computed == 1 and found.warnings.size == 1
}
