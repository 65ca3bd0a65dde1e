import ./conventions { RedirectRule }
import ./helpers { described, example_conventions, page_at, source_of }
import ./requests { Miss }

fn found_in_view(code: Str) -> Referrals {
  portal = source_of([("main.py", "PAY = '/pay'\ndef view(id): {code}")])
  var names = Names(portal, example_conventions())
  find(edit names, example_conventions())
}

fn miss_of(arguments: Str) -> Miss? {
  pages = [
    page_at(1, "/pay", ["POST"]),
    page_at(2, "/bills/7", ["PUT"]),
    page_at(3, "/bills/<int:id>"),
  ]
  found_in_view("return web.redirect({arguments})").checked[0]
    .miss(referrals.destinations(pages, []))
}

test "a redirect needs a page that matches" {
  expect miss_of("'/bills/7?paid=1'") is none
  expect miss_of(each("'/bills/latest'", "'/bills/7/'", "PAY + '/done'")) == :no_page
}

test "it's followed by GET, unless its status may keep the method" {
  expect miss_of(each("PAY", "PAY, 303")) == :wrong_method
  expect miss_of(each("PAY, 307", "PAY, code=308", "PAY, code=id")) is none
}

test "other redirects aren't judged" {
  found =
    found_in_view(`redirect(f"/bills/{id}"); redirect("https://a.example/"); redirect("done")`)
  expect found.checked.is_empty() and found.computed == 1 and found.warnings.size == 1
}

fn redirects_in(code: Str) -> List<Text> {
  portal =
    source_of([("main.py", "from functools import partial; from web import redirect\n{code}")])
  var names = Names(portal, example_conventions())
  described(find(edit names, example_conventions()))
}

test "partial is known however it's imported" {
  (statement, name) = each(
    ("import functools as tools", "tools.partial"),
    ("from functools import partial as bind", "bind"),
    ("del partial; from functools import *", "partial"),
  )
  expect redirects_in("{statement}\ngo = {name}(redirect, code=307)\ngo('/a')") == ["4 /a any"]
}

test "a function's own name decides if it's listed, and else the nearest alias that is" {
  (code, method) = each(
    ("from web import resend as redirect\nredirect('/a')", none),
    ("from web import redirect as resend\nresend('/a')", some("GET")),
    ("from web import other as resend\nredirect = resend\nredirect('/a')", none),
    ("if x: resend = a\nelse: resend = b\ngo = resend\ngo('/a')", none),
  )
  var conventions = example_conventions()
  conventions.redirects["resend"] = RedirectRule { status: none, default_status: 307 }
  portal = source_of([("main.py", code)])
  var names = Names(portal, conventions)
  expect find(edit names, conventions).checked.map(one => one.method == method) == [true]
}

test "a listed alias doesn't make other calls of its function redirects" {
  expect redirects_in("def see_other(to): pass\nredirect = see_other\nsee_other('/a')").is_empty()
}

test "other partials make no redirect" {
  code = each(
    "go = partial(redirect, {each("code=301", "*more", "**more")})",
    "go = partial(render, redirect)\ngo('/a')",
    "from templates import partial\ngo = partial(redirect)\ngo('/a')",
    "def partial(f): return print\ngo = partial(redirect)\ngo('/a')",
    "go = partial(redirect)\ngo = {each("print", "partial(render)")}\ndef view(): go('/a')",
    "go = partial(redirect)\ndef view(go): go('/a')",
    "go = partial()\ngo('/a')",
  )
  expect redirects_in(code).is_empty()
}

test "a partial's target is one redirect, which needs GET if any of its calls does" {
  made = "go = partial(redirect, '/a', code=307)"
  expect redirects_in(made + each("", "\ngo(); go()", "\npartial(go)()")) == ["2 /a any"]
  expect redirects_in("{made}\ngo(); go(code=302); go()") == ["2 /a GET"]
  expect redirects_in("go = partial(redirect, '/a')\ngo(code=307)") == ["2 /a any"]
  expect redirects_in("go = partial(redirect, home())\ngo(); go()") == ["computed"]
}

test "a star only unsettles what it could give" {
  expect redirects_in("go = partial(redirect, **more)\ngo('/a')\ngo('/b', code=301)")
    == ["3 /a any", "4 /b GET"]
  expect redirects_in("go = partial(redirect, code=301)\ngo('/a', **more)\ngo('/b', *more)")
    == ["3 /a any", "4 /b GET"]
  expect redirects_in("go = partial(redirect, '/a', 301)\ngo(*more, **more)") == ["2 /a GET"]
  expect redirects_in("go = partial(redirect, *more)\ngo('/a')") == ["computed"]
}

test "a call of a name that may hold either of two partials is one redirect" {
  code = "if x: go = partial(redirect, code=307)\nelse: go = partial(redirect, code=301)\ngo('/a')"
  expect redirects_in(code) == ["4 /a GET"]
}

test "a call that may or may not add to a partial gets a warning" {
  held = "go = [partial(redirect, code=301), render][x]"
  expect redirects_in("{held}\n{each("go('/a')", "partial(go, '/a')", "partial(go)('/a')")}")
    == ["3 warning"]
  expect redirects_in("go = [partial(redirect, '/a'), render][x]\ngo()") == ["2 /a GET"]
}
