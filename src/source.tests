import ./helpers { source_of }

test "files are named as Python imports them" {
  expect Source {}.module_of("app.py") == ("", "app")
  expect Source {}.module_of("portal/bills/__init__.py") == ("portal.bills", "portal.bills")
  expect Source { root: "portal" }.module_of("bills/views.py")
    == ("portal.bills", "portal.bills.views")
}

test "scopes are numbered across files" {
  source = source_of([("a.py", "def f(): pass"), ("b.py", "\ndef g(): h()")])
  expect source.modules.get("b") == 2 and source.scopes[3].parent == 2
  expect source.call_sites().map(site => source.place(site)) == [Place { file: "b.py", line: 2 }]
}

test "a broken file is reported, and the others are still read" {
  source = source_of([("a.py", "\n)"), ("b.py", "")])
  expect source.modules.keys() == ["b"] and source.unread_modules.has("a")
  expect source.warnings
    == [Warning { place: Place { file: "a.py", line: 2 }, message: "can't be read: unmatched ')'" }]
}

test "a package is imported in preference to a file of its name" {
  (first, second) = each(("a.py", "a/__init__.py"), ("a/__init__.py", "a.py"))
  source = source_of([(first, ""), (second, "")])
  expect source.modules.get("a") is some(scope) and source.files[scope] == "a/__init__.py"
}
