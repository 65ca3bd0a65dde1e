import ./helpers { page_at }

// How the pages stand for GET /new.
fn ranked(pages: [Page]) -> List<Text> {
  request = Request { method: "GET", address: [copy "new".bytes] }
  rank(pages, request, false).map(((row, standing)) => "{standing.name} {row.path}")
}

test "only the pages that match the address and accept the method are ranked" {
  others: List<Page> = [page_at(1, "/new", ["POST"]), page_at(2, "/<int:id>")]
  expect ranked(others).is_empty()
  expect ranked(others + [page_at(3, "/<name>", ["PUT", "GET"])]) == ["wins /<name>"]
}

test "the first to be registered wins, and the others lose in the table's order" {
  pages = [page_at(3, "/<path:rest>"), page_at(1, "/<name>"), page_at(2, "/new")]
  expect ranked(pages) == ["wins /<name>", "loses /<path:rest>", "loses /new"]
}

test "a page that may not be registered wins if it has no rival" {
  expect ranked([page_at(none, "/new")]) == ["wins /new"]
}

test "no page wins if the order is unknown" {
  pages = [page_at(each(none, some(1)), "/new"), page_at(1, "/<name>")]
  expect ranked(pages) == ["may_win /new", "may_win /<name>"]
}

test "a page that's sure to be behind another still loses" {
  pages = [page_at(1, "/new"), page_at(2, "/<name>"), page_at(none, "/<path:rest>")]
  expect ranked(pages) == ["may_win /new", "may_win /<path:rest>", "loses /<name>"]
}
