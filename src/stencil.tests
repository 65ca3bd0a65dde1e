import ./helpers { page_at }

// A star stands for a hole.
fn stencil_of(link: Str) -> Stencil? { of(link.split('*').map(piece => copy piece.bytes)) }

fn can_reach(link: Str, path: Str) -> Bool {
  holes = stencil_of(link) else panic("it has no dot segment")
  shape.linkable_shapes(page_at(1, path).pattern).any(steps => holes.fits(steps))
}

test "a hole may be nothing, part of a segment or several" {
  path = "/bills/<int:n>/pay"
  expect can_reach(
    each("/*", "/bills/*/pay", "/b*y", "/*bills/7*/pay*", "/bills/20**/pay", "/*1*2*3/*"),
    path,
  )
  expect not can_reach(
    each("/bils/*/pay", "/bills/n*", "/*/", "/*/*/*/*", "/*pay*7*", "/bills/*x/pay"),
    path,
  )
}

test "pieces can't share a byte" {
  expect not can_reach(each("/ab*ba", "/*ab*ba*", "/a*a*a"), "/aba")
  expect can_reach("/ab*ba", "/abba")
}

test "a piece may have to pass over the first place where it fits" {
  expect can_reach(each("/*.pdf.pdf", "/a.pdf.*", "/*.pdf.pdf.pdf*"), "/<name>.pdf")
}

test "a catch-all takes slashes, and only one kind begins with an empty segment" {
  expect can_reach(each("/*/a/b/*/c/*", "/help/a//*", "/help/a/print*"), "/help/<path:p>/print")
  expect not can_reach(each("/help//*", "/*/edit"), "/help/<path:p>/print")
  expect can_reach("/help//*", "/help/<rest:p>/print")
}

test "no filling makes a dot segment, or names a host" {
  expect not can_reach(each("/*", "/a/.*", "/a/*./b", "/a*/b"), each("/a/./b", "/a/../b"))
  expect not can_reach(each("/*", "/*/a"), "//a")
  expect can_reach(each("/.*.", "/*..", "/..*"), each("/.<a>", "/<a>.", "/..."))
  expect can_reach("/*", each("/", "/a//b"))
}

test "a stencil has neither of its own" {
  expect stencil_of(each("/./*", "/*/../a", "/*/.", "/*/..", "//*")) is none
}

test "many holes take no time" {
  expect not can_reach("/{"*1".repeat(200)}*x*{"1*".repeat(200)}", "/<int:n>".repeat(30))
}
