// The method, and the address that's routed.
fn routed(text: Str) -> Text? {
  asked = try Question.read(text)
  "{asked.request.method} {address.text(asked.request.address)}"
}

test "the method may be in any case, and is GET if it's left out" {
  expect routed(each("/bills", "GET /bills", "gEt /bills")) == "GET /bills"
  expect routed("m-search /") == "M-SEARCH /"
}

test "the address is read as a redirect's is, and shown as it's given" {
  link = "/help/../bills/%37?from=mail#top"
  expect routed("post {link}") == "POST /bills/7"
  expect Question.read("post {link}")?.text() == "POST {link}"
}

test "an address may have a space" {
  expect routed(each("/my /bills", "GET /my /bills")) == "GET /my%20/bills"
}

test "a tab or a line break anywhere in the address changes nothing" {
  link = each("/a/%37?b", "/a/../b c", "//a", "a", "")
  (at, gap, method) = (each(0..=link.size), each("\t", "\n", "\r"), each("", "post "))
  expect routed("{method}{link[..at]}{gap}{link[at..]}") == routed(method + link)
}

test "a method has to be the name of one method" {
  expect routed("{each("", "GET,POST", "*", "gét", "GET\t")} /bills") is none
}

test "an address has to begin with a slash, and stay on this site" {
  link = each("", "bills", " /bills", "?a=/b", "#top", "//cdn.example/a", "https://a.example/")
  expect routed(each("", "GET ") + link) is none
}
