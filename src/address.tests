fn words(texts: [Str]) -> Address { texts.map(word => copy word.bytes) }

expect text(words(["a b", "é?", ""])) == "/a%20b/%C3%A9%3F/"

test "links are sorted by where they lead" {
  expect read_link(each("https://pay.example/a", "//cdn.example", "tel:100")) == :external
  expect read_link(each("", "?page=2", "#top")) == :same_page
  expect read_link(each("bills", "../a:b")) == :relative
}

test "only a link's path is routed" {
  expect read_link(each("/a/?next=/b", "/a/#c?d", "/../a/b/..", "/./%61%2F"))
    == :on_site(words(["a", ""]))
  expect read_link("/100%") == :on_site(words(["100%"]))
}

test "an escaped dot is still a dot" {
  expect read_link(each("/a/%2e%2E/b", "/a/.%2e/b", "/%2e/b")) == :on_site(words(["b"]))
  expect read_link("/..%2Fb") == :on_site(words(["..", "b"]))
}

test "a stray percent sign doesn't stop the escapes beside it" {
  expect read_link("/50%%20off") == :on_site(words(["50% off"]))
}

test "a printed address reads back" (word: Text) {
  address = words("x{word.replace("/", "/x")}".split('/').list())
  expect read_link(text(address)) == :on_site(address)
}

test "so does any byte, at either end of a word" {
  for byte in 0..256 {
    if byte == Int('/') { continue }
    address: Address = [[u8(byte), 'a'], ['a', u8(byte)], []]
    expect read_link(text(address)) == :on_site(address)
  }
}

test "and so do words that look like other parts of a link" {
  odd = ["...", ".a", "%2e", "%2F", "%", "?", "#", "http:", `\`, " ", "+", "é"]
  address = words([each(odd), "", each(odd)])
  expect read_link(text(address)) == :on_site(address)
}
