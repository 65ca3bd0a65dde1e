// Addresses as they're written in a link.
import ./pattern { Address }

const unescaped = ascii_set_where(c => c.is_letter() or c.is_digit() or "-._~!$&'()*+,;=:@".has(c))

pub fn text(address: Address) -> Text {
  claim if is_whole(address) { spells(result, address) }

  joined(address.map(word => word.percent_encode(unescaped)))
}

fn joined(words: [Text]) -> Text {
  claim if every word in words { is_sent_as_written(word) } { is_sent_as_written(result) }
  claim result.starts_with("/")
  claim if words.size > 0 and every word in words { not word.has('/') } {
    result.bytes[1..].parts('/') == words
  }

  "/" + words.join("/")
}

// Every address has a first word, and its slashes are all between words.
pub spec fn is_whole(address: Address) -> Bool {
  address.size > 0 and every word in address { not word.has('/') }
}

// Whether a server that's asked for `path` routes just these words.
pub spec fn spells(path: [u8], address: Address) -> Bool {
  if not (path.starts_with("/") and is_sent_as_written(path)) { return false }
  parts = path[1..].parts('/')
  parts.size == address.size
    and is_whole(address)
    and every i in 0..parts.size { parts[i].percent_decoded(false) == some(address[i]) }
}

spec fn is_sent_as_written(path: [u8]) -> Bool {
  every byte in path { byte is '!'..='~' and byte is not '?' | '#' | '\\' }
}

pub proof fn printed_link_reads_back(address: Address) {
  require is_whole(address), pattern.is_linkable(address)
  claim read_link(text(address)) == :on_site(address)
}

pub proof fn breaks_change_no_link(before: [u8], gap: u8, after: [u8]) {
  require gap is '\t' | '\n' | '\r', before.size + after.size < Size.max_items()
  claim read_link(before + [gap] + after) == read_link(before + after)
}

pub type Link = on_site(Address) | relative | same_page | external

// Reads a link as a browser and then a server would.
pub fn read_link(link: [u8]) -> Link {
  claim every address: Address {
    if spells(link, address) and pattern.is_linkable(address) { result == :on_site(address) }
  }

  path = path_in_link(link)
  if path.is_empty() { return :same_page }
  if path.starts_with("//") or path.cut('/').0.has(':') { return :external }
  :on_site(routed_words(path.strip_prefix("/") else return :relative))
}

// What comes before any query or fragment.
pub fn path_in_link(link: [u8]) -> List<u8> { without_breaks(link).cut('#').0.cut('?').0 }

// A browser drops these before it reads an address.
pub fn without_breaks(link: [u8]) -> List<u8> {
  link.filter(byte => byte is not '\t' | '\n' | '\r')
}

// The words that begin every address at or below a path. A final slash makes no difference.
pub fn read_prefix(path: Str) -> Address {
  var words = routed_words(path.trim_prefix("/"))
  if words.last() is some([]) { _ = words.pop() }
  words
}

// `path` is what follows the first slash.
fn routed_words(path: [u8]) -> Address { split_again(without_dots(decoded_words(path))) }

fn decoded_words(path: [u8]) -> Address {
  spec parts = path.parts('/')
  claim result.size == parts.size
  claim every i in 0..parts.size {
    if parts[i].percent_decoded(false) is some(word) { result[i] == word }
  } by {
    decoders_agree(parts[i])
  }

  path.split('/').map(word => word.percent_decode_lenient())
}

// A browser also takes %2E for a dot.
fn without_dots(words: Address) -> Address {
  claim if every word in words { word != "." and word != ".." } { result == words }

  var kept = Address()
  for word in words {
    if word == ".." { _ = kept.pop() } else if word != "." { kept.push(word) }
  }

  if words.last() is some(word) and (word == "." or word == "..") { kept.push([]) }
  kept
}

// A Python server decodes an address before it's routed, so %2F separates segments too.
fn split_again(words: Address) -> Address {
  claim if every word in words { not word.has('/') } { result == words }

  words.flat_map(word => word.split('/').map(piece => copy piece))
}

proof fn decoders_agree(word: [u8]) {
  claim if word.percent_decoded(false) is some(bytes) {
    word.percent_decoded_leniently(false) == bytes
  }
}
