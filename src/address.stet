// Addresses as they're written in a link.
import ./pattern { Address }

const unescaped = ascii_set_where(c => c.is_letter() or c.is_digit() or "-._~!$&'()*+,;=:@".has(c))

pub fn text(address: Address) -> Text {
  address.map(word => "/{word.percent_encode(unescaped)}").join("")
}

pub type Link = on_site(Address) | relative | same_page | external

// Reads a link as a browser and then a server would.
pub fn read_link(link: Str) -> Link {
  path = link.cut('#').0.cut('?').0
  if path.is_empty() { return :same_page }
  if path.starts_with("//") or path.cut('/').0.has(':') { return :external }
  words = decoded_words(path.strip_prefix("/") else return :relative)

  // A Python server decodes an address before it's routed, so %2F separates segments too.
  :on_site(without_dots(words).flat_map(word => word.split('/').map(piece => copy piece)))
}

fn decoded_words(path: [u8]) -> Address {
  path.split('/').map(word => word.percent_decode_lenient())
}

// A browser also takes %2E for a dot.
fn without_dots(words: Address) -> Address {
  var kept = Address()
  for word in words {
    if word == ".." { _ = kept.pop() } else if word != "." { kept.push(word) }
  }

  if words.last() is some(word) and (word == "." or word == "..") { kept.push([]) }
  kept
}
