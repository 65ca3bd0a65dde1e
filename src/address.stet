// Addresses as they're written in a link.
import ./pattern { Address }

const unescaped = ascii_set_where(c => c.is_letter() or c.is_digit() or "-._~!$&'()*+,;=:@".has(c))

pub fn text(address: Address) -> Text {
  address.map(word => "/{word.percent_encode(unescaped)}").join("")
}

expect text(["a b", "é?", ""].map(word => copy word.bytes)) == "/a%20b/%C3%A9%3F/"
