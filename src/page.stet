// One page of the address table.
import ./notation { Notation }
import ./order { Chain }
import ./pattern { Pattern }

pub data Place { file: Text, line: Int }

// Methods are only compared by name, so one can't stand for several, as "*" or "GET,POST" would.
pub type Method = Text where is_method(it), "isn't the name of one method"

fn is_method(text: Str) -> Bool {
  not text.is_empty()
    and text.bytes.all(byte => byte.is_letter() or byte.is_digit() or byte is '-' | '_')
}

pub data Page {
  path: Text,  // The pattern as it's written, with all of its prefixes.
  pattern: Pattern,
  methods: List<Text>,
  handler: Text?,
  place: Place,
  chain: Chain,
  is_certain: Bool,  // Every startup registers it.
}

// The pattern that's compared means the same as the path that's shown.
pub spec fn Page.is_as_written(self, blanks: Notation) -> Bool {
  opaque
  blanks.means(@path, @pattern)
}
