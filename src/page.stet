// One row of the address table.
import ./order { Chain }
import ./pattern { Pattern }

pub data Place { file: Text, line: Int }

pub data Page {
  path: Text,  // The pattern as it's written, with all of its prefixes.
  pattern: Pattern,
  methods: List<Text>,
  handler: Text?,
  place: Place,
  chain: Chain,
  is_certain: Bool,  // Every startup registers it.
}
