import ./conventions { Conventions }
import ./notation { Kind, Notation }
import ./order { Event }
import ./page { Page, Place }
import ./source { Source }

// A page that's registered straight on the app at `tick`, or else at an unknown time.
pub fn page_at(tick: Int?, path: Str, methods: List<Text> = ["GET"]) -> Page {
  kinds: Map<Text, Kind> = Map.of_pairs([
    ("int", Kind.number),
    ("path", Kind.catch_all),
    ("rest", Kind.catch_all_or_empty),
  ])
  Page {
    path,
    pattern: Notation { form: :angle_kind_name, kinds }.parse(path),
    methods,
    handler: none,
    place: Place { file: "app.py", line: 1 },
    chain: [Event { scope: 0, position: 0, block_end: 0, earliest: tick else 0, latest: tick }],
    is_certain: tick is not none,
  }
}

pub fn source_of(files: [(Str, Str)]) -> Source {
  var portal = Source {}
  for (name, contents) in files { portal.add(name, contents) }
  portal
}

const example_file: [u8] = embed "../example/conventions.json"

// Most tests have no templates, and no other server.
pub fn example_conventions() -> Conventions {
  Conventions { ..conventions.parse(example_file), templates: [], served_elsewhere: [] }
}
